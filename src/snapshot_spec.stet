// The terms of snapshot.stet's claims. None of this is built.
part of snapshot

// Neither the home nor any of its listings has become withdrawn, or been dropped.
pub spec fn withdraws_nothing(before: Snapshot, after: Snapshot) -> Bool {
  (after.standing is not :withdrawn or before.standing is :withdrawn)
    and after.listings.size >= before.listings.size
    and every at, listing in before.listings {
      after.listings[at].standing is not :withdrawn or listing.standing is :withdrawn
    }
}

// A live listing is pending, and none went on sale or changed its price after it did.
spec fn is_contract_latest(listings: [Listing]) -> Bool {
  any pending in listings {
    pending.is_live() and pending.standing is :under_contract and every other in listings {
      if other.is_live() { other.news_day() <= pending.news_day() }
    }
  }
}

spec fn is_lowest_price(listings: [Listing], price: Price) -> Bool {
  listings.any(listing => listing.is_live() and listing.standing == :for_sale(price))
    and every listing in listings {
      if listing.is_live() and listing.standing is :for_sale(asked) { price <= asked }
    }
}

// No listing that was withdrawn has news as late as this sale's.
spec fn is_latest_sale(listings: [Listing], sale: Listing) -> Bool {
  sale.standing is :sold(_) and not sale.is_ignored and every other in listings {
    if other.standing is :withdrawn and not other.is_ignored { other.since < sale.since }
  }
}

// Whether a home with these listings has this standing, on a day when no live listing sold.
spec fn adds_up_to(listings: [Listing], standing: Standing, previous: Standing) -> Bool {
  is_listed = listings.any(listing => listing.is_live())
  match standing {
    :for_sale(price) => is_lowest_price(listings, price) and not is_contract_latest(listings)
    :under_contract => is_contract_latest(listings)
    :sold(_) => not is_listed
      and (standing == previous
        or listings.any(sale => sale.standing == standing and is_latest_sale(listings, sale)))
    :withdrawn => not is_listed
      and previous is not :sold(_)
      and not listings.any(sale => is_latest_sale(listings, sale))
  }
}

// Whether the row reports that one of these listings has sold, while it was live.
spec fn is_sale(row: Row, listings: [Listing]) -> Bool {
  row.standing is :sold(_) and listings.any(listing => listing.id == row.id and listing.is_live())
}

spec fn is_new_price(row: Row, listings: [Listing]) -> Bool {
  row.standing is :for_sale(now) and any listing in listings {
    listing.id == row.id and listing.standing is :for_sale(was) and was != now
  }
}

// Of the listings from before the sale, all but the one that sold are ignored.
spec fn is_sold_through(id: Str, before: [Listing], after: [Listing]) -> Bool {
  after.size >= before.size
    and every at, listing in before { after[at].is_ignored == (listing.id != id) }
}

// A listing says what its row does. With none, or one that's withdrawn, a complete export ends it.
spec fn follows_rows(before: Listing, after: Listing, rows: [Row], is_complete: Bool) -> Bool {
  after.id == before.id
    and if rows.any(row => row.id == before.id and row.standing is not :withdrawn) {
      after.standing is not :withdrawn
        and rows.any(row => row.id == before.id and row.standing == after.standing)
    } else if is_complete and before.standing is not :sold(_) {
      after.standing is :withdrawn
    } else {
      after.standing == before.standing
    }
}

spec fn is_released(listing: Listing, released: [Text]) -> Bool {
  listing.standing is :for_sale(_) | :under_contract and released.has(listing.id)
}

spec fn is_new(listing: Listing, rows: [Row], day: Int) -> Bool {
  listing.since == day and listing.repriced is none and any row in rows {
    row.id == listing.id
      and row.standing == listing.standing
      and listing.list_date == if row.standing is :for_sale(_) { row.list_date } else { none }
  }
}

// Each listing follows its row, and every row that isn't withdrawn has a listing.
spec fn matches_rows(before: [Listing], after: [Listing], rows: [Row], is_complete: Bool) -> Bool {
  after.size >= before.size
    and (every at, was in before { follows_rows(was, after[at], rows, is_complete) })
    and every row in rows {
      row.standing is :withdrawn or after.any(now => now.id == row.id)
    }
}

// Every new listing counts, but for a sale that the same export contradicts.
spec fn ignores_just_old_sales(after: Snapshot, known: Int, rows: [Row]) -> Bool {
  is_offered = after.standing is :for_sale(_) and rows.any(row => row.standing is :for_sale(_))
  every at, listing in after.listings {
    at < known or listing.is_ignored == (is_offered and listing.standing is :sold(_))
  }
}

// A sale through one live listing sells the home, and the others are then ignored.
spec fn is_sold_by_one(before: [Listing], after: Snapshot, rows: [Row]) -> Bool {
  any sale in rows {
    is_sale(sale, before)
      and after.standing == sale.standing
      and is_sold_through(sale.id, before, after.listings)
  }
}

// The rest are about a listing that the home already had, on a day when no live listing sold.

// A new asking price overrules earlier sales. Otherwise only a sale has a listing ignored, and an
// agent who lags behind it can't undo it.
spec fn is_ignored_only_for_news(
  was: Listing,
  now: Listing,
  has_new_price: Bool,
  released: [Text],
) -> Bool {
  if has_new_price and was.standing is :sold(_) and now.standing is :sold(_) {
    now.is_ignored
  } else if now.standing == was.standing {
    now.is_ignored == (was.is_ignored and not is_released(now, released))
      and now.since == was.since
      and now.repriced == was.repriced
  } else {
    was.is_ignored or not now.is_ignored
  }
}

// No contract from an earlier day hides a changed asking price.
spec fn shows_new_price(was: Listing, now: Listing, after: Snapshot) -> Bool {
  is_changed =
    (was.standing, now.standing) is (:for_sale(first), :for_sale(second)) and first != second
  if is_changed and after.standing is not :for_sale(_) {
    after.listings.any(each => each.standing is :under_contract and each.news_day() >= after.day)
  } else {
    true
  }
}

// An old sale stays old, whatever its price becomes, so it never sells the home.
spec fn keeps_sale_old(was: Listing, now: Listing) -> Bool {
  now.is_ignored or not (was.is_ignored and now.standing is :sold(_))
}

// A listing that comes back by itself is that day's news, so no earlier sale can outlast it.
spec fn returns_as_news(was: Listing, now: Listing, released: [Text], day: Int) -> Bool {
  if is_released(now, released) { return now.is_live() }
  was.is_live() or not now.is_live() or now.since == day
}

// Whether a home is for sale, and at what price, doesn't depend on its sold listings.
proof fn sales_change_no_offer(
  before: [Listing],
  after: [Listing],
  offer: Standing,
  previous: Standing,
) {
  require offer is :for_sale(_) and adds_up_to(before, offer, previous)
  require after.size == before.size and every at, listing in before {
    if listing.standing is :sold(_) { after[at].standing is :sold(_) } else { after[at] == listing }
  }

  claim adds_up_to(after, offer, previous)
}
