// One home's listings on one day, and the single standing that they add up to.
import bytes { Bytes }
import ./day { Day }
import ./details { Details }
import ./export { Row }
import ./listing { Listing }
import ./standing { Price, Standing }

pub type Snapshot {
  pub readonly day: Day,
  pub readonly details: Details,
  // Every listing that the home has had, so that one that returns is known.
  pub readonly listings: List<Listing>,
  pub readonly standing: Standing,
}
  claim if @standing.is_open() { @listings.any(listing => listing.is_live()) }

pub Snapshot is Bytes

// Neither the home nor any of its listings has become withdrawn, or been dropped.
pub spec fn withdraws_nothing(before: Snapshot, after: Snapshot) -> Bool {
  (after.standing is not :withdrawn or before.standing is :withdrawn)
    and after.listings.size >= before.listings.size
    and every at, listing in before.listings {
      after.listings[at].standing is not :withdrawn or listing.standing is :withdrawn
    }
}

// A live listing is pending, and none went on sale or changed its price after it did.
spec fn is_contract_latest(listings: [Listing]) -> Bool {
  any pending in listings {
    pending.is_live() and pending.standing is :under_contract and every other in listings {
      if other.is_live() { other.news_day() <= pending.news_day() }
    }
  }
}

spec fn is_lowest_price(listings: [Listing], price: Price) -> Bool {
  listings.any(listing => listing.is_live() and listing.standing == :for_sale(price))
    and every listing in listings {
      if listing.is_live() and listing.standing is :for_sale(asked) { price <= asked }
    }
}

// No listing that was withdrawn has news as late as this sale's.
spec fn is_latest_sale(listings: [Listing], sale: Listing) -> Bool {
  sale.standing is :sold(_) and not sale.is_ignored and every other in listings {
    if other.standing is :withdrawn and not other.is_ignored { other.since < sale.since }
  }
}

// Whether a home with these listings has this standing, on a day when no live listing sold.
spec fn adds_up_to(listings: [Listing], standing: Standing, previous: Standing) -> Bool {
  is_listed = listings.any(listing => listing.is_live())
  match standing {
    :for_sale(price) => is_lowest_price(listings, price) and not is_contract_latest(listings)
    :under_contract => is_contract_latest(listings)
    :sold(_) => not is_listed
      and (standing == previous
        or listings.any(sale => sale.standing == standing and is_latest_sale(listings, sale)))
    :withdrawn => not is_listed
      and previous is not :sold(_)
      and not listings.any(sale => is_latest_sale(listings, sale))
  }
}

// Whether the row reports that one of these listings has sold, while it was live.
spec fn is_sale(row: Row, listings: [Listing]) -> Bool {
  row.standing is :sold(_) and listings.any(listing => listing.id == row.id and listing.is_live())
}

spec fn is_new_price(row: Row, listings: [Listing]) -> Bool {
  row.standing is :for_sale(now) and any listing in listings {
    listing.id == row.id and listing.standing is :for_sale(was) and was != now
  }
}

// Of the listings from before the sale, all but the one that sold are ignored.
spec fn is_sold_through(id: Str, before: [Listing], after: [Listing]) -> Bool {
  after.size >= before.size
    and every at, listing in before { after[at].is_ignored == (listing.id != id) }
}

// A listing says what its row does. With none, or one that's withdrawn, a complete export ends it.
spec fn follows_rows(before: Listing, after: Listing, rows: [Row], is_complete: Bool) -> Bool {
  after.id == before.id
    and if rows.any(row => row.id == before.id and row.standing is not :withdrawn) {
      after.standing is not :withdrawn
        and rows.any(row => row.id == before.id and row.standing == after.standing)
    } else if is_complete and before.standing is not :sold(_) {
      after.standing is :withdrawn
    } else {
      after.standing == before.standing
    }
}

spec fn is_released(listing: Listing, released: [Text]) -> Bool {
  listing.standing is :for_sale(_) | :under_contract and released.has(listing.id)
}

spec fn is_new(listing: Listing, rows: [Row], day: Int) -> Bool {
  listing.since == day and listing.repriced is none and any row in rows {
    row.id == listing.id
      and row.standing == listing.standing
      and listing.list_date == if row.standing is :for_sale(_) { row.list_date } else { none }
  }
}

// What's known of a home before its first listing.
pub fn Snapshot.unlisted(day: Day) -> Snapshot {
  Snapshot { day, details: Details {}, listings: [], standing: :withdrawn }
}

// Returns the snapshot that follows this one, given the home's rows in the export of `day`.
// `released` has the ids of the listings that were ignored for a sale that those rows take back.
pub fn Snapshot.next(
  self,
  day: Day,
  rows: [Row],
  is_complete: Bool,
  released: [Text] = [],
) -> Snapshot {
  claim result.day == day
  claim if not is_complete { withdraws_nothing(self, result) }

  // Each listing follows its row, and every row that isn't withdrawn has a listing.
  claim result.listings.size >= @listings.size and every at, before in @listings {
    follows_rows(before, result.listings[at], rows, is_complete)
  }

  claim every row in rows { row.standing is :withdrawn or result.has_listing(row.id) }
  claim every at in @listings.size..result.listings.size { is_new(result.listings[at], rows, day) }

  // No later row changes a list date, or gives one to a listing that had none.
  claim every at, before in @listings { result.listings[at].list_date == before.list_date }

  // Every new listing counts, but for a sale that the same export contradicts.
  spec is_offered =
    result.standing is :for_sale(_) and rows.any(row => row.standing is :for_sale(_))
  claim every at in @listings.size..result.listings.size {
    result.listings[at].is_ignored == (is_offered and result.listings[at].standing is :sold(_))
  }

  // A sale through one live listing sells the home, and the others are then ignored.
  spec has_sale = rows.any(row => is_sale(row, @listings))
  claim if has_sale {
    any sale in rows {
      is_sale(sale, @listings)
        and result.standing == sale.standing
        and is_sold_through(sale.id, @listings, result.listings)
    }
  } else {
    adds_up_to(result.listings, result.standing, @standing)
  }

  // Nobody is quoted a price that a complete export doesn't ask.
  claim if is_complete and result.standing is :for_sale(_) {
    rows.any(row => row.standing == result.standing)
  }

  // A new asking price overrules earlier sales. Otherwise only a sale has a listing ignored, and an
  // agent who lags behind it can't undo it.
  spec has_new_price = rows.any(row => is_new_price(row, @listings))
  claim has_sale or every at, before in @listings {
    after = result.listings[at]
    if has_new_price and before.standing is :sold(_) and after.standing is :sold(_) {
      after.is_ignored
    } else if after.standing == before.standing {
      after.is_ignored == (before.is_ignored and not is_released(after, released))
        and after.since == before.since
        and after.repriced == before.repriced
    } else {
      before.is_ignored or not after.is_ignored
    }
  }

  // No contract from an earlier day hides a changed asking price.
  claim every at, before in @listings {
    after = result.listings[at]
    is_changed =
      (before.standing, after.standing) is (:for_sale(was), :for_sale(now)) and was != now
    if is_changed and not has_sale and result.standing is not :for_sale(_) {
      result.listings.any(each => each.standing is :under_contract and each.news_day() >= day)
    }
  }

  // An old sale stays old, whatever its price becomes, so it never sells the home.
  claim has_sale or every at, before in @listings {
    if before.is_ignored and result.listings[at].standing is :sold(_) {
      result.listings[at].is_ignored
    }
  }

  // A listing that comes back by itself is that day's news, so no earlier sale can outlast it.
  claim has_sale or every at, before in @listings {
    after = result.listings[at]
    if is_released(after, released) {
      after.is_live()
    } else if after.is_live() and not before.is_live() {
      after.since == day
    } else {
      true
    }
  }

  listed = rows.filter(row => row.standing is not :withdrawn)
  sale = listed.first_where(row => row.standing is :sold(_) and @has_live_listing(row.id))
  is_repriced = rows.any(row => @listings.any(listing => listing.is_repriced_by(row)))
  var listings = @listings.map(listing => {
    is_ignored = listing.is_ignored or (is_repriced and listing.standing is :sold(_))
    var after = Listing { ..listing, is_ignored }.next(day, listed, is_complete)
    if after.standing.is_open() and released.has(after.id) { after.is_ignored = false }
    after
  })

  if sale is some(sold) {
    for edit listing in listings { listing.is_ignored = listing.id != sold.id }
  }

  spec known = listings
  prove (sale is not none) == has_sale
  prove if sale is some(sold) {
    rows.has(sold) and is_sale(sold, @listings) and is_sold_through(sold.id, @listings, known)
  }

  for done, row in listed {
    invariant listings.size >= known.size and listings[..known.size] == known
    invariant every each in listed[..done] { listings.any(listing => listing.id == each.id) }
    invariant every at in known.size..listings.size { is_new(listings[at], rows, day) }

    if not @has_listing(row.id) { listings.push(Listing(row, day)) }
  }

  prove if sale is some(sold) { is_sold_through(sold.id, @listings, listings) }
  standing = sale?.standing else open_standing(listings) else closed_standing(listings, @standing)

  // Exports have no sale dates, but a sale that turns up while the home is on offer is an old one.
  if standing is :for_sale(_) and rows.any(row => row.standing is :for_sale(_)) {
    spec unmarked = listings
    for edit newcomer in listings[@listings.size..] {
      if newcomer.standing is :sold(_) { newcomer.is_ignored = true }
    }

    proof sales_change_no_offer(unmarked, listings, standing, @standing)
  }

  var details = @details
  for row in rows { details = row.details_after(details) }
  Snapshot { day, details, listings, standing }
}

// Whether a home is for sale, and at what price, doesn't depend on its sold listings.
proof fn sales_change_no_offer(
  before: [Listing],
  after: [Listing],
  offer: Standing,
  previous: Standing,
) {
  require offer is :for_sale(_) and adds_up_to(before, offer, previous)
  require after.size == before.size and every at, listing in before {
    if listing.standing is :sold(_) { after[at].standing is :sold(_) } else { after[at] == listing }
  }

  claim adds_up_to(after, offer, previous)
}

pub fn Snapshot.has_listing(self, id: Str) -> Bool { @listings.any(listing => listing.id == id) }

pub fn Snapshot.has_sold_listing(self, id: Str) -> Bool {
  @listings.any(listing => listing.id == id and listing.standing is :sold(_))
}

pub fn Snapshot.has_live_listing(self, id: Str) -> Bool {
  @listings.any(listing => listing.id == id and listing.is_live())
}

pub fn Snapshot.says_the_same_as(self, other: Snapshot) -> Bool {
  @standing == other.standing and @details == other.details and @listings == other.listings
}

// Agents update their listings at different speeds, so the latest news decides whether the home is
// under contract. If it isn't, it's for sale at the lowest price that anyone asks.
fn open_standing(listings: [Listing]) -> Standing? {
  claim match result {
    some(:for_sale(price)) => is_lowest_price(listings, price) and not is_contract_latest(listings)
    some(:under_contract) => is_contract_latest(listings)
    some(_) => false
    none => not listings.any(listing => listing.is_live())
  }

  live = listings.filter(listing => listing.is_live())
  latest = try live.max_by(listing => (listing.news_day(), listing.standing is :under_contract))
  :for_sale(latest_price) = latest.standing else return :under_contract
  var lowest = latest_price
  for listing in live {
    if listing.standing is :for_sale(price) and price < lowest { lowest = price }
  }

  :for_sale(lowest)
}

// With no live listing, a home is sold if a sale is the latest news of it, and otherwise withdrawn.
fn closed_standing(listings: [Listing], previous: Standing) -> Standing {
  claim listings.any(listing => listing.is_live()) or adds_up_to(listings, result, previous)

  current = listings.filter(listing => not listing.is_ignored)
  latest = current.max_by(listing => (listing.since, listing.standing is :withdrawn))
  if latest is some(listing) and listing.standing is :sold(_) { return listing.standing }
  if previous is :sold(_) { previous } else { :withdrawn }
}
