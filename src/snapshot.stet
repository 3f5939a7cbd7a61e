// One home's listings on one day, and the single standing that they add up to.
import bytes { Bytes }
import time
import ./details { Details }
import ./export { Row }
import ./standing { Standing }

pub type Day = time.DayNumber

pub data Listing {
  id: Text,
  agent: Text,
  standing: Standing,
  // When it last went on sale, went under contract, sold or stopped being a leftover.
  since: Day,
  // Whether the home has sold through another listing, which left this one out of date.
  is_leftover: Bool = false,
}

pub fn Listing.is_live(self) -> Bool { @standing.is_open() and not @is_leftover }

pub type Snapshot {
  pub readonly day: Day,
  pub readonly details: Details,
  // Every listing that the home has had, so that one that returns is known.
  pub readonly listings: List<Listing>,
  pub readonly standing: Standing,
}
  claim if @standing.is_open() { @listings.any(listing => listing.is_live()) }

pub Snapshot is Bytes

// Neither the home nor any of its listings has become withdrawn, or been dropped.
pub spec fn withdraws_nothing(before: Snapshot, after: Snapshot) -> Bool {
  (after.standing is not :withdrawn or before.standing is :withdrawn)
    and after.listings.size >= before.listings.size
    and every at, listing in before.listings {
      after.listings[at].standing is not :withdrawn or listing.standing is :withdrawn
    }
}

// What's known of a home before its first listing.
pub fn Snapshot.unlisted(day: Day) -> Snapshot {
  Snapshot { day, details: Details {}, listings: [], standing: :withdrawn }
}

// Returns the snapshot that follows this one, given the home's rows in the export of `day`.
pub fn Snapshot.next(self, day: Day, rows: [Row], is_complete: Bool) -> Snapshot {
  claim result.day == day
  claim if not is_complete { withdraws_nothing(self, result) }

  listed = rows.filter(row => row.standing is not :withdrawn)
  sale = listed.first_where(row => row.standing is :sold(_) and @has_live_listing(row.id))
  var listings = @listings.map(listing => listing.next(day, listed, is_complete))
  if sale is some(sold) {
    for edit listing in listings { listing.is_leftover = listing.id != sold.id }
  }

  var details = @details
  for row in listed {
    details = row.details.filled_from(details)
    if not @has_listing(row.id) {
      listings.push(Listing { id: row.id, agent: row.agent, standing: row.standing, since: day })
    }
  }

  standing = sale?.standing else open_standing(listings) else closed_standing(listings, @standing)
  Snapshot { day, details, listings, standing }
}

pub fn Snapshot.has_listing(self, id: Str) -> Bool { @listings.any(listing => listing.id == id) }

pub fn Snapshot.has_live_listing(self, id: Str) -> Bool {
  @listings.any(listing => listing.id == id and listing.is_live())
}

pub fn Snapshot.says_the_same_as(self, other: Snapshot) -> Bool {
  @standing == other.standing and @details == other.details and @listings == other.listings
}

fn Listing.next(self, day: Day, listed: [Row], is_complete: Bool) -> Listing {
  row = listed.first_where(each => each.id == @id) else {
    is_withdrawn = is_complete and @standing.is_open()
    return if is_withdrawn { Listing { ..self, standing: :withdrawn } } else { self }
  }

  // A leftover counts again once its agent does anything but catch up with the sale.
  is_revived = @is_leftover
    and ((row.standing is :for_sale(_) and row.standing != @standing)
      or (row.standing is :under_contract and @standing is :sold(_)))

  // Its revival has to be later news than that sale, or its withdrawal would sell the home again.
  is_news = is_revived or row.standing.status() != @standing.status()
  Listing {
    id: @id,
    agent: row.agent,
    standing: row.standing,
    since: if is_news { day } else { @since },
    is_leftover: @is_leftover and not is_revived,
  }
}

// Agents update their listings at different speeds, so the latest news decides whether the home is
// under contract. If it isn't, it's for sale at the lowest price that anyone asks.
fn open_standing(listings: [Listing]) -> Standing? {
  live = listings.filter(listing => listing.is_live())
  latest = try live.max_by(listing => (listing.since, listing.standing is :under_contract))
  :for_sale(latest_price) = latest.standing else return :under_contract
  var lowest = latest_price
  for listing in live {
    if listing.standing is :for_sale(price) and price < lowest { lowest = price }
  }

  :for_sale(lowest)
}

// With no live listing, a home is sold if a sale is the latest news of it, and otherwise withdrawn.
fn closed_standing(listings: [Listing], previous: Standing) -> Standing {
  current = listings.filter(listing => not listing.is_leftover)
  latest = current.max_by(listing => (listing.since, listing.standing is :withdrawn))
  if latest is some(listing) and listing.standing is :sold(_) { return listing.standing }
  if previous is :sold(_) { previous } else { :withdrawn }
}
