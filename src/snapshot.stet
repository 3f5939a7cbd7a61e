// One home's listings on one day, and the single standing that they add up to.
part snapshot_spec

import bytes { Bytes }
import ./day { Day }
import ./details { Details }
import ./export { Row }
import ./listing { Listing, News }
import ./standing { Price, Standing }

pub type Snapshot {
  pub readonly day: Day,
  pub readonly details: Details,
  // Every listing that the home has had, so that one that returns is known.
  pub readonly listings: List<Listing>,
  pub readonly standing: Standing,
}
  claim if @standing.is_open() { @listings.any(listing => listing.is_live()) }

pub Snapshot is Bytes

// What's known of a home before its first listing.
pub fn Snapshot.unlisted(day: Day) -> Snapshot {
  Snapshot { day, details: Details {}, listings: [], standing: :withdrawn }
}

// Returns the snapshot that follows this one, given the home's rows in the export of `day`.
// `released` has the ids of the listings that were ignored for a sale that those rows take back.
pub fn Snapshot.next(
  self,
  day: Day,
  rows: [Row],
  is_complete: Bool,
  released: [Text] = [],
) -> Snapshot {
  claim result.day == day
  claim if not is_complete { withdraws_nothing(self, result) }
  claim matches_rows(@listings, result.listings, rows, is_complete)
  claim every at in @listings.size..result.listings.size { is_new(result.listings[at], rows, day) }
  claim ignores_just_old_sales(result, @listings.size, rows)

  // No later row changes a list date, or gives one to a listing that had none.
  claim every at, before in @listings { result.listings[at].list_date == before.list_date }

  // Nobody is quoted a price that a complete export doesn't ask.
  claim if is_complete and result.standing is :for_sale(_) {
    rows.any(row => row.standing == result.standing)
  }

  spec has_sale = rows.any(row => is_sale(row, @listings))
  spec has_new_price = rows.any(row => is_new_price(row, @listings))
  claim if has_sale { is_sold_by_one(@listings, result, rows) }
  claim has_sale or adds_up_to(result.listings, result.standing, @standing)
  claim has_sale or every at, was in @listings { shows_new_price(was, result.listings[at], result) }
  claim has_sale or every at, was in @listings { keeps_sale_old(was, result.listings[at]) }
  claim has_sale
    or every at, was in @listings { returns_as_news(was, result.listings[at], released, day) }
  claim has_sale or every at, was in @listings {
    is_ignored_only_for_news(was, result.listings[at], has_new_price, released)
  }

  sale = rows.first_where(row => row.standing is :sold(_) and @has_live_listing(row.id))
  is_repriced = rows.any(row => @listings.any(listing => listing.is_repriced_by(row)))
  news = News { day, rows, is_complete, sale, is_repriced, released }
  var listings = @listings.map(listing => listing.next(news))
  listings.append(@new_listings(rows, day))
  standing = sale?.standing else open_standing(listings) else closed_standing(listings, @standing)
  if standing is :for_sale(_) and rows.any(row => row.standing is :for_sale(_)) {
    spec unmarked = listings
    for edit newcomer in listings[@listings.size..] { newcomer.ignore_if_old_sale() }
    proof sales_change_no_offer(unmarked, listings, standing, @standing)
  }

  var details = @details
  for row in rows { details = row.details_after(details) }
  Snapshot { day, details, listings, standing }
}

fn Snapshot.new_listings(self, rows: [Row], day: Day) -> List<Listing> {
  rows.filter_map(row => {
    if row.standing is :withdrawn or @has_listing(row.id) { none } else { Listing(row, day) }
  })
}

pub fn Snapshot.has_listing(self, id: Str) -> Bool { @listings.any(listing => listing.id == id) }

pub fn Snapshot.has_sold_listing(self, id: Str) -> Bool {
  @listings.any(listing => listing.id == id and listing.standing is :sold(_))
}

pub fn Snapshot.has_live_listing(self, id: Str) -> Bool {
  @listings.any(listing => listing.id == id and listing.is_live())
}

pub fn Snapshot.says_the_same_as(self, other: Snapshot) -> Bool {
  @standing == other.standing and @details == other.details and @listings == other.listings
}

// Agents update their listings at different speeds, so the latest news decides whether the home is
// under contract. If it isn't, it's for sale at the lowest price that anyone asks.
fn open_standing(listings: [Listing]) -> Standing? {
  claim match result {
    some(:for_sale(price)) => is_lowest_price(listings, price) and not is_contract_latest(listings)
    some(:under_contract) => is_contract_latest(listings)
    some(_) => false
    none => not listings.any(listing => listing.is_live())
  }

  live = listings.filter(listing => listing.is_live())
  latest = try live.max_by(listing => (listing.news_day(), listing.standing is :under_contract))
  :for_sale(latest_price) = latest.standing else return :under_contract
  var lowest = latest_price
  for listing in live {
    if listing.standing is :for_sale(price) and price < lowest { lowest = price }
  }

  :for_sale(lowest)
}

// With no live listing, a home is sold if a sale is the latest news of it, and otherwise withdrawn.
fn closed_standing(listings: [Listing], previous: Standing) -> Standing {
  claim listings.any(listing => listing.is_live()) or adds_up_to(listings, result, previous)

  current = listings.filter(listing => not listing.is_ignored)
  latest = current.max_by(listing => (listing.since, listing.standing is :withdrawn))
  if latest is some(listing) and listing.standing is :sold(_) { return listing.standing }
  if previous is :sold(_) { previous } else { :withdrawn }
}
