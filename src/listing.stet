// One listing, and what an export makes of it.
import bytes { Bytes }
import ./day { Day }
import ./export { Row }
import ./standing { Standing }

pub data Listing {
  id: Text,
  agent: Text,
  standing: Standing,
  // When it last went on sale, went under contract, sold or was revived.
  since: Day,
  // Whether other news has left it out of date. `is_ignored_after` decides that for a known
  // listing, and `ignore_if_old_sale` for a new one.
  is_ignored: Bool = false,
  // When it last went from one asking price to another.
  repriced: Day? = none,
  // What its first row gave, if that was active.
  list_date: Day? = none,
}

pub Listing is Bytes { is_ignored as "is_leftover" }

pub fn Listing.new(row: Row, day: Day) -> Listing {
  list_date = if row.standing is :for_sale(_) { row.list_date } else { none }
  Listing { id: row.id, agent: row.agent, standing: row.standing, since: day, list_date }
}

pub fn Listing.news_day(self) -> Day {
  claim result == if @repriced is some(day) and day > @since { day } else { @since }

  max(@since, @repriced else @since)
}

pub fn Listing.is_live(self) -> Bool {
  claim result == (@standing is :for_sale(_) | :under_contract and not @is_ignored)

  @standing.is_open() and not @is_ignored
}

// An ignored listing counts again once its agent does anything but catch up with the sale.
pub fn Listing.is_revived_by(self, now: Standing) -> Bool {
  @is_ignored
    and ((now is :for_sale(_) and now != @standing)
      or (now is :under_contract and @standing is :sold(_)))
}

pub fn Listing.is_repriced_by(self, row: Row) -> Bool {
  row.id == @id
    and @standing is :for_sale(_)
    and row.standing is :for_sale(_)
    and row.standing != @standing
}

// What one export says of a home.
pub data News {
  day: Day,
  rows: [Row],
  is_complete: Bool,
  // The row that sells the home through a live listing.
  sale: read Row?,
  // Whether a listing goes from one asking price to another.
  is_repriced: Bool,
  // The ids of the listings that were ignored for a sale that now falls through.
  released: [Text],
}

pub fn Listing.next(self, news: News) -> Listing {
  var after = copy self
  if news.rows.first_where(each => each.id == @id and each.standing is not :withdrawn)
      is some(row) {
    // A revival has to be later news than the sale, or its withdrawal would sell the home again.
    is_news = @is_revived_by(row.standing) or row.standing.status() != @standing.status()
    if is_news { after.since = news.day }
    if @is_repriced_by(row) { after.repriced = news.day }
    after.agent = row.agent
    after.standing = row.standing
  } else if news.is_complete and @standing.is_open() {
    after.standing = :withdrawn
  }

  after.is_ignored = @is_ignored_after(news, after.standing)
  after
}

// Whether a listing that the home already had is ignored, once it stands as it does `now`.
fn Listing.is_ignored_after(self, news: News, now: Standing) -> Bool {
  // The other agents may take a while to hear of a sale.
  if news.sale is some(sale) { return @id != sale.id }

  // If it falls through, they were right all along.
  if now.is_open() and news.released.has(@id) { return false }

  // Nobody changes the asking price of a home that has really sold.
  if news.is_repriced and @standing is :sold(_) and now is :sold(_) { return true }
  @is_ignored and not @is_revived_by(now)
}

// For a listing that first turns up while its home is on offer. Exports have no sale dates, but if
// it's sold, that has to be an old sale.
pub fn Listing.ignore_if_old_sale(edit self) {
  if @standing is :sold(_) { @is_ignored = true }
}
