// Counts the live listings that an export leaves out, for trust.stet to judge.
import ./export { Row }
import ./home { Home }
import ./linking { Link }

pub data Coverage {
  rows: Int,
  // The listings that were live before the export.
  expected: Int,
  // Those of them that it doesn't account for.
  missing: Int,
}

// How many of the home's listings are active or pending, apart from those that are ignored.
pub spec fn live_listings(home: Home) -> Int {
  latest = home.history.last() else return 0
  latest.listings.count(listing => listing.is_live())
}

// How many of those the home's own rows neither mention, nor replace by a new id.
spec fn left_out(home: Home, rows: [Row]) -> Int {
  latest = home.history.last() else return 0
  absent = latest.listings.count(each => each.is_live() and not rows.any(row => row.id == each.id))
  new_ids = rows.count(row => {
    not latest.listings.any(each => each.id == row.id)
      and rows.first_where(each => each.id == row.id)?.address.place == row.address.place
  })

  max(absent - new_ids, 0)
}

// How many of them are missing from a whole export, however its rows are linked: their ids aren't
// at any of the home's places, and nor is a new one.
pub spec fn surely_left_out(home: Home, rows: [Row]) -> Int {
  latest = home.history.last() else return 0
  if rows.any(
    row => home.is_at(row.address.place) and not latest.listings.any(each => each.id == row.id)
  ) {
    return 0
  }

  latest.listings.count(each => {
    each.is_live() and not rows.any(row => home.is_at(row.address.place) and row.id == each.id)
  })
}

// Counts listings and not rows, since old sales or another town's homes can pad out an export.
pub fn Coverage.new(links: [Link], rows: Int) -> Coverage {
  claim result.rows == rows
  claim result.expected == links.sum(link => live_listings(link.home))
  claim result.missing == links.sum(link => left_out(link.home, link.rows))

  var expected = 0, missing = 0
  for link in links {
    latest = link.home.history.last() else continue
    live = latest.listings.filter(listing => listing.is_live())
    absent = live.count(listing => not link.rows.any(row => row.id == listing.id))

    // A new id at two of a joined home's addresses is one listing.
    replacements = link.rows.count(row => {
      not latest.has_listing(row.id)
        and link.rows.first_where(each => each.id == row.id)?.address.place == row.address.place
    })

    expected += live.size
    missing += max(absent - replacements, 0)
  }

  Coverage { rows, expected, missing }
}

// Linking can't hide a missing listing, since it only hands out the export's own rows.
pub proof fn linking_hides_nothing(homes: [Home], rows: [Row], links: [Link]) {
  require linking.is_linking_of(links, homes, rows)
  claim links.sum(link => live_listings(link.home)) == homes.sum(home => live_listings(home))
  claim links.sum(link => left_out(link.home, link.rows))
    >= homes.sum(home => surely_left_out(home, rows))

  if links.size > 0 {
    last = links.size - 1
    linking_hides_nothing(homes[..min(homes.size, last)], rows, links[..last])
    if last < homes.size { hides_nothing_of(links[last], rows) }
  }
}

proof fn hides_nothing_of(link: Link, rows: [Row]) {
  require every row in link.rows { rows.has(row) }
  claim left_out(link.home, link.rows) >= surely_left_out(link.home, rows)
}
