// Judges whether an export is too short to be trusted with withdrawals.
import ./linking { Link }

pub data Coverage {
  rows: Int,
  // The listings that were live before the export.
  expected: Int,
  // Those of them that it doesn't account for.
  missing: Int,
}

// Counts listings and not rows, since old sales or another town's homes can pad out an export.
pub fn Coverage.new(links: [Link], rows: Int) -> Coverage {
  var expected = 0, missing = 0
  for link in links {
    latest = link.home.history.last() else continue
    live = latest.listings.filter(listing => listing.is_live())
    absent = live.count(listing => not link.rows.any(row => row.id == listing.id))
    replacements = link.rows.count(row => not latest.has_listing(row.id))
    expected += live.size
    missing += max(absent - replacements, 0)
  }

  Coverage { rows, expected, missing }
}

// One missing listing is ordinary, even for an agency that only has a few.
pub fn Coverage.is_short(self) -> Bool {
  claim result == ((@rows == 0 and @expected > 0) or (@missing >= 2 and @missing * 5 > @expected))

  (@rows == 0 and @expected > 0) or @missing > max(@expected / 5, 1)
}
