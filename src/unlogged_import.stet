// What an export said has to be read from the snapshots, if a build from before the log imported
// it. They show each row that changed something, and each open listing's row in a complete export.
import ./day { Day }
import ./export { Row }
import ./home { Home }
import ./listing { Listing }
import ./snapshot { Snapshot }
import ./standing { Standing }
import ./statement { Statement }

// Returns the rows that an uncorrected home most likely had on `day`. `sources` are all the homes
// that are being corrected.
pub fn likely_rows(home: Home, sources: [Home], day: Day, is_complete: Bool) -> List<Row> {
  now = home.history_until(day).last() else return []
  before = home.history.last_where(each => each.day < day) else Snapshot.unlisted(day)
  origins = home.all_origins()
  statement.of_listings(now).filter_map(said => {
    listing = now.listings[said.origin]
    was = before.listings.get(said.origin)
    is_listed = was?.standing != listing.standing
      or was?.agent != listing.agent
      or (listing.standing.is_open() and (is_complete or shows_row(before, now, listing.standing)))
      or is_lingering_sale(listing, sources, day)
    if is_listed { return said.row(origins) }

    // Some row gave the new details, and a withdrawn one fills them in without saying more.
    if now.details == before.details { return none }
    Statement { ..said, standing: :withdrawn }.row(origins)
  })
}

// Whether a short export's effects show that it had an open listing with this standing.
fn shows_row(before: Snapshot, now: Snapshot, standing: Standing) -> Bool {
  new_sale = now.listings[before.listings.size..].first_where(each => each.standing is :sold(_))
  if new_sale is some(sale) and standing is :for_sale(_) and now.standing is :for_sale(_) {
    return sale.is_ignored
  }

  before.details.filled_from(now.details) != now.details
}

// If the id stayed open at its other address, the end of its sold row would look like a sale that
// fell through. Nothing shows that it ended.
fn is_lingering_sale(listing: Listing, sources: [Home], day: Day) -> Bool {
  listing.standing is :sold(_)
    and sources.any(
      home => was_open(home, listing.id, listing.since) and was_open(home, listing.id, day)
    )
}

fn was_open(home: Home, id: Str, day: Day) -> Bool {
  snapshot = home.history_until(day).last() else return false
  snapshot.listings.any(listing => listing.id == id and listing.standing.is_open())
}
