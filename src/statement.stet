// What a home's rows said, which a correction needs to work its history out again.
import ./day { Day }
import ./details { Details }
import ./export { Row }
import ./origin { Origin }
import ./snapshot { Snapshot }
import ./standing { Standing }

// A row, with its id and address given by a position among the home's origins.
pub data Statement { origin: Size, agent: Text, standing: Standing, details: Details }

// The home's rows in each export from `day` on. It's none while its snapshots imply them, as they
// mostly do, which keeps the data file small.
pub data LogEntry { day: Day, statements: List<Statement>? }

fn Statement.new(row: Row, origin: Size) -> Statement {
  Statement { origin, agent: row.agent, standing: row.standing, details: row.details }
}

// Returns what the rows of a home with these origins say.
pub fn by_origin(rows: [Row], origins: [Origin]) -> List<Statement> {
  rows
    .filter_map(row => Statement(row, try origins.find_where(each => each.is_of(row))))
    .sorted_by(each => each.origin)
}

// Does the same for an uncorrected home, whose origins are in the order of its listings. Returns
// none if the snapshot that the rows gave implies them.
pub fn by_listing(rows: [Row], snapshot: Snapshot) -> List<Statement>? {
  if are_implied(rows, snapshot) { return none }
  rows.filter_map(
    row => Statement(row, try snapshot.listings.find_where(each => each.id == row.id))
  )
}

pub fn Statement.row(self, origins: [Origin]) -> Row {
  origin = origins[@origin]
  Row {
    id: origin.id,
    agent: @agent,
    address: origin.address(),
    details: @details,
    standing: @standing,
    list_date: origin.list_date,
  }
}

// Returns what each of the snapshot's listings says, taking it to give the home's details.
pub fn of_listings(snapshot: Snapshot) -> List<Statement> {
  List.filled_by(snapshot.listings.size, origin => {
    listing = snapshot.listings[origin]
    Statement {
      origin,
      agent: listing.agent,
      standing: listing.standing,
      details: snapshot.details,
    }
  })
}

// A snapshot implies a row for each of its open listings, and no other.
pub fn implied_by(snapshot: Snapshot) -> List<Statement> {
  of_listings(snapshot).filter(statement => statement.standing.is_open())
}

// Whether these rows, which gave the snapshot, are just those that it implies.
fn are_implied(rows: [Row], snapshot: Snapshot) -> Bool {
  rows.size == snapshot.listings.count(listing => listing.standing.is_open())
    and rows.all(row => row.standing.is_open() and row.details == snapshot.details)
}
