// A remembered property, with a snapshot for each day on which something about it changed.
import bytes { Bytes }
import ./address { Place }
import ./count { is_in_order }
import ./export { Row }
import ./history { next_snapshot }
import ./origin { Origin }
import ./snapshot { Day, Snapshot, withdraws_nothing }
import ./statement { LogEntry, Statement }

pub type Home {
  pub readonly place: Place,
  // As its first listing wrote it.
  pub readonly address: Text,
  pub readonly is_address_withheld: Bool = false,
  pub readonly history: List<Snapshot>,
  log: List<LogEntry> = [],
}
  // There's one snapshot for a day, however many agents list the home.
  claim is_in_order(@history)

pub Home is Bytes

pub fn Home.new(row: Row) -> Home {
  Row { place, address, is_address_withheld, .. } = row
  Home { place, address, is_address_withheld, history: [] }
}

// What any import owes a home: its place and its past are kept, and only a complete export
// withdraws.
pub spec fn follows_from(before: Home, after: Home, is_complete: Bool) -> Bool {
  known = before.history.size
  after.place == before.place
    and after.history.size >= known
    and after.history[..known] == before.history
    and (is_complete
      or known == 0
      or withdraws_nothing(before.history[known - 1], after.history[after.history.size - 1]))
}

pub fn Home.record(edit self, day: Day, rows: [Row], is_complete: Bool) {
  // Nothing about another apartment, or another building, gets into this home's history.
  proved require every row in rows { row.place == @place }
  require if @history.last() is some(latest) { latest.day < day }
  claim follows_from(old self, self, is_complete)

  // Leaving out a day on which nothing changed loses nothing.
  spec due = next_snapshot(old @history, day, rows, is_complete)
  claim {
    kept = @history.last() else Snapshot.unlisted(day)
    kept.standing == due.standing and kept.listings == due.listings and kept.details == due.details
  }

  previous = @history.last() else Snapshot.unlisted(day)
  next = next_snapshot(@history, day, rows, is_complete)
  statements = @statements_of(rows, next)
  if not next.says_the_same_as(previous) { @history.push(next) }
  is_as_before = if @log.last() is some(entry) {
    entry.statements == statements
  } else {
    statements is none
  }

  if not is_as_before { @log.push(LogEntry { day, statements }) }
}

// Returns what the log should say of the rows that gave this snapshot.
fn Home.statements_of(self, rows: [Row], snapshot: Snapshot) -> List<Statement>? {
  if statement.are_implied(rows, snapshot) { return none }
  rows.filter_map(
    row => Statement(row, try snapshot.listings.find_where(each => each.id == row.id))
  )
}

// Returns the home's rows in the export of `day`.
pub fn Home.rows_on(self, day: Day) -> List<Row> {
  snapshot = @history_until(day).last() else return []
  origins = @all_origins()
  statements =
    @log.last_where(entry => entry.day <= day)?.statements else statement.implied_by(snapshot)
  statements.map(each => each.row(origins))
}

// Returns the origins of the home's listings, in the order in which they were first seen.
pub fn Home.all_origins(self) -> List<Origin> {
  var found = List<Origin>()
  for snapshot in @history {
    for listing in snapshot.listings[found.size..] {
      found.push(Origin {
        id: listing.id,
        day: snapshot.day,
        place: @place,
        address: @address,
        is_address_withheld: @is_address_withheld,
      })
    }
  }

  found
}

// The home is as it was, but for a last snapshot of that day.
pub spec fn is_without_day(before: Home, after: Home, day: Int) -> Bool {
  kept = before.history.size - if before.history.last()?.day == day { 1 } else { 0 }
  after.place == before.place and after.history == before.history[..kept]
}

pub fn Home.forget(edit self, day: Day) {
  claim is_without_day(old self, self, day)

  if @history.last()?.day == day { _ = @history.pop() }
  if @log.last()?.day == day { _ = @log.pop() }
}

// Returns the history as it was after the export of `day`.
pub fn Home.history_until(self, day: Day) -> [Snapshot] {
  @history[..(@history.find_where(snapshot => snapshot.day > day) else @history.size)]
}

pub fn Home.has_listing(self, id: Str) -> Bool {
  @history.last() is some(latest) and latest.has_listing(id)
}
