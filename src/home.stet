// A remembered property, with a snapshot for each day on which something about it changed.
//
// A home's addresses are its own and those of its `origins`. Until it's corrected, all of its
// listings have its own address, so it keeps no origins, and its snapshots stand in for them. Saved
// files are like that, and a copy of the address for each listing would slow every command. Here,
// only `all_origins`, `has_had`, `next_snapshot`, `log_rows` and `forget` ask which kind it is.
import bytes { Bytes }
import ./address/address { Address, Place }
import ./address/search { Search }
import ./address/v1_upgrade
import ./count { is_in_order }
import ./day { Day }
import ./export { Row }
import ./history
import ./origin { Origin }
import ./snapshot { Snapshot, withdraws_nothing }
import ./statement { LogEntry, Statement }

pub type Home {
  // The `Address` that it's shown under, as its first listing there wrote it. Saved files have it
  // spread out like this, and nesting it would make every command's load about 8% slower.
  pub readonly place: Place,
  pub readonly printed_address: Text,
  pub readonly is_address_withheld: Bool = false,
  pub readonly history: List<Snapshot>,
  log: List<LogEntry> = [],
  // Empty until the home is corrected.
  pub readonly origins: List<Origin> = [],
}
  // There's one snapshot for a day, however many agents list the home.
  claim is_in_order(@history)

pub Home is Bytes { printed_address as "address" }

pub fn Home.new(take address: Address) -> Home {
  Address { place, printed: printed_address, is_withheld: is_address_withheld } = take address
  Home { place, printed_address, is_address_withheld, history: [] }
}

fn Home.shown_address(self) -> Address {
  Address { place: @place, printed: @printed_address, is_withheld: @is_address_withheld }
}

// Returns a home with no history yet, for the listings that have these origins.
pub fn Home.corrected(origins: [Origin]) -> Home { Home { ..Home(origin.shown(origins)), origins } }

pub fn Home.is_corrected(self) -> Bool { not @origins.is_empty() }

pub fn Home.is_at(self, place: Place) -> Bool {
  @place == place or @origins.any(each => each.place == place)
}

// Returns the places of the home's addresses, each once.
pub fn Home.places(self) -> List<read Place> {
  var found: List<read Place> = [@place]
  for each in @origins {
    if not found.any(place => place == each.place) { found.push(each.place) }
  }

  found
}

// Returns those that had been seen by `day`.
pub fn Home.places_on(self, day: Day) -> List<read Place> {
  @places().filter(place => (@first_origin_at(place)?.day else @history[0].day) <= day)
}

// Whether the home's address at this one of its places is withheld.
pub fn Home.is_withheld_at(self, place: Place) -> Bool {
  first = @first_origin_at(place) else return @is_address_withheld
  first.is_address_withheld
}

fn Home.first_origin_at(self, place: Place) -> read Origin? {
  @origins.first_where(each => each.place == place)
}

// Whether the home has had this row's id at this row's address.
pub fn Home.came_with(self, row: Row) -> Bool { @has_had(row.id, row.address.place) }

pub fn Home.has_had(self, id: Str, place: Place) -> Bool {
  if @is_corrected() {
    @origins.any(each => each.id == id and each.place == place)
  } else {
    @place == place and @has_listing(id)
  }
}

// Replaces the places that version 1 of the address rules saved with today's.
pub fn Home.retidy(edit self) {
  claim @printed_address == old @printed_address and @history == old @history

  @place = v1_upgrade.retidy(@place, @printed_address)
  for edit each in @origins {
    each.place = v1_upgrade.retidy(each.place, each.printed_address)
  }
}

// What any import owes a home: its addresses and its past are kept, and only a complete export
// withdraws.
pub spec fn follows_from(before: Home, after: Home, is_complete: Bool) -> Bool {
  known = before.history.size
  after.place == before.place
    and after.origins.size >= before.origins.size
    and after.origins[..before.origins.size] == before.origins
    and after.history.size >= known
    and after.history[..known] == before.history
    and (is_complete
      or known == 0
      or withdraws_nothing(before.history[known - 1], after.history[after.history.size - 1]))
}

pub fn Home.record(edit self, day: Day, rows: [Row], is_complete: Bool) {
  // Nothing about another apartment, or another building, gets into this home's history.
  proved require every row in rows { @is_at(row.address.place) }
  require if @history.last() is some(latest) { latest.day < day }
  claim follows_from(old self, self, is_complete)

  // An import gives a home no address that it didn't have.
  claim every each in @origins { (old self).is_at(each.place) }
  claim if rows.all(row => (old self).came_with(row)) { @origins == old @origins }

  // Leaving out a day on which nothing changed loses nothing.
  spec due = (old self).next_snapshot(day, rows, is_complete)
  claim {
    kept = @history.last() else Snapshot.unlisted(day)
    kept.standing == due.standing and kept.listings == due.listings and kept.details == due.details
  }

  previous = @history.last() else Snapshot.unlisted(day)
  next = @next_snapshot(day, rows, is_complete)
  is_changed = not next.says_the_same_as(previous)
  @log_rows(rows, next)
  if is_changed { @history.push(next) }
}

fn Home.next_snapshot(self, day: Day, rows: [Row], is_complete: Bool) -> Snapshot {
  if @is_corrected() {
    history.next_snapshot(@history, day, @counted(rows), is_complete)
  } else {
    history.next_snapshot(@history, day, rows, is_complete)
  }
}

// Returns the row that counts for each listing of a corrected home. They're in the order in which
// linking hands a home its rows, which is by id, with the known listings first.
pub fn Home.counted(self, rows: [Row]) -> List<Row> {
  heard = rows.filter(row => row.standing is not :withdrawn or @came_with(row))
  heard
    .filter(row => not origin.is_overruled(row, heard, @origins))
    .sorted_by(row => (not @has_listing(row.id), row.id[..]))
}

// Logs the rows that gave this snapshot, unless the last export's said the same.
fn Home.log_rows(edit self, rows: [Row], snapshot: Snapshot) {
  statements: List<Statement>? = if @is_corrected() {
    @add_origins(rows, snapshot.day)
    statement.by_origin(rows, @origins)
  } else {
    statement.by_listing(rows, snapshot)
  }

  is_as_before = if @log.last() is some(entry) {
    entry.statements == statements
  } else {
    statements is none
  }

  if not is_as_before { @log.push(LogEntry { day: snapshot.day, statements }) }
}

fn Home.add_origins(edit self, rows: [Row], day: Day) {
  arrivals = rows.filter(row => row.standing is not :withdrawn and not @came_with(row))
  added = arrivals.map(row => Origin(row.id, day, row.address, row.list_date))
  @origins.append(added.sorted_by(each => each.arrival()))
}

// Returns the home's rows in the export of `day`, provided that they were logged. Each has its
// origin's list date.
pub fn Home.rows_on(self, day: Day) -> List<Row> {
  snapshot = @history_until(day).last() else return []
  origins = @all_origins()
  statements =
    @log.last_where(entry => entry.day <= day)?.statements else statement.implied_by(snapshot)
  statements.map(each => each.row(origins))
}

// Returns the origins of the home's listings, in the order in which they were first seen.
pub fn Home.all_origins(self) -> List<Origin> {
  if @is_corrected() { return @origins }
  var found = List<Origin>()
  for snapshot in @history {
    for listing in snapshot.listings[found.size..] {
      found.push(Origin(listing.id, snapshot.day, @shown_address(), listing.list_date))
    }
  }

  found
}

// The home is as it was, but for a last snapshot of that day, and what was first seen then.
pub spec fn is_without_day(before: Home, after: Home, day: Int) -> Bool {
  kept = before.history.size - if before.history.last()?.day == day { 1 } else { 0 }
  after.history == before.history[..kept]
    and after.origins == before.origins.filter(each => each.day != day)
    and (before.is_corrected() or after.place == before.place)
}

// If that takes away the address that it was shown under, it's shown under an earlier one.
pub fn Home.forget(edit self, day: Day) {
  claim is_without_day(old self, self, day)

  if @history.last()?.day == day { _ = @history.pop() }
  if @log.last()?.day == day { _ = @log.pop() }
  @origins.retain(each => each.day != day)
  if @is_corrected() {
    self = Home { ..Home.corrected(@origins), history: @history, log: @log }
  }
}

// Returns the history as it was after the export of `day`.
pub fn Home.history_until(self, day: Day) -> [Snapshot] {
  @history[..(@history.find_where(snapshot => snapshot.day > day) else @history.size)]
}

pub fn Home.has_listing(self, id: Str) -> Bool {
  @history.last() is some(latest) and latest.has_listing(id)
}

pub fn Home.is_found_by(self, search: Search) -> Bool {
  @has_listing(search.query)
    or search.finds(@place)
    or search.quotes(@printed_address)
    or @origins.any(each => search.finds(each.place) or search.quotes(each.printed_address))
}
