// Decides which home each row of an export is about.
import unicode
import ./address/address { Place }
import ./day { Day }
import ./details { Details, Kind }
import ./export { Row }
import ./home { Home, follows_from }

// A home, and its rows in the export.
pub type Link {
  pub readonly home: Home,
  pub readonly rows: List<Row> = [],
  // What's known of the home, including from those rows.
  details: Details,
}
  claim every row in @rows { @home.is_at(row.address.place) }

fn Link.new(take home: Home) -> Link {
  details = home.history.last()?.details else Details {}
  Link { home, details }
}

// A new listing never joins a home whose details differ, or an apartment that isn't singled out.
// Nor does it if either's address is withheld.
spec fn may_join(row: Row, home: Home, known: Details) -> Bool {
  row.standing is not :withdrawn
    and not row.address.is_withheld
    and not home.is_withheld_at(row.address.place)
    and known.agrees_with(row.details)
    and (row.address.place.singles_out_apartment()
      or (known.kind != :apartment and row.details.kind != :apartment))
}

fn Link.add(edit self, row: Row) {
  proved require @home.is_at(row.address.place)
  proved require @home.has_listing(row.id) or may_join(row, @home, @details)

  // An id has one row at each address, so only a corrected home's rows need searching.
  is_second_row = @home.is_corrected() and @rows.any(each => each.id == row.id)
  @rows.push(row)
  if is_second_row {
    // Only one of a listing's rows counts.
    @details = @home.history.last()?.details else Details {}
    for each in @home.counted(@rows) { @details = each.details_after(@details) }
  } else {
    @details = row.details_after(@details)
  }
}

// Returns the home, with the day's rows added to its history.
pub fn Link.record(take self, day: Day, is_complete: Bool) -> Home {
  claim follows_from(old @home, result, is_complete)

  Link { home, rows, .. } = take self
  var updated = home
  updated.record(day, rows, is_complete)
  updated
}

// There's a link for each remembered home, in their order, and then one for each new home. Their
// rows all come from the export.
pub spec fn is_linking_of(links: [Link], homes: [Home], rows: [Row]) -> Bool {
  links.size >= homes.size and every at, linked in links {
    (if at < homes.size { linked.home == homes[at] } else { linked.home.history.is_empty() })
      and every row in linked.rows { rows.has(row) }
  }
}

spec fn is_linked(row: Row, links: [Link]) -> Bool {
  any linked in links { linked.rows.has(row) }
}

// Rows are only ever added, so one that's linked stays linked.
proof fn stays_linked(before: [Link], after: [Link], at: Int, added: Row, rows: [Row]) {
  require 0 <= at < after.size and before.size <= after.size
  require after[at].rows == (if at < before.size { before[at].rows + [added] } else { [added] })
  require every other in 0..before.size { other == at or after[other].rows == before[other].rows }
  claim is_linked(added, after)
  claim every row in rows {
    if is_linked(row, before) { is_linked(row, after) }
  }
}

pub fn link(take homes: List<Home>, rows: [Row]) -> List<Link> {
  claim is_linking_of(result, old homes, rows)

  // No listing that's on the market or sold is dropped.
  claim every row in rows { row.standing is :withdrawn or is_linked(row, result) }

  divided = beside_other_units(homes, rows).union(listed_twice_by_one_agent(rows))
  var links = List<Link>(), positions = Map<Place, List<Size>>()
  for home in take homes {
    for place in home.places() { positions.get_or_insert(place, []).push(links.size) }
    links.push(Link(home))
  }

  // Known listings go first, so that a new one is compared with what they say today.
  var newcomers = List<Size>()
  for number, row in rows {
    invariant every done in 0..number { newcomers.has(done) or is_linked(rows[done], links) }

    spec before = links
    if find_by_id(links, positions.get(row.address.place) else [], row) is some(at) {
      links[at].add(row)
      proof stays_linked(before, links, at, row, rows)
    } else {
      newcomers.push(number)
    }
  }

  for placed, number in newcomers {
    invariant every each, row in rows {
      newcomers[placed..].has(each) or row.standing is :withdrawn or is_linked(row, links)
    }

    spec before = links
    row = rows[number]
    edit candidates = positions.get_or_insert(row.address.place, [])
    if find_by_details(links, candidates, row, divided.has(row.address.place)) is some(at) {
      links[at].add(row)

      // Adding a row to one home takes none from another.
      proof stays_linked(before, links, at, row, rows)
    } else if row.standing is not :withdrawn {
      candidates.push(links.size)
      links.push(Link { home: Home(row.address), rows: [row], details: row.details })

      // Nor does starting a new home.
      proof stays_linked(before, links, before.size, row, rows)
    }
  }

  links
}

// Returns the places that single out no apartment, in buildings that have some other unit.
fn beside_other_units(homes: [Home], rows: [Row]) -> Set<Place> {
  var places = homes.flat_map(home => home.places())
  for row in rows { places.push(row.address.place) }

  var units = Map<Place, Set<Text>>()
  for place in places {
    if not place.singles_out_apartment() { units[place.building()] = Set() }
  }

  for place in places {
    if place.unit.is_empty() { continue }
    for building in place.buildings() {
      if edit units.get(building) is some(given) { given.add(place.unit) }
    }
  }

  var found = Set<Place>()
  for place in places {
    if place.singles_out_apartment() { continue }
    if units.get(place.building()) is some(given) and given.any(unit => unit != place.unit) {
      found.add(place)
    }
  }

  found
}

// Two agents may offer one home, but one agent with two offers at an address likely has two homes.
fn listed_twice_by_one_agent(rows: [Row]) -> Set<Place> {
  var seen = Set<(Place, Text)>(), repeated = Set<Place>()
  for row in rows {
    if row.agent.is_empty() or not row.standing.is_open() { continue }
    if not seen.add((row.address.place, unicode.name_key(row.agent))) {
      repeated.add(row.address.place)
    }
  }

  repeated
}

fn find_by_id(links: [Link], candidates: [Size], row: Row) -> Size? {
  claim if result is some(at) { at < links.size and links[at].home.is_at(row.address.place) }
  claim if result is some(at) { links[at].home.has_listing(row.id) }

  // A joined home may have had the id at another of its addresses, but one that had it here wins.
  first = try candidates.find_where(each => links[each].home.has_listing(row.id))
  at = candidates[first..].first_where(each => {
    links[each].home.has_listing(row.id) and links[each].home.came_with(row)
  }) else candidates[first]

  if not links[at].home.is_at(row.address.place) { panic("homes are indexed by their places") }
  at
}

fn find_by_details(links: [Link], candidates: [Size], row: Row, is_divided: Bool) -> Size? {
  claim if result is some(at) { at < links.size and links[at].home.is_at(row.address.place) }
  claim if result is some(at) { may_join(row, links[at].home, links[at].details) }

  if row.address.is_withheld { return none }
  var agreeing = List<Size>()
  for at in candidates {
    if not links[at].home.is_at(row.address.place) { panic("homes are indexed by their places") }
    if links[at].could_be(row, is_divided) { agreeing.push(at) }
  }

  // A row that fits several homes equally well isn't given to any of them.
  if agreeing.size > 1 { agreeing.retain(at => links[at].details == row.details) }
  if agreeing is [only] { only } else { none }
}

fn Link.could_be(self, row: Row, is_divided: Bool) -> Bool {
  // The withdrawal of a listing that was never seen says nothing about the home's other listings.
  if row.standing is :withdrawn { return false }
  may_be_neighbor = not row.address.place.singles_out_apartment()
    and may_be_apartment(@details.kind, row.details.kind, is_divided)
  not may_be_neighbor
    and @details.agrees_with(row.details)
    and not @home.is_withheld_at(row.address.place)
}

// A building's apartments are often identical, so without a unit their details prove nothing.
table may_be_apartment(remembered: Kind?, listed: Kind?, is_divided: Bool) -> Bool {
  some(:apartment) | _                | _    => true
  _                | some(:apartment) | _    => true
  none             | none             | true => true
  _                | _                | _    => false
}
