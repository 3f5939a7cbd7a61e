// A slow, plain version of the rules for corrections. It keeps every export whole, and reads them
// all again whenever it's asked anything.
import random
import ./address/address { Place }
import ./correction
import ./daily_report
import ./details { Details, Rooms }
import ./drawn { Export, Says }
import ./export { Row }
import ./helpers { row }
import ./home_report
import ./market { Market }
import ./model { Town }
import ./model_report { squeeze }

// A listing's first row at one address, and a number for the home that it belongs to.
data Member { first: Row, day: Int, home: Int }

data Archive {
  exports: List<(List<Row>, Bool)> = [],
  // In the order in which they were first seen.
  members: List<Member> = [],
  unused_number: Int = 0,
}

fn is_same(a: Row, b: Row) -> Bool { a.id == b.id and a.address.place == b.address.place }

fn Archive.homes(self) -> List<List<Member>> { @members.group_by(member => member.home).values() }

fn address_order(home: [Member]) -> List<Place> {
  Set.of(home.map(member => member.first.address.place)).keys()
}

// Returns the row that counts for each of the home's listings, the known ones first.
fn rows_of(home: [Member], day: Int, rows: [Row]) -> List<Row> {
  var best = Map<Text, Row>()
  for place in address_order(home) {
    for said in rows {
      if said.address.place != place
          or not home.any(member => member.day <= day and is_same(member.first, said)) {
        continue
      }

      is_beaten = said.standing is :withdrawn
        and best.get(said.id) is some(older)
        and older.standing is not :withdrawn
      if not is_beaten { best[said.id] = said }
    }
  }

  best.values().sorted_by(
    said => (not home.any(member => member.day < day and member.first.id == said.id), said.id)
  )
}

// Returns the town as of `until`, as if each home's listings had always been linked.
fn Archive.town(self, until: Int) -> Town {
  var town = Town {}
  for day, (rows, is_complete) in @exports[..until + 1] {
    homes = @homes().map(home => rows_of(home, day, rows))
    town.record(Export { day, homes, is_vouched_for: false }, is_complete)
  }

  for at, edit house in town.houses {
    home = @homes()[at]
    newest = address_order(home).last()
    house.first_row = home.filter(member => member.first.address.place == newest)[0].first
  }

  town
}

fn Archive.details(self, home: [Member]) -> Details {
  var known = Details {}
  for day, (rows, _) in @exports {
    for said in rows_of(home, day, rows) {
      is_open = said.standing is :for_sale(_) | :under_contract
      if is_open or known.beds is none { known.beds = said.details.beds else known.beds }
    }
  }

  known
}

// Which home a new id joins is the program's to decide, and is tested with the rest of linking.
fn Archive.add(edit self, rows: [Row], is_complete: Bool, market: Market) {
  for said in rows {
    if said.standing is :withdrawn or @members.any(member => is_same(member.first, said)) {
      continue
    }

    home = market.homes.first_where(each => each.came_with(said)) else panic("no row is dropped")
    fellow = @members.first_where(member => home.came_with(member.first))
    @members.push(Member { first: said, day: @exports.size, home: fellow?.home else @new_number() })
  }

  @exports.push((rows, is_complete))
}

fn Archive.new_number(edit self) -> Int {
  @unused_number += 1
  @unused_number
}

const streets: List<Text> = ["1 Elm", "1 Elm Rd", "2 Oak St"]
const ids: List<Text> = ["A", "B", "C", "D"]

// Changes a few of the rows, which are kept by id and then by street.
fn draw_export(edit rng: random.Rng, edit feed: List<Row?>) -> List<Row> {
  beds: List<Rooms?> = [none, 2, 2, 3]
  for _ in 0..1 + rng.below(4) {
    at = rng.below(feed.size)
    says = if rng.below(3) == 0 { Says.nothing } else { Says.all[rng.below(Says.all.size)] }
    details = Details { beds: beds[rng.below(beds.size)] }
    agent = "Agent{at}"
    feed[at] = says.standing.map(standing => Row {
      ..row(ids[at / streets.size], standing, streets[at % streets.size], details),
      agent,
    })
  }

  feed.filter_map(said => said)
}

fn draw_name(edit rng: random.Rng) -> Text {
  names = ids + streets
  names[rng.below(names.size)]
}

fn Member.is_named(self, names: [Text]) -> Bool {
  names.has(@first.id) or names.has(@first.address.printed)
}

fn join(edit archive: Archive, edit market: Market, names: [Text]) {
  found = archive.homes().filter(home => home.any(member => member.is_named(names)))
  [first, second] = found else {
    expect market.join(names) fails correction.Refusal { .. }
    return
  }

  _ = market.join(names)
  for edit member in archive.members {
    if member.home == second[0].home { member.home = first[0].home }
  }
}

fn split(edit archive: Archive, edit market: Market, names: [Text]) {
  found =
    archive.homes().filter(home => names.all(name => home.any(member => member.is_named([name]))))
  if found.size != 1 or found[0].all(member => member.is_named(names)) {
    expect market.split(names) fails correction.Refusal { .. }
    return
  }

  _ = market.split(names)
  number = archive.new_number()
  for edit member in archive.members {
    if member.home == found[0][0].home and member.is_named(names) { member.home = number }
  }
}

// Leaves out what follows a report's changes, and a short export's figures, which stay as judged.
fn changes(lines: [Text]) -> List<Text> {
  start = lines.find_where(line => line.starts_with("Address ") or line == "No changes.")
    else panic("a report has one or the other")
  end = lines.find_where(line => line.starts_with("Newly ") or line.starts_with("Kept "))
    else lines.size
  copy lines[start..end]
}

test "after any imports, corrections and undos, each home is as if always linked" (seed: u64) {
  var rng = random.new(seed), market = Market(), archive = Archive {}
  var feed: List<Row?> = List.filled(ids.size * streets.size, none)
  market.gap = 2
  for _ in 0..30 {
    day = archive.exports.size
    names = List.filled_by(1 + rng.below(2), _ => draw_name(edit rng))
    match rng.below(9) {
      0 | 1 => join(edit archive, edit market, names)
      2 | 3 => split(edit archive, edit market, names)
      4 if day > 0 => {
        market.put_buyer("Kim", if day % 2 == 0 { 400 } else { 500 })
        market.undo(day - 1)
        _ = archive.exports.pop()
        archive.members.retain(member => member.day < day - 1)
      }
      else => {
        whole = draw_export(edit rng, edit feed)
        kept = whole.first_items(if rng.below(3) == 0 { rng.below(3) } else { whole.size })
        rows = kept.map(said => Row { ..said, list_date: drawn.list_date(edit rng, day) })
        imported = market.add_export(day, rows)
        archive.add(rows, imported.is_complete, market)
      }
    }

    if archive.exports.is_empty() { continue }
    expect squeeze(home_report.list(market, _ => true))
      == model_report.homes(archive.town(archive.exports.size - 1), market.gap, _ => true)
    expect market.homes.map(home => home.history[home.history.size - 1].details)
      == archive.homes().map(home => archive.details(home))
  }

  for day, imported in market.imports {
    verdict = model.Verdict { expected: 0, missing: 0, is_complete: true }
    expect changes(squeeze(daily_report.render(market, imported)))
      == changes(model_report.daily(archive.town(day), verdict, 0, market.gap))
  }
}
