import random
import ./address/address { Address }
import ./address/search { Search }
import ./details { Area }
import ./helpers { row }
import ./standing { Standing }

pub fn listing(id: Str, at: Str = "12 Oak St", details: Details = Details {}) -> Row {
  row(id, :for_sale(500), at, details)
}

// Imports each export, and returns the ids that each home has had.
pub fn groups(exports: List<List<Row>>) -> List<Text> {
  var homes = List<Home>()
  for day, rows in exports {
    homes = link(homes, rows).map(linked => linked.record(day, true))
  }

  homes.map(home => home.history[home.history.size - 1].listings.map(each => each.id).join(" "))
}

// Tries the rows in one export, and in one each.
fn together_or_apart(rows: List<Row>) -> List<Text> {
  groups(if each(true, false) { [rows] } else { rows.map(only => [only]) })
}

const small = Details { beds: 1, area: 600 }
const large = Details { beds: 3, area: 1500 }

test "a new id at the same tidied address is the same home" {
  expect together_or_apart([
    listing("A", "12 Oak Street", large),
    listing("B", "12 OAK ST.", large),
  ]) == ["A B"]
}

test "identical apartments in one building stay apart, even under one id" {
  rows = ["1 Elm St #1", "1 Elm St #2", "1 Elm St"].map(at => listing("A", at, small))
  expect together_or_apart(rows) == ["A", "A", "A"]
}

test "different details at one address are different homes" {
  rows = [listing("A", details: small), listing("B", details: large), listing("C", details: small)]
  expect together_or_apart(rows) == ["A C", "B"]
}

test "a listing that corrects its details keeps its home" {
  expect groups([
    [listing("A", details: small)],
    [listing("A", details: large)],
    [listing("B", details: large)],
  ]) == ["A B"]
}

test "an old row that lingers doesn't hide the relisting of a home that's been extended" {
  stale = row("A", each(Standing.withdrawn, Standing.sold(none)), details: small)
  expect groups([
    [listing("A", details: small)],
    [stale, listing("B", details: small)],
    [stale, listing("B", details: large)],
    [stale],
    [stale, listing("C", details: large)],
  ]) == ["A B C"]
}

test "a new listing is compared with what the home's own listing says that day" {
  (known, new) = each(("A", "B"), ("B", "A"))
  flat = Details { kind: :apartment }
  for (was, now, listed, is_same) in [
    (Details {}, flat, Details {}, false),
    (Details {}, small, large, false),
    (small, large, large, true),
  ] {
    rows = [listing(known, details: now), listing(new, details: listed)].sorted_by(row => row.id)
    expected: List<Text> = if is_same { ["{known} {new}"] } else { [known, new] }
    expect groups([[listing(known, details: was)], rows]) == expected
  }
}

test "an apartment with no unit is followed by its id alone" {
  flat = Details { ..small, kind: :apartment }
  expect together_or_apart([listing("A", details: flat), listing("B", details: small)])
    == ["A", "B"]
  expect together_or_apart([listing("A", details: small), listing("B", details: flat)])
    == ["A", "B"]
  expect together_or_apart([listing("U", "12 Oak St #9"), listing("A"), listing("B")])
    == ["U", "A", "B"]
  expect groups([[listing("A", details: flat)], [], [listing("A", details: flat)]]) == ["A"]
}

// Returns two agents' listings of like homes at one address, as they're read from an export.
pub fn offers(kind: Str, unit: Str, street: Str) -> List<Row> {
  home = "{street},{unit},{kind},62704,active,500"
  header = "id,agent,address,address 2,type,postcode,status,price"
  export.rows_of("{header}\nA,Ann,{home}\nB,Bo,{home}\n")
}

pub fn two_offers(kind: Str, unit: Str = "", street: Str = "1 Elm Rd") -> List<Text> {
  together_or_apart(offers(kind, unit, street))
}

test "two ground floor flats with no unit stay apart" {
  expect two_offers("Ground Floor Flat") == ["A", "B"]
}

test "two houses whose addresses are undisclosed stay apart" {
  expect two_offers("house", street: "Undisclosed") == ["A", "B"]
}

test "a listing with a withheld address is followed by its id, whatever else it says" {
  word = each("Undisclosed", "UNDISCLOSED", "withheld", "WithHeld")
  for form in ["@", "Address @", "0 @ Rd", "[@]", "@/Private", "@-1", "1 Elm Rd Apt 4 (@)"] {
    for (kind, unit) in [("house", ""), ("", ""), ("condo", "4B")] {
      rows = offers(kind, unit, form.replace("@", word))
      expect groups([rows, [], rows]) == ["A", "B"]
      expect groups(rows.map(only => [only])) == ["A", "B"]
    }
  }
}

test "an address isn't withheld by part of a word, or by its unit's column" {
  expect two_offers("house", street: each("1 Withhelden Rd", "1 Unwithheld Rd")) == ["A B"]
  expect two_offers("house", "Withheld") == ["A B"]
}

test "one agent's two listings at an address are two homes, unless it's known to be one" {
  ann = Row { ..listing("A"), agent: "Ann" }
  expect groups([[ann, Row { ..ann, id: "B" }]]) == ["A", "B"]
  expect groups([[ann, Row { ..ann, id: "B", agent: "Bo" }]]) == ["A B"]
  expect groups([[ann, Row { ..ann, id: "B", details: Details { kind: :house } }]]) == ["A B"]
  expect groups([[ann], [Row { ..ann, standing: :withdrawn }, Row { ..ann, id: "B" }]]) == ["A B"]
}

test "an agent is the same however their name is capitalized" {
  rows = [Row { ..listing("A"), agent: "Zoë Lee" }, Row { ..listing("B"), agent: "ZOË LEE" }]
  expect groups([rows]) == ["A", "B"]
}

test "a flat shows that its building has units, however its name or its block is written" {
  flat = listing("U", each("12 Oak St #9 Rose Court", "12 Oak St #9 Bldg 2"))
  expect together_or_apart([flat, listing("A"), listing("B")]) == ["U", "A", "B"]
  expect Search("12 Oak St").finds(flat.address.place)
}

test "a house with an annex is still recognized" {
  house = listing("A", details: Details { kind: :house })
  expect together_or_apart([listing("U", "12 Oak St #9"), house, listing("B")]) == ["U", "A B"]
}

test "a row that fits two homes goes to the exact one, or to neither" {
  both = [
    listing("A", details: Details { area: 1000 }),
    listing("B", details: Details { area: 1200 }),
  ]
  between = Details { area: 1100 }
  expect groups([both, [listing("C", details: between)], [listing("D", details: between)]])
    == ["A", "B", "C D"]
}

expect groups([[row("A", :withdrawn)]]).is_empty()

// The model's idea of a home, in one building. Areas are either equal or far apart.
data Group { unit: Text, ids: List<Text>, known: Details }

fn Group.learn(edit self, row: Row) {
  @ids.push_unique(row.id)
  is_current = row.standing is :for_sale(_) | :under_contract
  if is_current or @known.kind is none { @known.kind = row.details.kind else @known.kind }
  if is_current or @known.area is none { @known.area = row.details.area else @known.area }
}

fn Group.fits(self, row: Row, is_divided: Bool) -> Bool {
  kinds = [@known.kind, row.details.kind].filter_map(kind => kind)
  is_apartment = if kinds.is_empty() { is_divided } else { kinds.has(:apartment) }
  @unit == row.address.place.unit
    and not (is_apartment and @unit.is_empty())
    and (@known.area is none or row.details.area is none or @known.area == row.details.area)
}

// Follows the rules under "Linking" in NOTES.md.
fn link_plainly(edit found: List<Group>, rows: [Row]) {
  offers = rows.filter(row => {
    row.address.place.unit.is_empty() and row.standing is :for_sale(_) | :under_contract
  })

  is_divided = found.any(group => not group.unit.is_empty())
    or rows.any(row => not row.address.place.unit.is_empty())
    or ["Ann", "Bo"].any(agent => offers.count(row => row.agent == agent) > 1)

  var unknown = List<Row>()
  for row in rows {
    match found.find_where(
      group => group.unit == row.address.place.unit and group.ids.has(row.id)
    ) {
      some(at) => found[at].learn(row)
      none => if row.standing is not :withdrawn { unknown.push(row) }
    }
  }

  for row in unknown {
    fitting = List.filled_by(found.size, at => at).filter(at => found[at].fits(row, is_divided))
    exact = fitting.filter(at => fitting.size == 1 or found[at].known == row.details)
    if exact is [at] {
      found[at].learn(row)
    } else {
      found.push(Group { unit: row.address.place.unit, ids: [row.id], known: row.details })
    }
  }
}

fn draw_rows(edit rng: random.Rng, units: [Str]) -> List<Row> {
  standings: List<Standing> = [:for_sale(500), :under_contract, :sold(none), :withdrawn]
  kinds: List<Kind?> = [none, none, :house, :apartment]
  areas: List<Area?> = [none, 600, 1500]
  var rows = List<Row>()
  for id in ["A", "B", "C", "D", "E", "F"] {
    if rng.below(3) > 0 { continue }
    standing = standings[rng.below(4)]
    details = Details { kind: kinds[rng.below(4)], area: areas[rng.below(3)] }
    rows.push(Row {
      id,
      agent: ["", "Ann", "Bo"][rng.below(3)],
      address: Address {
        place: address.tidy("1 Elm Rd", units[rng.below(units.size)], "1"),
        printed: "",
      },
      details,
      standing,
    })
  }

  rows
}

test "drawn listings in one building are grouped as the model groups them" (seed: u64) {
  units = ["", "", "1", "2"].first_items(each(1, 4))
  var rng = random.new(seed), exports = List<List<Row>>(), expected = List<Group>()
  for _ in 0..6 {
    rows = draw_rows(edit rng, units)
    link_plainly(edit expected, rows)
    exports.push(rows)
  }

  expect groups(exports) == expected.map(group => group.ids.join(" "))
}
