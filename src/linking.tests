import ./helpers { row }

fn listing(id: Str, at: Str = "12 Oak St", details: Details = Details {}) -> Row {
  row(id, :for_sale(500), at, details)
}

// Imports each export, and returns the ids that each home has had.
fn groups(exports: List<List<Row>>) -> List<Text> {
  var homes = List<Home>()
  for day, rows in exports {
    homes = link(homes, rows).map(linked => linked.record(day, true))
  }

  homes.map(home => home.history[home.history.size - 1].listings.map(each => each.id).join(" "))
}

// Tries the rows in one export, and in one each.
fn together_or_apart(rows: List<Row>) -> List<Text> {
  groups(if each(true, false) { [rows] } else { rows.map(only => [only]) })
}

const small = Details { beds: 1, area: 600 }
const large = Details { beds: 3, area: 1500 }

test "a new id at the same tidied address is the same home" {
  expect together_or_apart([
    listing("A", "12 Oak Street", large),
    listing("B", "12 OAK ST.", large),
  ]) == ["A B"]
}

test "identical apartments in one building stay apart, even under one id" {
  rows = ["1 Elm St #1", "1 Elm St #2", "1 Elm St"].map(at => listing("A", at, small))
  expect together_or_apart(rows) == ["A", "A", "A"]
}

test "different details at one address are different homes" {
  rows = [listing("A", details: small), listing("B", details: large), listing("C", details: small)]
  expect together_or_apart(rows) == ["A C", "B"]
}

test "a listing that corrects its details keeps its home" {
  expect groups([
    [listing("A", details: small)],
    [listing("A", details: large)],
    [listing("B", details: large)],
  ]) == ["A B"]
}

test "a new listing is compared with what the home's own listing says that day" {
  (known, new) = each(("A", "B"), ("B", "A"))
  flat = Details { kind: :apartment }
  for (was, now, listed, is_same) in [
    (Details {}, flat, Details {}, false),
    (Details {}, small, large, false),
    (small, large, large, true),
  ] {
    rows = [listing(known, details: now), listing(new, details: listed)].sorted_by(row => row.id)
    expected: List<Text> = if is_same { ["{known} {new}"] } else { [known, new] }
    expect groups([[listing(known, details: was)], rows]) == expected
  }
}

test "an apartment with no unit is followed by its id alone" {
  flat = Details { ..small, kind: :apartment }
  expect together_or_apart([listing("A", details: flat), listing("B", details: small)])
    == ["A", "B"]
  expect together_or_apart([listing("A", details: small), listing("B", details: flat)])
    == ["A", "B"]
  expect together_or_apart([listing("U", "12 Oak St #9"), listing("A"), listing("B")])
    == ["U", "A", "B"]
  expect groups([[listing("A", details: flat)], [], [listing("A", details: flat)]]) == ["A"]
}

test "one agent's two listings at an address are two homes, unless it's known to be one" {
  ann = Row { ..listing("A"), agent: "Ann" }
  expect groups([[ann, Row { ..ann, id: "B" }]]) == ["A", "B"]
  expect groups([[ann, Row { ..ann, id: "B", agent: "Bo" }]]) == ["A B"]
  expect groups([[ann, Row { ..ann, id: "B", details: Details { kind: :house } }]]) == ["A B"]
  expect groups([[ann], [Row { ..ann, standing: :withdrawn }, Row { ..ann, id: "B" }]]) == ["A B"]
}

test "a house with an annex is still recognized" {
  house = listing("A", details: Details { kind: :house })
  expect together_or_apart([listing("U", "12 Oak St #9"), house, listing("B")]) == ["U", "A B"]
}

test "a row that fits two homes goes to the exact one, or to neither" {
  both = [
    listing("A", details: Details { area: 1000 }),
    listing("B", details: Details { area: 1200 }),
  ]
  between = Details { area: 1100 }
  expect groups([both, [listing("C", details: between)], [listing("D", details: between)]])
    == ["A", "B", "C D"]
}

expect groups([[row("A", :withdrawn)]]).is_empty()
