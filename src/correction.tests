import ./count
import ./details { Details }
import ./drawn
import ./export { Row }
import ./helpers { market_of, oak, oka, row }
import ./home_report
import ./market { Market }
import ./standing { Standing }

// Joins all the homes that these exports give.
pub fn join_all(exports: List<List<Row>>) -> Home? {
  market = market_of(exports)
  var home = market.homes[0]
  for other in market.homes[1..] { home = try joined(home, other, market.imports) }
  home
}

fn home_of(exports: List<List<Row>>) -> Home { join_all(exports) else panic("they may be joined") }

fn standings(exports: List<List<Row>>) -> List<Standing> {
  home_of(exports).history.map(snapshot => snapshot.standing)
}

test "a listing's move is no withdrawal or relisting" {
  expect standings([[oka()], [oak(standing: :for_sale(500))], [oka()]]) == [:for_sale(500)]
}

test "the newer address's row counts, unless it's withdrawn" {
  dearer = oak(standing: :for_sale(600))
  expect standings([[oka()], [dearer, oka()], [oak(standing: :withdrawn), oka()]])
    == [:for_sale(500), :for_sale(600), :for_sale(500)]
}

test "a day counts once, however the joined listings overlap" {
  home = home_of([[oka("A")], [oka("A"), oak("B")], [oak("B")], [], [oka("A"), oak("B")]])
  expect count.days_for_sale(home.history, 90, 4) == 4
}

test "a home is shown under its newest address, but not if that's withheld" {
  hidden = Row { ..row("H", :for_sale(500), "Withheld"), is_address_withheld: each(true, false) }
  expect home_of([[oka("B")], [oak("A")], [oka("C")]]).address == "12 Oak St"
  expect home_of([[oak("A"), oka("B")]]).address == "12 Oka St"
  expect home_of([[oka()], [hidden]]).address == "12 Oka St"
}

test "a joined home's details are the last that an open listing gave" {
  first = Row { ..oka("A"), details: Details { beds: 3, baths: 1 } }
  second = Row { ..oak("B"), details: Details { beds: 4 } }
  sold = Row { ..oak("B", :sold(none)), details: Details { beds: 5, area: 900 } }
  expect home_of([[first], [second], [sold], [oka("C")]]).history.last()?.details
    == Details { beds: 4, baths: 1, area: 900 }
}

test "of one day's details, a new listing's are the last, as they are in an import" {
  known = Row { ..oka("B"), details: Details { beds: 3 } }
  newcomer = Row { ..oak("A"), details: Details { beds: 4 } }
  expect home_of([[known], [newcomer, known]]).history.last()?.details == newcomer.details
}

test "forgetting a day forgets the address that came then" {
  var home = home_of([[oka()], [oak()]])
  home.forget(1)
  expect (home.address, home.places()) == ("12 Oka St", [oka().place])
}

// Returns the ids that each home has had.
fn groups(market: Market) -> List<Text> {
  market.homes.map(home => home.all_origins().map(origin => origin.id).join(" "))
}

test "an address with no unit can be split from the apartment that it was joined to" {
  rows = [("A", ""), ("B", "#1"), ("C", "#2")].map(
    ((id, unit)) => row(id, :for_sale(500), "1 Elm {unit}")
  )
  var market = market_of([rows])
  _ = market.join(["A", "B"])
  expect market.split(["1 Elm"]).map(home => home.address) == ["1 Elm #1", "1 Elm "]
  expect groups(market) == ["A", "B", "C"]
}

test "listings that are split together stay together, and apart from the others" {
  rows = ["A", "B", "C"].map(id => oak(id))
  var market = market_of([rows])
  _ = market.split(["A", "C"])
  _ = market.add_export(1, rows)
  expect groups(market) == ["A C", "B"]
}

test "a known listing may move to the home's other address, unless another home had it there" {
  for (has_twin, expected) in [(false, 1), (true, 2)] {
    twin = Row { ..oak("A"), details: Details { beds: 9 } }
    first: List<Row> = [oka("A"), Row { ..oak("B"), details: Details { beds: 1 } }]
    var market = market_of([first, first + if has_twin { [twin] } else { [] }])
    _ = market.join(["12 Oka St", "B"])
    _ = market.add_export(2, [twin], is_vouched_for: true)
    expect market.homes.size == expected
    expect market.homes.map(home => home.came_with(twin)).find(true) == expected - 1
  }
}

test "a new listing joins at either address, unless that's withheld or an apartment's with no unit" {
  hidden = Row { ..row("A", :for_sale(500), "Withheld"), is_address_withheld: true }
  flat = Row { ..row("B", :for_sale(500), "1 Elm #1"), details: Details { kind: :apartment } }
  no_unit = row("C", :for_sale(500), "1 Elm")
  var market = market_of([[hidden, flat, no_unit]])
  _ = market.join(["A", "B"])
  _ = market.join(["A", "C"])
  _ = market.add_export(1, [
    Row { ..hidden, id: "D" },
    Row { ..flat, id: "E" },
    Row { ..no_unit, id: "F" },
  ])
  expect groups(market) == ["A B C E", "D", "F"]
}

test "a short export is judged by the corrected homes" {
  var market = market_of([[oka("A"), oak("B"), oak("C")]])
  _ = market.join(["A", "B"])
  expect market.add_export(1, [oak("A"), oka("B"), oka("C")]).coverage.missing == 0

  // A new id at both addresses replaces one listing.
  expect market.add_export(2, [oak("D"), oka("D")]).coverage.missing == 2
}

test "undoing an import keeps a split, but forgets a listing that came then" {
  var market = market_of([[oak("A"), oak("B")], [oak("A"), oak("B"), oak("C")]])
  _ = market.split(["B"])
  _ = market.split([each("A", "C")])
  market.undo(1)
  expect groups(market) == ["A", "B"]
}

test "splitting what was joined gives back both homes, and changes no other" (seed: u64) {
  var market = Market()
  for export in drawn.dated_exports(seed, 20) {
    _ = market.add_export(export.day, export.rows(), export.is_vouched_for)
  }

  expected = market.homes.map(home => (home.address, home.history))
  ids = market.homes.map(home => home.all_origins().map(origin => origin.id))
  for at, second in ids {
    for first in ids[..at] {
      var corrected = copy market
      _ = corrected.join([first[0], second[0]]) catch refusal {
        expect refusal.lines[0].contains("apartments") and corrected == market
        continue
      }

      _ = corrected.split(second)
      expect corrected.homes.map(home => (home.address, home.history)) == expected
    }
  }
}

test "a new listing is compared with the row that counts, of a listing at both addresses" {
  older = Row { ..oka("A"), details: Details { beds: 2 } }
  newer = Row { ..oak("A"), details: Details { beds: 3 } }
  var market = market_of([[older], [newer]])
  _ = market.join(["A"])
  _ = market.add_export(2, [newer, older, Row { ..newer, id: "B" }])
  expect groups(market) == ["A A B"]
}

test "any address as printed names its home in show, join and split" (choices: [u8; 3], odd: Char) {
  streets = "10 High St|Flat 4, Rose Court|100 Highway #7|3 Oak Flat|10 High\nSt|1\u{200e}0 Elm"
  units = "|4|#4|0|N/A|Rear|Garden Flat|Flat One|Bldg 2 Apt 4|4, West|Dublin 4|Apt-4|No. 4|4{odd}"
  cells = List.filled_by(3, at => {
    options = [streets, units, "62704|SW1A 1AA|IL, 62704|0"][at].split('|').list()
    "\"{options[Int(choices[at]) % options.size].replace("\"", "\"\"")}\""
  })

  text = """
    id,address,unit,postcode,status,price
    A,{cells.join(",")},active,5
    B,{cells[0]},777,{cells[2]},active,5
    C,1 Ash Ln,,1,active,5
    """
  var market = market_of([export.parse(text, 0).rows])
  story = home_report.show(market, "A")
  in_story = story.cut_text(" (no details)").0
  in_table = home_report.list(market, _ => true).lines()[2].cut_text("  for sale").0.trim()
  printed: Text = each(in_story, in_table)
  expect home_report.show(market, printed).contains(story)
  _ = market.join([printed, "C"])
  expect groups(market) == ["A C", "B"]
  _ = market.split([printed])
  expect groups(market) == ["A", "B", "C"]
}
