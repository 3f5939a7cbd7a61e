import server/scenarios { read_file_bytes, run_command }
import ./commands { output_of, refusal, report_of, with_tool }
import ./count
import ./details { Details }
import ./drawn
import ./export { Row }
import ./helpers { market_of, oak, oka, row }
import ./market { Market }
import ./model_report { squeeze }
import ./standing { Standing }

// Joins all the homes that these exports give.
pub fn join_all(exports: List<List<Row>>) -> Home? {
  market = market_of(exports)
  var home = market.homes[0]
  for other in market.homes[1..] { home = try joined(home, other, market.imports) }
  home
}

fn home_of(exports: List<List<Row>>) -> Home { join_all(exports) else panic("they may be joined") }

fn standings(exports: List<List<Row>>) -> List<Standing> {
  home_of(exports).history.map(snapshot => snapshot.standing)
}

test "a listing's move is no withdrawal or relisting" {
  expect standings([[oka()], [oak(standing: :for_sale(500))], [oka()]]) == [:for_sale(500)]
}

test "the newer address's row counts, unless it's withdrawn" {
  dearer = oak(standing: :for_sale(600))
  expect standings([[oka()], [dearer, oka()], [oak(standing: :withdrawn), oka()]])
    == [:for_sale(500), :for_sale(600), :for_sale(500)]
}

test "a day counts once, however the joined listings overlap" {
  home = home_of([[oka("A")], [oka("A"), oak("B")], [oak("B")], [], [oka("A"), oak("B")]])
  expect count.days_for_sale(home.history, 90, 4) == 4
}

test "a home is shown under its newest address, but not if that's withheld" {
  var hidden = row("H", :for_sale(500), "Withheld")
  hidden.address.is_withheld = each(true, false)
  expect home_of([[oka("B")], [oak("A")], [oka("C")]]).printed_address == "12 Oak St"
  expect home_of([[oak("A"), oka("B")]]).printed_address == "12 Oka St"
  expect home_of([[oka()], [hidden]]).printed_address == "12 Oka St"
}

test "a joined home's details are the last that an open listing gave" {
  first = Row { ..oka("A"), details: Details { beds: 3, baths: 1 } }
  second = Row { ..oak("B"), details: Details { beds: 4 } }
  sold = Row { ..oak("B", :sold(none)), details: Details { beds: 5, area: 900 } }
  expect home_of([[first], [second], [sold], [oka("C")]]).history.last()?.details
    == Details { beds: 4, baths: 1, area: 900 }
}

test "of one day's details, a new listing's are the last, as they are in an import" {
  known = Row { ..oka("B"), details: Details { beds: 3 } }
  newcomer = Row { ..oak("A"), details: Details { beds: 4 } }
  expect home_of([[known], [newcomer, known]]).history.last()?.details == newcomer.details
}

test "forgetting a day forgets the address that came then" {
  var home = home_of([[oka()], [oak()]])
  home.forget(1)
  expect (home.printed_address, home.places()) == ("12 Oka St", [oka().address.place])
}

// Returns the ids that each home has had.
pub fn groups(market: Market) -> List<Text> {
  market.homes.map(home => home.all_origins().map(origin => origin.id).join(" "))
}

test "an address with no unit can be split from the apartment that it was joined to" {
  rows = [("A", ""), ("B", "#1"), ("C", "#2")].map(
    ((id, unit)) => row(id, :for_sale(500), "1 Elm {unit}")
  )
  var market = market_of([rows])
  _ = market.join(["A", "B"])
  expect market.split(["1 Elm"]).map(home => home.printed_address) == ["1 Elm #1", "1 Elm "]
  expect groups(market) == ["A", "B", "C"]
}

test "listings that are split together stay together, and apart from the others" {
  rows = ["A", "B", "C"].map(id => oak(id))
  var market = market_of([rows])
  _ = market.split(["A", "C"])
  _ = market.add_export(1, rows)
  expect groups(market) == ["A C", "B"]
}

test "a known listing may move to the home's other address, unless another home had it there" {
  for (has_twin, expected) in [(false, 1), (true, 2)] {
    twin = Row { ..oak("A"), details: Details { beds: 9 } }
    first: List<Row> = [oka("A"), Row { ..oak("B"), details: Details { beds: 1 } }]
    var market = market_of([first, first + if has_twin { [twin] } else { [] }])
    _ = market.join(["12 Oka St", "B"])
    _ = market.add_export(2, [twin], is_vouched_for: true)
    expect market.homes.size == expected
    expect market.homes.map(home => home.came_with(twin)).find(true) == expected - 1
  }
}

test "a new listing joins at either address, unless that's withheld or an apartment's with no unit" {
  var hidden = row("A", :for_sale(500), "Withheld")
  hidden.address.is_withheld = true
  flat = Row { ..row("B", :for_sale(500), "1 Elm #1"), details: Details { kind: :apartment } }
  no_unit = row("C", :for_sale(500), "1 Elm")
  var market = market_of([[hidden, flat, no_unit]])
  _ = market.join(["A", "B"])
  _ = market.join(["A", "C"])
  _ = market.add_export(1, [
    Row { ..hidden, id: "D" },
    Row { ..flat, id: "E" },
    Row { ..no_unit, id: "F" },
  ])
  expect groups(market) == ["A B C E", "D", "F"]
}

test "a short export is judged by the corrected homes" {
  var market = market_of([[oka("A"), oak("B"), oak("C")]])
  _ = market.join(["A", "B"])
  expect market.add_export(1, [oak("A"), oka("B"), oka("C")]).coverage.missing == 0

  // A new id at both addresses replaces one listing.
  expect market.add_export(2, [oak("D"), oka("D")]).coverage.missing == 2
}

test "undoing an import keeps a split, but forgets a listing that came then" {
  var market = market_of([[oak("A"), oak("B")], [oak("A"), oak("B"), oak("C")]])
  _ = market.split(["B"])
  _ = market.split([each("A", "C")])
  market.undo(1)
  expect groups(market) == ["A", "B"]
}

test "splitting what was joined gives back both homes, and changes no other" (seed: u64) {
  var market = Market()
  for export in drawn.dated_exports(seed, 20) {
    _ = market.add_export(export.day, export.rows(), export.is_vouched_for)
  }

  expected = market.homes.map(home => (home.printed_address, home.history))
  ids = market.homes.map(home => home.all_origins().map(origin => origin.id))
  for at, second in ids {
    for first in ids[..at] {
      var corrected = copy market
      _ = corrected.join([first[0], second[0]]) catch refusal {
        expect refusal.lines[0].contains("apartments") and corrected == market
        continue
      }

      _ = corrected.split(second)
      expect corrected.homes.map(home => (home.printed_address, home.history)) == expected
    }
  }
}

test "a new listing is compared with the row that counts, of a listing at both addresses" {
  older = Row { ..oka("A"), details: Details { beds: 2 } }
  newer = Row { ..oak("A"), details: Details { beds: 3 } }
  var market = market_of([[older], [newer]])
  _ = market.join(["A"])
  _ = market.add_export(2, [newer, older, Row { ..newer, id: "B" }])
  expect groups(market) == ["A A B"]
}

const link_headings = "id,address,unit,postcode,status,price,agent,beds"

const mill_road = """
  C1,9 Mill Rd,1,62704,active,600000,Ann,2
  C2,9 Mill Rd,2,62704,active,610000,Bo,2
  """

// Oak Street's address is corrected, Elm Road has two spellings, and Fir Lane is two houses.
fn import_wrong_links() {
  var rows = """
    A1,12 Oka St,,62704,active,450000,Ann,3
    B1,3 Elm,,62704,active,500000,Ann,4
    {mill_road}
    D1,Fir Lane,,62704,active,300000,Ann,2
    D2,Fir Lane,,62704,active,340000,Bo,2
    """
  expect report_of("2027-01-04", link_headings, rows) == """
    2027-01-04: 6 listings

    Address              Change  Days   Asking  At first  Listings
    12 Oka St, 62704     new        1  450,000   450,000  A1 (Ann)
    3 Elm, 62704         new        1  500,000   500,000  B1 (Ann)
    9 Mill Rd #1, 62704  new        1  600,000   600,000  C1 (Ann)
    9 Mill Rd #2, 62704  new        1  610,000   610,000  C2 (Bo)
    Fir Lane, 62704      new        1  300,000   300,000  D1 (Ann), D2 (Bo)
    """

  rows = """
    A1,12 Oak St,,62704,active,430000,Ann,3
    B1,3 Elm,,62704,active,500000,Ann,4
    B2,3 Elm Rd,,62704,active,490000,Bo,4
    {mill_road}
    D1,Fir Lane,,62704,sold,295000,Ann,2
    D2,Fir Lane,,62704,active,340000,Bo,2
    """
  expect report_of("2027-02-04", link_headings, rows) == """
    2027-02-04: 7 listings

    Address           Change            Days   Asking  At first  Listings
    12 Oka St, 62704  withdrawn           31  450,000   450,000  -
    Fir Lane, 62704   sold for 295,000    31  300,000   300,000  -
    12 Oak St, 62704  new                  1  430,000   430,000  A1 (Ann)
    3 Elm Rd, 62704   new                  1  490,000   490,000  B2 (Bo)
    """
}

test "wrong links are put right by hand, and stay so" with scenarios {
  with_tool(() => {
    import_wrong_links()
    expect output_of("buyer set Kim 440,000") == "Kim  440,000"
    expect output_of("join A1") == """
      12 Oak St, 62704 (beds 3)
      32 days for sale and 1 cut from 2027-01-04 to 2027-02-04

      Date        Status     Asking  Change         Listings
      2027-01-04  for sale  450,000  new            A1 (Ann)
      2027-02-04  for sale  430,000  cut by 20,000  A1 (Ann)
      """
    expect output_of("join B1 '3 Elm Road'") == """
      3 Elm Rd, 62704 (beds 4)
      32 days for sale and 1 cut from 2027-01-04 to 2027-02-04

      Date        Status     Asking  Change                        Listings
      2027-01-04  for sale  500,000  new                           B1 (Ann)
      2027-02-04  for sale  490,000  extra listing, cut by 10,000  B1 (Ann), B2 (Bo)
      """
    expect run_command("join C1 C2").stderr.contains("apartments")
    expect output_of("split D2") == """
      Fir Lane, 62704 (beds 2)
      31 days for sale and 0 cuts from 2027-01-04 to 2027-02-04

      Date        Status     Asking  Change            Listings
      2027-01-04  for sale  300,000  new               D1 (Ann)
      2027-02-04  sold            -  sold for 295,000  -

      Fir Lane, 62704 (beds 2)
      32 days for sale and 0 cuts from 2027-01-04 to 2027-02-04

      Date        Status     Asking  Change  Listings
      2027-01-04  for sale  340,000  new     D2 (Bo)
      """

    rows = """
      A1,12 Oak St,,62704,active,430000,Ann,3
      B3,3 Elm,,62704,active,475000,Cy,4
      {mill_road}
      D1,Fir Lane,,62704,sold,295000,Ann,2
      D2,Fir Lane,,62704,active,340000,Bo,2
      """
    expect report_of("2027-02-08", link_headings, rows) == """
      2027-02-08: 6 listings

      Address          Change                   Days   Asking  At first  Listings
      3 Elm Rd, 62704  relisted, cut by 15,000    36  475,000   500,000  B3 (Cy)

      Newly within budget for Kim (440,000):
        Fir Lane, 62704  340,000  36 days  D2 (Bo)
      """
  })
}

test "a correction that's refused says what it found, and changes nothing" with scenarios {
  with_tool(() => {
    import_wrong_links()
    saved = read_file_bytes("tdom.data")
    flats = "9 Mill Rd #1, 62704: C1\ntdom: 9 Mill Rd #2, 62704: C2"
    fir_lane = "Fir Lane, 62704: D1, D2"
    oak_street = "12 Oka St, 62704: A1\ntdom: 12 Oak St, 62704: A1"
    no_owner = "a split needs exactly one home with all of those listings, but found"
    cases: List<(Text, Text)> = [
      ("split D1 Z9", "{no_owner} 0\ntdom: {fir_lane}"),
      ("split C1 C2", "{no_owner} 0\ntdom: {flats}"),
      ("split A1", "{no_owner} 2\ntdom: {oak_street}"),
      ("split D1 D2", "a split has to leave the home another listing\ntdom: {fir_lane}"),
      ("split 'Fir Ln'", "a split has to leave the home another listing\ntdom: {fir_lane}"),
      ("join Z9", "a join needs exactly two homes, but found 0"),
      ("join D1 D2", "a join needs exactly two homes, but found 1\ntdom: {fir_lane}"),
      (
        "join D1 '9 Mill Rd'",
        "a join needs exactly two homes, but found 3\ntdom: {flats}\ntdom: {fir_lane}",
      ),
      ("join C1 C2", "different apartments can't be joined\ntdom: {flats}"),
    ]
    for (command, message) in cases { expect run_command(command) == refusal(message) }
    expect read_file_bytes("tdom.data") == saved
  })
}

test "a joined home is found by either address, until the newer one's import is undone"
    with scenarios {
  with_tool(() => {
    import_wrong_links()
    printed = output_of("join A1")
    for name in ["A1", "'12 Oka St'", "'12 Oak Street'"] {
      expect output_of("show {name}") == printed
    }

    expect squeeze(output_of("report"))[2]
      == "12 Oak St, 62704 cut by 20,000 32 430,000 450,000 A1 (Ann)"

    _ = output_of("undo 2027-02-04")
    expect output_of("show A1").starts_with("12 Oka St, 62704")
    expect run_command("show '12 Oak St'").exit_code == 1
  })
}

test "a split by address takes back a join" with scenarios {
  with_tool(() => {
    import_wrong_links()
    reads = ["homes --all", "show A1", "show B1", "report 2027-01-04", "report"]
    before = reads.map(command => output_of(command))
    (names, address) = each(
      ("A1", "12 Oka St"),
      ("A1", "12 Oak Street, 62704"),
      ("B1 C1", "3 Elm"),
      ("B1 C1", "9 Mill Rd #1"),
    )
    _ = output_of("join {names}")
    _ = output_of("split '{address}'")
    expect reads.map(command => output_of(command)) == before
  })
}
