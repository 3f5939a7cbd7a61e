import server/scenarios { read_file_bytes, run_command, write_file }
import ./commands { import_until, monday, output_of, refusal, with_tool }
import ./export { Row }
import ./helpers { market_of, row }
import ./market { Market }
import ./standing { Standing }

fn houses(
  from: Int,
  until: Int,
  prefix: Str = "A",
  standing: Standing = :for_sale(500),
) -> List<Row> {
  List.filled_by(until - from, at => row("{prefix}{from + at}", standing, "{from + at} Oak St"))
}

fn withdrawn(market: Market) -> Int {
  market.homes.count(home => home.history.last()?.standing == :withdrawn)
}

fn withdrawn_by(first: [Row], second: [Row]) -> Int {
  var market = market_of([first])
  _ = market.add_export(2, second)
  withdrawn(market)
}

test "an export may leave out a fifth of the listings, but no more" {
  expect withdrawn_by(houses(0, 100), houses(0, 80)) == 20
  expect withdrawn_by(houses(0, 100), houses(0, 79)) == 0
}

test "a small agency may lose one listing, but not to an empty export" {
  expect withdrawn_by(houses(0, 2), houses(0, 1)) == 1
  expect withdrawn_by(houses(0, 1), []) == 0
}

test "other rows don't make up for the missing ones" {
  padding = houses(100, 200, standing: each(Standing.sold(none), Standing.for_sale(1)))
  expect withdrawn_by(houses(0, 10), houses(0, 5) + padding) == 0
}

test "pending listings can be missing too" {
  pending = houses(10, 20, standing: :under_contract)
  expect withdrawn_by(houses(0, 10) + pending, houses(0, 10)) == 0
  expect withdrawn_by(houses(0, 10) + pending, houses(0, 6) + pending) == 4
}

test "one home's extra listings don't make up for other homes' missing ones" {
  extras = List.filled_by(5, at => row("B{at}", :for_sale(500), "0 Oak St"))
  expect withdrawn_by(houses(0, 10), houses(0, 5) + extras) == 0
}

test "withdrawn listings that were never seen don't stand in for the missing ones" {
  expect withdrawn_by(houses(0, 10), houses(0, 10, "Old", :withdrawn)) == 0
}

test "listings that are renumbered or marked withdrawn aren't missing" {
  expect withdrawn_by(houses(0, 10), houses(0, 9, "B")) == 1
  expect withdrawn_by(houses(0, 10), houses(0, 9, standing: :withdrawn)) == 10
}

test "a short export is trusted only when the user vouches for it, however often it comes" {
  var market = market_of([houses(0, 10)])
  short = houses(0, 4) + houses(4, 5, standing: :withdrawn)
  for day in 2..9 { expect not market.add_export(day, short).is_complete }
  expect withdrawn(market) == 0
  expect market.add_export(9, short, is_vouched_for: true).is_complete
  expect withdrawn(market) == 6
}

test "a short export's own new listings don't make it look whole the next day" {
  var market = market_of([houses(0, 10)])
  for day in 2..5 { _ = market.add_export(day, houses(3, 15)) }
  expect withdrawn(market) == 0
}

test "after a short export, a whole one withdraws again" {
  var market = market_of([houses(0, 12)])
  expect not market.add_export(2, houses(0, 2)).is_complete
  expect market.add_export(3, houses(0, 10)).is_complete
  expect withdrawn(market) == 2
}

test "exports that leave out the same listings are judged alike, whatever they add" (
  sizes: (u8, u8),
  growth: [u8; 4],
) {
  missing = Int(sizes.0 % 8)
  var until = missing + 1 + Int(sizes.1 % 20)
  var market = market_of([houses(0, until)]), verdicts = Set<Bool>()
  for at, added in growth {
    until += Int(added % 30)
    verdicts.add(market.add_export(2 + at, houses(missing, until)).is_complete)
  }

  expect verdicts.size == 1

  // Once they're back, the market is judged at its new size.
  expect market.add_export(8, houses(0, until)).is_complete
  expect market.add_export(9, houses(until / 5, until)).is_complete
}

test "a short export is called out, and withdraws only with --complete" with scenarios {
  with_tool(() => {
    import_until(4)
    expect output_of("import 2027-01-05 empty.csv").contains("Open listings left out: 4 of 4.")
    expect output_of("homes").starts_with("3 homes on 2027-01-05")
    _ = output_of("import 2027-01-06 empty.csv --complete")
    expect output_of("homes") == "0 homes on 2027-01-06"
  })
}

test "an export that stops in the middle of a price isn't taken for a cut" with scenarios {
  with_tool(() => {
    import_until(4)
    before = output_of("homes")
    write_file("cut.csv", "id,address,postcode,status,price\nA1,12 Oak St,62704,active,45")
    expect run_command("import 2027-01-05 cut.csv")
      == refusal("the export is short, and its last line looks cut off\ntdom: nothing was imported")
    expect output_of("homes") == before
  })
}

const unended = """
  the last line looks cut off, since the previous export's had a line ending
  tdom: if it's really whole, repeat this once with --complete
  tdom: nothing was imported
  """

test "an export that loses just the end of its last price isn't taken for a cut" with scenarios {
  with_tool(() => {
    whole = "id,address,postcode,status,price\nA1,12 Oak St,62704,active,450000\n"
    write_file("whole.csv", whole)
    write_file("cut.csv", whole.trim_suffix("0000\n"))
    _ = output_of("import 2027-01-04 whole.csv")
    expect run_command("import 2027-01-05 cut.csv") == refusal(unended)
  })
}

test "wherever a line is cut off, the export changes nothing" with scenarios {
  with_tool(() => {
    whole = "id,address,zip,status,price,unit\nA,1 Elm,1,new,50,1\nB,1 Elm,1,new,30,12\n"
    write_file("day.csv", whole)
    _ = output_of("import 2027-01-04 day.csv")
    saved = read_file_bytes("tdom.data")
    for size in 0..whole.size {
      cut = whole.first_bytes(size)
      if cut.ends_with("\n") { continue }
      write_file("day.csv", cut)
      expect run_command("import 2027-01-05 day.csv").exit_code == 1
      expect read_file_bytes("tdom.data") == saved
    }
  })
}

test "an exporter that stops ending its last line is vouched for just once" with scenarios {
  with_tool(() => {
    write_file("3.csv", "{monday}\n")
    _ = output_of("import 2027-01-03 3.csv")
    expect run_command("import 2027-01-04 4.csv") == refusal(unended)
    _ = output_of("import 2027-01-04 4.csv --complete")
    expect output_of("import 2027-01-08 8.csv").contains("withdrawn")
  })
}
