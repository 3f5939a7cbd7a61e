// List dates: how they're read, what they add to a count, and how corrections keep them.
import random
import time { Date }
import server/scenarios { CommandResult, run_command, write_file }
import ./changes
import ./commands { output_of, refusal, report_of, run_import, with_tool }
import ./count { days_for_sale, first_day }
import ./daily_report { buyers, homes_told, market_with_buyers }
import ./day { Day }
import ./drawn
import ./export { Row, header, problems_of, read_text, rows_of, today }
import ./helpers { a, b, dated, history_of, market_of, oak, oka, row }
import ./market { Market }
import ./standing { Standing }
import ./summary { Summary }

test "the list date is found under each of its headings" {
  heading = each("listed", "List Date", "LISTING_DATE", "Date Listed")
  expect rows_of("{heading},{header} 2027-01-02 ,A,1 Oak St,1,active,5")[0].list_date == today - 2
}

// Reads a row of one listing for each of the dates. Returns its list date, and the bad ones' count.
fn read_dates(dates: [Str]) -> (Day?, Size) {
  lines = dates.map(date => "{date},A,1 Oak St,1,active,5\n")
  parsed = read_text("listed,{header}{lines.join("")}")
  expect parsed.rows.size == 1
  (parsed.rows[0].list_date, parsed.bad_dates)
}

test "a list date may be blank, the import's date, or up to 3,650 days before it" {
  expect read_dates([each("", " ")]) == (none, 0)
  expect read_dates(["2027-01-04"]) == (today, 0)
  expect read_dates(["2017-01-06"]) == (today - 3650, 0)
}

test "any other list date is taken as blank, and counted" {
  written = each("2027-01-05", "2017-01-05", "0000-01-01", "2026-02-30", "1/2/2027", "last week")
  expect read_dates([written]) == (none, 1)
}

test "rows that differ only in their list dates are repeats, and the earliest is taken" {
  expect read_dates(["2027-01-03", "2027-01-01", "", "2027-01-02"]) == (today - 3, 0)
  expect read_dates(["1900-01-01", "2027-01-03", "soon"]) == (today - 1, 1)
  expect problems_of("listed,{header}2027-01-02,A,a,1,active,5\n2027-01-01,A,a,1,active,6")
    == ["line 3: listing A differs from an earlier row of the same listing"]
}

test "a yes-or-no Listed column beside List Date is ignored" {
  parsed = read_text("Listed,List Date,{header}Yes,2027-01-02,A,1 Oak St,1,active,5")
  expect (parsed.rows[0].list_date, parsed.bad_dates) == (today - 2, 0)
}

test "of any headings for the list date, exactly one is read, and Listed only if there's no other" (
  choices: [u8; 4],
) {
  names = ["Listed", "LISTED?", " listed", "List Date", "listing_date", "Date Listed"]
  chosen = choices.first_items(each(1..5)).map(choice => Int(choice) % names.size)
  headings = chosen.map(choice => names[choice]).join(",")
  cells = chosen.map(choice => "{Date.from_day_number(today - choice)}").join(",")
  text = "{headings},{header}{cells},A,1 Oak St,1,active,5"
  plain = chosen.filter(choice => choice >= 3)
  match if plain.is_empty() { chosen } else { plain } {
    [only] => expect rows_of(text)[0].list_date == today - only
    else => expect problems_of(text)[0].ends_with("are both the list_date column")
  }
}

// Returns the count's first day and its days, as of the last export and with a gap of 30 days.
fn figures(exports: List<(Day, List<Row>)>) -> (Day, Int) {
  history = history_of(exports)
  (first_day(history, 30), days_for_sale(history, 30, exports[exports.size - 1].0))
}

test "a listing that's first seen active counts from its list date" {
  expect figures([(4, [dated(2, a())])]) == (2, 3)
  expect figures([(4, [dated(4, a())])]) == (4, 1)
  expect figures([(4, [dated(2, a())]), (9, [a(:sold(none))])]) == (2, 7)
}

test "a listing that's first seen with another status gains nothing, even once it's active" {
  first = dated(1, a(each(Standing.under_contract, Standing.sold(none))))
  expect figures([(4, [first])]) == (4, 0)
  expect figures([(4, [first]), (6, [dated(1, a())])]) == (4, 1)
}

test "dates in a listing's later rows are ignored" {
  later = dated(each(1, 9), a())
  expect figures([(4, [dated(3, a())]), (9, [later])]) == (3, 7)
  expect figures([(4, [a()]), (6, []), (9, [later])]) == (4, 3)
}

test "a day counts once, however many listings' dates reach it" {
  expect figures([(10, [dated(7, a()), dated(5, b())])]) == (5, 6)
  expect figures([(10, [dated(7, a())]), (20, [dated(7, a()), dated(1, b())])]) == (1, 20)
}

test "a relisting's date fills in just the days since it" {
  pause = a(each(Standing.withdrawn, Standing.under_contract))
  expect figures([(1, [a()]), (11, [pause]), (20, [dated(18, b())])]) == (1, 13)
  expect figures([(1, [a()]), (11, [pause]), (20, [dated(11, b())])]) == (1, 20)
  for early in [5, 10] {
    expect figures([(1, [a()]), (11, [pause]), (20, [dated(early, b())])]) == (1, 11)
  }
}

test "the exports' dates decide a restart, which drops the earlier listings' days" {
  away: List<(Day, List<Row>)> = [(5, [dated(1, a())]), (11, [])]
  expect figures(away + [(41, [dated(40, b())])]) == (1, 12)
  expect figures(away + [(42, [dated(40, b())])]) == (40, 3)
  expect figures(away + [(42, [dated(11, b())])]) == (11, 32)
  expect figures(away + [(42, [dated(9, b())])]) == (42, 1)
  expect figures(away + [(42, [dated(1, a())])]) == (42, 1)
}

test "the export's own day doesn't count if it has the home under contract" {
  expect figures([(4, [dated(2, a()), b(:under_contract)])]) == (2, 2)
}

test "a listing that comes on the day of a sale takes its days into the count that it starts" {
  sold: List<(Day, List<Row>)> = [(5, [a()]), (11, [a(:sold(none)), dated(3, b())])]
  expect figures(sold) == (3, 8)
  expect figures(sold + [(12, [dated(3, b())])]) == (3, 9)
  expect figures(sold + [(12, [row("C", :for_sale(500))])]) == (12, 1)
}

test "a list date from before a sale or a contract adds nothing" {
  sold: List<(Day, List<Row>)> = [(4, [dated(-91, a())]), (10, [a(:sold(none))])]
  expect figures(sold + [(161, [dated(-91, b())])]) == (161, 1)
  pending: List<(Day, List<Row>)> = [(4, [a()]), (10, [a(:under_contract)])]
  expect figures(pending + [(41, [dated(4, b())])]) == (4, 7)
}

test "only a change of status bounds a list date, and the latest does" {
  sold: List<(Day, List<Row>)> = [(5, [a(:sold(none))]), (9, [a(:sold(480))])]
  expect figures(sold + [(12, [dated(4, b())])]) == (12, 1)
  expect figures(sold + [(12, [dated(5, b())])]) == (5, 8)

  gone: List<(Day, List<Row>)> = [(5, [a(:under_contract)]), (9, [])]
  expect figures(gone + [(12, [dated(8, b())])]) == (5, 1)
  expect figures(gone + [(12, [dated(9, b())])]) == (5, 4)
  expect figures(gone + [(11, [a()]), (12, [dated(8, b())])]) == (5, 2)
}

// Returns each home's days as of the latest import.
fn days(market: Market) -> List<Int> {
  market.homes.map(home => days_for_sale(home.history, 90, market.imports.size - 1))
}

test "listings keep their list dates through a join and a split" {
  var market = market_of([[dated(-5, oka("A")), dated(-9, oak("B"))], [oka("A"), oak("B")]])
  _ = market.join(["A", "B"])
  expect days(market) == [11]
  _ = market.add_export(2, [oka("A"), oak("B"), dated(-20, oka("C"))])
  expect days(market) == [23]
  for id in ["C", "B"] { _ = market.split([id]) }
  expect days(market) == [8, 12, 23]
}

test "an id at two addresses has its first row's date, and a split gives each its own again" {
  var market = market_of([[dated(-5, oka())], [dated(-9, oak())]])
  expect days(market) == [6, 11]
  _ = market.join(["A"])
  expect days(market) == [7]
  _ = market.split(["12 Oak St"])
  expect days(market) == [6, 11]
}

test "a list date that a join cancels counts again after a split" {
  var market = market_of([[oka("A")], [], [dated(-9, oak("B"))]])
  _ = market.join(["A", "B"])
  expect days(market) == [2]
  _ = market.split(["B"])
  expect days(market) == [1, 12]
}

test "a listing that moves to its home's other address gains nothing there" {
  var market = market_of([[oka("A"), oak("B")]])
  _ = market.join(["A", "B"])
  _ = market.add_export(1, [dated(-9, oak("A")), oak("B")])
  expect days(market) == [2]
}

// Corrects the homes that have these ids, or does nothing if that's refused.
fn correct(edit market: Market, ids: [Text]) {
  {
    if ids.size == 1 { _ = market.split(ids) } else { _ = market.join(ids) }
  } catch _ {}
}

test "list dates change no price, cut, change or alert, and take no day away" (seed: u64, gap: u8) {
  var plain = market_with_buyers(gap % 8), dated = market_with_buyers(gap % 8)
  var rng = random.new(~seed)
  for export in drawn.dated_exports(seed, 20) {
    rows = export.rows()
    undated = rows.map(each => Row { ..each, list_date: none })
    expect dated.add_export(export.day, rows, export.is_vouched_for)
      == plain.add_export(export.day, undated, export.is_vouched_for)
    expect homes_told(dated, export.day) == homes_told(plain, export.day)

    ids = List.filled_by(rng.below(3), _ => "L{rng.below(5)}{rng.below(3)}")
    correct(edit plain, ids)
    correct(edit dated, ids)
    budget = buyers[rng.below(buyers.size)].1
    plain.put_buyer("Kim", budget)
    dated.put_buyer("Kim", budget)

    expect dated.buyers == plain.buyers and dated.homes.size == plain.homes.size
    for at, home in dated.homes {
      history = plain.homes[at].history
      expect changes.latest(home.history, dated.gap) == changes.latest(history, plain.gap)
      before = Summary(history, plain.gap, export.day)
      after = Summary(home.history, dated.gap, export.day)
      expect Summary { ..after, began: before.began, days: before.days } == before
      expect after.days >= before.days and after.began <= before.began
    }
  }
}

fn bad_dates_in(rows: Str) -> Text {
  "tdom: the list date in {rows} was taken as blank, "
    + "since it isn't YYYY-MM-DD, is after the import's date or is too long before it\n"
}

test "days are counted from each new listing's list date" with scenarios {
  with_tool(() => {
    headings = "id,address,postcode,status,price,agent,beds,List Date"
    var rows = """
      A1,3 Elm Rd,62704,active,500000,Ann,4,
      B1,12 Oak St,62704,active,450000,Ann,3,2026-10-01
      C1,9 Mill Rd,62704,active,600000,Bo,2,2027-01-02
      D1,5 Ash St,62704,pending,520000,Cy,3,2026-11-15
      """
    first = """
      2027-01-04: 4 listings

      Address           Change          Days   Asking  At first  Listings
      12 Oak St, 62704  new               96  450,000   450,000  B1 (Ann)
      9 Mill Rd, 62704  new                3  600,000   600,000  C1 (Bo)
      3 Elm Rd, 62704   new                1  500,000   500,000  A1 (Ann)
      5 Ash St, 62704   under contract     0        -         -  D1 (Cy)
      """
    expect run_import("2027-01-04", headings, rows) == CommandResult { stdout: "{first}\n" }
    expect output_of("buyer set Kim 440,000") == "Kim  440,000"

    rows = """
      A1,3 Elm Rd,62704,active,500000,Ann,4,2026-12-01
      B1,12 Oak St,62704,active,430000,Ann,3,2027-01-11
      D1,5 Ash St,62704,pending,520000,Cy,3,2026-11-15
      E1,7 Fir Ln,62704,active,400000,Bo,2,2027-01-09
      """
    second = """
      2027-01-11: 4 listings

      Address           Change         Days   Asking  At first  Listings
      12 Oak St, 62704  cut by 20,000   103  430,000   450,000  B1 (Ann)
      9 Mill Rd, 62704  withdrawn         9  600,000   600,000  -
      7 Fir Ln, 62704   new               3  400,000   400,000  E1 (Bo)

      Newly within budget for Kim (440,000):
        12 Oak St, 62704  430,000  103 days  B1 (Ann)
        7 Fir Ln, 62704   400,000    3 days  E1 (Bo)
      """
    expect run_import("2027-01-11", headings, rows) == CommandResult { stdout: "{second}\n" }
    expect output_of("homes") == """
      4 homes on 2027-01-11
      Address           Status          Since       Days   Asking  At first  Cuts  Listings
      12 Oak St, 62704  for sale        2026-10-01   103  430,000   450,000     1  B1 (Ann)
      3 Elm Rd, 62704   for sale        2027-01-04     8  500,000   500,000     0  A1 (Ann)
      7 Fir Ln, 62704   for sale        2027-01-09     3  400,000   400,000     0  E1 (Bo)
      5 Ash St, 62704   under contract  2027-01-04     0        -         -     0  D1 (Cy)
      """
    expect output_of("show B1") == """
      12 Oak St, 62704 (beds 3)
      103 days for sale and 1 cut from 2026-10-01 to 2027-01-11

      Date        Status     Asking  Change         Listings
      2027-01-04  for sale  450,000  new            B1 (Ann)
      2027-01-11  for sale  430,000  cut by 20,000  B1 (Ann)
      """
    expect output_of("report 2027-01-04") == first

    newcomers = """
      F1,2 Yew Ct,62704,active,700000,Cy,3,last week
      G1,4 Yew Ct,62704,active,710000,Cy,3,2027-01-13
      H1,6 Yew Ct,62704,active,720000,Cy,3,1900-01-01
      J1,8 Yew Ct,62704,active,730000,Cy,3,2027-01-12
      """
    third = """
      2027-01-12: 8 listings

      Address          Change  Days   Asking  At first  Listings
      2 Yew Ct, 62704  new        1  700,000   700,000  F1 (Cy)
      4 Yew Ct, 62704  new        1  710,000   710,000  G1 (Cy)
      6 Yew Ct, 62704  new        1  720,000   720,000  H1 (Cy)
      8 Yew Ct, 62704  new        1  730,000   730,000  J1 (Cy)
      """
    expect run_import("2027-01-12", headings, "{rows}\n{newcomers}")
      == CommandResult { stdout: "{third}\n", stderr: bad_dates_in("3 rows") }
  })
}

test "bad list dates are counted in any row, but only if the import goes ahead" with scenarios {
  with_tool(() => {
    write_file("day.csv", "id,address,zip,status,price,listed\nA,1 Elm,1,sold,5,soon\n")
    for day in ["04", "05"] {
      ran = run_command("import 2027-01-{day} day.csv")
      expect (ran.exit_code, ran.stderr) == (0, bad_dates_in("1 row"))
      expect run_command("report") == CommandResult { stdout: ran.stdout }
    }

    expect run_command("import 2027-01-05 day.csv")
      == refusal("2027-01-05 is already imported, so give a later date or undo it")
  })
}

test "list dates go back only to the latest sale, contract or withdrawal" with scenarios {
  with_tool(() => {
    headings = "id,address,postcode,status,price,agent,Listed,List Date"
    first = """
      A1,12 Oak St,62704,active,450000,Ann,Yes,2026-10-01
      B1,3 Elm Rd,62704,active,350000,Ann,Yes,
      C1,5 Ash Ln,62704,active,250000,Ann,Yes,
      D1,7 Fir Ave,62704,active,550000,Ann,Yes,
      E1,9 Mill Rd,62704,active,650000,Ann,Yes,
      """
    expect report_of("2027-01-04", headings, first) == """
      2027-01-04: 5 listings

      Address           Change  Days   Asking  At first  Listings
      12 Oak St, 62704  new       96  450,000   450,000  A1 (Ann)
      3 Elm Rd, 62704   new        1  350,000   350,000  B1 (Ann)
      5 Ash Ln, 62704   new        1  250,000   250,000  C1 (Ann)
      7 Fir Ave, 62704  new        1  550,000   550,000  D1 (Ann)
      9 Mill Rd, 62704  new        1  650,000   650,000  E1 (Ann)
      """

    second = """
      A1,12 Oak St,62704,sold,440000,Ann,No,2026-10-01
      B1,3 Elm Rd,62704,pending,350000,Ann,Yes,
      C1,5 Ash Ln,62704,withdrawn,250000,Ann,No,
      D1,7 Fir Ave,62704,withdrawn,550000,Ann,No,
      E1,9 Mill Rd,62704,sold,640000,Ann,No,
      """
    expect report_of("2027-01-10", headings, second) == """
      2027-01-10: 5 listings

      Address           Change            Days   Asking  At first  Listings
      12 Oak St, 62704  sold for 440,000   101  450,000   450,000  -
      3 Elm Rd, 62704   under contract       6  350,000   350,000  B1 (Ann)
      5 Ash Ln, 62704   withdrawn            6  250,000   250,000  -
      7 Fir Ave, 62704  withdrawn            6  550,000   550,000  -
      9 Mill Rd, 62704  sold for 640,000     6  650,000   650,000  -
      """

    third = """
      A2,12 Oak St,62704,active,480000,Bo,Yes,2026-10-01
      B2,3 Elm Rd,62704,active,350000,Bo,Yes,2027-01-04
      C2,5 Ash Ln,62704,active,250000,Bo,Yes,2027-01-09
      D2,7 Fir Ave,62704,active,550000,Bo,Yes,2027-01-10
      E2,9 Mill Rd,62704,active,700000,Bo,Yes,2027-02-08
      """
    expect report_of("2027-02-10", headings, third) == """
      2027-02-10: 5 listings

      Address           Change                          Days   Asking  At first  Listings
      7 Fir Ave, 62704  relisted                          38  550,000   550,000  D2 (Bo)
      3 Elm Rd, 62704   sale fell through, relisted        7  350,000   350,000  B2 (Bo)
      5 Ash Ln, 62704   relisted                           7  250,000   250,000  C2 (Bo)
      9 Mill Rd, 62704  listed again, with a new count     3  700,000   700,000  E2 (Bo)
      12 Oak St, 62704  listed again, with a new count     1  480,000   480,000  A2 (Bo)
      """

    expect output_of("homes") == """
      5 homes on 2027-02-10
      Address           Status    Since       Days   Asking  At first  Cuts  Listings
      7 Fir Ave, 62704  for sale  2027-01-04    38  550,000   550,000     0  D2 (Bo)
      3 Elm Rd, 62704   for sale  2027-01-04     7  350,000   350,000     0  B2 (Bo)
      5 Ash Ln, 62704   for sale  2027-01-04     7  250,000   250,000     0  C2 (Bo)
      9 Mill Rd, 62704  for sale  2027-02-08     3  700,000   700,000     0  E2 (Bo)
      12 Oak St, 62704  for sale  2027-02-10     1  480,000   480,000     0  A2 (Bo)
      """
  })
}
