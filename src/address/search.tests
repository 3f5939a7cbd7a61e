// Finding a home by what someone typed.
import server/scenarios { run_command }
import ../commands { import_until, output_of, refusal, report_of, with_tool }
import ../correction { groups }
import ../export
import ../helpers { market_of }
import ../home_report

test "a home's history is found by any of its ids, or any spelling of its address" with scenarios {
  with_tool(() => {
    import_until(11)
    query = each("A1", "C7", "'12 oak st'", "'12 Oak Street, 62704'")
    expect output_of("show {query}") == """
      12 Oak Street, 62704 (beds 3, area 1850)
      5 days for sale and 1 cut from 2027-01-04 to 2027-01-11

      Date        Status      Asking  Change                   Listings
      2027-01-04  for sale   450,000  new                      A1 (Ann), B1 (Bo)
      2027-01-08  withdrawn        -  withdrawn                -
      2027-01-11  for sale   425,000  relisted, cut by 25,000  C7 (Cy)
      """
  })
}

test "a building's address shows each of its apartments" with scenarios {
  with_tool(() => {
    import_until(11)
    expect output_of("show '1 Elm Rd'").count("1 Elm Road #") == 2
    expect output_of("show 'Flat 2, 1 Elm Rd'").count("1 Elm Road #") == 1
    expect output_of("show 'Flat 2, 1 Elm Rd'").starts_with("1 Elm Road #2,")
    expect run_command("show '1 Elm Rd, 10001'")
      == refusal("no home has that address or listing id")
  })
}

test "a flat is shown by the address that's printed for it" with scenarios {
  with_tool(() => {
    unit = each("Garden Flat", "Flat One", "Flat GF", "Bldg 2 Apt 4")
    printed = "10 High St {unit}, 62704"
    headings = "id,address,unit,postcode,status,price,agent,beds"
    report = report_of("2027-01-04", headings, "A1,10 High St,{unit},62704,active,5,Ann,2")
    expect report.contains(printed)
    expect output_of("show '{printed}'") == output_of("show A1")
  })
}

test "any address as printed names its home in show, join and split" (choices: [u8; 3], odd: Char) {
  streets = "10 High St|Flat 4, Rose Court|100 Highway #7|3 Oak Flat|10 High\nSt|1\u{200e}0 Elm"
  units = "|4|#4|0|N/A|Rear|Garden Flat|Flat One|Bldg 2 Apt 4|4, West|Dublin 4|Apt-4|No. 4|4{odd}"
  cells = List.filled_by(3, at => {
    options = [streets, units, "62704|SW1A 1AA|IL, 62704|0"][at].split('|').list()
    "\"{options[Int(choices[at]) % options.size].replace("\"", "\"\"")}\""
  })

  text = """
    id,address,unit,postcode,status,price
    A,{cells.join(",")},active,5
    B,{cells[0]},777,{cells[2]},active,5
    C,1 Ash Ln,,1,active,5
    """
  var market = market_of([export.rows_of(text)])
  story = home_report.show(market, "A")
  in_story = story.cut_text(" (no details)").0
  in_table = home_report.list(market, _ => true).lines()[2].cut_text("  for sale").0.trim()
  printed: Text = each(in_story, in_table)
  expect home_report.show(market, printed).contains(story)
  _ = market.join([printed, "C"])
  expect groups(market) == ["A C", "B"]
  _ = market.split([printed])
  expect groups(market) == ["A", "B", "C"]
}
