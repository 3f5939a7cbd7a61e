// The daily commands, end to end. A test of one subject is in that subject's file, even if it runs
// the commands too.
import server/scenarios { read_file_bytes, run_command, write_file }
import ./commands {
  import_until, monday, next_monday, output_of, refusal, report_of, run_import, typed_headings,
  with_tool,
}
import ./drawn
import ./model { Town }
import ./model_report { squeeze }

test "the daily report sees through a relisting" with scenarios {
  with_tool(() => {
    import_until(8)
    expect output_of("import 2027-01-11 11.csv") == """
      2027-01-11: 3 listings

      Address               Change                   Days   Asking  At first  Listings
      1 Elm Road #2, 62704  sold for 255,000            7  260,000   260,000  -
      12 Oak Street, 62704  relisted, cut by 25,000     5  425,000   450,000  C7 (Cy)
      1 Elm Road #1, 62704  sale fell through           5  250,000   250,000  A2 (Ann)
      """
    expect output_of("import 2027-01-12 11.csv") == "2027-01-12: 3 listings\n\nNo changes."
  })
}

test "a week is followed under an exporter's own headings and statuses" with scenarios {
  with_tool(() => {
    headings = "MLS #,Street Address,ZIP,Standard Status,List Price,Listing Agent"
    var rows = """
      A1,12 Oak Street,62704,For Sale,"$450,000.00",Ann
      B1,3 Elm Rd,62704,Active,300000,Bo
      C1,5 Ash Ln,62704,Under Offer,,Cy
      D1,7 Fir Ave,62704,Coming Soon,500000,Cy
      """
    expect report_of("2027-01-04", headings, rows) == """
      2027-01-04: 4 listings

      Address               Change          Days   Asking  At first  Listings
      12 Oak Street, 62704  new                1  450,000   450,000  A1 (Ann)
      3 Elm Rd, 62704       new                1  300,000   300,000  B1 (Bo)
      5 Ash Ln, 62704       under contract     0        -         -  C1 (Cy)
      """

    sale = "C1,5 Ash Ln,62704,Closed,250000,Cy"
    expect run_import("2027-01-08", headings, "{sale}\nD1,7 Fir Ave,62704,Active,,Cy")
      == refusal("line 3: a listing that's for sale needs a price\ntdom: nothing was imported")

    rows = "{sale}\nD1,7 Fir Ave,62704,Active,500000,Cy"
    expect report_of("2027-01-08", headings, rows, "--complete") == """
      2027-01-08: 2 listings

      Address               Change     Days   Asking  At first  Listings
      12 Oak Street, 62704  withdrawn     4  450,000   450,000  -
      3 Elm Rd, 62704       withdrawn     4  300,000   300,000  -
      7 Fir Ave, 62704      new           1  500,000   500,000  D1 (Cy)
      5 Ash Ln, 62704       sold          0        -         -  -
      """

    rows = """
      A2,12 OAK ST.,62704-1234,Back on Market,425000,Bo
      D1,7 Fir Ave,62704,Active,510000,Cy
      """
    expect report_of("2027-01-11", headings, rows) == """
      2027-01-11: 2 listings

      Address               Change                   Days   Asking  At first  Listings
      12 Oak Street, 62704  relisted, cut by 25,000     5  425,000   450,000  A2 (Bo)
      7 Fir Ave, 62704      raised by 10,000            4  510,000   500,000  D1 (Cy)
      """

    expect output_of("gap 2") == "A relisting within 2 days continues the old count."
    expect output_of("homes --all") == """
      4 homes on 2027-01-11
      Address               Status     Since       Days   Asking  At first  Cuts  Listings
      3 Elm Rd, 62704       withdrawn  2027-01-04     4  300,000   300,000     0  -
      7 Fir Ave, 62704      for sale   2027-01-08     4  510,000   500,000     0  D1 (Cy)
      12 Oak Street, 62704  for sale   2027-01-11     1  425,000   425,000     0  A2 (Bo)
      5 Ash Ln, 62704       sold       2027-01-04     0        -         -     0  -
      """

    expect output_of("undo 2027-01-11") == "The import of 2027-01-11 is undone."
    expect output_of("show '12 oak st'") == """
      12 Oak Street, 62704 (no details)
      4 days for sale and 0 cuts from 2027-01-04 to 2027-01-08

      Date        Status      Asking  Change     Listings
      2027-01-04  for sale   450,000  new        A1 (Ann)
      2027-01-08  withdrawn        -  withdrawn  -
      """
  })
}

test "an earlier day's report is printed as it was" with scenarios {
  with_tool(() => {
    first = output_of("import 2027-01-04 4.csv")
    second = output_of("import 2027-01-08 8.csv")
    expect output_of("report 2027-01-04") == first
    expect output_of("report") == second
    expect run_command("report 2027-01-05") == refusal("no export has been imported for that day")
  })
}

test "a listing that's kept apart from a home at its address is pointed out" with scenarios {
  with_tool(() => {
    import_until(4)
    write_file("5.csv", "{monday}\nD1,12 Oak St,,62704,active,900000,6,4000,\n")
    expect output_of("import 2027-01-05 5.csv").ends_with("or no unit):\n  12 Oak St, 62704  D1")
    expect not output_of("report 2027-01-04").contains("Kept apart")
  })
}

test "homes are listed with their true days and cuts" with scenarios {
  with_tool(() => {
    import_until(11)
    expect output_of("homes") == """
      2 homes on 2027-01-11
      Address               Status    Since       Days   Asking  At first  Cuts  Listings
      12 Oak Street, 62704  for sale  2027-01-04     5  425,000   450,000     1  C7 (Cy)
      1 Elm Road #1, 62704  for sale  2027-01-04     5  250,000   250,000     0  A2 (Ann)
      """
    expect output_of("homes --all").lines()[2].starts_with("1 Elm Road #2, 62704  sold ")
  })
}

test "the chosen gap applies to the past too" with scenarios {
  with_tool(() => {
    import_until(11)
    expect output_of("gap") == "A relisting within 90 days continues the old count."
    expect output_of("gap 2") == "A relisting within 2 days continues the old count."
    expect output_of("show C7").contains("\n1 day for sale and 0 cuts from 2027-01-11")
    expect output_of("show C7").contains("425,000  listed again, with a new count  C7 (Cy)")
    _ = output_of("gap 3")
    expect output_of("show C7").contains("\n5 days for sale and 1 cut from 2027-01-04")
    expect run_command("gap -1").exit_code == 2
  })
}

test "an import under a mistyped date can be undone, once" with scenarios {
  with_tool(() => {
    import_until(4)
    saved = read_file_bytes("tdom.data")
    _ = output_of("import 9027-01-08 8.csv")
    expect output_of("undo 9027-01-08") == "The import of 9027-01-08 is undone."
    expect run_command("undo 9027-01-08")
      == refusal("only the latest import can be undone, which is 2027-01-04")
    expect read_file_bytes("tdom.data") == saved
  })
}

test "an import that's refused changes nothing" with scenarios {
  with_tool(() => {
    import_until(8)
    saved = read_file_bytes("tdom.data")
    write_file("bad.csv", "{next_monday}\nA9,,,62704,active,1,,,\n")
    expect run_command("import 2027-01-09 bad.csv")
      == refusal("line 5: address is blank\ntdom: nothing was imported")
    expect run_command("import 2027-01-09 x") == refusal("\"x\": no such file or folder")
    expect run_command("import 2027-01-08 11.csv")
      == refusal("2027-01-08 is already imported, so give a later date or undo it")
    expect run_command("import 2027-02-30 11.csv").exit_code == 2
    expect read_file_bytes("tdom.data") == saved
  })
}

test "the commands print what the model does, given drawn export files" (seed: u64, gaps: (u8, u8))
    with scenarios {
  with_tool(() => {
    var town = Town {}, gap = 0
    for at, drawn_export in drawn.dated_exports(seed, 12) {
      // Halfway through, the agency changes its gap and two budgets, and gains a buyer.
      if at is 0 | 6 {
        gap = (if at == 0 { gaps.0 } else { gaps.1 }) % 6
        _ = output_of("gap {gap}")
        budgets: List<(Text, Price)> = if at == 0 {
          [("Kim", 450), ("Max", 500), ("Pat", 400)]
        } else {
          [("Kim", 400), ("Pat", 500), ("Lou", 450)]
        }

        for (name, budget) in budgets {
          town.set_budget(name, budget)
          _ = output_of("buyer set {name} {budget}")
        }
      }

      write_file("day.csv", drawn_export.csv())
      flag = if drawn_export.is_vouched_for { " --complete" } else { "" }
      printed = output_of("import {Date.from_day_number(drawn_export.day)} day.csv{flag}")
      verdict = town.read(drawn_export)
      rows = drawn_export.rows().size
      expect squeeze(printed) == model_report.daily(town, verdict, rows, gap)
    }

    expect squeeze(output_of("homes --all")) == model_report.homes(town, gap, _ => true)
    expect squeeze(output_of("homes"))
      == model_report.homes(town, gap, standing => standing is :for_sale(_) | :under_contract)
    expect squeeze(output_of("buyer homes Kim"))
      == model_report.homes(town, gap, standing => standing is :for_sale(price) and price <= 400)
  })
}

const lookalikes = """
  E1,9 Mill Rd,0,62704,active,400000,condo,Ann
  E2,9 Mill Rd,0,62704,active,420000,condo,Bo
  F1,Undisclosed,,62704,active,600000,house,Ann
  F2,Undisclosed,,62704,active,700000,house,Bo
  """

const bay_drive = """
  H1,4 Bay Dr,,62704,active,510000,house,Ann
  J1,6 Bay Dr,,62704,active,520000,house,Ann
  """

test "a town is followed through failed sales, stale rows and a short export" with scenarios {
  with_tool(() => {
    unchanged = "{lookalikes}\n{bay_drive}"
    var rows = """
      A1,12 Oak St,,62704,active,450000,house,Ann
      B1,3 Elm Rd,,62704,active,300000,house,Ann
      C1,5 Ash Ln,,62704,active,330000,house,Ann
      C2,5 Ash Ln,,62704,active,330000,house,Bo
      D1,7 Fir Ave,,62704,active,290000,house,Ann
      G1,2 Yew Ct,,62704,active,500000,house,Ann
      """
    expect report_of("2027-01-04", typed_headings, "{rows}\n{unchanged}") == """
      2027-01-04: 12 listings

      Address              Change  Days   Asking  At first  Listings
      12 Oak St, 62704     new        1  450,000   450,000  A1 (Ann)
      3 Elm Rd, 62704      new        1  300,000   300,000  B1 (Ann)
      5 Ash Ln, 62704      new        1  330,000   330,000  C1 (Ann), C2 (Bo)
      7 Fir Ave, 62704     new        1  290,000   290,000  D1 (Ann)
      9 Mill Rd #0, 62704  new        1  400,000   400,000  E1 (Ann)
      9 Mill Rd #0, 62704  new        1  420,000   420,000  E2 (Bo)
      Undisclosed, 62704   new        1  600,000   600,000  F1 (Ann)
      Undisclosed, 62704   new        1  700,000   700,000  F2 (Bo)
      2 Yew Ct, 62704      new        1  500,000   500,000  G1 (Ann)
      4 Bay Dr, 62704      new        1  510,000   510,000  H1 (Ann)
      6 Bay Dr, 62704      new        1  520,000   520,000  J1 (Ann)

      Kept apart from another home at the same address (other details, or no unit):
        9 Mill Rd #0, 62704  E1 (Ann)
        9 Mill Rd #0, 62704  E2 (Bo)
        Undisclosed, 62704   F1 (Ann)
        Undisclosed, 62704   F2 (Bo)
      """

    rows = """
      A1,12 Oak St,,62704,sold,440000,house,Ann
      B0,3 Elm Rd,,62704,sold,100000,house,Cy
      B1,3 Elm Rd,,62704,active,300000,house,Ann
      C1,5 Ash Ln,,62704,pending,330000,house,Ann
      C2,5 Ash Ln,,62704,active,330000,house,Bo
      D1,7 Fir Ave,,62704,withdrawn,290000,house,Ann
      G1,2 Yew Ct,,62704,sold,490000,house,Ann
      """
    expect report_of("2027-02-04", typed_headings, "{rows}\n{unchanged}") == """
      2027-02-04: 13 listings

      Address           Change            Days   Asking  At first  Listings
      12 Oak St, 62704  sold for 440,000    31  450,000   450,000  -
      5 Ash Ln, 62704   under contract      31  330,000   330,000  C1 (Ann), C2 (Bo)
      7 Fir Ave, 62704  withdrawn           31  290,000   290,000  -
      2 Yew Ct, 62704   sold for 490,000    31  500,000   500,000  -
      """

    expect output_of("buyer set Kim 310,000") == "Kim  310,000"

    rows = """
      A1,12 Oak St,,62704,active,430000,house,Ann
      B0,3 Elm Rd,,62704,sold,100000,house,Cy
      C1,5 Ash Ln,,62704,pending,330000,house,Ann
      C2,5 Ash Ln,,62704,active,305000,house,Bo
      G2,2 Yew Ct,,62704,active,550000,house,Bo
      """
    expect report_of("2027-02-05", typed_headings, "{rows}\n{unchanged}") == """
      2027-02-05: 11 listings

      Address           Change                            Days   Asking  At first  Listings
      12 Oak St, 62704  sale fell through, cut by 20,000    32  430,000   450,000  A1 (Ann)
      3 Elm Rd, 62704   withdrawn                           32  300,000   300,000  -
      5 Ash Ln, 62704   sale fell through, cut by 25,000    32  305,000   330,000  C1 (Ann), C2 (Bo)
      2 Yew Ct, 62704   listed again, with a new count       1  550,000   550,000  G2 (Bo)

      Newly within budget for Kim (310,000):
        5 Ash Ln, 62704  305,000  32 days  C1 (Ann), C2 (Bo)
      """

    rows = """
      A1,12 Oak St,,62704,active,430000,house,Ann
      B0,3 Elm Rd,,62704,sold,100000,house,Cy
      B2,3 Elm Rd,,62704,active,300000,house,Ann
      C1,5 Ash Ln,,62704,pending,330000,house,Ann
      C2,5 Ash Ln,,62704,active,305000,house,Bo
      D2,7 Fir Ave,,62704,active,290000,house,Ann
      G2,2 Yew Ct,,62704,active,550000,house,Bo
      """
    expect report_of("2027-02-08", typed_headings, "{rows}\n{unchanged}") == """
      2027-02-08: 13 listings

      Address           Change    Days   Asking  At first  Listings
      3 Elm Rd, 62704   relisted    33  300,000   300,000  B2 (Ann)
      7 Fir Ave, 62704  relisted    32  290,000   290,000  D2 (Ann)

      Newly within budget for Kim (310,000):
        7 Fir Ave, 62704  290,000  32 days  D2 (Ann)
      """

    rows = """
      A1,12 Oak St,,62704,active,430000,house,Ann
      B2,3 Elm Rd,,62704,active,300000,house,Ann
      """
    expect report_of("2027-02-09", typed_headings, rows) == """
      2027-02-09: 2 listings
      This export is suspiciously short, so nothing was withdrawn. Open listings left out: 10 of 12.
      If they're really gone, undo this import and repeat it with --complete.

      No changes.
      """

    rows = """
      A1,12 Oak St,,62704,active,430000,house,Ann
      B0,3 Elm Rd,,62704,sold,100000,house,Cy
      B2,3 Elm Rd,,62704,active,300000,house,Ann
      C1,5 Ash Ln,,62704,pending,330000,house,Ann
      C2,5 Ash Ln,,62704,active,305000,house,Bo
      D2,7 Fir Ave,,62704,active,290000,house,Ann
      G2,2 Yew Ct,,62704,active,550000,house,Bo
      """
    expect report_of("2027-02-10", typed_headings, "{rows}\n{lookalikes}") == """
      2027-02-10: 11 listings

      Address          Change     Days   Asking  At first  Listings
      4 Bay Dr, 62704  withdrawn    37  510,000   510,000  -
      6 Bay Dr, 62704  withdrawn    37  520,000   520,000  -
      """

    expect output_of("homes") == """
      9 homes on 2027-02-10
      Address              Status    Since       Days   Asking  At first  Cuts  Listings
      9 Mill Rd #0, 62704  for sale  2027-01-04    38  400,000   400,000     0  E1 (Ann)
      9 Mill Rd #0, 62704  for sale  2027-01-04    38  420,000   420,000     0  E2 (Bo)
      Undisclosed, 62704   for sale  2027-01-04    38  600,000   600,000     0  F1 (Ann)
      Undisclosed, 62704   for sale  2027-01-04    38  700,000   700,000     0  F2 (Bo)
      12 Oak St, 62704     for sale  2027-01-04    37  430,000   450,000     1  A1 (Ann)
      5 Ash Ln, 62704      for sale  2027-01-04    37  305,000   330,000     1  C1 (Ann), C2 (Bo)
      3 Elm Rd, 62704      for sale  2027-01-04    35  300,000   300,000     0  B2 (Ann)
      7 Fir Ave, 62704     for sale  2027-01-04    34  290,000   290,000     0  D2 (Ann)
      2 Yew Ct, 62704      for sale  2027-02-05     6  550,000   550,000     0  G2 (Bo)
      """
  })
}
