import server/scenarios { write_file }
import ./commands { output_of, report_of, with_tool }
import ./correction
import ./drawn
import ./helpers { from_base64, oak, oka, row }
import ./imported { Import }
import ./market { Market }
import ./model_report { squeeze }

fn as_unlogged(imports: [Import]) -> List<Import> {
  imports.map(imported => Import { ..imported, is_logged: false })
}

// Each export says whether it's complete. Returns the history of the two homes that they give.
fn joined_standings(exports: List<(Bool, List<Row>)>) -> List<Standing> {
  var market = Market(), imports = List<Import>()
  for day, (is_complete, rows) in exports {
    // Three other homes, which a short export leaves out.
    others =
      List.filled_by(if is_complete { 3 } else { 0 }, at => row("Z", :for_sale(1), "{at} Elm"))
    imports.push(market.add_export(day, rows + others))
    expect imports[day].is_complete == is_complete
  }

  [first, second] = market.homes.filter(home => home.has_listing("A")) else panic("A moves once")
  home = correction.joined(first, second, as_unlogged(imports)) else panic("they have no units")
  home.history.map(snapshot => snapshot.standing)
}

const asks = Standing.for_sale(500)
const sold = Standing.sold(480)

test "the copy that short exports leave at a listing's old address doesn't count" {
  expect joined_standings([
    (true, [oka("A", asks)]),
    (false, [oak("A", :for_sale(450))]),
    (false, [oak("A", sold)]),
    (false, []),
  ]) == [asks, :for_sale(450), sold]
}

test "a sale doesn't fall through because its id stays open at the old address" {
  both: List<Row> = [oak("A", sold), oka("A", asks)]
  expect joined_standings([(true, [oka("A", asks)]), (true, both), (true, both)]) == [asks, sold]
}

test "a sale that fell through at the other address doesn't sell the home again" {
  expect joined_standings([
    (true, [oka("A", sold)]),
    (true, [oak("A", asks)]),
    (true, [oak("A", :withdrawn)]),
  ]) == [sold, asks, :withdrawn]
}

test "splitting what was joined gives back both histories, with no log to go by" (seed: u64) {
  var market = Market()
  for export in drawn.exports(seed, 30) {
    _ = market.add_export(export.day, export.rows(), export.is_vouched_for)
  }

  imports = as_unlogged(market.imports)
  for at, second in market.homes {
    for first in market.homes[..at] {
      home = correction.joined(first, second, imports) else continue
      (left, moved) = correction.parted(home, second.all_origins(), imports)
      expect (left.history, moved.history) == (first.history, second.history)
    }
  }
}

// This has the layout saved/0002, so it's from before the log, and also before buyers awaited homes
// or withheld addresses were marked. All were active on January 1, 2027. On the 2nd, A sold and D
// was withdrawn. On the 3rd, A was active again, and then Kim was added with 5.
const unlogged_file = """
  dGRvbY2/CnGE5BtNO9hpbbGjBOpBwk8ncrLFg6+Z8qnztAYAAAEBGVNRg6+Z8qnztAYGAAEBGVRRg6+Z8qnztAYEAAEBGVVR
  pAM5Ba7LKvpIMSBFbG0sIDGjBE81wqqyxVDlweGBGfQBhFA7FI1Luq7n4ODg4BlTUaEFqxxPNdhdMXhBvhlTUcHhgRn0AUFB
  AEDBfN0Z9AGEUDsUjUu6rufg4ODgGVRRoQWrHE812F0xeEG+GVRRwXzdGfQBQUEAQMHhgRn0AYRQOxSNS7qu5+Dg4OAZVVGh
  BascTzXYXTF4Qb4ZVVHB4YEZ9AFBQQBAgxpVW3Ky8kExRTEgZWxtQEgyIEVsbSwgMaIETzXCqrLFUOXB4YEZ9AGEUDsUjUu6
  rufg4ODgGVNRoQWrHE812F0xeEG+GVNRweGBGfQBQUQAQMCWYYRQOxSNS7qu5+Dg4OAZVFGhBascTzXYXTF4Qb4ZU1HAlmFB
  RABAgxpVW3Ky8kExRTIgZWxtQEszIEVsbSAjMCwgMaEETzXCqrLFUOXB4YEZvAKEUDsUjUu6rufAU3/g4OAZU1GiBascTzXY
  XTF4Qb4ZU1HB4YEZvAJCRTEAQBlTUcHhgRkgA0JFMgBAgxpVW3Ky8kExRTMgZWxtQTBLV2l0aGhlbGQsIDGhBE81wqqyxVDl
  weGBGbwChFA7FI1Luq7n4ODg4BlTUaIFqxxPNdhdMXhBvhlTUcHhgRm8AkJGMQBAGVNRweGBGSADQkYyAECDGlVbcrLyQTFI
  d2l0aGhlbGRAGFqhAt8wMplDS2ltGfQB
  """

fn with_unlogged_file(scene: fn()) {
  with_tool(() => {
    write_file("tdom.data", from_base64(unlogged_file))
    scene()
  })
}

test "an unlogged file's failed sale is counted, and its merges and buyers stay" with scenarios {
  with_unlogged_file(() => {
    write_file(
      "day.csv",
      """
        id,address,zip,status,price,type
        A,1 Elm,1,active,5,
        D,2 Elm,1,active,5,
        E1,3 Elm #0,1,active,7,flat
        E2,3 Elm #0,1,active,8,flat
        F1,Withheld,1,active,7,
        F2,Withheld,1,active,8,
        """,
    )
    expect output_of("import 2027-01-04 day.csv --complete") == """
      2027-01-04: 6 listings

      Address   Change    Days  Asking  At first  Listings
      2 Elm, 1  relisted     2       5         5  D
      """
    expect squeeze(output_of("homes"))[2..] == [
      "3 Elm #0, 1 for sale 2027-01-01 4 7 7 0 E1, E2",
      "Withheld, 1 for sale 2027-01-01 4 7 7 0 F1, F2",
      "1 Elm, 1 for sale 2027-01-01 3 5 5 0 A",
      "2 Elm, 1 for sale 2027-01-01 2 5 5 0 D",
    ]
  })
}

test "an unlogged file's listings gain nothing from list dates, but a new one does" with scenarios {
  with_unlogged_file(() => {
    rows = ["A,1 Elm", "D,2 Elm", "G,4 Elm"].map(start => "{start},1,active,5,2026-12-26")
    _ = report_of("2027-01-04", "id,address,zip,status,price,listed", rows.join("\n"), "--complete")
    expect squeeze(output_of("homes"))[2..] == [
      "4 Elm, 1 for sale 2026-12-26 10 5 5 0 G",
      "1 Elm, 1 for sale 2027-01-01 3 5 5 0 A",
      "2 Elm, 1 for sale 2027-01-01 2 5 5 0 D",
    ]
  })
}

test "an unlogged file's homes can be split and joined" with scenarios {
  with_unlogged_file(() => {
    for command in ["split E2", "split F1", "join F1 D"] { _ = output_of(command) }
    expect squeeze(output_of("homes"))[2..] == [
      "2 Elm, 1 for sale 2027-01-01 3 7 5 0 F1",
      "3 Elm #0, 1 for sale 2027-01-01 3 7 7 0 E1",
      "3 Elm #0, 1 for sale 2027-01-01 3 8 8 0 E2",
      "Withheld, 1 for sale 2027-01-01 3 8 8 0 F2",
      "1 Elm, 1 for sale 2027-01-01 2 5 5 0 A",
    ]
  })
}
