import io
import random
import system { FakeDisk }
import ../directory
import ../export { Row }
import ../helpers { from_base64 }
import ../home_report
import ../linking
import ../market { Market }
import ../storage

with Fs, Disk, FileInfo, FileControl = FakeDisk.new()

const header = "id,address,unit,zip,status,price,type"

const last_export = """
  A1,1 Elm,Dublin 4,1,active,5,flat
  A2,1 Elm,Dublin 4,1,active,5,flat
  B1,2 Highway,7,1,active,5,flat
  B2,2 Highway #7,,1,active,5,flat
  C1,#3 Elm,,1,active,5,flat
  D1,4 Elm,\\N,1,active,5,flat
  E1,"Flat 4 Rose Court, Elm",,1,active,5,flat
  F1,6 Elm,4 W,1,active,5,flat
  G1,7 Elm,Apt-4,1,active,5,flat
  H1,8 Elm,First Floor,1,active,5,flat
  J1,9 Elm,Building 3 Apt 4,1,active,5,flat
  K1,10 Elm,4,1,active,5,flat
  G1,7 Elm,4,1,active,5,flat
  L1,Lot #5 Oak Street,,1,active,5,house
  L1,Lot 5 Oak St,,1,active,5,house
  """

// The last build with version 1's places saved this after that export, and a join of L1, so it has
// the layout saved/0007. The day before, F1's unit was "4 West", and G1 and L1 had just their first
// rows. It merged A1 with A2, and B1 with B2.
const v1_file = """
  dGRvbdr9+dmE5BtNO9hpbbGiBepBwk8ncpy3ssWDr5nyqfO0DQAAAQEBGVNRg6+Z8qnztA8NAQEBARlUUa0GOQWrUwBupZeu
  yyr6UjEgRWxtICNEdWJsaW4gNCwgMWBgAKEETzXCqrLFUOXB4YEZ9AGEUDsUjUu6rufAU3/g4OAZU1GiB6scFB9PNRo92F0x
  eEG+GVNR4MHhgRn0AeBCQTEAQBlTUeDB4YEZ9AHgQkEyAECDGlVbcrLyQTFFMSBlbG1HZHVibGluNE8yIEhpZ2h3YXkgIzcs
  IDFgYAChBE81wqqyxVDlweGBGfQBhFA7FI1Luq7nwFN/4ODgGVNRogerHBQfTzUaPdhdMXhBvhlTUeDB4YEZ9AHgQkIxAEAZ
  U1HgweGBGfQB4EJCMgBAgxpVW3Ky8kExRTIgaHd5QTdJIzMgRWxtLCAxYGAAoQRPNcKqssVQ5cHhgRn0AYRQOxSNS7qu58BT
  f+Dg4BlTUaEHqxwUH081Gj3YXTF4Qb4ZU1HgweGBGfQB4EJDMQBAgxpVW3Ky8kExQ2VsbUEzTDQgRWxtICNcTiwgMWBgAKEE
  TzXCqrLFUOXB4YEZ9AGEUDsUjUu6rufAU3/g4OAZU1GhB6scFB9PNRo92F0xeEG+GVNR4MHhgRn0AeBCRDEAQIMaVVtysvJB
  MUU0IGVsbUJcblgZRmxhdCA0IFJvc2UgQ291cnQsIEVsbSwgMWBgAKEETzXCqrLFUOXB4YEZ9AGEUDsUjUu6rufAU3/g4OAZ
  U1GhB6scFB9PNRo92F0xeEG+GVNR4MHhgRn0AeBCRTEAQIMaVVtysvJBMUNlbG1LNHJvc2UtY291cnRQNiBFbG0gIzQgV2Vz
  dCwgMWBgAKIETzXCqrLFUOXB4YEZ9AGEUDsUjUu6rufAU3/g4OAZU1GhB6scFB9PNRo92F0xeEG+GVNR4MHhgRn0AeBCRjEA
  QMCWYYRQOxSNS7qu58BTf+Dg4BlUUaEHqxwUH081Gj3YXTF4Qb4ZU1HgwJZh4EJGMQBAgxpVW3Ky8kExRTYgZWxtRTR3ZXN0
  TzcgRWxtICNBcHQtNCwgMWBgAKEETzXCqrLFUOXB4YEZ9AGEUDsUjUu6rufAU3/g4OAZU1GhB6scFB9PNRo92F0xeEG+GVNR
  4MHhgRn0AeBCRzEAQIMaVVtysvJBMUU3IGVsbURhcHQ0VTggRWxtICNGaXJzdCBGbG9vciwgMWBgAKEETzXCqrLFUOXB4YEZ
  9AGEUDsUjUu6rufAU3/g4OAZU1GhB6scFB9PNRo92F0xeEG+GVNR4MHhgRn0AeBCSDEAQIMaVVtysvJBMUU4IGVsbUtmaXJz
  dC1mbG9vclgZOSBFbG0gQnVpbGRpbmcgMyBBcHQgNCwgMWBgAKEETzXCqrLFUOXB4YEZ9AGEUDsUjUu6rufAU3/g4OAZU1Gh
  B6scFB9PNRo92F0xeEG+GVNR4MHhgRn0AeBCSjEAQIMaVVtysvJBMUU5IGVsbUtidWlsZGluZzMtNEwxMCBFbG0gIzQsIDFg
  YAChBE81wqqyxVDlweGBGfQBhFA7FI1Luq7nwFN/4ODgGVNRoQerHBQfTzUaPdhdMXhBvhlTUeDB4YEZ9AHgQksxAECDGlVb
  crLyQTFGMTAgZWxtQTRPTG90IDUgT2FrIFN0LCAxogY5BRo92F2ll7LFKvpUTG90ICM1IE9hayBTdHJlZXQsIDHgQkwxABlT
  UYMaVVtysvJBMUNsb3RLNW9hay1zdHJlZXRPTG90IDUgT2FrIFN0LCAx4EJMMQAZVFGDGlVbcrLyQTFMbG90IDUgb2FrIHN0
  QKICXFGyxaEETzUwQ8KqQb7B4YEZ9AEAhFA7FI1Luq7nwKBJ4ODgQBlTUaIETzUwQ8KqQb7B4YEZ9AEAhFA7FI1Luq7nwKBJ
  4ODgQMHhgRn0AQGEUDsUjUu6rufAoEng4OBAGVRRAKEETzXCqrLFUOXB4YEZ9AGEUDsUjUu6rufAoEng4OAZU1GhB6scFB9P
  NRo92F0xeEG+GVNR4MHhgRn0AeBCTDEAQIMaVVtysvJBMUxsb3QgNSBvYWsgc3RATTYgRWxtICM0IFcsIDFgYAChBE81wqqy
  xVDlweGBGfQBhFA7FI1Luq7nwFN/4ODgGVRRoQerHBQfTzUaPdhdMXhBvhlUUeDB4YEZ9AHgQkYxAECDGlVbcrLyQTFFNiBl
  bG1CNHdLNyBFbG0gIzQsIDFgYAChBE81wqqyxVDlweGBGfQBhFA7FI1Luq7nwFN/4ODgGVRRoQerHBQfTzUaPdhdMXhBvhlU
  UeDB4YEZ9AHgQkcxAECDGlVbcrLyQTFFNyBlbG1BNBhaYA==
  """

fn v1_market() -> Market {
  io.save("tdom.data", from_base64(v1_file))
  if each(false, true) { _ = storage.change("tdom.data", (edit _market) => "") }
  storage.load("tdom.data")
}

fn import_rows(edit market: Market, rows: Str) {
  day = market.imports[market.imports.size - 1].day + 1
  parsed = directory.read_export("{header}\n{rows}", day, market.homes)
  _ = market.add_export(day, parsed.rows, is_vouched_for: true)
}

test "a version 1 file's listings keep their homes and histories, if they're exported unchanged" {
  var market = v1_market()
  expect market.homes.size == 13
  before = market.homes
  for _ in 0..2 { import_rows(edit market, last_export) }
  expect market.homes == before
}

test "what version 1 merged or joined can be split, and stays so" {
  var market = v1_market()
  for name in ["A2", "B2", "Lot #5 Oak Street, 1"] { _ = market.split([name]) }
  expect market.homes.size == 16
  before = market.homes
  import_rows(edit market, last_export)
  expect market.homes == before
}

test "a version 1 file's homes are found by their addresses, in any case" {
  market = v1_market()
  for home in market.homes {
    expect home_report.show(market, home.printed_address.upper_ascii())
      .contains(home.printed_address)
  }
}

// Returns the address of the home that a new listing joins, or none if it starts one.
fn home_for(cells: Str, kind: Str = "flat") -> Text? {
  var market = v1_market()
  known = market.homes.size
  import_rows(edit market, "Z,{cells},1,active,4,{kind}")
  market.homes[..known].first_where(home => home.has_listing("Z"))?.printed_address
}

test "a relisting joins the version 1 file's home that was spelled like it" {
  expect home_for("6 Elm,4 West") == "6 Elm #4 West, 1"
  expect home_for("6 Elm,4 W") == "6 Elm #4 W, 1"
  expect home_for("9 Elm,Building 3 Apt 4") == "9 Elm Building 3 Apt 4, 1"
  expect home_for("10 Elm Apt 4,") == "10 Elm #4, 1"
  expect home_for("Lot #5 Oak Street,", "house") == "Lot 5 Oak St, 1"
}

test "a version 1 file's flat takes no new listing, if its number was never an apartment's" {
  for cells in ["1 Elm,Dublin 4", "2 Highway #7,", "#3 Elm,", `4 Elm,\N`] {
    expect home_for(cells) is none
  }
}

test "a relisting joins a version 1 file's home under a spelling that's only now the same" {
  expect home_for(`"Flat 4, Rose Ct, Elm",`) == "Flat 4 Rose Court, Elm, 1"
  expect home_for("8 Elm,1st Floor") == "8 Elm #First Floor, 1"
  expect home_for(`"9 Elm Apt 4, Bldg 3",`) == "9 Elm Building 3 Apt 4, 1"
  expect home_for("10 Elm,4.0") == "10 Elm #4, 1"
}

fn draw_words(edit rng: random.Rng) -> Text {
  all = `# # , Apt Flat 4 4 0 B at Highway West W Bldg Rose Court Floor Apt4 \N`.words().list()
  List.filled_by(rng.below(4), _ => all[rng.below(all.size)]).join(" ")
}

test "however listings were spelled for version 1, each finds its own home again" (seed: u64) {
  var rng = random.new(seed), lines = List<Text>(), rows = List<Row>()
  for _ in 0..60 {
    id = "L{rng.below(4)}"
    street = "{if rng.below(3) == 0 { draw_words(edit rng) } else { "" }} 1 {draw_words(edit rng)}"
    unit = draw_words(edit rng)
    saved = v1_rules.key(street, unit, "1")
    [postcode, saved_street, saved_unit] = saved.split('\n').list() else panic("a key has three")
    place = Place { postcode, street: saved_street, unit: saved_unit }
    if rows.any(row => row.id == id and row.address.place == place) { continue }
    line = "{id},\"{street}\",\"{unit}\",1,active,5,house"
    var said = export.rows_of("{header}\n{line}")[0]
    said.address.place = place
    rows.push(said)
    lines.push(line)
  }

  before = linking.link([], rows).map(link => link.record(0, true))
  var homes = copy before
  for edit home in homes { home.retidy() }
  expect directory.read_export("{header}\n{lines.join("\n")}", 1, homes).rows.size == rows.size
  for at, line in lines {
    again = directory.read_export("{header}\n{line}", 1, homes).rows[0]
    expect homes.map(home => home.came_with(again)) == before.map(home => home.came_with(rows[at]))
  }
}
