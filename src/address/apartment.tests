// Which units single out an apartment, which spellings are linked, and which may be joined.
import server/scenarios
import ../commands { output_of, report_of, typed_headings, with_tool }
import ../correction { join_all }
import ../details { Details }
import ../export { Row }
import ../helpers { row }
import ../linking { groups, listing, offers, two_offers }
import ./address { Address, tidy }

// Whether two agents' flats at this address are taken for one.
fn is_singled_out(street: Str, unit: Str = "") -> Bool {
  groups([offers("flat", "\"{unit}\"", "\"{street}\"")]) == ["A B"]
}

test "two flats stay apart if what passes for their unit isn't one" {
  expect two_offers("flat", each("TBC", "N.A.", "Upper Norwood")) == ["A", "B"]
  expect two_offers("condo", street: "5 Ste. Marie St") == ["A", "B"]
}

test "two flats stay apart if their number is a district's, a building's or a street's" {
  for unit in ["Dublin 4", "Building 3", `\N`] { expect two_offers("flat", unit) == ["A", "B"] }
  for street in ["100 Highway #7", "#10 High St", "Apartment at 10 High St"] {
    expect two_offers("flat", street: street) == ["A", "B"]
  }
}

test "a # beside a whole street address is an apartment's" {
  expect two_offers("flat", street: each("12 Coast Highway #7", `"#4, 10 High St"`)) == ["A B"]
  for street in ["1 N 1st Building #1", "Rose Tower #45", "#4 Rose Court 10 High St"] {
    expect is_singled_out(street)
  }
}

test "two condos with unit 0 stay apart" { expect two_offers("condo", "0") == ["A", "B"] }

test "no made-up word singles out an apartment, or keeps a house apart" (letters: [u8; 4]) {
  word = "Q" + letters.map(letter => "{Char('a' + letter % 26)}").join("")
  unit: Text = each("{word}", "{word} Garden City", "Apt {word}")
  expect two_offers("flat", unit) == ["A", "B"]
  expect two_offers(each("house", ""), unit) == ["A B"]
}

test "a number after a word singles out a flat only with a marker or a position" (
  letters: [u8; 2],
  digits: u8,
) {
  made_up = "Q" + letters.map(letter => "{Char('a' + letter % 26)}").join("")
  number = "{Int(digits) + 1}{each("", "W", "-6")}"
  between = each(" ", "", "-", ". ", " No. ")
  for word in "{made_up},South {made_up},Co. {made_up},Upper {made_up},Bldg,Court".split(',') {
    common = "{word}{between}{number}"
    expect not is_singled_out("1 Elm Rd", common)
    for own in ["Apt 4", "#4", "Apt B", "Floor 2", "Garden Flat"] {
      expect is_singled_out("1 Elm Rd", "{common} {own}")
    }

    for own in ["Apt 4", "Apt B"] { expect is_singled_out("1 Elm Rd {own}", common) }
  }

  for word in "Apt,Flat,Suite,Unit Number,Floor,Level,Rear,PH,B,AT".split(',') {
    expect is_singled_out("1 Elm Rd", "{word}{between}{number}")
  }
}

test "an address that a whole building shares singles out a flat only once it has a unit" (n: u8) {
  forms = """
    100 Highway #@|100 N Hwy #@ East|5 State Route #@|5 County Road #@|Lot #@ Oak St|#@ High St
    #@ 5th Ave|#@, High St|Rose Court, #@ High St W|1 Elm Rd Building #@|Apartment at @ High St
    Unit in @ High St|Large Apartment at @ High St|Apartment on High St|Flat at #@ High St
    """
  for form in forms.replace("\n", "|").split('|') {
    street = form.replace("@", "{Int(n) + 1}")
    for blank in ["", `\N`, "London SW1A 1AA", "5th Avenue", "Building #3"] {
      expect not is_singled_out(street, blank)
    }

    expect is_singled_out(street, "4") and is_singled_out("{street}, Apt 4")
    expect is_singled_out("{street} #4") and is_singled_out("Flat 4, {street}")
  }
}

test "a unit of digits and letters singles out an apartment, unless it's only zeros" {
  marker = each("", "#", "Apt ", "No. ")
  for first in ["", "0", "00", "1", "A"] {
    for between in ["", "-", ".", "/", " "] {
      for last in ["0", "000", "01", "10"] {
        unit = "{marker}{first}{between}{last}"
        is_real = first is "1" | "A" or last.has('1')
        expected: List<Text> = if is_real { ["A B"] } else { ["A", "B"] }
        expect groups([offers("condo", unit, "1 Elm Rd")]) == expected
        expect groups([offers("condo", "", "1 Elm Rd Unit {unit}")]) == expected
        expect groups([offers("house", unit, "1 Elm Rd")]) == ["A B"]
      }
    }
  }
}

test "an apartment is recognized by its number, its letter or its position" (number: u8) {
  for unit in "{Int(number) + 1},{number}B,G,AA,PH-A,Two,Rear,Ground Floor,Garden Flat".split(',') {
    rows = ["A", "B"].map(id => Row {
      ..listing(id, details: Details { kind: :apartment }),
      address: Address { place: tidy("1 Elm Rd", unit, "62704"), printed: "" },
    })

    expect groups([rows]) == ["A B"]
  }
}

test "a word doesn't single out a flat by having a short abbreviation" {
  expect not is_singled_out("1 Elm Rd", each("Court", "North", "South East", "Fifth Avenue"))
  expect is_singled_out("1 Elm Rd", each("CT", "N", "SE", "AT", "AV"))
}

test "a letter before a block singles out a flat, but a floor after a bare marker doesn't" {
  expect is_singled_out("1 Elm Rd", "B Bldg 2")
  expect not is_singled_out("Apartment, 2nd Floor, 1 Elm Rd")
}

test "flats that share only a district, a building or a street are kept apart" with scenarios {
  with_tool(() => {
    first = """
      A1,10 High St,Dublin 4,62704,active,450000,flat,Ann
      A2,10 High St,Dublin 4,62704,active,400000,flat,Bo
      B1,100 Highway #7,,62704,active,350000,condo,Ann
      B2,100 Highway #7,,62704,active,300000,condo,Bo
      C1,3 Elm Rd,\\N,62704,active,250000,flat,Ann
      C2,3 Elm Rd,\\N,62704,active,200000,flat,Bo
      D1,5 Ash Ln,Building 3,62704,active,550000,flat,Ann
      D2,5 Ash Ln,Building 3,62704,active,500000,flat,Bo
      E1,72 Coast Highway #7,,62704,active,650000,condo,Ann
      E2,72 Coast Highway #7,,62704,active,600000,condo,Bo
      """
    expect report_of("2027-01-04", typed_headings, first) == """
      2027-01-04: 10 listings

      Address                      Change  Days   Asking  At first  Listings
      10 High St #Dublin 4, 62704  new        1  450,000   450,000  A1 (Ann)
      10 High St #Dublin 4, 62704  new        1  400,000   400,000  A2 (Bo)
      100 Highway #7, 62704        new        1  350,000   350,000  B1 (Ann)
      100 Highway #7, 62704        new        1  300,000   300,000  B2 (Bo)
      3 Elm Rd, 62704              new        1  250,000   250,000  C1 (Ann)
      3 Elm Rd, 62704              new        1  200,000   200,000  C2 (Bo)
      5 Ash Ln #Building 3, 62704  new        1  550,000   550,000  D1 (Ann)
      5 Ash Ln #Building 3, 62704  new        1  500,000   500,000  D2 (Bo)
      72 Coast Highway #7, 62704   new        1  600,000   600,000  E1 (Ann), E2 (Bo)

      Kept apart from another home at the same address (other details, or no unit):
        10 High St #Dublin 4, 62704  A1 (Ann)
        10 High St #Dublin 4, 62704  A2 (Bo)
        100 Highway #7, 62704        B1 (Ann)
        100 Highway #7, 62704        B2 (Bo)
        3 Elm Rd, 62704              C1 (Ann)
        3 Elm Rd, 62704              C2 (Bo)
        5 Ash Ln #Building 3, 62704  D1 (Ann)
        5 Ash Ln #Building 3, 62704  D2 (Bo)
      """
  })
}

test "a flat that's relisted with another spelling is the same home" {
  for (first, second) in [
    ("Flat 4, Rose Court, High St", "Flat 4 Rose Court, High St"),
    ("10 High St Apt 4, Bldg 2", "10 High St Apt 4 Bldg 2"),
    ("Lot #5 Oak Street", "Lot #5 Oak St"),
  ] {
    expect groups([[listing("A", first)], [listing("B", second)]]) == ["A B"]
  }

  for pair in "4=Apt4,4=Apt-4,4=4.0,4 West=4 W,First Floor=1st Floor".split(',') {
    rows = pair.split('=').map(unit => offers("flat", unit, "1 Elm Rd"))
    expect groups([[rows[0][0]], [rows[1][1]]]) == ["A B"]
  }
}

test "respelled flats are relisted with their cuts, and a printed address is found" with scenarios {
  with_tool(() => {
    first = """
      A1,10 High St,Garden Flat,62704,active,500000,flat,Ann
      B1,3 Elm Rd,4 East,62704,active,360000,flat,Ann
      C1,3 Elm Rd,4 West,62704,active,350000,flat,Ann
      D1,5 Ash Ln,4,62704,active,250000,flat,Ann
      E1,"Flat 4, Rose Court, High St",,62704,active,450000,flat,Ann
      """
    expect report_of("2027-01-04", typed_headings, first) == """
      2027-01-04: 5 listings

      Address                             Change  Days   Asking  At first  Listings
      10 High St Garden Flat, 62704       new        1  500,000   500,000  A1 (Ann)
      3 Elm Rd #4 East, 62704             new        1  360,000   360,000  B1 (Ann)
      3 Elm Rd #4 West, 62704             new        1  350,000   350,000  C1 (Ann)
      5 Ash Ln #4, 62704                  new        1  250,000   250,000  D1 (Ann)
      Flat 4, Rose Court, High St, 62704  new        1  450,000   450,000  E1 (Ann)
      """

    second = """
      A1,10 High St,Garden Flat,62704,active,500000,flat,Ann
      B1,3 Elm Rd,4 East,62704,active,360000,flat,Ann
      C2,3 Elm Rd,4 W,62704,active,340000,flat,Bo
      D2,5 Ash Ln,Apt-4,62704,active,245000,flat,Bo
      E2,"Flat 4 Rose Court, High St",,62704,active,425000,flat,Bo
      """
    expect report_of("2027-01-05", typed_headings, second) == """
      2027-01-05: 5 listings

      Address                             Change                   Days   Asking  At first  Listings
      3 Elm Rd #4 West, 62704             relisted, cut by 10,000     2  340,000   350,000  C2 (Bo)
      5 Ash Ln #4, 62704                  relisted, cut by 5,000      2  245,000   250,000  D2 (Bo)
      Flat 4, Rose Court, High St, 62704  relisted, cut by 25,000     2  425,000   450,000  E2 (Bo)
      """

    expect output_of("show '10 High St Garden Flat, 62704'") == """
      10 High St Garden Flat, 62704 (apartment)
      2 days for sale and 0 cuts from 2027-01-04 to 2027-01-05

      Date        Status     Asking  Change  Listings
      2027-01-04  for sale  500,000  new     A1 (Ann)
      """
  })
}

fn may_join(units: [Str]) -> Bool {
  join_all(units.map(unit => [row("A", :for_sale(500), "1 Elm Rd {unit}")])) is not none
}

test "different apartments aren't joined, even by way of a home with no unit" {
  expect may_join(["#04", "", "#4", "#0", "#TBC"])
  expect may_join(["#Building 3 Apt 4", "#Building 3"])
  expect not may_join(["#4", "#40"])
  expect not may_join(["#1", "", "#2"])
}

// Whether two flats may be joined, given the address and the unit in each one's row.
fn may_join_cells(first: Str, second: Str) -> Bool {
  text = "id,address,unit,zip,status,price\nA,{first},1,active,5\nB,{second},2,active,5"
  join_all([export.rows_of(text)]) is not none
}

test "a spelling that linking misses can be joined" {
  other = each("1 Elm,Unit Number 4", "1 Elm Apt 4,Rose Court", "1 Elm Apt 4,0")
  expect may_join_cells("1 Elm,4", other)
  expect not may_join_cells("1 Elm,4", "1 Elm,4B")
  expect not may_join_cells("1 Elm,4 West", "1 Elm,4 East")
}

// Each line has the ways to write one apartment.
const apartments = """
  4|04|Unit Number 4|No4|Nr. 4|Flat Four|4 Annex
  5|Unit Number 5|Flat Five
  40|040
  -4|-04
  4.1
  4B|04/b|Number 4 B
  B4|B-04
  4ABC
  4Б
  B|Apt B
  CT
  DR
  1-2|1/2|01 02
  2-1
  12
  4 West|4W|4 West Wing
  4 East|04 E|4 East Wing
  4 Rear|Rear 4
  4 Front
  Floor 2|2nd Floor|Second Flr|Level Two
  Floor 2 Apt 4|Apt 4 2nd Floor
  Floor 4 Apt 2|Apt 2 Floor 4
  Penthouse 2|PH2
  Bldg 2 Apt 7|Apt 07 Block 2|Stair 2 Apt 7
  Bldg 3 Apt 7|Stair 3 Apt 7
  Bldg 7 Apt 2|Apt 2 Bldg 7
  """

test "two units may be joined just if they have the same numbers, letters and positions" {
  units = apartments.lines().flat_map(line => line.split('|').map(way => (line, way)))
  for (apartment, first) in units {
    for (other, second) in units {
      expect may_join_cells("1 Elm,{first}", "1 Elm,{second}") == (apartment == other)
    }
  }
}

test "a column that singles out no apartment neither stops a join nor allows one" (number: u8) {
  own = Int(number) + 1
  for common in "0,00,TBC,Rose Court,St James Pl,Upper Norwood,Dublin 4,Building 3".split(',') {
    expect may_join_cells("1 Elm Apt {own},{common}", "1 Elm,{own}")
    for other in ["{own + 1}", "{own}B", "{own} Rear"] {
      expect not may_join_cells("1 Elm Apt {own},{common}", "1 Elm,{other}")
      expect not may_join_cells("1 Elm Apt {own},{common}", "1 Elm Apt {other},{common}")
    }
  }
}

test "two blocks' apartments aren't joined by way of one with no block" {
  expect not may_join(["Bldg 2 Apt 4", "Apt 4", "Bldg 3 Apt 4"])
}
