import ./address/apartment { Apartment }

pub const header = "id,address,postcode,status,price\n"

// The exports are read on 2027-01-04.
pub const today: Day = 20_822

pub fn read_text(text: Str) -> Parsed { parse(text, today, (_, _, take tidied) => tidied) }

pub fn rows_of(text: Str) -> List<Row> { read_text(text).rows }

pub fn problems_of(text: Str) -> List<Text> {
  _ = rows_of(text) catch invalid { return invalid.problems }
  []
}

test "columns are found by their usual names, and others are ignored" {
  text = "\u{feff}MLS #,Street Address,Apt,ZIP,Status,List Price,"
    + "Agent,Type,Bedrooms,Baths,Sq Ft,Pool\r\n"
    + "A1, 10 High Street ,4B,62704,For Sale,\"$250,000\",Ann,Condo,2,1.5,\"1,020\",no\r\n"
  expect rows_of(text) == [
    Row {
      id: "A1",
      agent: "Ann",
      address: Address {
        printed: "10 High Street #4B, 62704",
        place: Place {
          postcode: "62704",
          street: "10 high st",
          unit: "4b",
          apartment: Apartment { marks: "4b", own_marks: "4b" },
        },
      },
      details: Details { kind: :apartment, beds: 2, baths: 1.5, area: 1020 },
      standing: :for_sale(250_000),
    },
  ]
}

test "the unit's column is found under many headings" {
  heading = each("Unit #", "UnitNumber", "Flat No.", "Apt/Suite", "Address Line 2")
  rows = rows_of("{heading},Units,Number,{header}4B,20,1,A,10 High St,1,active,5")
  expect rows[0].address.place.unit == "4b"
}

test "only a listing that's for sale needs a price" {
  rows = rows_of(header + "1,a,1,Sold STC,\n2,a,1,closed,0\n3,a,1,sold,9\n4,a,1,Expired,\n")
  expect rows.map(row => row.standing) == [:under_contract, :sold(none), :sold(9), :withdrawn]
}

test "a sold row's list price isn't what the home sold for" {
  rows = rows_of("id,address,zip,status,List Price,Close Price\nA,1 Oak St,1,sold,500,430")
  expect rows[0].standing == :sold(none)
}

test "only a plain heading gives a sale price, though each gives an asking price" {
  for heading in ["price"[..]] + Column.price.other_names.split(',').list() {
    rows = rows_of("id,address,zip,status,{heading}\nA,a,1,active,5\nB,b,1,sold,6")
    paid: Price? = if heading == "price" { 6 } else { none }
    expect rows.map(row => row.standing) == [:for_sale(5), :sold(paid)]
  }
}

test "each status has its meaning" {
  (statuses, standing) = each(
    ("Active,For Sale,Available,New,Back on Market", Standing.for_sale(5)),
    ("Pending,Contingent,Under Contract,Active Under Contract", Standing.under_contract),
    ("Under Offer,Sale Agreed,Sold STC", Standing.under_contract),
    ("Sold,Closed", Standing.sold(5)),
    ("Withdrawn,Expired,Canceled,Cancelled,Off Market,Hold,Coming Soon", Standing.withdrawn),
  )
  for status in statuses.split(',') {
    expect rows_of("{header}A,1 Oak St,1,{status},5")[0].standing == standing
  }
}

// An apartment that's taken for a house could be merged with its neighbors.
test "each type has its meaning, and one that could be either has none" {
  for (names, kind) in [
    ("House,Single Family,Single Family Residence,Bungalow", some(Kind.house)),
    ("Detached,Semi-Detached,Terraced", some(Kind.house)),
    (
      "Apartment,Apt,Flat,Condo,Condominium,Co-op,Studio,Maisonette,Penthouse",
      some(Kind.apartment),
    ),
    ("Residential,Townhouse,Duplex,", none),
  ] {
    for name in names.split(',') {
      expect rows_of("type,{header}{name},A,1 Oak St,1,active,5")[0].details.kind == kind
    }
  }
}

test "a type that mentions an apartment is one, whatever else it says" (before: Text, after: Text) {
  names = "Apartment Apt Flat Condo Co-op Studio Maisonette Penthouse Loft High-Rise"
  for name in names.words() {
    kind = "{before}{name}{after}".replace("\"", "\"\"")
    expect rows_of("type,{header}\"{kind}\",A,1 Oak St,1,active,5")[0].details.kind == :apartment
  }
}

test "each column is found under each of its headings" {
  headings = [
    "ID,Listing ID,Listing,MLS,MLS ID,MLS Number,Reference",
    "Address,Street Address",
    "Unit,Apartment,Apt Nr,Suite Num,Address 2",
    "Postcode,Postal Code,ZIP,ZIP Code",
    "Status,Standard Status",
    "Price,List Price,Asking Price",
    "Agent,Listing Agent",
    "Type,Property Type",
    "Beds,Bedrooms",
    "Baths,Bathrooms",
    "SqFt,Square Feet,SqM,Floor Area,Living Area",
  ].map(names => names.split(',').list())
  found = List.filled_by(7, choice => {
    chosen = headings.map(names => names[choice % names.size])
    rows_of("{chosen.join(",")}\nA,1 Oak St,4,62704,active,5,Ann,flat,2,1,900")
  })

  expect found.all(rows => rows == found[0])
  expect found[0][0].address.place.unit == "4" and found[0][0].agent == "Ann"
  expect found[0][0].details == Details { kind: :apartment, beds: 2, baths: 1, area: 900 }
}

test "a price per square foot isn't an area" {
  expect rows_of("$/SqFt,{header}250,A,1 Oak St,1,active,500000")[0].details.area is none
}

test "columns that are ignored may have the same heading, or none" {
  expect problems_of("Phone,Phone,,,{header}1,2,,,A,1 Oak St,1,active,5").is_empty()
}

test "no choice of other columns changes what's read" (choices: List<(u8, Bool)>) {
  others = ",Phone,Notes,$/SqFt,£ / sq m,$/SQUARE FEET,Listing $,Price %,Agent %".split(',').list()
  var headings = "id,address,zip,status,price,sqft", cells = "A,1 Oak St,1,active,5,900"
  expected = rows_of("{headings}\n{cells}")
  for (choice, is_first) in choices {
    other = others[Int(choice) % others.size]
    headings = if is_first { "{other},{headings}" } else { "{headings},{other}" }
    cells = if is_first { "7,{cells}" } else { "{cells},7" }
  }

  expect rows_of("{headings}\n{cells}") == expected
}

test "a unit that's given twice is shown once" {
  expect rows_of("unit,{header}2,A,1 Elm Rd Apt 2,1,active,5")[0].address.printed
    == "1 Elm Rd Apt 2, 1"
}

test "apartments that share an id are each kept" {
  rows = rows_of(header + "A,1 Elm Rd #2,1,active,5\nA,1 Elm Rd #1,1,active,6\n")
  expect rows.map(row => row.address.place.unit) == ["1", "2"]
}

expect rows_of(header).is_empty()
expect rows_of("id;address;zip;status;price\nA;1 Oak St;1;active;1,000\n").size == 1

test "repeated and blank rows are dropped, and the rest are sorted" {
  rows =
    rows_of(header + "B,1 Oak St,1,active,5\n,,,,\nA,2 Oak St,1,active,5\nB,1 Oak St,1,active,5")
  expect rows.map(row => row.id) == ["A", "B"]
}

test "every bad row is reported" {
  rows = """
    A,1 Oak St,1,active,5
    A,1 Oak St,1,active,6
    B,,1,active,5
    C,3 Oak St,1,haunted,5
    D,4 Oak St,1,active,0
    E,5 Oak St,1,active,450.000
    """
  expect problems_of(header + rows) == [
    "line 3: listing A differs from an earlier row of the same listing",
    "line 4: address is blank",
    "line 5: \"haunted\" isn't a status, such as active, pending or sold",
    "line 6: a listing that's for sale needs a price",
    "line 7: price \"450.000\" isn't a number like 1,250.50",
  ]
}

expect problems_of("id,address,status,price\n") == ["there's no postcode column"]

expect problems_of("MLS #,{header}") == [`"MLS #" and "id" are both the listing_id column`]
expect problems_of("id,address,zip,status,Price ($)\n").is_empty()
expect rows_of(header + "A,1 Oak St,1,active,450,000") fails Invalid { .. }

test "a file that's empty, cut off in a row or ambiguous is refused" {
  expect rows_of(each("", header + "A,1 Oak", "zip,{header}")) fails Invalid { .. }
}

test "a damaged export is read or refused, and its row is never skipped" (at: u8, damage: Text) {
  var row = "A,Flat 2 1 Oak St,62704,active,\"1,000.50\""
  row.insert(Int(at) % row.size, damage)
  expect not problems_of(header + row).is_empty() or not rows_of(header + row).is_empty()
}
