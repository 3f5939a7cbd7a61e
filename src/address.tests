fn at(address: Str, unit: Str = "") -> Place { tidy(address, unit, "62704") }

test "spellings of one street address are one place" {
  spelling = each("12 North Oak Street", "12 N. Oak St.", " 12  n OAK st, ", "12\u{a0}N Óak St")
  expect at(spelling) == Place { postcode: "62704", street: "12 n oak st", unit: "" }
}

expect at("5 Saint Mary's Road") == at("5 St.Marys Rd")
expect at("12-A Fifth Avenue") == at("12a 5th Ave")
expect at("9 Oak St N.W.") == at("9 Oak Street Northwest")
expect at("12E Oak St") != at("12 E Oak St")
expect at("12-14 Oak St") != at("1214 Oak St")
expect at("2/10 High St") != at("3/10 High St")
expect at("12 Oak St") != at("12 Oak Ave")

test "a unit is found wherever it's written" {
  (address, unit) = each(
    ("10 High St", "4B"),
    ("10 High St", "Apt. 4-b"),
    ("10 High St", "No. 4 B"),
    ("10 High St #4B", ""),
    ("10 High St, Unit #4B", "n/a"),
    ("10 High St Apt 4B", "4b"),
    ("10 High St Apt 4", "B"),
    ("Flat 4B, 10 High Street", ""),
    ("Flat 4B 10 High Street", ""),
  )
  expect at(address, unit) == Place { postcode: "62704", street: "10 high st", unit: "4b" }
}

test "units that look alike stay apart" {
  units = ["", "1", "-1", "01", "12", "1.2", "1/2", "112", "1-12", "11-2", "1A", "A1", "A", "Rear"]
  expect Set.of(units.map(unit => at("10 High St", unit))).size == units.size
  expect Set.of(units.map(unit => at("10 High St Apt {unit}"))).size == units.size
}

test "a different floor or door is a different place" (a: (u8, u8), b: (u8, u8)) {
  between = each("-", " ", ".", "/", ", #")
  first = at("10 High St Apt {a.0}{between}{a.1}")
  expect (first == at("10 High Street", "{b.0}{between}{b.1}")) == (a == b)
}

test "two units that contradict each other match neither" {
  expect at("10 High St Apt 4", "5") != at("10 High St", each("4", "5", "45"))
}

expect at("12 Flat Rock Road") == Place { postcode: "62704", street: "12 flat rock rd", unit: "" }
expect at("3 Oak Flat Rd Flat 2") == at("3 Oak Flat Road", "2")

expect tidy_postcode("02134-1001") == tidy_postcode("2134")
expect tidy_postcode("SW1A 1AA") == tidy_postcode("sw1a1aa")
expect tidy_postcode("1000-001") != tidy_postcode("1000-002")

test "spaces around any text make no difference" (address: Text, unit: Text, postcode: Text) {
  expect tidy(" {address} ", " {unit} ", " {postcode} ") == tidy(address, unit, postcode)
}
