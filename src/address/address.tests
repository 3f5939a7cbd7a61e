import ./vocabulary { abbreviations }

fn at(address: Str, unit: Str = "") -> Place { tidy(address, unit, "62704") }

test "spellings of one street address are one place" {
  spelling = each("12 North Oak Street", "12 N. Oak St.", " 12  n OAK st, ", "12\u{a0}N Óak St")
  expect at(spelling) == Place { postcode: "62704", street: "12 n oak st", unit: "" }
}

expect at("5 Saint Mary's Road") == at("5 St.Marys Rd")
expect at("12-A Fifth Avenue") == at("12a 5th Ave")
expect at("9 Oak St N.W.") == at("9 Oak Street Northwest")
expect at("12E Oak St") != at("12 E Oak St")
expect at("12-14 Oak St") != at("1214 Oak St")
expect at("2/10 High St") != at("3/10 High St")
expect at("12 Oak St") != at("12 Oak Ave")

// The ways to write each word. They're spelled out here so that a slip in `abbreviations` shows.
const directions: List<Text> = [
  "North N N.",
  "South S S.",
  "East E E.",
  "West W W.",
  "Northeast NE N.E. North-East",
  "Northwest NW N.W. North-West",
  "Southeast SE S.E. South-East",
  "Southwest SW S.W. South-West",
]

const street_words: List<Text> = [
  "Alley Aly", "Avenue Ave Av", "Boulevard Blvd", "Building Bldg", "Circle Cir", "Close Cl",
  "Court Ct", "Crescent Cres", "Drive Dr", "Gardens Gdns", "Heights Hts", "Highway Hwy", "Lane Ln",
  "Mount Mt", "Parkway Pkwy", "Place Pl", "Road Rd", "Route Rte", "Square Sq", "Street St Saint",
  "Terrace Ter", "Trail Trl", "Park", "Way",
]

const ordinals: List<Text> = [
  "First 1st", "Second 2nd", "Third 3rd", "Fourth 4th", "Fifth 5th", "Sixth 6th", "Seventh 7th",
  "Eighth 8th", "Ninth 9th", "Tenth 10th", "11th",
]

const known_words: List<Text> = directions + street_words + ordinals

test "each word's spellings are one place, and no two words are" {
  (before, after) = each(("12", "Oak St"), ("12 Oak", ""))
  var seen = Set.of([at("{before} {after}")])
  for word in known_words {
    places = word.words().map(spelling => at("{before} {spelling} {after}"))
    expect Set.of(places).size == 1
    expect seen.add(places[0])
  }
}

test "every word that's abbreviated is in the vocabulary above" {
  spellings = known_words.join(" ").lower_ascii()
  for word, _ in abbreviations { expect spellings.words().has(word) }
}

// Writes a word in the way that `style` picks.
fn spell(word: Str, style: u8) -> Text {
  spellings = word.words().list()
  spellings[Int(style) % spellings.size]
}

const unit_markers = "Apartment Apt Apt. Flat Ste Suite Unit #"

// An address is a choice for each of its parts.
const parts: List<List<Text>> = [
  ["1", "12", "21", "12A 12-A", "12B 12b", "1-2"],
  directions + ["."],
  ordinals + ["Oak OAK", "Oaks"],
  street_words,
  directions + ["."],
  ["1", "2", "12", "1A 1-a", "1B", "A", "N", "S", "1-2"],
  ["62704 62704-1234", "62705", "02704 2704", "27040", "SW1A1AA sw1a1aa", "SW1A1AB"],
]

fn written(choices: [u8], styles: [u8; 9]) -> Place {
  chosen = List.filled_by(parts.size, part => {
    spell(parts[part][Int(choices[part]) % parts[part].size], styles[part])
  })

  street = chosen[..5].join(" ")
  unit = "{spell(unit_markers, styles[7])} {chosen[5]}"
  postcode = chosen[6]
  match styles[8] % 4 {
    0 => tidy(street, chosen[5], postcode)
    1 => tidy(street, unit, postcode)
    2 => tidy("{street} {unit}", "", postcode)
    else => tidy("{unit}, {street}", "", postcode)
  }
}

test "however two addresses are written, they're one place only if every part is the same" (
  choices: [u8; 7],
  first_styles: [u8; 9],
  second_styles: [u8; 9],
  replacement: u8,
) {
  first = written(choices, first_styles)
  expect written(choices, second_styles) == first
  for part, words in parts {
    var changed = copy choices
    changed[part] = replacement
    is_same = Int(replacement) % words.size == Int(choices[part]) % words.size
    expect (written(changed, second_styles) == first) == is_same
  }
}

test "in a unit or after a # too, each word's spellings are one place, and no two words are" {
  (address, unit) = each(
    ("10 High St", "4 @"),
    ("10 High St", "@ Floor"),
    ("10 High St", "Apt 4, Rose @"),
    ("10 High St Apt 4 @", ""),
    ("Flat 4 Rose @, High St", ""),
    ("Lot #5 Oak @", ""),
    ("100 Highway #7 @", ""),
    ("100 Ste Genevieve @", ""),
  )
  var seen = Set.of([at(address.replace("@", ""), unit.replace("@", ""))])
  for word in known_words {
    places = word.words().map(way => at(address.replace("@", way), unit.replace("@", way)))
    expect Set.of(places).size == 1
    expect seen.add(places[0])
  }
}

// A flat is a number, a side, a block and the name of its building.
const flat_parts: List<List<Text>> = [
  ["4 4.0", "40 40.0", "4.1", "4B 4-b", "1-2"],
  [".", "West W", "East E", "Rear"],
  [".", "Building_2 Bldg_2 Bldg._#2 Bldg2", "Bldg_3", "Block_B"],
  [".", "Rose_Court Rose_Ct", "Rose_House", "Saint_James_Place St_James_Pl"],
]

fn written_flat(choices: [u8], styles: [u8; 8]) -> Place {
  chosen = List.filled_by(flat_parts.size, part => {
    options = flat_parts[part]
    spell(options[Int(choices[part]) % options.size], styles[part]).replace("_", " ")
  })

  [number, side, block, name] = chosen else panic("a flat has four parts")
  unit =
    "{spell(unit_markers, styles[4])}{if styles[5] % 2 == 0 { " " } else { "" }}{number} {side}"
  comma = if styles[6] % 2 == 0 { "," } else { "" }
  match styles[7] % 6 {
    0 => at("{name}, 10 High St{comma} {unit}{comma} {block}")
    1 => at("{unit}{comma} {block}, {name}, 10 High St")
    2 if side == "." => at("{unit}{comma} {name}{comma} 10 High St, {block}")
    3 => at("{block}, {name}, 10 High St", unit)
    4 => at("{name}, 10 High St", "{block}{comma} {unit}")
    else => at("10 High St {block}", "{unit}{comma} {name}")
  }
}

test "however two flats are written, they're one place only if every part is the same" (
  choices: [u8; 4],
  first_styles: [u8; 8],
  second_styles: [u8; 8],
  replacement: u8,
) {
  first = written_flat(choices, first_styles)
  expect first.singles_out_apartment() and written_flat(choices, second_styles) == first
  for part, options in flat_parts {
    var changed = copy choices
    changed[part] = replacement
    is_same = Int(replacement) % options.size == Int(choices[part]) % options.size
    expect (written_flat(changed, second_styles) == first) == is_same
  }
}

test "a unit is found wherever it's written" {
  (address, unit) = each(
    ("10 High St", "4B"),
    ("10 High St", "Apt. 4-b"),
    ("10 High St", "No. 4 B"),
    ("10 High St", "Apt.4B"),
    ("10 High St #4B", ""),
    ("10 High St Flat #4B", ""),
    ("10 High St, Unit #4B", "n/a"),
    ("10 High St Apt 4B", "4b"),
    ("10 High St Apt 4", "B"),
    ("Flat 4B, 10 High Street", ""),
    ("Flat 4B 10 High Street", ""),
  )
  expect at(address, unit) == Place {
    postcode: "62704",
    street: "10 high st",
    unit: "4b",
    apartment: Apartment { marks: "4b", own_marks: "4b" },
  }
}

test "a unit that isn't named has the spelling that saved files hold" {
  place = at(each("Apartment at 10 High St", "Flat in 10 High St"))
  expect place == Place { postcode: "62704", street: "10 high st", unit: "apartment at" }
}

test "a placeholder isn't a unit" {
  placeholder = each("-", "?", "N/A", "NA", "None", "NULL", `\N`, "TBA", "TBD", "Unknown")
  expect at("10 High St", placeholder).unit.is_empty()
}

test "units that look alike stay apart" {
  units = ["", "1", "-1", "01", "12", "1.2", "1/2", "112", "1-12", "11-2", "1A", "A1", "A", "Rear"]
  expect Set.of(units.map(unit => at("10 High St", unit))).size == units.size
  expect Set.of(units.map(unit => at("10 High St Apt {unit}"))).size == units.size
}

expect at("10 High St", "A1 2") != at("10 High St", "A12")

test "a different floor or door is a different place" (a: (u8, u8), b: (u8, u8)) {
  between = each("-", " ", ".", "/", ", #")
  first = at("10 High St Apt {a.0}{between}{a.1}")
  expect (first == at("10 High Street", "{b.0}{between}{b.1}")) == (a == b)
}

test "two units that contradict each other match neither" {
  expect at("10 High St Apt 4", "5") != at("10 High St", each("4", "5", "45"))
}

expect at("12 Flat Rock Road") == Place { postcode: "62704", street: "12 flat rock rd", unit: "" }
expect at("3 Oak Flat Rd Flat 2") == at("3 Oak Flat Road", "2")

expect tidy_postcode("02134-1001") == tidy_postcode("2134")
expect tidy_postcode("SW1A 1AA") == tidy_postcode("sw1a1aa")
expect tidy_postcode("1000-001") != tidy_postcode("1000-002")

test "spaces around any text make no difference" (address: Text, unit: Text, postcode: Text) {
  expect tidy(" {address} ", " {unit} ", " {postcode} ") == tidy(address, unit, postcode)
}

test "an apartment's unit is compared without its numbers' leading zeros" {
  for (unit, expected) in [
    ("004", "4"),
    ("04B", "4b"),
    ("B-04", "b4"),
    ("2-01", "2-1"),
    ("100", "100"),
    ("1001", "1001"),
    ("2.01", "2.01"),
    ("0-1", "0-1"),
  ] {
    expect tidy("1 Elm Rd", unit, "1").apartment?.marks == expected
  }

  expect tidy("1 Elm Rd", each("", "00", "TBC"), "1").apartment is none
}
