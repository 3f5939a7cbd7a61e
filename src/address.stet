// Tidies addresses, so that two spellings of one place compare equal. Where tidying could make two
// places look alike, the difference is kept: a missed link is better than a wrong one.
import printf
import text_search
import unicode

// A tidied address. `unit` is empty if none was given.
pub data Place {
  postcode: Text,
  street: Text,
  unit: Text,
  // What an older build made of the address, if that differs. It keeps that build's places apart.
  older_key: Text? = none,
}

pub fn Place.building(self) -> Place { Place { ..self, unit: "", older_key: none } }

// Whether the unit singles out an apartment, by a number, a letter or two, or a position. Zeros or
// any other text may be a placeholder or a district, which a building's apartments would all share.
pub fn Place.has_known_unit(self) -> Bool {
  if @unit.bytes.all(byte => zero_or_punctuation.has(byte)) { return false }
  if @unit.bytes.any(byte => byte.is_digit()) { return true }
  if @unit.size <= 2 { return @unit.bytes.any(byte => byte.is_letter()) }
  named = @unit.split('-').filter(word => word.size > 1)
  not named.is_empty() and named.all(word => unit_names.words().has(word))
}

// Returns the unit if it singles out an apartment, without its numbers' leading zeros.
pub fn Place.apartment(self) -> Text? {
  if not @has_known_unit() { return none }
  var unit = "", is_in_number = false
  chars = @unit.char_list()
  for at, char in chars {
    is_before_digit = chars.get(at + 1) is some(next) and next.is_digit()
    if char == '0' and is_before_digit and not is_in_number { continue }
    unit.push_char(char)
    is_in_number = char.is_digit() or char == '.'
  }

  unit
}

const zero_or_punctuation = ascii_set_where(c => c is not '1'..='9' | 'a'..='z')

const unit_names = """
  one two three four five six seven eight nine ten first second third fourth floor level
  basement garden ground lower middle upper top penthouse ph front rear back left right
  """

const abbreviations: Map<Text, Text> = Map.of_pairs([
  ("alley", "aly"),
  ("avenue", "ave"),
  ("av", "ave"),
  ("boulevard", "blvd"),
  ("building", "bldg"),
  ("circle", "cir"),
  ("close", "cl"),
  ("court", "ct"),
  ("crescent", "cres"),
  ("drive", "dr"),
  ("gardens", "gdns"),
  ("heights", "hts"),
  ("highway", "hwy"),
  ("lane", "ln"),
  ("mount", "mt"),
  ("parkway", "pkwy"),
  ("place", "pl"),
  ("road", "rd"),
  ("route", "rte"),
  ("saint", "st"),
  ("square", "sq"),
  ("street", "st"),
  ("terrace", "ter"),
  ("trail", "trl"),
  ("north", "n"),
  ("south", "s"),
  ("east", "e"),
  ("west", "w"),
  ("northeast", "ne"),
  ("northwest", "nw"),
  ("southeast", "se"),
  ("southwest", "sw"),
  ("first", "1st"),
  ("second", "2nd"),
  ("third", "3rd"),
  ("fourth", "4th"),
  ("fifth", "5th"),
  ("sixth", "6th"),
  ("seventh", "7th"),
  ("eighth", "8th"),
  ("ninth", "9th"),
  ("tenth", "10th"),
])

// The unit may be in the address, in `unit` or in both. If they differ, both are kept.
pub fn tidy(address: Str, unit: Str, postcode: Str) -> Place {
  (street_words, unit_words) = split_off_unit(address)
  inside = tidy_unit(unit_words)
  beside = tidy_unit(words(unit))
  Place {
    postcode: tidy_postcode(postcode),
    street: tidy_street(street_words),
    unit: if inside == beside { inside } else { join_unit([inside, beside]) },
  }
}

// Whether the address says that it isn't the real one, so that any number of homes may share it.
pub fn is_withheld(address: Str) -> Bool {
  unicode.split_where(address, char => not unicode.is_letter(char)).any(word => {
    word.equals_no_case_ascii("undisclosed") or word.equals_no_case_ascii("withheld")
  })
}

// An address as an export's cells give it.
pub data Written { address: Str, unit: Str, postcode: Str }

pub fn Written.place(self) -> Place { tidy(@address, @unit, @postcode) }

// Returns the ways to take a printed address apart again. The postcode may be left off.
pub fn readings(printed: Str) -> List<Written> {
  var whole: List<Written> = [Written { address: printed, unit: "", postcode: "" }]
  for at, byte in printed.bytes {
    if byte != ',' { continue }
    whole.push(Written { address: printed[..at], unit: "", postcode: printed[at + 1..] })
  }

  var divided = List<Written>()
  for reading in whole {
    for at, byte in reading.address.bytes {
      if byte != ' ' { continue }
      unit = reading.address[at + 1..]
      if label_unit(unit) == unit {
        divided.push(Written { ..reading, address: reading.address[..at], unit })
      }
    }
  }

  whole + divided
}

// A listing id or an address that someone typed.
pub type Search { pub readonly query: Text, readings: List<Place>, is_narrowed: Bool = false }

pub fn Search.new(query: Str) -> Search {
  Search { query, readings: readings(query).map(reading => reading.place()) }
}

// Returns a search that finds just these places, besides the id.
pub fn Search.narrowed_to(self, places: [Place]) -> Search {
  Search { query: @query, readings: places, is_narrowed: true }
}

// With no unit it finds the whole building, and with no postcode it looks in every town.
pub fn Search.finds(self, place: Place) -> Bool {
  if @is_narrowed { return @readings.has(place) }
  @readings.any(wanted => is_reading_of(wanted, place))
}

// Whether it finds the place by its very unit, or lack of one.
pub fn Search.finds_exactly(self, place: Place) -> Bool {
  @readings.any(wanted => wanted.unit == place.unit and is_reading_of(wanted, place))
}

// Whether the query is this address as it's printed.
pub fn Search.quotes(self, address: Str) -> Bool {
  if @query.is_ascii() and address.is_ascii() { return @query == address }
  visible(@query) == visible(address)
}

// Printing drops some characters, and replaces others with U+FFFD.
fn visible(text: Str) -> Text { printf.replace_control_chars(text).replace("\u{fffd}", "") }

fn is_reading_of(wanted: Place, place: Place) -> Bool {
  wanted.street == place.street
    and (wanted.unit.is_empty() or wanted.unit == place.unit)
    and (wanted.postcode.is_empty() or wanted.postcode == place.postcode)
}

// Returns a unit as it's shown after a street: "4B" is "#4B", and "Apt 4B" stays as it is.
pub fn label_unit(unit: Str) -> Text {
  if words(unit).any(word => is_unit_marker(word)) { unit } else { "#{unit}" }
}

pub fn tidy_street(street_words: [Text]) -> Text {
  var street = List<Text>()
  for word in street_words {
    short = abbreviations.get(word) else word
    if short is "e" | "w" and edit street.last() is some(last) and last is "n" | "s" {
      last.add(short)  // N.W. is NW.
    } else {
      street.push(short)
    }
  }

  street.join(" ")
}

// Drops the last four digits of a ZIP+4, and the leading zeros that a spreadsheet would lose.
pub fn tidy_postcode(postcode: Str) -> Text {
  code = words(postcode).join("").replace("-", "")
  if not code.bytes.all(byte => byte.is_digit()) { return code }
  zip = if code.size == 9 { code.first_bytes(5) } else { code[..] }
  unicode.split_prefix_where(zip, c => c == '0').1
}

// Returns the words in lower case, without accents or the punctuation that means nothing.
pub fn words(text: Str) -> List<Text> {
  chars = " {text_search.fold(text)} ".char_list()
  var spaced = ""
  for at in 1..chars.size - 1 {
    spaced.add(tidy_char(chars[at - 1], chars[at], chars[at + 1]))
  }

  unicode.words(spaced).map(word => "{word}")
}

// 4-B is 4B, but 1-12 isn't 112, 1.2 isn't 12, and the basement's -1 isn't 1.
fn tidy_char(before: Char, char: Char, after: Char) -> Text {
  match char {
    '#' => " # "
    ',' | '(' | ')' | ':' => " "
    '\'' | '’' => ""
    '.' if before.is_digit() and after.is_digit() => "."
    '.' => " "
    '-' | '–' if after.is_digit() and not unicode.is_letter(before) => "-"
    '-' | '–' if before.is_digit() or after.is_digit() => ""
    '-' | '–' => " "
    else => "{char}"
  }
}

// Returns the words of the street, and those of the unit, which runs from its marker to a comma.
fn split_off_unit(address: Str) -> (List<Text>, List<Text>) {
  var street = List<Text>(), unit = List<Text>()
  for phrase in address.split(',') {
    found = words(phrase)
    start = find_unit(found) else found.size
    street.extend(found[..start])
    unit.extend(found[start..])
  }

  // In "Flat 2 10 High Street", no comma ends the unit.
  if street.is_empty() and unit.find_where(word => not is_unit_marker(word)) is some(number) {
    street = unit.split_off(number + 1)
  }

  (street, unit)
}

fn find_unit(phrase: [Text]) -> Size? {
  for at, word in phrase {
    // "Flat" is also in the names of streets, such as Flat Rock Road.
    is_name = word == "flat" and phrase.get(at + 1) is some(next) and not is_unit_number(next)
    if is_unit_marker(word) and not is_name { return at }
  }

  none
}

pub fn is_unit_marker(word: Str) -> Bool {
  word is "#" | "apartment" | "apt" | "flat" | "ste" | "suite" | "unit"
}

pub fn is_unit_number(word: Str) -> Bool {
  word.size == 1 or word.bytes.any(byte => byte.is_digit())
}

fn tidy_unit(unit_words: [Text]) -> Text {
  unit = join_unit(unit_words.filter(word => not is_unit_marker(word) and word != "no"))
  if unit is "n/a" | "na" | "none" | "null" | "tba" | "tbd" | "unknown" | "?" { "" } else { unit }
}

// "4 B" is 4b, but "1 12" is 1-12.
pub fn join_unit(pieces: [Text]) -> Text {
  var unit = ""
  for piece in pieces {
    first = piece.bytes.first() else continue
    if unit.bytes.last() is some(last) and last.is_digit() == first.is_digit() { unit.push('-') }
    unit.add(piece)
  }

  unit
}
