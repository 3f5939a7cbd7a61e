// Tidies addresses, so that two spellings of one place compare equal. Where tidying could make two
// places look alike, the difference is kept: a missed link is better than a wrong one.
import bytes { Bytes }
import unicode
import ./apartment { Apartment }
import ./spelling { cut_before_number, words }
import ./street { shorter_forms, take_blocks }
import ./unit_phrase { Phrase, phrases, take_name }
import ./vocabulary {
  abbreviated, has_digit, is_block_word, is_direction, is_house_number, is_name, is_ordinal,
  is_street_word, is_unit_marker, is_unit_number,
}

// A tidied address. `unit` is empty if none was given.
pub data Place {
  postcode: Text,
  street: Text,
  unit: Text,
  // What a join compares, if the unit singles out an apartment.
  apartment: Apartment? = none,
  // The key that version 1 saved for the address, if that differs. It keeps its places apart.
  v1_key: Text? = none,
}

pub Place is Bytes { v1_key as "older_key" }

// Has the form of `v1_rules.key`, so that the two can be compared.
pub fn Place.key(self) -> Text { "{@postcode}\n{@street}\n{@unit}" }

pub fn Place.building(self) -> Place { Place { ..self, unit: "", apartment: none, v1_key: none } }

// An apartment at "Rose Court, 10 High St, Bldg 2" is also in the building "10 High St".
pub fn Place.buildings(self) -> List<Place> {
  var found: List<Place> = [@building()]
  if @has_known_unit() {
    for shorter in shorter_forms(@street) { found.push(Place { ..@building(), street: shorter }) }
  }

  found
}

pub fn Place.has_known_unit(self) -> Bool { @apartment is not none }

// The unit may be in the address, in `unit` or in both. If they differ, both are kept. Wherever an
// apartment's building is written, its name goes before the street, and its block after.
pub fn tidy(address: Str, unit: Str, postcode: Str) -> Place {
  (street_words, unit_words) = split_off_unit(address)
  var street = abbreviated(street_words), blocks = take_blocks(edit street)
  var given = phrases(unit_words), beside = phrases(marked_words(unit))
  is_known = given.any(phrase => phrase.singles_out()) or beside.any(phrase => phrase.singles_out())
  if is_known {
    for edit phrase in given { blocks.append(take_blocks(edit phrase.words)) }
    for edit phrase in beside { blocks.append(take_blocks(edit phrase.words)) }
    add_name(edit street, take_name(edit beside))
  }

  if not unit_phrase.repeats(beside, given) { given.append(beside) }
  if is_known { add_name(edit street, take_name(edit given)) }
  blocks.sort()
  blocks.dedup()
  block = blocks.flat_map(each => each)
  street.extend(block)
  spelled = unit_phrase.spelled(given)
  if not block.is_empty() { given.insert(0, Phrase { words: block, is_marked: false }) }
  Place {
    postcode: tidy_postcode(postcode),
    street: street.join(" "),
    unit: spelled,
    apartment: if is_known { Apartment(given) } else { none },
  }
}

fn add_name(edit street: List<Text>, name: [Text]) {
  if street.first_items(name.size) != name { street = name + street }
}

// Whether the address says that it isn't the real one, so that any number of homes may share it.
pub fn is_withheld(address: Str) -> Bool {
  unicode.split_where(address, char => not unicode.is_letter(char)).any(word => {
    word.equals_no_case_ascii("undisclosed") or word.equals_no_case_ascii("withheld")
  })
}

// Drops the last four digits of a ZIP+4, and the leading zeros that a spreadsheet would lose.
fn tidy_postcode(postcode: Str) -> Text {
  code = words(postcode).join("").replace("-", "")
  if not code.bytes.all(byte => byte.is_digit()) { return code }
  zip = if code.size == 9 { code.first_bytes(5) } else { code[..] }
  unicode.split_prefix_where(zip, c => c == '0').1
}

// Returns the words of the street, and those of the unit, which mostly runs from its marker to a
// comma.
fn split_off_unit(address: Str) -> (List<Text>, List<Text>) {
  var street = List<Text>(), unit = List<Text>(), is_after_unit = false
  parts = address.split(',').map(part => marked_words(part))
  for at, part in parts {
    later = parts[at + 1..]
    has_other_street = not street.is_empty() or not later.is_empty()
    if is_after_unit and has_other_street and unit_phrase.continues_unit(part) {
      unit.extend(part)
      continue
    }

    var rest = part[..]
    while find_unit(rest) is some(start) and is_house_sign(rest, start, street, later) {
      street.extend(rest[..start])
      rest = rest[start + 1..]
    }

    start = find_unit(rest) else rest.size
    street.extend(rest[..start])
    marked = rest[start..]
    size = if street.is_empty() { unit_phrase.size_before_street(marked) } else { marked.size }
    unit.extend(marked[..size])
    street.extend(marked[size..])
    is_after_unit = size == marked.size and marked.any(word => not is_unit_marker(word))
  }

  // With nothing else for a street, it's whatever follows the unit's first word.
  if street.is_empty() and unit.find_where(word => not is_unit_marker(word)) is some(number) {
    street = unit.split_off(number + 1)
  }

  if street.find(unnamed_unit) is some(at) {
    unnamed = street.remove(at)
    if unit.is_empty() { unit.push(unnamed) }
  }

  (street, unit)
}

// Stands for "Apartment at" and the like, as one word that's no marker.
const unnamed_unit = "apartment at"

// Returns the words, with the marker of "Apt4" as one of them, but without the markers that no unit
// follows, as in "Highway #7" and "Apartment at 10 High St".
fn marked_words(text: Str) -> List<Text> {
  var found = List<Text>()
  for word in take words(text) {
    if cut_before_number(word) is some((name, number))
        and (is_unit_marker(name) or is_block_word(name)) {
      found.extend([name, number])
    } else {
      found.push(word)
    }
  }

  for at in reverse 1..found.size {
    is_preposition = found[at] is "at" | "by" | "in" | "of" | "on" | "to" and at + 1 < found.size
    if is_preposition and is_unit_marker(found[at - 1]) {
      found[at - 1] = unnamed_unit
      _ = found.remove(at)
    } else if found[at] == "#" and needs_number(found[..at]) {
      _ = found.remove(at)
    }
  }

  found
}

// Whether these words end with a lot, or with a building or a road that has only a number for its
// name.
fn needs_number(before: [Text]) -> Bool {
  short = abbreviated(before)
  owner = short[..short.size - 1].last_where(word => not is_direction(word))
  match short[short.size - 1] {
    "block" | "box" | "lot" | "phase" | "plot" => true
    "bldg" | "tower" => owner is not some(name)
      or (not is_ordinal(name) and (is_street_word(name) or name == "way" or not is_name(name)))
    "rd" => owner is some("county" | "state")
    "hwy" | "rte" => owner is not some(name)
      or name is "county" | "interstate" | "old" | "provincial" | "rural" | "state" | "us"
      or is_house_number(name)
    else => false
  }
}

// Whether `part[at]` is a "#" that's the house number's, as in "#10 High St". It's an apartment's
// if the street so far or a later part has another, as in "#4, 10 High St".
fn is_house_sign(part: [Text], at: Size, street: [Text], later: [List<Text>]) -> Bool {
  ["#", number, ..] = part[at..] else return false
  before = street + part[..at]
  var starts = part[at + 2..].first_items(1) + later.flat_map(each => each.first_items(1))
  for next in at + 3..part.size {
    if is_name(part[next]) and not is_unit_marker(part[next - 2]) { starts.push(part[next - 1]) }
  }

  has_digit(number)
    and not (before + starts).any(word => is_house_number(word))
    and (before.is_empty() or part[at + 2..].any(word => is_name(word) and not is_block_word(word)))
}

fn find_unit(phrase: [Text]) -> Size? {
  for at, word in phrase {
    // "Flat" is also in the names of streets, such as Flat Rock Road.
    is_in_name = word == "flat" and phrase.get(at + 1) is some(next) and not is_unit_number(next)
    if is_unit_marker(word) and not is_in_name { return at }
  }

  none
}
