// Tidies addresses, so that two spellings of one place compare equal. Where tidying could make two
// places look alike, the difference is kept: a missed link is better than a wrong one.
import bytes { Bytes }
import unicode
import ./apartment { Apartment }
import ./spelling { words }
import ./street { shorter_forms, take_blocks }
import ./street_line { split_off_unit }
import ./token { tokens }
import ./unit_phrase { Phrase, phrases, take_name }
import ./vocabulary { abbreviated }

// A tidied address. `unit` is empty if none was given.
pub data Place {
  postcode: Text,
  street: Text,
  unit: Text,
  // What a join compares, if the unit singles out an apartment.
  apartment: Apartment? = none,
  // The key that version 1 saved for the address, if that differs. It keeps its places apart.
  v1_key: Text? = none,
}

pub Place is Bytes { v1_key as "older_key" }

// Has the form of `v1_rules.key`, so that the two can be compared.
pub fn Place.key(self) -> Text { "{@postcode}\n{@street}\n{@unit}" }

pub fn Place.building(self) -> Place { Place { ..self, unit: "", apartment: none, v1_key: none } }

// An apartment at "Rose Court, 10 High St, Bldg 2" is also in the building "10 High St".
pub fn Place.buildings(self) -> List<Place> {
  var found: List<Place> = [@building()]
  if @has_known_unit() {
    for shorter in shorter_forms(@street) { found.push(Place { ..@building(), street: shorter }) }
  }

  found
}

pub fn Place.has_known_unit(self) -> Bool { @apartment is not none }

// The unit may be in the address, in `unit` or in both. If they differ, both are kept. Wherever an
// apartment's building is written, its name goes before the street, and its block after.
pub fn tidy(address: Str, unit: Str, postcode: Str) -> Place {
  (street_tokens, unit_tokens) = split_off_unit(address)
  var street = abbreviated(street_tokens.map(each => each.spelled()))
  var blocks = take_blocks(edit street)
  var given = phrases(unit_tokens), beside = phrases(tokens(unit))
  is_known = given.any(phrase => phrase.singles_out()) or beside.any(phrase => phrase.singles_out())
  if is_known {
    for edit phrase in given { blocks.append(take_blocks(edit phrase.words)) }
    for edit phrase in beside { blocks.append(take_blocks(edit phrase.words)) }
    add_name(edit street, take_name(edit beside))
  }

  if not unit_phrase.repeats(beside, given) { given.append(beside) }
  if is_known { add_name(edit street, take_name(edit given)) }
  blocks.sort()
  blocks.dedup()
  block = blocks.flat_map(each => each)
  street.extend(block)
  spelled = unit_phrase.spelled(given)
  if not block.is_empty() { given.insert(0, Phrase { words: block, is_marked: false }) }
  Place {
    postcode: tidy_postcode(postcode),
    street: street.join(" "),
    unit: spelled,
    apartment: if is_known { Apartment(given) } else { none },
  }
}

fn add_name(edit street: List<Text>, name: [Text]) {
  if street.first_items(name.size) != name { street = name + street }
}

// Whether the address says that it isn't the real one, so that any number of homes may share it.
pub fn is_withheld(address: Str) -> Bool {
  unicode.split_where(address, char => not unicode.is_letter(char)).any(word => {
    word.equals_no_case_ascii("undisclosed") or word.equals_no_case_ascii("withheld")
  })
}

// Drops the last four digits of a ZIP+4, and the leading zeros that a spreadsheet would lose.
fn tidy_postcode(postcode: Str) -> Text {
  code = words(postcode).join("").replace("-", "")
  if not code.bytes.all(byte => byte.is_digit()) { return code }
  zip = if code.size == 9 { code.first_bytes(5) } else { code[..] }
  unicode.split_prefix_where(zip, c => c == '0').1
}
