// Tidies addresses, so that two spellings of one place compare equal. Where tidying could make two
// places look alike, the difference is kept: a missed link is better than a wrong one.
import bytes { Bytes }
import unicode
import ./apartment { Apartment }
import ./spelling { words }
import ./street { Street, shorter_forms }
import ./street_line { split_off_unit }
import ./token { tokens }
import ./unit_phrase { Phrase, combined, phrases, take_name }

// A tidied address. `unit` is empty if none was given.
pub data Place {
  postcode: Text,
  street: Text,
  unit: Text,
  // What a join compares, if the unit singles out an apartment.
  apartment: Apartment? = none,
  // The key that version 1 saved for the address, if that differs. It keeps its places apart.
  v1_key: Text? = none,
}

pub Place is Bytes { v1_key as "older_key" }

// Has the form of `v1_rules.key`, so that the two can be compared.
pub fn Place.key(self) -> Text { "{@postcode}\n{@street}\n{@unit}" }

pub fn Place.building(self) -> Place { Place { ..self, unit: "", apartment: none, v1_key: none } }

// An apartment at "Rose Court, 10 High St, Bldg 2" is also in the building "10 High St".
pub fn Place.buildings(self) -> List<Place> {
  var found: List<Place> = [@building()]
  if @singles_out_apartment() {
    for shorter in shorter_forms(@street) { found.push(Place { ..@building(), street: shorter }) }
  }

  found
}

pub fn Place.singles_out_apartment(self) -> Bool { @apartment is not none }

// An address that a listing came with.
pub data Address {
  // For matching.
  place: Place,
  // For people to read.
  printed: Text,
  is_withheld: Bool = false,
}

// The unit may be in the address, in `unit` or in both.
pub fn tidy(address: Str, unit: Str, postcode: Str) -> Place {
  (street_tokens, unit_tokens) = split_off_unit(address)
  var street = Street(street_tokens)
  in_address = phrases(unit_tokens)
  in_column = phrases(tokens(unit))
  singles_out = in_address.any(phrase => phrase.singles_out_apartment())
    or in_column.any(phrase => phrase.singles_out_apartment())
  own = if singles_out {
    without_building(in_address, in_column, edit street)
  } else {
    combined(in_address, in_column)
  }

  Place {
    postcode: tidy_postcode(postcode),
    street: street.spelled(),
    unit: unit_phrase.spelled(own),
    apartment: if singles_out { Apartment(street.block(), own) } else { none },
  }
}

// Returns an apartment's unit, once what it says of its building has been moved to the street.
fn without_building(
  take in_address: List<Phrase>,
  take in_column: List<Phrase>,
  edit street: Street,
) -> List<Phrase> {
  for edit phrase in in_address { street.take_blocks_from(edit phrase.words) }
  for edit phrase in in_column { street.take_blocks_from(edit phrase.words) }

  // The column's name goes first, since the rest of it may only repeat the address's unit.
  street.add_name(take_name(edit in_column))
  var unit = combined(in_address, in_column)
  street.add_name(take_name(edit unit))
  unit
}

// Whether the address says that it isn't the real one, so that any number of homes may share it.
pub fn is_withheld(address: Str) -> Bool {
  unicode.split_where(address, char => not unicode.is_letter(char)).any(word => {
    word.equals_no_case_ascii("undisclosed") or word.equals_no_case_ascii("withheld")
  })
}

// Drops the last four digits of a ZIP+4, and the leading zeros that a spreadsheet would lose.
fn tidy_postcode(postcode: Str) -> Text {
  code = words(postcode).join("").replace("-", "")
  if not code.bytes.all(byte => byte.is_digit()) { return code }
  zip = if code.size == 9 { code.first_bytes(5) } else { code[..] }
  unicode.split_prefix_where(zip, c => c == '0').1
}
