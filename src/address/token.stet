// Reads an address's text as tokens, which show where a unit may start.
import ./spelling { cut_before_number, words }
import ./vocabulary {
  abbreviated, is_block_word, is_direction, is_house_number, is_name, is_ordinal, is_street_word,
  is_unit_marker,
}

pub type Token =
  | word(Text)
  | marker(Text)  // "Apt", "#" or the like.
  | unnamed_unit  // "Apartment at", "Flat in" or the like, which doesn't say which one.

pub fn Token.is_word(self, is_wanted: fn(Str) -> Bool) -> Bool {
  self is :word(word) and is_wanted(word)
}

// Like a name, an unnamed unit may be shared by a whole building.
pub fn Token.is_name(self) -> Bool { self is :unnamed_unit or @is_word(is_name) }

// Returns how it's spelled in a place. Saved places have "apartment at", so that can't change.
pub fn Token.spelled(self) -> Text {
  match self {
    :word(word) | :marker(word) => word
    :unnamed_unit => "apartment at"
  }
}

// A "#" that marks no unit, as in "Highway #7", is left out.
pub fn tokens(text: Str) -> List<Token> {
  all = parted_words(text)
  var found = List<Token>(), at: Size = 0
  while at < all.size {
    if starts_unnamed_unit(all[at..]) {
      found.push(:unnamed_unit)
      at += 2
      continue
    }

    word = all[at]
    if not is_unit_marker(word) {
      found.push(:word(word))
    } else if word != "#" or at == 0 or not needs_number(all[..at]) {
      found.push(:marker(word))
    }

    at += 1
  }

  found
}

// Returns the words, with "Apt4" or "Bldg2" as two.
fn parted_words(text: Str) -> List<Text> {
  var found = List<Text>()
  for word in take words(text) {
    if cut_before_number(word) is some((name, number))
        and (is_unit_marker(name) or is_block_word(name)) {
      found.extend([name, number])
    } else {
      found.push(word)
    }
  }

  found
}

// With no word after it, "at" is a unit's two letters.
fn starts_unnamed_unit(rest: [Text]) -> Bool {
  rest is [marker, "at" | "by" | "in" | "of" | "on" | "to", _, ..] and is_unit_marker(marker)
}

// Whether these words end with a lot, or with a building or a road that has only a number for its
// name.
fn needs_number(before: [Text]) -> Bool {
  short = abbreviated(before)
  owner = short[..short.size - 1].last_where(word => not is_direction(word))
  match short[short.size - 1] {
    "block" | "box" | "lot" | "phase" | "plot" => true
    "bldg" | "tower" => owner is not some(name)
      or (not is_ordinal(name) and (is_street_word(name) or name == "way" or not is_name(name)))
    "rd" => owner is some("county" | "state")
    "hwy" | "rte" => owner is not some(name)
      or name is "county" | "interstate" | "old" | "provincial" | "rural" | "state" | "us"
      or is_house_number(name)
    else => false
  }
}
