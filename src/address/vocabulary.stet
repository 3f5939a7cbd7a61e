// The words that addresses are made of. They're in lower case here.
import unicode

pub const abbreviations: Map<Text, Text> = Map.of_pairs([
  ("alley", "aly"),
  ("avenue", "ave"),
  ("av", "ave"),
  ("boulevard", "blvd"),
  ("building", "bldg"),
  ("circle", "cir"),
  ("close", "cl"),
  ("court", "ct"),
  ("crescent", "cres"),
  ("drive", "dr"),
  ("gardens", "gdns"),
  ("heights", "hts"),
  ("highway", "hwy"),
  ("lane", "ln"),
  ("mount", "mt"),
  ("parkway", "pkwy"),
  ("place", "pl"),
  ("road", "rd"),
  ("route", "rte"),
  ("saint", "st"),
  ("square", "sq"),
  ("street", "st"),
  ("terrace", "ter"),
  ("trail", "trl"),
  ("north", "n"),
  ("south", "s"),
  ("east", "e"),
  ("west", "w"),
  ("northeast", "ne"),
  ("northwest", "nw"),
  ("southeast", "se"),
  ("southwest", "sw"),
  ("first", "1st"),
  ("second", "2nd"),
  ("third", "3rd"),
  ("fourth", "4th"),
  ("fifth", "5th"),
  ("sixth", "6th"),
  ("seventh", "7th"),
  ("eighth", "8th"),
  ("ninth", "9th"),
  ("tenth", "10th"),
])

pub fn abbreviate(word: Str) -> Str {
  short = abbreviations.get(word) else return word
  short
}

pub fn abbreviated(written: [Text]) -> List<Text> {
  var found = List<Text>()
  for word in written {
    short = abbreviate(word)
    if short is "e" | "w" and edit found.last() is some(last) and last is "n" | "s" {
      last.add(short)  // N.W. is NW.
    } else {
      found.push(short)
    }
  }

  found
}

pub fn is_direction(word: Str) -> Bool { word is "n" | "s" | "e" | "w" | "ne" | "nw" | "se" | "sw" }

// Whether it's short for a word such as Street or Court.
pub fn is_street_word(word: Str) -> Bool {
  not is_direction(word) and abbreviations.any((_, short) => short == word)
}

pub fn is_unit_marker(word: Str) -> Bool {
  word is "#" | "apartment" | "apt" | "flat" | "ste" | "suite" | "unit"
}

pub fn is_block_word(word: Str) -> Bool { abbreviate(word) is "bldg" | "block" | "phase" | "tower" }

pub fn means_number(word: Str) -> Bool { word is "number" | "num" | "nr" | "no" }

pub fn has_digit(word: Str) -> Bool { word.bytes.any(byte => byte.is_digit()) }

pub fn is_ordinal(word: Str) -> Bool {
  (digits, ending) = unicode.split_prefix_where(word, char => char.is_digit())
  not digits.is_empty() and ending is "st" | "nd" | "rd" | "th"
}

pub const number_words: List<Text> = [
  "one", "two", "three", "four", "five", "six", "seven", "eight", "nine", "ten",
]

pub fn is_house_number(word: Str) -> Bool {
  (has_digit(word) and not is_ordinal(word)) or number_words.has(word)
}

pub fn is_unit_number(word: Str) -> Bool { word.size == 1 or has_digit(word) }

pub fn is_letters(word: Str) -> Bool { word.size <= 2 and word.bytes.any(byte => byte.is_letter()) }

const positions: List<Text> = [
  "floor", "flr", "level", "basement", "garden", "ground",
  "lower", "middle", "upper", "top", "penthouse", "ph", "front", "rear", "back", "left", "right",
]

pub fn is_position(word: Str) -> Bool { positions.has(word) or number_words.has(word) }

pub fn is_side(word: Str) -> Bool { is_position(word) or is_direction(abbreviate(word)) }

// A name is a word of three letters or more, or its abbreviation, that isn't about an apartment.
pub fn is_name(word: Str) -> Bool {
  not has_digit(abbreviate(word))
    and (word.char_list().count(char => unicode.is_letter(char)) >= 3 or is_street_word(word))
    and not (is_side(word) or is_unit_marker(word) or means_number(word))
}
