// Version 1 of the address rules, by which every build up to saved/0007 made its places.
//
// Saved files hold what these rules gave, so their answers must never change. That's why they
// share nothing with today's rules, however alike some parts look.
import text_search
import unicode

// Returns the tidied postcode, street and unit, each on a line of its own.
pub fn key(address: Str, unit: Str, postcode: Str) -> Text {
  (street_words, unit_words) = split_off_unit(address)
  in_address = tidy_unit(unit_words)
  in_column = tidy_unit(words(unit))
  whole_unit = if in_address == in_column { in_address } else { join_unit([in_address, in_column]) }
  "{tidy_postcode(postcode)}\n{tidy_street(street_words)}\n{whole_unit}"
}

pub fn tidy_postcode(postcode: Str) -> Text {
  code = words(postcode).join("").replace("-", "")
  if not code.bytes.all(byte => byte.is_digit()) { return code }
  zip = if code.size == 9 { code.first_bytes(5) } else { code[..] }
  unicode.split_prefix_where(zip, c => c == '0').1
}

fn split_off_unit(address: Str) -> (List<Text>, List<Text>) {
  var street = List<Text>(), unit = List<Text>()
  for phrase in address.split(',') {
    var found = words(phrase)
    unit.append(found.split_off(find_unit(found) else found.size))
    street.append(found)
  }

  if street.is_empty() and unit.find_where(word => not is_unit_marker(word)) is some(number) {
    street = unit.split_off(number + 1)
  }

  (street, unit)
}

fn find_unit(phrase: [Text]) -> Size? {
  for at, word in phrase {
    is_name = word == "flat" and phrase.get(at + 1) is some(next) and not is_unit_number(next)
    if is_unit_marker(word) and not is_name { return at }
  }

  none
}

fn is_unit_marker(word: Str) -> Bool {
  word is "#" | "apartment" | "apt" | "flat" | "ste" | "suite" | "unit"
}

fn is_unit_number(word: Str) -> Bool { word.size == 1 or word.bytes.any(byte => byte.is_digit()) }

const abbreviations: Map<Text, Text> = Map.of_pairs([
  ("alley", "aly"),
  ("avenue", "ave"),
  ("av", "ave"),
  ("boulevard", "blvd"),
  ("building", "bldg"),
  ("circle", "cir"),
  ("close", "cl"),
  ("court", "ct"),
  ("crescent", "cres"),
  ("drive", "dr"),
  ("gardens", "gdns"),
  ("heights", "hts"),
  ("highway", "hwy"),
  ("lane", "ln"),
  ("mount", "mt"),
  ("parkway", "pkwy"),
  ("place", "pl"),
  ("road", "rd"),
  ("route", "rte"),
  ("saint", "st"),
  ("square", "sq"),
  ("street", "st"),
  ("terrace", "ter"),
  ("trail", "trl"),
  ("north", "n"),
  ("south", "s"),
  ("east", "e"),
  ("west", "w"),
  ("northeast", "ne"),
  ("northwest", "nw"),
  ("southeast", "se"),
  ("southwest", "sw"),
  ("first", "1st"),
  ("second", "2nd"),
  ("third", "3rd"),
  ("fourth", "4th"),
  ("fifth", "5th"),
  ("sixth", "6th"),
  ("seventh", "7th"),
  ("eighth", "8th"),
  ("ninth", "9th"),
  ("tenth", "10th"),
])

fn tidy_street(street_words: [Text]) -> Text {
  var street = List<Text>()
  for word in street_words {
    short = abbreviations.get(word) else word
    if short is "e" | "w" and edit street.last() is some(last) and last is "n" | "s" {
      last.add(short)
    } else {
      street.push(short)
    }
  }

  street.join(" ")
}

fn tidy_unit(unit_words: [Text]) -> Text {
  unit = join_unit(unit_words.filter(word => not is_unit_marker(word) and word != "no"))
  if unit is "n/a" | "na" | "none" | "null" | "tba" | "tbd" | "unknown" | "?" { "" } else { unit }
}

fn join_unit(pieces: [Text]) -> Text {
  var unit = ""
  for piece in pieces {
    first = piece.bytes.first() else continue
    if unit.bytes.last() is some(last) and last.is_digit() == first.is_digit() { unit.push('-') }
    unit.add(piece)
  }

  unit
}

fn words(text: Str) -> List<Text> {
  if text.bytes.all(byte => byte.is_letter() or byte.is_digit() or byte == ' ') {
    return text.words().map(word => word.lower_ascii())
  }

  chars = " {text_search.fold(text)} ".char_list()
  var spaced = ""
  for at in 1..chars.size - 1 {
    match replacement(chars[at - 1], chars[at], chars[at + 1]) {
      some(tidied) => spaced.add(tidied)
      none => spaced.push_char(chars[at])
    }
  }

  unicode.words(spaced).map(word => "{word}")
}

fn replacement(before: Char, char: Char, after: Char) -> Str? {
  match char {
    '#' => " # "
    ',' | '(' | ')' | ':' => " "
    '\'' | '’' => ""
    '.' if before.is_digit() and after.is_digit() => "."
    '.' => " "
    '-' | '–' if after.is_digit() and not unicode.is_letter(before) => "-"
    '-' | '–' if before.is_digit() or after.is_digit() => ""
    '-' | '–' => " "
    else => none
  }
}
