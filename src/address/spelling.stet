// Takes text apart into words, and puts a unit's words together again.
import text_search
import unicode

// Returns the words in lower case, without accents or the punctuation that means nothing.
pub fn words(text: Str) -> List<Text> {
  if text.bytes.all(byte => byte.is_letter() or byte.is_digit() or byte == ' ') {
    return text.words().map(word => word.lower_ascii())
  }

  chars = " {text_search.fold(text)} ".char_list()
  var spaced = ""
  for at in 1..chars.size - 1 {
    match replacement(chars[at - 1], chars[at], chars[at + 1]) {
      some(tidied) => spaced.add(tidied)
      none => spaced.push_char(chars[at])
    }
  }

  unicode.words(spaced).map(word => "{word}")
}

// 4-B is 4B, but 1-12 isn't 112, 1.2 isn't 12, and the basement's -1 isn't 1.
fn replacement(before: Char, char: Char, after: Char) -> Str? {
  match char {
    '#' => " # "
    ',' | '(' | ')' | ':' => " "
    '\'' | '’' => ""
    '.' if before.is_digit() and after.is_digit() => "."
    '.' => " "
    '-' | '–' if after.is_digit() and not unicode.is_letter(before) => "-"
    '-' | '–' if before.is_digit() or after.is_digit() => ""
    '-' | '–' => " "
    else => none
  }
}

// Returns the word and the number that are run together in one such as "Apt4".
pub fn cut_before_number(word: Str) -> (Text, Text)? {
  (start, number) = unicode.split_prefix_where(word, char => not char.is_digit())
  if start.is_empty() or number.is_empty() { return none }
  name = unicode.split_where(start, char => not unicode.is_letter(char)).join("")
  if name.char_count() >= 3 or name == "no" { (name, "{number}") } else { none }
}

// "4 B" is 4b, but "1 12" is 1-12.
pub fn join_unit(pieces: [Text]) -> Text {
  var unit = ""
  for piece in pieces {
    first = piece.bytes.first() else continue
    if unit.bytes.last() is some(last) and last.is_digit() == first.is_digit() { unit.push('-') }
    unit.add(piece)
  }

  unit
}
