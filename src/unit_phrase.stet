// Reads a unit's words, and judges whether they single out an apartment.
import unicode
import ./address { is_street_word, is_unit_marker, is_unit_number, join_unit }

// A run of a unit's words, without markers. "Building 3 Apt 4" has "building 3" and "4".
pub data Phrase { words: List<Text>, is_marked: Bool }

// Returns the phrases of a unit that's given in one place, which are none for a placeholder.
pub fn phrases(unit_words: [Text]) -> List<Phrase> {
  var found = List<Phrase>(), is_marked = false
  for word in unit_words.flat_map(each => pieces(each)) {
    if is_unit_marker(word) { is_marked = true }
    if is_unit_marker(word) or word == "no" { continue }
    if found.is_empty() or (is_marked and not is_name(word)) {
      found.push(Phrase { words: [], is_marked })
    }

    found[found.size - 1].words.push(word)
    is_marked = false
  }

  if spelling(found) is "n/a" | "na" | "none" | "null" | `\n` | "tba" | "tbd" | "unknown" | "?" {
    return []
  }

  found
}

pub fn spelling(unit: [Phrase]) -> Text { join_unit(unit.flat_map(phrase => phrase.words)) }

// Parts a word from the number that it runs into, as in "Dublin4".
fn pieces(word: Str) -> List<Text> {
  (start, number) = unicode.split_prefix_where(word, char => not char.is_digit())
  name = unicode.split_where(start, char => not unicode.is_letter(char)).join("")
  if number.is_empty() or name.char_count() < 3 { [word] } else { [name, number] }
}

// A number, a letter or two, or a position singles out an apartment. Zeros may be a placeholder,
// and a name and its number may be a district or a building, which many apartments share.
pub fn Phrase.singles_out(self) -> Bool {
  if @is_zero() { return false }
  if @has_own_number() { return true }
  if @words is [only] and is_letters(only) { return true }

  // These are "Apt B Building 3" and "Building 3 Rear".
  if @is_marked and @words is [own, name, number, ..] and is_name(name) and is_unit_number(number) {
    if is_letters(own) or is_position(own) { return true }
  }

  if @words.find_last_where(word => is_number(word)) is some(last) {
    return are_positions(@words[last + 1..])
  }

  are_positions(@words)
}

const zero_or_punctuation = ascii_set_where(c => c is not '1'..='9' | 'a'..='z')

fn Phrase.is_zero(self) -> Bool {
  @words.all(word => word.bytes.all(byte => zero_or_punctuation.has(byte)))
}

// Whether it has a number that isn't part of a name, as in "London SW1 1AA" or "5th Avenue".
fn Phrase.has_own_number(self) -> Bool {
  var is_in_name = false
  for at, word in @words {
    starts_name = is_ordinal(word) and @words.get(at + 1) is some(next) and is_name(next)
    is_in_name = is_name(word) or starts_name or (is_in_name and not is_position(word))
    if is_number(word) and not is_in_name { return true }
  }

  false
}

// A letter may go with them, as in "PH A".
fn are_positions(words: [Text]) -> Bool {
  words.any(word => is_position(word)) and words.all(word => word.size == 1 or is_position(word))
}

pub fn is_number(word: Str) -> Bool { word.bytes.any(byte => byte.is_digit()) }

pub fn is_ordinal(word: Str) -> Bool {
  (digits, ending) = unicode.split_prefix_where(word, char => char.is_digit())
  not digits.is_empty() and ending is "st" | "nd" | "rd" | "th"
}

fn is_letters(word: Str) -> Bool { word.size <= 2 and word.bytes.any(byte => byte.is_letter()) }

pub const number_words: List<Text> = [
  "one", "two", "three", "four", "five", "six", "seven", "eight", "nine", "ten",
]

const positions: List<Text> = [
  "first", "second", "third", "fourth", "floor", "flr", "level", "basement", "garden", "ground",
  "lower", "middle", "upper", "top", "penthouse", "ph", "front", "rear", "back", "left", "right",
]

fn is_position(word: Str) -> Bool { positions.has(word) or number_words.has(word) }

// A name is any word of three letters or more that isn't known to be about an apartment.
pub fn is_name(word: Str) -> Bool {
  not is_number(word)
    and (word.char_list().count(char => unicode.is_letter(char)) >= 3 or is_street_word(word))
    and not (is_position(word) or is_unit_marker(word) or word is "number" | "num")
}
