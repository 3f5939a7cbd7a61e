// Reads a unit's words, and judges whether they single out an apartment.
import unicode
import ./spelling { cut_before_number, join_unit }
import ./token { Token }
import ./vocabulary {
  abbreviate, abbreviated, has_digit, is_direction, is_letters, is_name, is_ordinal, is_position,
  is_side, is_unit_number,
}

// A run of a unit's abbreviated words, without markers. "Building 3 Apt 4" has "bldg 3" and "4".
pub data Phrase {
  words: List<Text>,
  is_marked: Bool,
  // Whether it was written as just a letter or two, as "W" and "CT" are, but not "West" or "Court".
  is_letters: Bool = false,
}

// Returns the phrases of a unit that's given in one place, which are none for a placeholder.
pub fn phrases(unit: [Token]) -> List<Phrase> {
  var found = List<Phrase>(), is_marked = false
  for each in unit {
    if each is :marker(_) {
      is_marked = true
      continue
    }

    for word in pieces(each.spelled()) {
      // "No. 4" is 4. Other words for "number" stay in the spelling, and only a join skips them.
      if word == "no" { continue }
      if found.is_empty() or (is_marked and not is_name(word)) {
        found.push(Phrase { words: [], is_marked })
      }

      found[found.size - 1].words.push(word)
      is_marked = false
    }
  }

  if spelled(found) is "n/a" | "na" | "none" | "null" | `\n` | "tba" | "tbd" | "unknown" | "?" {
    return []
  }

  for edit phrase in found {
    phrase.is_letters = phrase.words is [only] and is_letters(only)
    if not phrase.is_letters { phrase.words = abbreviated(phrase.words) }
  }

  found
}

pub fn spelled(unit: [Phrase]) -> Text { join_unit(unit.flat_map(phrase => phrase.words)) }

// Parts "Dublin4" and "4West" into two words, and takes a spreadsheet's "4.0" for 4.
fn pieces(word: Str) -> List<Text> {
  if cut_before_number(word) is some((name, number)) { return [name] + pieces(number) }
  (digits, ending) = unicode.split_prefix_where(word, char => char.is_digit())
  if digits.is_empty() or ending.is_empty() { return [word] }
  if ending is ".0" | ".00" { return [digits] }
  if ending.size > 2 and (is_position(ending) or abbreviate(ending) != ending) {
    return [digits, ending]
  }

  [word]
}

// Keeps both, unless the unit's column only says again what the address has, or how that begins.
pub fn combined(take in_address: List<Phrase>, take in_column: List<Phrase>) -> List<Phrase> {
  said = spelled(in_column)
  is_repeat = said == spelled(in_address)
    or (in_address.first() is some(phrase) and phrase.words.first() == said)
  if not is_repeat { in_address.append(in_column) }
  in_address
}

// Removes the name that ends a unit, as in "Apt 4 Rose Court". One word after a position stays,
// since the two go together, as in "4 West Wing".
pub fn take_name(edit unit: List<Phrase>) -> List<Text> {
  edit last = unit.last() else return []
  start: Int = (last.words.find_last_where(word => not is_name(word)) else -1) + 1
  is_after_side = last.words is [.., word, _] and is_side(word)
  if last.is_letters or is_after_side { [] } else { last.words.split_off(start) }
}

// A number, a letter or two, or a position singles out an apartment. Zeros may be a placeholder,
// and a name and its number may be a district or a building, which many apartments share.
pub fn Phrase.singles_out_apartment(self) -> Bool {
  if @is_zero() { return false }
  if @is_letters or @has_own_number() { return true }

  // These are "Apt B Building 3" and "Building 3 Rear".
  if @words is [own, name, number, ..] and is_name(name) and is_unit_number(number) {
    is_one_letter = own.size == 1 and is_letters(own) and not is_direction(own)
    if is_one_letter or (@is_marked and (is_letters(own) or is_position(own))) { return true }
  }

  if @words.find_last_where(word => has_digit(word)) is some(last) {
    return are_positions(@words[last + 1..])
  }

  are_positions(@words)
}

const zero_or_punctuation = ascii_set_where(c => c is not '1'..='9' | 'a'..='z')

pub fn Phrase.is_zero(self) -> Bool {
  @words.all(word => word.bytes.all(byte => zero_or_punctuation.has(byte)))
}

// Whether it has a number that isn't part of a name, as in "London SW1 1AA" or "5th Avenue".
fn Phrase.has_own_number(self) -> Bool {
  var is_in_name = false
  for at, word in @words {
    starts_name = is_ordinal(word) and @words.get(at + 1) is some(next) and is_name(next)
    is_in_name = is_name(word) or starts_name or (is_in_name and not is_position(word))
    if has_digit(word) and not is_in_name { return true }
  }

  false
}

// A letter may go with them, as in "PH A".
fn are_positions(words: [Text]) -> Bool {
  words.any(word => is_position(word)) and words.all(word => word.size == 1 or is_position(word))
}
