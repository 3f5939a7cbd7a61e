// What a join compares of a unit: its numbers, letters and positions, which are its marks.
import unicode
import ./spelling { join_unit }
import ./unit_phrase { Phrase }
import ./vocabulary { has_digit, is_name, is_ordinal, is_position, means_number, number_words }

pub data Apartment {
  marks: Text,
  // Those that aren't part of a name, as the 3 of "Building 3" is.
  own_marks: Text,
}

// `block` has the words of its building's block, such as "bldg 2", or is empty.
pub fn Apartment.new(take block: List<Text>, take unit: List<Phrase>) -> Apartment {
  if not block.is_empty() { unit.insert(0, Phrase { words: block, is_marked: false }) }
  var all = List<Text>(), own = List<Text>()
  for phrase in unit {
    if phrase.is_zero() { continue }
    is_all_name = phrase.words.any(word => is_name(word)) and not phrase.singles_out_apartment()
    var is_in_name = false
    for word in phrase.words {
      if not phrase.is_letters and (is_name(word) or means_number(word)) {
        is_in_name = is_in_name or is_name(word)
        continue
      }

      if is_position(word) or is_ordinal(word) { is_in_name = false }
      found = marks_in(word)
      if not is_in_name and not is_all_name { own.extend(found) }
      all.append(found)
    }
  }

  marks = arranged(all)
  Apartment { marks, own_marks: if own.size == all.size { marks } else { arranged(own) } }
}

// A building's number only tells two apartments apart if both give one.
pub fn Apartment.agrees_with(self, other: Apartment) -> Bool {
  @marks == other.marks or @marks == other.own_marks or @own_marks == other.marks
}

// "2-04B" has 2, 4 and b. A minus sign, a decimal point and an ordinal's ending are a number's own.
fn marks_in(word: Str) -> List<Text> {
  if number_words.find(word) is some(at) { return ["{at + 1}"] }
  if is_ordinal(word) { return [word] }
  var found = List<Text>(), sign = if word.starts_with("-") { "-" } else { "" }
  for piece in unicode.split_where(word, char => is_separator(char)) {
    var rest = piece
    while not rest.is_empty() {
      (letters, from_number) = unicode.split_prefix_where(rest, char => not char.is_digit())
      (number, after) = unicode.split_prefix_where(from_number, char => char is '0'..='9' | '.')
      if not letters.is_empty() { found.push(letters) }
      if not number.is_empty() { found.push(sign + without_leading_zeros(number)) }
      sign = ""
      rest = after
    }
  }

  found
}

fn is_separator(char: Char) -> Bool { Int(char) < 128 and char is not '0'..='9' | 'a'..='z' | '.' }

fn without_leading_zeros(number: Str) -> Str {
  var rest = number
  while rest.starts_with("0") and rest.get(1) is some(next) and next.is_digit() { rest = rest[1..] }
  rest
}

// Numbers and letters keep their order, but positions don't, so "2nd Floor 4" is "4 Floor 2".
fn arranged(marks: [Text]) -> Text {
  var ordered = List<Text>(), positions = List<Text>()
  for at, mark in marks {
    is_floor_number = has_digit(mark)
      and marks[..at] is [.., "floor" | "flr" | "level"]
      and not (marks[..at] is [.., before, _] and (is_ordinal(before) or is_position(before)))
    match mark {
      "flr" | "level" => positions.push("floor")
      "penthouse" => positions.push("ph")
      _ if is_ordinal(mark) => positions.push(mark[..mark.size - 2])
      _ if is_position(mark) or is_floor_number => positions.push(mark)
      else => ordered.push(mark)
    }
  }

  positions.sort()
  positions.push(join_unit(ordered))
  positions.join(" ")
}
