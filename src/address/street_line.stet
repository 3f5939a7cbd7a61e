// Parts what's in an address's column into its street and its unit.
import ./token { Token, tokens }
import ./vocabulary {
  abbreviate, has_digit, is_block_word, is_direction, is_house_number, is_side, is_unit_number,
}

// Returns the street, and then the unit, which mostly runs from its marker to a comma.
pub fn split_off_unit(address: Str) -> (List<Token>, List<Token>) {
  var street = List<Token>(), unit = List<Token>(), is_after_unit = false
  parts = address.split(',').map(part => tokens(part))
  for at, part in parts {
    later = parts[at + 1..]
    has_other_street = not street.is_empty() or not later.is_empty()
    if is_after_unit and has_other_street and continues_unit(part) {
      unit.extend(part)
      continue
    }

    var rest = part[..]
    while find_unit(rest) is some(start) and is_house_sign(rest, start, street, later) {
      street.extend(rest[..start])
      rest = rest[start + 1..]
    }

    start = find_unit(rest) else rest.size
    street.extend(rest[..start])
    marked = rest[start..]
    size = if street.is_empty() { size_before_street(marked) } else { marked.size }
    unit.extend(marked[..size])
    street.extend(marked[size..])
    is_after_unit = size == marked.size and after_markers(marked) is not none
  }

  // With nothing else for a street, it's whatever follows the unit's first word.
  if street.is_empty() and after_markers(unit) is some(number) {
    street = unit.split_off(number + 1)
  }

  // "Apartment at 10 High St" is in 10 High St, but isn't the whole building.
  if street.find(:unnamed_unit) is some(at) {
    _ = street.remove(at)
    if unit.is_empty() { unit.push(:unnamed_unit) }
  }

  (street, unit)
}

fn find_unit(part: [Token]) -> Size? {
  for at in 0..part.size {
    is_start = match part[at..] {
      // "Flat" is also in the names of streets, such as Flat Rock Road.
      [:marker("flat"), next, ..] => next is :marker("#") or next.is_word(is_unit_number)
      [:marker(_), ..] => true
      else => false
    }

    if is_start { return at }
  }

  none
}

fn after_markers(unit: [Token]) -> Size? { unit.find_where(each => each is not :marker(_)) }

// Whether what's after a comma is more of the unit, as in "Apt 4, 2nd Floor".
fn continues_unit(part: [Token]) -> Bool {
  part.any(each => each.is_word(is_side))
    and not part.any(each => each.is_name())
    and not part[0].is_word(is_house_number)
}

// Whether `part[at]` is a "#" that's the house number's, as in "#10 High St". It's an apartment's
// if the street so far or a later part has another, as in "#4, 10 High St".
fn is_house_sign(part: [Token], at: Size, street: [Token], later: [List<Token>]) -> Bool {
  [:marker("#"), :word(number), ..] = part[at..] else return false
  before = street + part[..at]
  after = part[at + 2..]
  var starts = after.first_items(1) + later.flat_map(each => each.first_items(1))
  for next in at + 3..part.size {
    if part[next].is_name() and part[next - 2] is not :marker(_) { starts.push(part[next - 1]) }
  }

  has_digit(number)
    and not (before + starts).any(each => each.is_word(is_house_number))
    and (before.is_empty() or after.any(each => each.is_name() and not each.is_word(is_block_word)))
}

// Returns how many of an address's first tokens are its unit's, which is 2 in "Flat 4 Rose Court".
fn size_before_street(marked: [Token]) -> Size {
  at = after_markers(marked) else return marked.size
  is_whole_unit = marked[at].is_word(word => is_house_number(word) or word.size == 1)
  if is_whole_unit and is_street(marked[at + 1..]) { at + 1 } else { marked.size }
}

// What follows a unit's number is a street if it has a name. But it's more of the unit if it has a
// marker, starts with a letter as in "Flat 4 B", or numbers its last name as in "Flat 4 Room 2".
fn is_street(rest: [Token]) -> Bool {
  short: List<Token> =
    rest.map(each => if each is :word(word) { :word(abbreviate(word)) } else { each })
  last_name = short.find_last_where(each => each.is_name()) else return false
  starts_with_letter = short[0].is_word(word => is_number_or_letter(word) and not has_digit(word))
  is_numbered = short.get(last_name + 1) is some(next) and next.is_word(is_number_or_letter)
  not (short.any(each => each is :marker(_)) or starts_with_letter or is_numbered)
}

// The W of "High St W" is neither.
fn is_number_or_letter(word: Str) -> Bool { is_unit_number(word) and not is_direction(word) }
