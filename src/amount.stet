// Numbers as people write them.
import unicode

pub type Amount = Decimal(2)

// Reads 2.5 or $450,000.00. Refuses 450.000 and 2,5, which would otherwise be badly misread.
pub fn parse(text: Str) -> Amount? {
  number = unicode.trim_where(text, char => char is '$' | '£' | '€' | ' ')
  (whole, after_point) = number.cut('.')
  fraction = after_point else "0"
  groups = whole.split(',').list()
  if not groups.all(is_digits) or groups[1..].any(group => group.size != 3) { return none }
  if not is_digits(fraction) or fraction.size > 2 { return none }
  Amount.read("{groups.join("")}.{fraction}")
}

fn is_digits(text: Str) -> Bool {
  not text.is_empty() and text.bytes.all(byte => byte.is_digit())
}

expect parse("$1,450,000.00") == 1_450_000
expect parse("450000 €") == 450_000
expect parse("2.5") == 2.5

test "a number that's malformed or could be misread is refused" {
  expect parse(each("", "$", "450.000", "2,5", "-1", "4.5E+05", "450k", "9".repeat(30))) is none
}
