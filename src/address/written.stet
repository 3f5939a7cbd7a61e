// Addresses as people write them: in an export's cells, and printed on one line.
import ./address { Place, tidy }
import ./spelling { words }
import ./vocabulary { is_unit_marker }

// An address as an export's cells give it.
pub data Written { address: Str, unit: Str, postcode: Str }

pub fn Written.place(self) -> Place { tidy(@address, @unit, @postcode) }

// `tidied` is this address's `place()`. A unit that adds nothing to it is left out.
pub fn Written.printed(self, tidied: Place) -> Text {
  if @unit.is_empty() or tidied == tidy(@address, "", @postcode) {
    "{@address}, {@postcode}"
  } else {
    "{@address} {label_unit(@unit)}, {@postcode}"
  }
}

// Returns a unit as it's shown after a street: "4B" is "#4B", and "Apt 4B" stays as it is.
fn label_unit(unit: Str) -> Text {
  if words(unit).any(word => is_unit_marker(word)) { unit } else { "#{unit}" }
}

expect label_unit("4B") == "#4B"
expect label_unit("Apt 4B") == "Apt 4B"

// Returns the ways to take a printed address apart again. The postcode may be left off.
pub fn readings(printed: Str) -> List<Written> {
  var whole: List<Written> = [Written { address: printed, unit: "", postcode: "" }]
  for at, byte in printed.bytes {
    if byte != ',' { continue }
    whole.push(Written { address: printed[..at], unit: "", postcode: printed[at + 1..] })
  }

  var divided = List<Written>()
  for reading in whole {
    for at, byte in reading.address.bytes {
      if byte != ' ' { continue }
      unit = reading.address[at + 1..]
      if label_unit(unit) == unit {
        divided.push(Written { ..reading, address: reading.address[..at], unit })
      }
    }
  }

  whole + divided
}
