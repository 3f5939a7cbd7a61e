// The addresses that a home's listings came with.
import bytes { Bytes }
import ./address/address { Address, Place, is_withheld }
import ./day { Day }
import ./export { Row }

// One id at one address, and the day on which it was first seen there.
pub data Origin {
  id: Text,
  day: Day,
  // Its `Address`, spread out as in `Home`.
  place: Place,
  printed_address: Text,
  is_address_withheld: Bool,
  // What that day's row gave. The log leaves dates out, since those of later rows are ignored.
  list_date: Day? = none,
}

pub Origin is Bytes { printed_address as "address" }

pub fn Origin.new(id: Str, day: Day, take address: Address, list_date: Day?) -> Origin {
  Address { place, printed: printed_address, is_withheld: is_address_withheld } = take address
  Origin { id, day, place, printed_address, is_address_withheld, list_date }
}

pub fn Origin.address(self) -> Address {
  Address { place: @place, printed: @printed_address, is_withheld: @is_address_withheld }
}

// Orders origins as the imports met them. The functions below take them in that order.
pub fn Origin.arrival(self) -> (Day, Text, Text) { (@day, @id, @printed_address) }

pub fn Origin.is_of(self, row: Row) -> Bool { @id == row.id and @place == row.address.place }

// Returns the address of the first origin at each place.
fn addresses(origins: [Origin]) -> List<Address> {
  var found = List<Address>()
  for origin in origins {
    if not found.any(each => each.place == origin.place) { found.push(origin.address()) }
  }

  found
}

// A home is shown under its newest address, but under a withheld one only if it has no other.
pub fn shown(origins: [Origin]) -> Address {
  require not origins.is_empty()

  // In a file from before withheld addresses were marked, only the street shows that.
  all = addresses(origins)
  all.last_where(each => not each.is_withheld and not is_withheld(each.place.street))
    else all[all.size - 1]
}

// One id at two addresses is one listing. The newer address's row counts, unless it's withdrawn.
pub fn is_overruled(row: Row, rows: [Row], origins: [Origin]) -> Bool {
  rows.any(other => other.id == row.id and weight(other, origins) > weight(row, origins))
}

fn weight(row: Row, origins: [Origin]) -> (Bool, Size) {
  rank = origins.find_where(origin => origin.place == row.address.place)
    else panic("a home's rows are at its addresses")
  (row.standing is not :withdrawn, rank)
}
