// The addresses that a home's listings came with.
import ./address { Place }
import ./export { Row }
import ./snapshot { Day }

// One id at one address, and the day on which it was first seen there.
pub data Origin {
  id: Text,
  day: Day,
  place: Place,
  address: Text,
  is_address_withheld: Bool,
  // What that day's row gave. The log leaves dates out, since those of later rows are ignored.
  list_date: Day? = none,
}

pub fn Origin.new(row: Row, day: Day) -> Origin {
  Row { id, place, address, is_address_withheld, list_date, .. } = row
  Origin { id, day, place, address, is_address_withheld, list_date }
}

// Orders origins as the imports met them. The functions below take them in that order.
pub fn Origin.arrival(self) -> (Day, Text, Text) { (@day, @id, @address) }

pub fn Origin.is_of(self, row: Row) -> Bool { @id == row.id and @place == row.place }

// Returns the first origin at each address.
pub fn addresses(origins: [Origin]) -> List<Origin> {
  var seen = Set<Place>(), firsts = List<Origin>()
  for origin in origins {
    if seen.add(origin.place) { firsts.push(origin) }
  }

  firsts
}

// A home is shown under its newest address, but under a withheld one only if it has no other.
pub fn shown(origins: [Origin]) -> Origin {
  require not origins.is_empty()

  // In a file from before withheld addresses were marked, only the street shows that.
  firsts = addresses(origins)
  firsts.last_where(
    each => not each.is_address_withheld and not address.is_withheld(each.place.street)
  ) else firsts[firsts.size - 1]
}

// One id at two addresses is one listing. The newer address's row counts, unless it's withdrawn.
pub fn is_overruled(row: Row, rows: [Row], origins: [Origin]) -> Bool {
  rows.any(other => other.id == row.id and weight(other, origins) > weight(row, origins))
}

fn weight(row: Row, origins: [Origin]) -> (Bool, Size) {
  rank = origins.find_where(origin => origin.place == row.place)
    else panic("a home's rows are at its addresses")
  (row.standing is not :withdrawn, rank)
}
