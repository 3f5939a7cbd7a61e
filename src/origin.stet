// The addresses that a home's listings came with.
import ./address { Place }
import ./export { Row }
import ./snapshot { Day }

// One id at one address, and the day on which it was first seen there.
pub data Origin { id: Text, day: Day, place: Place, address: Text, is_address_withheld: Bool }

pub fn Origin.is_of(self, row: Row) -> Bool { @id == row.id and @place == row.place }
