// A home's physical details, and whether two descriptions can be of the same home.
import ./amount { Amount }

pub type Rooms = Amount where it >= 0
pub type Area = Amount where it > 0
pub type Kind = house | apartment

// Each is none if the listing doesn't say.
pub data Details {
  kind: Kind? = none,
  beds: Rooms? = none,
  baths: Rooms? = none,
  area: Area? = none,
}

// Agents measure differently, and one's den is another's bedroom. So the area may be a little off,
// or the rooms may, but not both. A detail that's missing contradicts nothing.
pub fn Details.agrees_with(self, other: Details) -> Bool {
  if @area is some(mine) and other.area is some(theirs) {
    if not is_within_percent(mine, theirs, 10) { return false }
    if is_within_percent(mine, theirs, 2) { return @has_rooms_within(other, 1) }
  }

  @has_rooms_within(other, 0)
}

fn Details.has_rooms_within(self, other: Details, slack: Rooms) -> Bool {
  is_within_rooms(@beds, other.beds, slack) and is_within_rooms(@baths, other.baths, slack)
}

fn is_within_rooms(a: Rooms?, b: Rooms?, slack: Rooms) -> Bool {
  (some(first), some(second)) = (a, b) else return true
  (first.units - second.units).abs() <= slack.units
}

fn is_within_percent(a: Area, b: Area, percent: u8) -> Bool {
  i128((a.units - b.units).abs()) * 100 <= i128(max(a.units, b.units)) * percent
}

// Returns these details, with what they leave out taken from `earlier`.
pub fn Details.filled_from(self, earlier: Details) -> Details {
  Details {
    kind: @kind else earlier.kind,
    beds: @beds else earlier.beds,
    baths: @baths else earlier.baths,
    area: @area else earlier.area,
  }
}

// A description agrees with itself, and it doesn't matter which of two came first.
claim every details: Details { details.agrees_with(details) }

claim every a: Details {
  every b: Details { a.agrees_with(b) == b.agrees_with(a) }
}
