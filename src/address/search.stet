// Finds the places that someone may have meant by what they typed.
import printf
import ./address { Place }
import ./written

// A listing id or an address that someone typed.
pub type Search { pub readonly query: Text, readings: List<Place>, is_narrowed: Bool = false }

pub fn Search.new(query: Str) -> Search {
  Search { query, readings: written.readings(query).map(reading => reading.place()) }
}

// Returns a search that finds just these places, besides the id.
pub fn Search.narrowed_to(self, places: [Place]) -> Search {
  Search { query: @query, readings: places, is_narrowed: true }
}

// With no unit it finds the whole building, and with no postcode it looks in every town.
pub fn Search.finds(self, place: Place) -> Bool {
  if @is_narrowed { return @readings.has(place) }
  @readings.any(wanted => is_reading_of(wanted, place))
}

// Whether it finds the place by its very unit, or lack of one.
pub fn Search.finds_exactly(self, place: Place) -> Bool {
  @readings.any(wanted => wanted.unit == place.unit and is_reading_of(wanted, place))
}

// Whether the query is this address as it's printed.
pub fn Search.quotes(self, address: Str) -> Bool {
  if @query.is_ascii() and address.is_ascii() { return @query == address }
  visible(@query) == visible(address)
}

// Printing drops some characters, and replaces others with U+FFFD.
fn visible(text: Str) -> Text { printf.replace_control_chars(text).replace("\u{fffd}", "") }

fn is_reading_of(wanted: Place, place: Place) -> Bool {
  if not wanted.postcode.is_empty() and wanted.postcode != place.postcode { return false }
  if not wanted.unit.is_empty() {
    return wanted.street == place.street and wanted.unit == place.unit
  }

  place.street.contains(wanted.street)
    and place.buildings().any(building => building.street == wanted.street)
}
