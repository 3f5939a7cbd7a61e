// Works out the homes that a correction makes, from what their listings said.
import ./address { Search }
import ./home { Home }
import ./market { Import }
import ./origin { Origin }

// Why a correction can't be made, and then a line for each home that it found.
pub data Refusal { lines: List<Text> }

pub fn Refusal.new(reason: Str, homes: [Home], found: [Size]) -> Refusal {
  var lines: List<Text> = [reason]
  for at in found {
    ids = homes[at].history[homes[at].history.size - 1].listings.map(listing => listing.id)
    lines.push("{homes[at].address}: {ids.join(", ")}")
  }

  Refusal { lines }
}

// Returns the positions of the two homes that the names find between them.
pub fn find_pair(homes: [Home], names: [Text]) -> (Size, Size) {
  claim if succeeds { result.0 < result.1 < homes.size }

  searches = names.map(name => Search(name))
  var found = List<Size>()
  for at, home in homes {
    if searches.any(search => home.is_found_by(search)) { found.push(at) }
  }

  [first, second] =
    found else fail Refusal("a join needs exactly two homes, but found {found.size}", homes, found)
  (first, second)
}

// Returns the one home that these two make, or none if they're different apartments.
pub fn joined(first: Home, second: Home, imports: [Import]) -> Home? {
  origins = (first.all_origins() + second.all_origins()).sorted_by(origin => origin.arrival())
  if has_two_apartments(origins) { return none }
  rebuild(origins, [first, second], imports)
}

fn has_two_apartments(origins: [Origin]) -> Bool {
  units = origins.filter_map(origin => origin.place.apartment())
  units.any(unit => unit != units[0])
}

// Imports again just those rows of the `sources` that have these origins.
fn rebuild(origins: [Origin], sources: [Home], imports: [Import]) -> Home {
  var home = Home.corrected(origins)
  for imported in imports {
    said = sources.flat_map(source => source.rows_on(imported.day))
    rows = said.filter(row => origins.any(origin => origin.is_of(row)))
    home.record(imported.day, rows, imported.is_complete)
  }

  home
}
