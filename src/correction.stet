// Works out the homes that a correction makes, from what their listings said.
import ./home { Home }
import ./market { Import }
import ./origin { Origin }

// Returns the one home that these two make, or none if they're different apartments.
pub fn joined(first: Home, second: Home, imports: [Import]) -> Home? {
  origins = (first.all_origins() + second.all_origins()).sorted_by(origin => origin.arrival())
  if has_two_apartments(origins) { return none }
  rebuild(origins, [first, second], imports)
}

fn has_two_apartments(origins: [Origin]) -> Bool {
  units = origins.filter_map(origin => origin.place.apartment())
  units.any(unit => unit != units[0])
}

// Imports again just those rows of the `sources` that have these origins.
fn rebuild(origins: [Origin], sources: [Home], imports: [Import]) -> Home {
  var home = Home.corrected(origins)
  for imported in imports {
    said = sources.flat_map(source => source.rows_on(imported.day))
    rows = said.filter(row => origins.any(origin => origin.is_of(row)))
    home.record(imported.day, rows, imported.is_complete)
  }

  home
}
