// Works out the homes that a correction makes, from what their listings said.
import ./address/address { Place }
import ./address/search { Search }
import ./home { Home }
import ./imported { Import }
import ./origin { Origin }
import ./unlogged_import

// Why a correction can't be made, and then a line for each home that it found.
pub data Refusal { lines: List<Text> }

pub fn Refusal.new(reason: Str, homes: [Home], found: [Size]) -> Refusal {
  var lines: List<Text> = [reason]
  for at in found {
    ids = homes[at].history[homes[at].history.size - 1].listings.map(listing => listing.id)
    lines.push("{homes[at].printed_address}: {ids.join(", ")}")
  }

  Refusal { lines }
}

fn find(homes: [Home], searches: [Search]) -> List<Size> {
  var found = List<Size>()
  for at, home in homes {
    if searches.any(search => home.is_found_by(search)) { found.push(at) }
  }

  found
}

// Returns the places of the `found` homes' addresses that are wanted.
fn places_where(homes: [Home], found: [Size], is_wanted: fn(Origin) -> Bool) -> List<Place> {
  wanted = found.flat_map(at => homes[at].all_origins()).filter(origin => is_wanted(origin))
  Set.of(wanted.map(origin => origin.place)).keys()
}

// An address as it's printed stands for just that address, and not for its whole building.
fn as_printed(search: Search, homes: [Home], found: [Size]) -> Search? {
  places = places_where(homes, found, origin => search.quotes(origin.printed_address))
  if places.is_empty() { none } else { search.narrowed_to(places) }
}

// Returns the positions of the two homes that the names find between them.
pub fn find_pair(homes: [Home], names: [Text]) -> (Size, Size) {
  claim if succeeds { result.0 < result.1 < homes.size }

  searches = names.map(name => Search(name))
  found = find(homes, searches)
  meant = find(homes, searches.map(search => {
    if found.size > 2 and as_printed(search, homes, found) is some(exact) { exact } else { search }
  }))

  [first, second] =
    meant else fail Refusal("a join needs exactly two homes, but found {found.size}", homes, found)
  (first, second)
}

// What a name in a split stands for. An address with no unit only means a whole building if no
// listing came with just that address, or its join to one of the apartments couldn't be taken back.
fn selector_for(name: Str, homes: [Home], found: [Size]) -> Search {
  search = Search(name)
  if as_printed(search, homes, found) is some(narrowed) { return narrowed }
  exact = places_where(homes, found, origin => search.finds_exactly(origin.place))
  if exact.is_empty() { search } else { search.narrowed_to(exact) }
}

fn selects(selector: Search, origin: Origin) -> Bool {
  origin.id == selector.query or selector.finds(origin.place)
}

// Returns the position of the one home that has all the named listings, and their origins.
pub fn find_listings(homes: [Home], names: [Text]) -> (Size, List<Origin>) {
  found = find(homes, names.map(name => Search(name)))
  selectors = names.map(name => selector_for(name, homes, found))
  owners = found.filter(at => {
    origins = homes[at].all_origins()
    selectors.all(selector => origins.any(origin => selects(selector, origin)))
  })

  [owner] = owners else {
    reason = "a split needs exactly one home with all of those listings, but found {owners.size}"
    fail Refusal(reason, homes, found)
  }

  origins = homes[owner].all_origins()
  named = origins.filter(origin => selectors.any(selector => selects(selector, origin)))
  if named.size == origins.size {
    fail Refusal("a split has to leave the home another listing", homes, [owner])
  }

  (owner, named)
}

// Returns the home that's left without the listings that have these origins, and then theirs.
pub fn parted(home: Home, moving: [Origin], imports: [Import]) -> (Home, Home) {
  claim result.1.origins == moving
  claim every origin in home.all_origins() { result.0.origins.has(origin) != moving.has(origin) }
  claim every origin in result.0.origins { home.all_origins().has(origin) }

  staying = home.all_origins().filter(origin => not moving.has(origin))
  (rebuild(staying, [home], imports), rebuild(moving, [home], imports))
}

// No two of the addresses have units that each single out an apartment, and disagree.
pub spec fn is_one_apartment(origins: [Origin]) -> Bool {
  every a in origins {
    every b in origins {
      if a.place.apartment is some(one) and b.place.apartment is some(other) {
        one.agrees_with(other)
      }
    }
  }
}

// Returns the one home that these two make, or none if they're different apartments.
pub fn joined(first: Home, second: Home, imports: [Import]) -> Home? {
  spec all = first.all_origins() + second.all_origins()
  claim (result is not none) == is_one_apartment(all)
  claim if result is some(home) {
    is_permutation(home.origins, all) and is_one_apartment(home.origins)
  }

  origins = (first.all_origins() + second.all_origins()).sorted_by(origin => origin.arrival())
  if has_two_apartments(origins) { return none }
  rebuild(origins, [first, second], imports)
}

fn has_two_apartments(origins: [Origin]) -> Bool {
  claim result == not is_one_apartment(origins)

  units = origins.filter_map(origin => origin.place.apartment)
  units.any(one => units.any(other => not one.agrees_with(other)))
}

// Imports again just those rows of the `sources` that have these origins.
fn rebuild(origins: [Origin], sources: [Home], imports: [Import]) -> Home {
  claim result.origins == origins

  var home = Home.corrected(origins)
  for imported in imports {
    said = sources.flat_map(source => {
      // A correction logs every day, even those that were imported before there was a log.
      if imported.is_logged or source.is_corrected() { return source.rows_on(imported.day) }
      unlogged_import.likely_rows(source, sources, imported.day, imported.is_complete)
    })

    rows = said.filter(row => origins.any(origin => origin.is_of(row)))
    home.record(imported.day, rows, imported.is_complete)
  }

  home
}
