// Older builds told a unit from a street by simpler rules, and saved the places that those gave.
// This tidies those places again, and keeps their listings in their homes.
import ./address { Place, Written, is_unit_marker, is_unit_number, join_unit, words }
import ./home { Home }

fn key(place: Place) -> Text { "{place.postcode}\n{place.street}\n{place.unit}" }

// Returns the key of the place that an older build made of an address. It must never change.
fn older_key(written: Written) -> Text {
  var street = List<Text>(), unit = List<Text>()
  for phrase in written.address.split(',') {
    var found = words(phrase)
    unit.append(found.split_off(find_unit(found) else found.size))
    street.append(found)
  }

  if street.is_empty() and unit.find_where(word => not is_unit_marker(word)) is some(number) {
    street = unit.split_off(number + 1)
  }

  inside = tidy_unit(unit)
  beside = tidy_unit(words(written.unit))
  key(Place {
    postcode: address.tidy_postcode(written.postcode),
    street: address.abbreviated(street).join(" "),
    unit: if inside == beside { inside } else { join_unit([inside, beside]) },
  })
}

fn find_unit(phrase: [Text]) -> Size? {
  for at, word in phrase {
    is_name = word == "flat" and phrase.get(at + 1) is some(next) and not is_unit_number(next)
    if is_unit_marker(word) and not is_name { return at }
  }

  none
}

fn tidy_unit(unit_words: [Text]) -> Text {
  unit = join_unit(unit_words.filter(word => not is_unit_marker(word) and word != "no"))
  if unit is "n/a" | "na" | "none" | "null" | "tba" | "tbd" | "unknown" | "?" { "" } else { unit }
}

// Returns today's place for one that an older build saved, given its printed address.
pub fn retidy(saved: Place, printed: Str) -> Place {
  saved_key = key(saved)
  places = address.readings(printed).filter_map(reading => {
    if address.tidy_postcode(reading.postcode) != saved.postcode { return none }
    if older_key(reading) == saved_key { reading.place() } else { none }
  })

  // "100 Highway #7" is printed alike with the 7 in either column, and a street merges nothing.
  // Where the street isn't in doubt, the unit's last part is taken to be from its own column.
  undivided = places.first() else address.tidy(saved.street, saved.unit, saved.postcode)
  place = places.last_where(each => each.street == undivided.street) else undivided
  Place { ..place, older_key: if key(place) == saved_key { none } else { saved_key } }
}

// A remembered place, and the homes that have it.
type Site { place: read Place, homes: List<Size> }

// The remembered places, by their keys of today and those that an older build gave them.
pub type Directory { homes: [Home], sites: Map<Text, List<Site>> }

pub fn Directory.new(homes: [Home]) -> Directory {
  var directory = Directory { homes, sites: Map() }
  for at, home in homes {
    directory.add(home.place, at)
    for origin in home.origins { directory.add(origin.place, at) }
  }

  directory
}

fn Directory.add(edit self, place: read Place, home: Size) {
  from place

  for name in [some(key(place)), place.older_key] {
    edit sites = @sites.get_or_insert(name else continue, [])
    if edit sites.first_where(site => site.place == place) is some(known) {
      if known.homes.last() != home { known.homes.push(home) }
    } else {
      sites.push(Site { place, homes: [home] })
    }
  }
}

// Returns the place for a row, whose address is tidied to `place` today. A known listing stays
// where it was, even if today's rules part two spellings that were one, or make one of two.
pub fn Directory.locate(self, id: Str, written: Written, take place: Place) -> Place {
  if @sites.is_empty() { return place }
  former = older_key(written)
  current = key(place)
  nearby: [Site] = @sites.get(current) else []
  if current == former and nearby.all(site => site.place == place) { return place }
  sites = nearby + (@sites.get(former) else [])
  ranked = sites.filter_map(site => {
    is_known = site.homes.any(at => @homes[at].has_had(id, site.place))
    was_same = (site.place.older_key else key(site.place)) == former
    is_same = Place { ..site.place, older_key: none } == place
    is_same_apartment = place.has_known_unit() and site.place.apartment == place.apartment
    is_fit = is_same or (was_same and (is_known or is_same_apartment))
    if is_fit { ((is_known, was_same, is_same), site.place) } else { none }
  })

  ranked.max_by(((rank, _)) => rank)?.1 else place
}
