// Converts a place that was saved under version 1 of the address rules. That's done once, as its
// file is loaded.
import ./address { Place }
import ./v1_rules
import ./written

// Returns today's place for one that version 1 saved, given its printed address.
pub fn retidy(saved: Place, printed: Str) -> Place {
  saved_key = saved.key()
  places = written.readings(printed).filter_map(reading => {
    if v1_rules.tidy_postcode(reading.postcode) != saved.postcode { return none }
    v1_key = v1_rules.key(reading.address, reading.unit, reading.postcode)
    if v1_key == saved_key { reading.place() } else { none }
  })

  // "100 Highway #7" is printed alike with the 7 in either column, and a street merges nothing.
  // Where the street isn't in doubt, the unit's last part is taken to be from its own column.
  undivided = places.first() else address.tidy(saved.street, saved.unit, saved.postcode)
  place = places.last_where(each => each.street == undivided.street) else undivided
  Place { ..place, v1_key: if place.key() == saved_key { none } else { saved_key } }
}
