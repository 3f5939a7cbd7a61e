// Gives each row of an export its place, which is mostly just its tidied address.
//
// But today's rules part some spellings that version 1 took for one place, and make one of some
// that it kept apart. Homes stay as they were saved, and exports go on using those spellings, so
// every import has to look its rows up here. That goes for a file that version 1 never saved too,
// where it keeps a known listing in its home when its unit goes from "West" to "W".
import ./address/address { Place }
import ./address/v1_rules
import ./address/written { Written }
import ./day { Day }
import ./export { Parsed }
import ./home { Home }

// Reads the export of `day`, placing its rows among these homes.
pub fn read_export(text: Str, day: Day, homes: [Home]) -> Parsed {
  directory = Directory(homes)
  export.parse(text, day, (id, written, take tidied) => directory.locate(id, written, tidied))
}

// A remembered place, and the homes that have it.
type Site { place: read Place, homes: List<Size> }

// The remembered places, by their keys of today and those that version 1 saved for them.
type Directory { homes: [Home], sites: Map<Text, List<Site>> }

fn Directory.new(homes: [Home]) -> Directory {
  var directory = Directory { homes, sites: Map() }
  for at, home in homes {
    for place in home.places() { directory.add(place, at) }
  }

  directory
}

fn Directory.add(edit self, place: read Place, home: Size) {
  from place

  for name in [some(place.key()), place.v1_key] {
    edit sites = @sites.get_or_insert(name else continue, [])
    if edit sites.first_where(site => site.place == place) is some(known) {
      known.homes.push(home)
    } else {
      sites.push(Site { place, homes: [home] })
    }
  }
}

// A row gets a remembered place that's the same by today's rules, or that was by version 1's and
// has had its id or its apartment. One that has had its id comes first, and then one that was
// spelled like it.
fn Directory.locate(self, id: Str, written: Written, take tidied: Place) -> Place {
  if @sites.is_empty() { return tidied }
  v1_key = v1_rules.key(written.address, written.unit, written.postcode)
  key = tidied.key()
  nearby: [Site] = @sites.get(key) else []
  if key == v1_key and nearby.all(site => site.place == tidied) { return tidied }
  sites = nearby + (@sites.get(v1_key) else [])
  ranked = sites.filter_map(site => {
    is_known = site.homes.any(at => @homes[at].has_had(id, site.place))
    was_same = (site.place.v1_key else site.place.key()) == v1_key
    is_same = Place { ..site.place, v1_key: none } == tidied
    is_same_apartment = tidied.singles_out_apartment() and site.place.apartment == tidied.apartment
    is_fit = is_same or (was_same and (is_known or is_same_apartment))
    if is_fit { ((is_known, was_same, is_same), site.place) } else { none }
  })

  ranked.max_by(((rank, _)) => rank)?.1 else tidied
}
