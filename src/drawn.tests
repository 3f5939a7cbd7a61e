// Draws a run of daily exports. A row stays as it is until a draw changes it, so agents lag behind
// one another, and old sales linger.
import random
import time { Date }
import ./address/address { Address, Place }
import ./address/apartment { Apartment }
import ./amount { Amount }
import ./day { Day }
import ./details { Details }
import ./export { Row }
import ./standing { Standing }

// The cottage has the north house's address. The other homes each have a twin with their details.
pub table Property | street: Str   | unit: Str | beds: u8 | area: u16 | spelling: Str {
  north_house      | "12 n oak st" | ""        | 3        | 1800      | "12 North Oak Street"
  first_flat       | "1 elm rd"    | "1"       | 2        | 900       | "1 Elm Road Apt 1"
  second_flat      | "1 elm rd"    | "2"       | 2        | 900       | "1 Elm Road Apt 2"
  cottage          | "12 n oak st" | ""        | 1        | 600       | "12 N. Oak St."
  south_house      | "12 s oak st" | ""        | 3        | 1800      | "12 South Oak Street"
}

// Each home can have three listings, which describe it a little differently.
pub table Slot | agent: Str {
  first        | "Ann"
  second       | "Bo"
  third        | "Ann"
}

pub table Says | standing: Standing? {
  dear         | :for_sale(500)
  middling     | :for_sale(450)
  cheap        | :for_sale(400)
  pending      | :under_contract
  sold         | :sold(480)
  sold_quietly | :sold(none)
  withdrawn    | :withdrawn
  nothing      | none
}

// `homes` has the rows of each property that the export reaches, in the order of their ids.
pub data Export { day: Day, homes: List<List<Row>>, is_vouched_for: Bool }

pub fn Export.rows(self) -> List<Row> { @homes.flat_map(rows => rows) }

pub fn Export.csv(self) -> Text {
  var text = "id,agent,address,postcode,type,beds,baths,sqft,status,price,listed\n"
  for row in @rows() {
    Details { kind, beds, baths, area } = row.details
    details = "{kind?.name else ""},{cell(beds)},{cell(baths)},{cell(area)}"
    standing: Text = match row.standing {
      :for_sale(price) => "active,{price}"
      :under_contract => "pending,999"
      :sold(price) => "sold,{cell(price)}"
      :withdrawn => "withdrawn,1"
    }

    listed = row.list_date.map(day => "{Date.from_day_number(day)}") else ""
    text += "{row.id},{row.agent},{row.address.printed},{details},{standing},{listed}\n"
  }

  text
}

fn cell(amount: Amount?) -> Text { amount.map(known => "{known}") else "" }

// Draws from a seed, since generated lists are too short and repetitive to reach a second sale.
pub fn exports(seed: u64, size: Size, properties: Size = Property.all.size) -> List<Export> {
  var rng = random.new(seed), feed = List.filled(properties, [Says.nothing; 3])
  var day = 0, found = List<Export>()

  // In some runs a home has one listing at a time, so it's often withdrawn or relisted.
  is_exclusive = rng.below(3) == 0
  for _ in 0..size {
    day += 1 + rng.below(3)
    for _ in 0..1 + rng.below(properties + 1) {
      edit says = feed[rng.below(properties)]
      slot = rng.below(3)
      if is_exclusive { says = [Says.nothing; 3] }
      says[slot] = Says.all[rng.below(Says.all.size)]
    }

    // One export in four is cut off.
    kept = if rng.below(4) == 0 { rng.below(properties) } else { properties }
    homes: List<List<Row>> = List.filled_by(kept, at => {
      Slot.all.filter_map(slot => row_of(Property.all[at], slot, feed[at][Int(slot)]))
    })

    found.push(Export { day, homes, is_vouched_for: rng.below(3) == 0 })
  }

  found
}

// Returns the same exports as `exports` does, but in three runs of four they have list dates.
pub fn dated_exports(seed: u64, size: Size) -> List<Export> {
  var rng = random.new(seed ^ 1), found = exports(seed, size)
  if rng.below(4) == 0 { return found }
  for edit export in found {
    for edit rows in export.homes {
      for edit row in rows { row.list_date = list_date(edit rng, export.day) }
    }
  }

  found
}

// Agents reset their dates all the time. Most are recent, and some are older than every export.
pub fn list_date(edit rng: random.Rng, day: Day) -> Day? {
  match rng.below(4) {
    0 => none
    1 => day - rng.below(60)
    else => day - rng.below(6)
  }
}

fn row_of(property: Property, slot: Slot, says: Says) -> Row? {
  standing = try says.standing
  exact = Details {
    kind: if property.unit.is_empty() { :house } else { :apartment },
    beds: Amount(property.beds),
    area: Amount(property.area),
  }

  address: Text = if slot is :second { property.spelling.upper_ascii() } else { property.spelling }
  Row {
    id: "L{Int(property)}{Int(slot)}",
    agent: slot.agent,
    address: Address {
      printed: "{address}, 62704",
      place: Place {
        postcode: "62704",
        street: property.street,
        unit: property.unit,
        apartment: if property.unit.is_empty() {
          none
        } else {
          Apartment { marks: property.unit, own_marks: property.unit }
        },
      },
    },
    details: match slot {
      :first => exact
      :second => Details {
        ..exact,
        beds: Amount(property.beds + 1),
        area: Amount(property.area + 10),
      }
      :third => Details { ..exact, beds: none, baths: 1 }
    },
    standing,
  }
}
