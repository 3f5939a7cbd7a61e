// Reads a day's export, which is a CSV file with a row for each listing.
import csv
import time { Date }
import unicode
import ./address/address { Address, Place }
import ./address/written { Written }
import ./amount { Amount }
import ./day { Day }
import ./details { Area, Details, Kind, Rooms }
import ./standing { Price, Standing }

pub data Row {
  id: Text,
  agent: Text,
  address: Address,
  details: Details,
  standing: Standing,
  list_date: Day? = none,
}

pub data Parsed {
  rows: List<Row>,
  // How many of the rows had a list date that was taken as blank.
  bad_dates: Size,
  // Whether the last line has a line ending.
  is_ended: Bool,
}

// Returns what's known of a home once this row is read. A sold or withdrawn row only fills in
// blanks, since it may linger in the exports long after the home has changed.
pub fn Row.details_after(self, known: Details) -> Details {
  if @standing.is_open() { @details.filled_from(known) } else { known.filled_from(@details) }
}

// Everything that's wrong with an export. One bad row refuses it all, since a row that was skipped
// would look like a withdrawal.
pub data Invalid { problems: List<Text> }

table Column | is_required: Bool | other_names: Str {
  listing_id | true              | "id, listing, mls, mls id, mls number, reference"
  address    | true              | "street address"
  unit       | false             | "address 2, address line 2"
  postcode   | true              | "postal code, zip, zip code"
  status     | true              | "standard status"
  price      | true              | "list price, asking price"
  agent      | false             | "listing agent"
  type       | false             | "property type"
  beds       | false             | "bedrooms"
  baths      | false             | "bathrooms"
  sqft       | false             | "square feet, sqm, floor area, living area"
  list_date  | false             | "listed, listing date, date listed"
}

type Header { size: Size, positions: Map<Column, Size>, has_sale_prices: Bool }
type Line { header: read Header, cells: [Text] }
type BadRow { problem: Text }

// Reads the export of `day`. Its rows are put in the order of their ids, so that the export's own
// order decides nothing. `locate` gives each row its place, from its id and its address as written
// and as tidied. That can't wait until afterwards, since the place decides which rows are repeats.
pub fn parse(text: Str, day: Day, locate: fn(Str, Written, take Place) -> Place) -> Parsed {
  var rows = Map<(Text, Place), Row>(), badly_dated = Set<(Text, Place)>(), problems = List<Text>()
  {
    var reader = csv.reader(text, csv.guess_separator(text))
    if not reader.next() { fail Invalid { problems: ["the export is empty"] } }
    header = Header(reader.row)
    while reader.next() {
      if reader.row.size != header.size {
        fail csv.ParseError { line: reader.line, kind: :wrong_cell_count }
      }

      if reader.row.all(cell => cell.is_blank()) { continue }
      {
        line = Line { header, cells: reader.row }
        row = parse_row(line, day, locate)
        if row.list_date is none and not cell(line, :list_date).is_empty() {
          badly_dated.add((row.id, row.address.place))
        }

        add_row(edit rows, row)
      } catch bad {
        problems.push("line {reader.line}: {bad.problem}")
      }
    }
  } catch csv.ParseError(e) {
    problems.push("{e}")
  }

  if not problems.is_empty() { fail Invalid { problems } }
  Parsed {
    rows: rows.values().sorted_by(row => (row.id[..], row.address.printed[..])),
    bad_dates: badly_dated.size,
    is_ended: text.ends_with("\n"),
  }
}

fn Header.new(headings: [Text]) -> Header {
  // Beside a "List Date", "Listed" is likely to be a yes or a no.
  is_listed_ignored =
    headings.any(heading => column_named(heading) == :list_date and keyword(heading) != "listed")
  var positions = Map<Column, Size>(), problems = List<Text>()
  for at, heading in headings {
    if is_listed_ignored and keyword(heading) == "listed" { continue }
    column = column_named(heading) else continue
    first = positions.get_or_insert(column, at)
    if first != at {
      problems.push("\"{headings[first]}\" and \"{heading}\" are both the {column.name} column")
    }
  }

  for column in Column.all {
    if column.is_required and not positions.has(column) {
      problems.push("there's no {column.name} column")
    }
  }

  if not problems.is_empty() { fail Invalid { problems } }

  // A "List Price" is still what was asked, even in a sold row.
  has_sale_prices = positions.get(:price) is some(at) and keyword(headings[at]) == "price"
  Header { size: headings.size, positions, has_sale_prices }
}

fn column_named(heading: Str) -> Column? {
  wanted = keyword(heading)
  column = if is_unit_heading(wanted) {
    Column.unit
  } else {
    try Column.all.first_where(each => {
      keyword(each.name) == wanted
        or each.other_names.split(',').any(name => keyword(name) == wanted)
    })
  }

  // "$/SqFt" isn't an area, and "Price %" isn't a price.
  is_money = heading.char_list().any(char => char is '$' | '£' | '€')
  if heading.has('%') or (is_money and column is not :price) { none } else { column }
}

// Overlooking the unit's column would merge a building, so this takes "Apt/Suite No." and the like.
fn is_unit_heading(name: Str) -> Bool {
  var rest: Text = name
  for word in ["apartment", "apt", "flat", "suite", "unit"] { rest = rest.replace(word, "") }
  rest != name and rest is "" | "no" | "nr" | "num" | "number"
}

// "For Sale", "for_sale" and "FOR-SALE" are all "forsale".
fn keyword(text: Str) -> Text {
  unicode.split_where(text.lower_ascii(), char => char is not 'a'..='z' | '0'..='9').join("")
}

fn add_row(edit rows: Map<(Text, Place), Row>, row: Row) {
  edit kept = rows.get_or_insert((row.id, row.address.place), row)
  if kept == row { return }

  // A list date never refuses an export, so rows that differ only in that are repeats.
  kept.list_date = [kept.list_date, row.list_date].filter_map(date => date).min()
  if kept != (Row { ..row, list_date: kept.list_date }) {
    fail BadRow { problem: "listing {row.id} differs from an earlier row of the same listing" }
  }
}

fn parse_row(line: Line, day: Day, locate: fn(Str, Written, take Place) -> Place) -> Row {
  id = filled_cell(line, :listing_id)
  cells = Written {
    address: filled_cell(line, :address),
    unit: cell(line, :unit),
    postcode: filled_cell(line, :postcode),
  }

  tidied = cells.place()
  Row {
    id,
    agent: cell(line, :agent),
    address: Address {
      printed: cells.printed(tidied),
      place: locate(id, cells, tidied),
      is_withheld: address.is_withheld(cells.address),
    },
    details: Details {
      kind: kind_named(keyword(cell(line, :type))),
      beds: number(line, :beds),
      baths: number(line, :baths),
      area: positive_number(line, :sqft),
    },
    standing: parse_standing(line),
    list_date: usable_date(cell(line, :list_date), day),
  }
}

const max_days_listed = 3650

// Returns the list date that's written, if an import of `day` may use it.
fn usable_date(written: Str, day: Day) -> Day? {
  claim match Date.parse(written)?.day_number() {
    some(date) if day - 3650 <= date <= day => result == date
    else => result is none
  }

  date = (try Date.parse(written)).day_number()
  if 0 <= day - date <= max_days_listed { date } else { none }
}

const apartment_words =
  "apartment apt flat condo coop studio maisonette penthouse loft highrise midrise lowrise"

const house_types =
  "house singlefamily singlefamilyresidence bungalow detached semidetached terraced"

// An apartment that's overlooked may be merged with its neighbors, so any mention of one counts.
fn kind_named(name: Str) -> Kind? {
  if apartment_words.words().any(word => name.contains(word)) { return :apartment }
  if house_types.words().has(name) { :house } else { none }
}

fn parse_standing(line: Line) -> Standing {
  status = filled_cell(line, :status)
  match keyword(status) {
    "active" | "forsale" | "available" | "new" | "backonmarket" => {
      price = positive_number(line, :price)
        else fail BadRow { problem: "a listing that's for sale needs a price" }
      :for_sale(price)
    }
    "pending" | "contingent" | "undercontract" | "activeundercontract" => :under_contract
    "underoffer" | "saleagreed" | "soldstc" => :under_contract
    "sold" | "closed" => {
      price = positive_number(line, :price)
      :sold(if line.header.has_sale_prices { price } else { none })
    }
    "withdrawn" | "expired" | "canceled" | "cancelled" => :withdrawn
    "offmarket" | "hold" | "comingsoon" => :withdrawn
    else => fail BadRow { problem: "\"{status}\" isn't a status, such as active, pending or sold" }
  }
}

// A column that the export doesn't have is blank in every row.
fn cell(line: Line, column: Column) -> Str {
  at = line.header.positions.get(column) else return ""
  unicode.trim(line.cells[at])
}

fn filled_cell(line: Line, column: Column) -> Str {
  text = cell(line, column)
  if text.is_empty() { fail BadRow { problem: "{column.name} is blank" } }
  text
}

fn number(line: Line, column: Column) -> Amount? {
  text = cell(line, column)
  if text.is_empty() { return none }
  amount.parse(text)
    else fail BadRow { problem: "{column.name} \"{text}\" isn't a number like 1,250.50" }
}

// Exports write 0 for a price or an area that they don't know.
fn positive_number(line: Line, column: Column) -> Amount? {
  value = try number(line, column)
  if value > 0 { value } else { none }
}
