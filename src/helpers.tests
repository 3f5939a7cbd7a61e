// What several modules' tests share.
import codec
import ./address/address { Address, tidy }
import ./day { Day }
import ./details { Details }
import ./export { Row }
import ./history { next_snapshot }
import ./market { Market }
import ./snapshot { Snapshot }
import ./standing { Standing }

pub fn row(
  id: Str,
  standing: Standing,
  at: Str = "12 Oak St",
  details: Details = Details {},
) -> Row {
  address = Address { place: tidy(at, "", "62704"), printed: at }
  Row { id, agent: "", address, details, standing }
}

// Two listings of one home.
pub fn a(standing: Standing = :for_sale(500)) -> Row { row("A", standing) }
pub fn b(standing: Standing = :for_sale(490)) -> Row { row("B", standing) }

// A listing at a mistyped address, and one at the right address.
pub fn oka(id: Str = "A", standing: Standing = :for_sale(500)) -> Row {
  row(id, standing, "12 Oka St")
}

pub fn oak(id: Str = "A", standing: Standing = :for_sale(450)) -> Row {
  row(id, standing, "12 Oak St")
}

pub fn dated(list_date: Day, said: Row) -> Row { Row { ..said, list_date } }

// Imports the exports on days 0, 1 and so on, as complete ones.
pub fn market_of(exports: List<List<Row>>) -> Market {
  var market = Market()
  for day, rows in exports { _ = market.add_export(day, rows, is_vouched_for: true) }
  market
}

// Returns the history that these exports give one home. Each is a day and the home's rows.
pub fn history_of(exports: List<(Day, List<Row>)>) -> List<Snapshot> {
  var history = List<Snapshot>()
  for (day, rows) in exports { history.push(next_snapshot(history, day, rows, true)) }

  history
}

// Returns the bytes of a saved file that a test has written out, on one line or several.
pub fn from_base64(lines: Str) -> List<u8> {
  codec.from_base64(lines.replace("\n", "")) else panic("it's base64")
}
