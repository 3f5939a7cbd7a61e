// What several modules' tests share.
import codec
import ./address
import ./details { Details }
import ./export { Row }
import ./history { next_snapshot }
import ./snapshot { Day, Snapshot }
import ./standing { Standing }

pub fn row(
  id: Str,
  standing: Standing,
  at: Str = "12 Oak St",
  details: Details = Details {},
) -> Row {
  Row { id, agent: "", address: at, place: address.tidy(at, "", "62704"), details, standing }
}

// Returns the history that these exports give one home. Each is a day and the home's rows.
pub fn history_of(exports: List<(Day, List<Row>)>) -> List<Snapshot> {
  var history = List<Snapshot>()
  for (day, rows) in exports { history.push(next_snapshot(history, day, rows, true)) }

  history
}

// Returns the bytes of a saved file that a test has written out, on one line or several.
pub fn from_base64(lines: Str) -> List<u8> {
  codec.from_base64(lines.replace("\n", "")) else panic("it's base64")
}
