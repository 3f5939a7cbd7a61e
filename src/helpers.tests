// What several modules' tests share.
import ./address
import ./details { Details }
import ./export { Row }
import ./history { next_snapshot }
import ./snapshot { Day, Snapshot }
import ./standing { Standing }

pub fn row(
  id: Str,
  standing: Standing,
  at: Str = "12 Oak St",
  details: Details = Details {},
) -> Row {
  Row { id, agent: "", address: at, place: address.tidy(at, "", "62704"), details, standing }
}

// Returns the history that these exports give one home. Each is a day and the home's rows.
pub fn history_of(exports: List<(Day, List<Row>)>) -> List<Snapshot> {
  var history = List<Snapshot>()
  for (day, rows) in exports { history.push(next_snapshot(history, day, rows, true)) }

  history
}
