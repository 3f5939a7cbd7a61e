// What several modules' tests share.
import ./address
import ./details { Details }
import ./export { Row }
import ./standing { Standing }

pub fn row(
  id: Str,
  standing: Standing,
  at: Str = "12 Oak St",
  details: Details = Details {},
) -> Row {
  Row { id, agent: "", address: at, place: address.tidy(at, "", "62704"), details, standing }
}
