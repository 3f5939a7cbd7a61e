// Runs of days, which may overlap.
import ./snapshot { Day }

// The days from `from` to the one before `until`.
pub data Stretch { from: Day, until: Int }

// Returns how many days the stretches have between them.
pub fn count_days(stretches: [Stretch]) -> Int {
  var days = 0, reached = Int.min_value()
  for stretch in stretches.sorted_by(each => each.from) {
    first_new = max(stretch.from, reached)
    if stretch.until > first_new {
      days += stretch.until - first_new
      reached = stretch.until
    }
  }

  days
}
