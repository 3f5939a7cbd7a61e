// Runs of days, which may overlap.
import ./day { Day }

// The days from `from` to the one before `until`.
pub data Stretch { from: Day, until: Int }

pub spec fn covers(stretches: [Stretch], day: Int) -> Bool {
  any stretch in stretches { stretch.from <= day < stretch.until }
}

// Goes through the calendar a day at a time.
pub spec fn days_covered(stretches: [Stretch], from: Int, until: Int) -> Int {
  decreases max(until - from, 0)

  if until <= from { return 0 }
  days_covered(stretches, from, until - 1) + if covers(stretches, until - 1) { 1 } else { 0 }
}

// Returns how many of the days `within` are in at least one of the stretches.
pub fn count_days(stretches: [Stretch], within: Stretch) -> Int {
  claim result == days_covered(stretches, within.from, within.until)
  claim 0 <= result <= max(within.until - within.from, 0)

  sorted = stretches.sorted_by(each => each.from)
  var days = 0, reached: Int = within.from
  for done, stretch in sorted {
    // The days before `reached` have been counted, and it stays within the wanted ones.
    invariant within.from <= reached <= max(within.from, within.until)
    invariant days == days_covered(stretches, within.from, reached)
    invariant every each in sorted[..done] {
      min(each.until, within.until) <= max(each.from, reached)
    }

    from = max(stretch.from, reached)
    until = min(stretch.until, within.until)
    if from < until {
      proof counts_all_or_none(stretches, within.from, reached, from, false)
      proof counts_all_or_none(stretches, within.from, from, until, true)
      days += until - from
      reached = until
    }
  }

  proof counts_all_or_none(stretches, within.from, reached, max(reached, within.until), false)
  days
}

proof fn counts_all_or_none(
  stretches: [Stretch],
  first: Int,
  from: Int,
  until: Int,
  is_covered: Bool,
) {
  require first <= from <= until
  require every day in from..until { covers(stretches, day) == is_covered }
  decreases until - from
  claim days_covered(stretches, first, until)
    == days_covered(stretches, first, from) + if is_covered { until - from } else { 0 }

  if until > from {
    counts_all_or_none(stretches, first, from, until - 1, is_covered)
  }
}
