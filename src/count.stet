// Counts a home's days for sale. A history is its snapshots, oldest first, and each holds until the
// next one's day.
import ./snapshot { Day, Snapshot }

// The most days that a home may be off the market and still continue its count.
pub type Gap = Int where it >= 0

pub spec fn is_in_order(history: [Snapshot]) -> Bool {
  every at in 1..history.size { history[at - 1].day < history[at].day }
}

// Whether the home had been on the market within `gap` days before `history[at]`.
spec fn is_within_gap(history: [Snapshot], at: Int, gap: Int) -> Bool {
  any left in 1..=at {
    history[left - 1].standing is not :withdrawn and history[at].day - history[left].day <= gap
  }
}

// Whether a listing went from sold to open at `history[at]`, within `gap` days of the home's being
// found sold.
spec fn is_sale_undone(history: [Snapshot], at: Int, gap: Int) -> Bool {
  is_reopened = any sale in history[at - 1].listings {
    sale.standing is :sold(_)
      and any now in history[at].listings { now.id == sale.id and now.is_live() }
  }

  is_reopened and any found in 0..at {
    (found == 0 or history[found - 1].standing is not :sold(_))
      and history[at].day - history[found].day <= gap
  }
}

// A count starts with the first listing, the first after a sale that didn't fall through, or one
// that's later than the gap. A known listing's sale only ends its count.
pub spec fn is_fresh_start(history: [Snapshot], at: Int, gap: Int) -> Bool {
  if at == 0 { return true }
  if history[at - 1].standing is :sold(_) {
    return history[at].standing is :for_sale(_) | :under_contract
      and not is_sale_undone(history, at, gap)
  }

  is_back = match history[at].standing {
    :for_sale(_) | :under_contract => true
    :sold(_) => history[at].listings.size > history[at - 1].listings.size
    :withdrawn => false
  }

  is_back and not is_within_gap(history, at, gap)
}

fn starts_count(history: [Snapshot], at: Size, gap: Gap) -> Bool {
  require 0 < at < history.size
  claim if is_in_order(history) { result == is_fresh_start(history, at, gap) }

  now = history[at]
  match history[at - 1].standing {
    :for_sale(_) | :under_contract => false
    :sold(_) => {
      if not now.standing.is_open() { return false }
      is_reopened = history[at - 1].listings.any(listing => {
        listing.standing is :sold(_) and now.has_live_listing(listing.id)
      })

      last_unsold: Int =
        history[..at].find_last_where(each => each.standing is not :sold(_)) else -1
      not is_reopened or now.day - history[last_unsold + 1].day > gap
    }
    :withdrawn => {
      has_new_listing = now.listings.size > history[at - 1].listings.size
      if now.standing is :withdrawn { return false }
      if now.standing is :sold(_) and not has_new_listing { return false }
      last_listed =
        history[..at].find_last_where(each => each.standing is not :withdrawn) else return true
      now.day - history[last_listed + 1].day > gap
    }
  }
}

// Returns the position of the snapshot that began the current count.
pub fn start(history: [Snapshot], gap: Gap) -> Size {
  claim result == 0 or result < history.size

  // However late a known listing's sale is reported, it doesn't wipe out the days that led to it.
  claim if result > 0 and history[result].standing is :sold(_) {
    history[result].listings.size > history[result - 1].listings.size
  }

  // Nothing else restarts a count, so a relisting within the gap continues the old one.
  claim if is_in_order(history) {
    is_fresh_start(history, result, gap)
      and every at in result + 1..history.size { not is_fresh_start(history, at, gap) }
  }

  for at in reverse 1..history.size {
    if starts_count(history, at, gap) { return at }
  }

  0
}

pub spec fn is_for_sale_on(history: [Snapshot], day: Int) -> Bool {
  latest = history.last() else return false
  if latest.day <= day {
    latest.standing is :for_sale(_)
  } else {
    is_for_sale_on(history[..history.size - 1], day)
  }
}

// Goes through the calendar a day at a time.
pub spec fn calendar_count(history: [Snapshot], from: Int, until: Int) -> Int {
  decreases max(until - from, 0)

  if until <= from { return 0 }
  calendar_count(history, from, until - 1) + if is_for_sale_on(history, until - 1) { 1 } else { 0 }
}

// Returns the days for sale in the current count, up to and including `today`.
pub fn days_for_sale(history: [Snapshot], gap: Gap, today: Day) -> Int {
  require not history.is_empty() and history[history.size - 1].day <= today
  claim if is_in_order(history) {
    result == calendar_count(history, history[start(history, gap)].day, today + 1)
  }

  // However many agents list a home, it's never for sale on more days than have passed.
  claim if is_in_order(history) { 0 <= result <= today - history[0].day + 1 }

  first = start(history, gap)
  var days = 0
  for at in first..history.size {
    invariant if is_in_order(history) {
      days == calendar_count(history, history[first].day, history.get(at)?.day else (today + 1))
    }

    until = if history.get(at + 1) is some(next) { next.day } else { today + 1 }
    proof counts_stretch(history, at, history[first].day, until)
    if history[at].standing is :for_sale(_) { days += until - history[at].day }
  }

  days
}

// Until the next snapshot, either every day counts or none does.
proof fn counts_stretch(history: [Snapshot], at: Int, from: Int, until: Int) {
  require 0 <= at < history.size

  spec began = history[at].day

  decreases max(until - began, 0)

  claim if is_in_order(history)
      and from <= began <= until
      and (at + 1 == history.size or until <= history[at + 1].day) {
    calendar_count(history, from, until)
      == calendar_count(history, from, began)
        + if history[at].standing is :for_sale(_) { until - began } else { 0 }
  }

  if until > began {
    counts_stretch(history, at, from, until - 1)
    holds_until_next(history, at, until - 1)
  }
}

proof fn holds_until_next(history: [Snapshot], at: Int, day: Int) {
  require 0 <= at < history.size
  claim if is_in_order(history)
      and history[at].day <= day
      and (at + 1 == history.size or day < history[at + 1].day) {
    is_for_sale_on(history, day) == (history[at].standing is :for_sale(_))
  }

  if at + 1 < history.size { holds_until_next(history[..history.size - 1], at, day) }
}
