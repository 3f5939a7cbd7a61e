// Counts a home's days for sale. A history is its snapshots, oldest first, and each holds until the
// next one's day.
import ./day { Day }
import ./snapshot { Snapshot }
import ./stretch { Stretch, count_days, covers, days_covered }

// The most days that a home may be off the market and still continue its count.
pub type Gap = Int where it >= 0

pub spec fn is_in_order(history: [Snapshot]) -> Bool {
  every at in 1..history.size { history[at - 1].day < history[at].day }
}

// Whether the home had been on the market within `gap` days before `history[at]`.
spec fn is_within_gap(history: [Snapshot], at: Int, gap: Int) -> Bool {
  any left in 1..=at {
    history[left - 1].standing is not :withdrawn and history[at].day - history[left].day <= gap
  }
}

// Whether a listing went from sold to open at `history[at]`, within `gap` days of the home's being
// found sold.
spec fn is_sale_undone(history: [Snapshot], at: Int, gap: Int) -> Bool {
  is_reopened = any sale in history[at - 1].listings {
    sale.standing is :sold(_)
      and any now in history[at].listings { now.id == sale.id and now.is_live() }
  }

  is_reopened and any found in 0..at {
    (found == 0 or history[found - 1].standing is not :sold(_))
      and history[at].day - history[found].day <= gap
  }
}

// A count starts with the first listing, the first after a sale that didn't fall through, or one
// that's later than the gap. A known listing's sale only ends its count.
pub spec fn is_fresh_start(history: [Snapshot], at: Int, gap: Int) -> Bool {
  if at == 0 { return true }
  if history[at - 1].standing is :sold(_) {
    return history[at].standing is :for_sale(_) | :under_contract
      and not is_sale_undone(history, at, gap)
  }

  is_back = match history[at].standing {
    :for_sale(_) | :under_contract => true
    :sold(_) => history[at].listings.size > history[at - 1].listings.size
    :withdrawn => false
  }

  is_back and not is_within_gap(history, at, gap)
}

fn starts_count(history: [Snapshot], at: Size, gap: Gap) -> Bool {
  require 0 < at < history.size
  claim if is_in_order(history) { result == is_fresh_start(history, at, gap) }

  now = history[at]
  match history[at - 1].standing {
    :for_sale(_) | :under_contract => false
    :sold(_) => {
      if not now.standing.is_open() { return false }
      is_reopened = history[at - 1].listings.any(listing => {
        listing.standing is :sold(_) and now.has_live_listing(listing.id)
      })

      last_unsold: Int =
        history[..at].find_last_where(each => each.standing is not :sold(_)) else -1
      not is_reopened or now.day - history[last_unsold + 1].day > gap
    }
    :withdrawn => {
      has_new_listing = now.listings.size > history[at - 1].listings.size
      if now.standing is :withdrawn { return false }
      if now.standing is :sold(_) and not has_new_listing { return false }
      last_listed =
        history[..at].find_last_where(each => each.standing is not :withdrawn) else return true
      now.day - history[last_listed + 1].day > gap
    }
  }
}

// Returns the position of the snapshot that began the current count.
pub fn start(history: [Snapshot], gap: Gap) -> Size {
  claim result == 0 or result < history.size

  // However late a known listing's sale is reported, it doesn't wipe out the days that led to it.
  claim if result > 0 and history[result].standing is :sold(_) {
    history[result].listings.size > history[result - 1].listings.size
  }

  // Nothing else restarts a count, so a relisting within the gap continues the old one.
  claim if is_in_order(history) {
    is_fresh_start(history, result, gap)
      and every at in result + 1..history.size { not is_fresh_start(history, at, gap) }
  }

  for at in reverse 1..history.size {
    if starts_count(history, at, gap) { return at }
  }

  0
}

pub spec fn is_for_sale_on(history: [Snapshot], day: Int) -> Bool {
  latest = history.last() else return false
  if latest.day <= day {
    latest.standing is :for_sale(_)
  } else {
    is_for_sale_on(history[..history.size - 1], day)
  }
}

// Whether the home became sold, under contract or withdrawn at `history[at]`, or was first seen so.
spec fn is_stop(history: [Snapshot], at: Int) -> Bool {
  match history[at].standing {
    :for_sale(_) => false
    :sold(_) => at == 0 or history[at - 1].standing is not :sold(_)
    :under_contract => at == 0 or history[at - 1].standing is not :under_contract
    :withdrawn => at == 0 or history[at - 1].standing is not :withdrawn
  }
}

// Whether `day` is between a listing's list date and the export that first had it, in the count
// that began at `history[first]`. One that came on the day of a sale goes on into the next count.
// A date adds nothing if it's from before a stop that an earlier export had.
spec fn is_listed_on(history: [Snapshot], first: Int, day: Int) -> Bool {
  any at in max(first - 1, 0)..history.size { is_listed_by(history, first, at, day) }
}

spec fn is_listed_by(history: [Snapshot], first: Int, at: Int, day: Int) -> Bool {
  any position, listing in history[at].listings {
    (at == 0 or position >= history[at - 1].listings.size)
      and (at >= first or history[first].has_live_listing(listing.id))
      and listing.list_date is some(date)
      and date <= day < history[at].day
      and every earlier in 0..at {
        if is_stop(history, earlier) { history[earlier].day <= date }
      }
  }
}

spec fn is_counted(history: [Snapshot], first: Int, day: Int) -> Bool {
  (history[first].day <= day and is_for_sale_on(history, day)) or is_listed_on(history, first, day)
}

// Goes through the calendar a day at a time.
spec fn calendar_count(history: [Snapshot], first: Int, from: Int, until: Int) -> Int {
  require 0 <= first < history.size
  decreases max(until - from, 0)

  if until <= from { return 0 }
  calendar_count(history, first, from, until - 1)
    + if is_counted(history, first, until - 1) { 1 } else { 0 }
}

// Returns the days that list dates add to the count that began at `history[first]`.
fn listed_stretches(history: [Snapshot], first: Size) -> List<Stretch> {
  require first < history.size
  claim every day: Int { covers(result, day) == is_listed_on(history, first, day) }
  claim every each in result { each.from < each.until }

  var found = List<Stretch>()
  for at in max(first - 1, 0)..history.size {
    found.append(stretches_listed_by(history, first, at))
  }

  found
}

fn stretches_listed_by(history: [Snapshot], first: Size, at: Size) -> List<Stretch> {
  require first < history.size and at < history.size
  claim every day: Int { covers(result, day) == is_listed_by(history, first, at, day) }
  claim every each in result { each.from < each.until }

  known = if at == 0 { 0 } else { history[at - 1].listings.size }
  until = history[at].day
  history[at].listings[known..].filter_map(listing => {
    from = try listing.list_date
    is_in_count = at >= first or history[first].has_live_listing(listing.id)
    is_believed = is_in_count and from < until and not has_stopped_since(history, at, from)
    if is_believed { Stretch { from, until } } else { none }
  })
}

// Whether an export after `day`, but before `history[at]`, newly had the home sold, under contract
// or withdrawn.
fn has_stopped_since(history: [Snapshot], at: Size, day: Day) -> Bool {
  require at < history.size
  claim result == any earlier in 0..at { is_stop(history, earlier) and day < history[earlier].day }

  for earlier, snapshot in history[..at] {
    status = snapshot.standing.status()
    is_changed = earlier == 0 or history[earlier - 1].standing.status() != status
    if day < snapshot.day and is_changed and status is not :for_sale { return true }
  }

  false
}

// Returns the day on which the current count began, or the earliest that a list date adds to it.
pub fn first_day(history: [Snapshot], gap: Gap) -> Day {
  require not history.is_empty()
  spec began = start(history, gap)
  claim result == history[began].day or is_listed_on(history, began, result)
  claim result <= history[began].day and every day: Int {
    if is_counted(history, began, day) { result <= day }
  }

  // With no list dates, a count goes by the exports alone.
  claim if history.all(each => each.listings.all(listing => listing.list_date is none)) {
    result == history[began].day and every day: Int { not is_listed_on(history, began, day) }
  }

  first = start(history, gap)
  earliest = listed_stretches(history, first).min_by(each => each.from)?.from
  min(history[first].day, earliest else history[first].day)
}

// Returns the days for sale in the current count, up to and including `today`.
pub fn days_for_sale(history: [Snapshot], gap: Gap, today: Day) -> Int {
  require not history.is_empty() and history[history.size - 1].day <= today
  claim if is_in_order(history) {
    result == calendar_count(history, start(history, gap), first_day(history, gap), today + 1)
  }

  // However many agents list a home, it's never for sale on more days than have passed.
  claim if is_in_order(history) { 0 <= result <= today - first_day(history, gap) + 1 }

  first = start(history, gap)
  var stretches = listed_stretches(history, first)
  for at in first..history.size {
    invariant if is_in_order(history) {
      every day: Int {
        covers(stretches, day)
          == (is_listed_on(history, first, day)
            or (history[first].day <= day < (history.get(at)?.day else (today + 1))
              and is_for_sale_on(history, day)))
      }
    }

    until = if history.get(at + 1) is some(next) { next.day } else { today + 1 }
    prove every day in history[at].day..until {
      if is_in_order(history) {
        is_for_sale_on(history, day) == (history[at].standing is :for_sale(_))
      }
    } by {
      holds_until_next(history, at, day)
    }

    if history[at].standing is :for_sale(_) {
      stretches.push(Stretch { from: history[at].day, until })
    }
  }

  within = Stretch { from: first_day(history, gap), until: today + 1 }
  count_days(stretches, within)
}

proof fn holds_until_next(history: [Snapshot], at: Int, day: Int) {
  require 0 <= at < history.size
  claim if is_in_order(history)
      and history[at].day <= day
      and (at + 1 == history.size or day < history[at + 1].day) {
    is_for_sale_on(history, day) == (history[at].standing is :for_sale(_))
  }

  if at + 1 < history.size { holds_until_next(history[..history.size - 1], at, day) }
}
