import ./helpers { a, b, history_of, row }
import ./standing { Standing }

// Counts with a gap of 30 days.
fn days_on(today: Day, news: List<(Day, Standing)>) -> Int {
  days_for_sale(history_of(news.map(((day, standing)) => (day, [a(standing)]))), 30, today)
}

const listed: Standing = :for_sale(500)

test "the first day counts, and so do the days between exports" {
  expect days_on(1, [(1, listed)]) == 1
  expect days_on(10, [(1, listed), (5, :for_sale(450))]) == 10
}

test "days off the market or under contract don't count" {
  pause = each(Standing.withdrawn, Standing.under_contract)
  expect days_on(20, [(1, listed), (11, pause)]) == 10
  expect days_on(14, [(1, listed), (11, pause), (14, listed)]) == 11
}

test "a relisting on the gap's last day continues the count, and a day later starts another" {
  expect days_on(41, [(1, listed), (11, :withdrawn), (41, listed)]) == 11
  expect days_on(42, [(1, listed), (11, :withdrawn), (42, listed)]) == 1
  expect days_on(42, [(1, listed), (11, :withdrawn), (30, :withdrawn), (42, listed)]) == 1
}

test "a contract that outlasts the gap doesn't restart the count" {
  expect days_on(200, [(1, listed), (11, :under_contract), (200, listed)]) == 11
}

test "a sale ends the count, however soon another listing follows it" {
  expect days_on(12, [(1, listed), (11, :sold(none))]) == 10
  sale = a(:sold(none))
  history = history_of([(1, [a()]), (11, [sale]), (12, [sale, b(listed)])])
  expect days_for_sale(history, 30, 12) == 1
}

test "a sale may fall through within the gap, which its late price doesn't extend" {
  sold: List<(Day, Standing)> = [(1, listed), (11, :sold(none)), (20, :sold(480))]
  expect days_on(41, sold + [(41, listed)]) == 11
  expect days_on(42, sold + [(42, listed)]) == 1
  expect days_on(99, sold + [(41, :under_contract), (99, listed)]) == 11
  expect days_on(99, sold + [(42, :under_contract), (99, listed)]) == 1
}

test "a sale that closes later than the gap keeps its selling time" {
  expect days_on(80, [(1, listed), (11, :under_contract), (12, :withdrawn), (80, :sold(none))])
    == 10
}

test "a sale through a new listing, later than the gap, doesn't take the old one's days" {
  history = history_of([(1, [a()]), (11, []), (80, [b(:sold(none))])])
  expect days_for_sale(history, 30, 80) == 0
}
