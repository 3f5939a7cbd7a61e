import ./export { Row }
import ./helpers { a, b, dated, history_of, row }
import ./standing { Standing }

// Counts with a gap of 30 days.
fn days_on(today: Day, news: List<(Day, Standing)>) -> Int {
  days_for_sale(history_of(news.map(((day, standing)) => (day, [a(standing)]))), 30, today)
}

const listed: Standing = :for_sale(500)

test "the first day counts, and so do the days between exports" {
  expect days_on(1, [(1, listed)]) == 1
  expect days_on(10, [(1, listed), (5, :for_sale(450))]) == 10
}

test "days off the market or under contract don't count" {
  pause = each(Standing.withdrawn, Standing.under_contract)
  expect days_on(20, [(1, listed), (11, pause)]) == 10
  expect days_on(14, [(1, listed), (11, pause), (14, listed)]) == 11
}

test "a relisting on the gap's last day continues the count, and a day later starts another" {
  expect days_on(41, [(1, listed), (11, :withdrawn), (41, listed)]) == 11
  expect days_on(42, [(1, listed), (11, :withdrawn), (42, listed)]) == 1
  expect days_on(42, [(1, listed), (11, :withdrawn), (30, :withdrawn), (42, listed)]) == 1
}

test "a contract that outlasts the gap doesn't restart the count" {
  expect days_on(200, [(1, listed), (11, :under_contract), (200, listed)]) == 11
}

test "a sale ends the count, however soon another listing follows it" {
  expect days_on(12, [(1, listed), (11, :sold(none))]) == 10
  sale = a(:sold(none))
  history = history_of([(1, [a()]), (11, [sale]), (12, [sale, b(listed)])])
  expect days_for_sale(history, 30, 12) == 1
}

test "a sale may fall through within the gap, which its late price doesn't extend" {
  sold: List<(Day, Standing)> = [(1, listed), (11, :sold(none)), (20, :sold(480))]
  expect days_on(41, sold + [(41, listed)]) == 11
  expect days_on(42, sold + [(42, listed)]) == 1
  expect days_on(99, sold + [(41, :under_contract), (99, listed)]) == 11
  expect days_on(99, sold + [(42, :under_contract), (99, listed)]) == 1
}

test "a sale that closes later than the gap keeps its selling time" {
  expect days_on(80, [(1, listed), (11, :under_contract), (12, :withdrawn), (80, :sold(none))])
    == 10
}

test "a sale through a new listing, later than the gap, doesn't take the old one's days" {
  history = history_of([(1, [a()]), (11, []), (80, [b(:sold(none))])])
  expect days_for_sale(history, 30, 80) == 0
}

// Returns the count's first day and its days, as of the last export and with a gap of 30 days.
fn figures(exports: List<(Day, List<Row>)>) -> (Day, Int) {
  history = history_of(exports)
  (first_day(history, 30), days_for_sale(history, 30, exports[exports.size - 1].0))
}

test "a listing that's first seen active counts from its list date" {
  expect figures([(4, [dated(2, a())])]) == (2, 3)
  expect figures([(4, [dated(4, a())])]) == (4, 1)
  expect figures([(4, [dated(2, a())]), (9, [a(:sold(none))])]) == (2, 7)
}

test "a listing that's first seen with another status gains nothing, even once it's active" {
  first = dated(1, a(each(Standing.under_contract, Standing.sold(none))))
  expect figures([(4, [first])]) == (4, 0)
  expect figures([(4, [first]), (6, [dated(1, a())])]) == (4, 1)
}

test "dates in a listing's later rows are ignored" {
  later = dated(each(1, 9), a())
  expect figures([(4, [dated(3, a())]), (9, [later])]) == (3, 7)
  expect figures([(4, [a()]), (6, []), (9, [later])]) == (4, 3)
}

test "a day counts once, however many listings' dates reach it" {
  expect figures([(10, [dated(7, a()), dated(5, b())])]) == (5, 6)
  expect figures([(10, [dated(7, a())]), (20, [dated(7, a()), dated(1, b())])]) == (1, 20)
}

test "a relisting's date fills in just the days since it" {
  pause = a(each(Standing.withdrawn, Standing.under_contract))
  expect figures([(1, [a()]), (11, [pause]), (20, [dated(18, b())])]) == (1, 13)
  expect figures([(1, [a()]), (11, [pause]), (20, [dated(11, b())])]) == (1, 20)
  for early in [5, 10] {
    expect figures([(1, [a()]), (11, [pause]), (20, [dated(early, b())])]) == (1, 11)
  }
}

test "the exports' dates decide a restart, which drops the earlier listings' days" {
  away: List<(Day, List<Row>)> = [(5, [dated(1, a())]), (11, [])]
  expect figures(away + [(41, [dated(40, b())])]) == (1, 12)
  expect figures(away + [(42, [dated(40, b())])]) == (40, 3)
  expect figures(away + [(42, [dated(11, b())])]) == (11, 32)
  expect figures(away + [(42, [dated(9, b())])]) == (42, 1)
  expect figures(away + [(42, [dated(1, a())])]) == (42, 1)
}

test "the export's own day doesn't count if it has the home under contract" {
  expect figures([(4, [dated(2, a()), b(:under_contract)])]) == (2, 2)
}

test "a listing that comes on the day of a sale takes its days into the count that it starts" {
  sold: List<(Day, List<Row>)> = [(5, [a()]), (11, [a(:sold(none)), dated(3, b())])]
  expect figures(sold) == (3, 8)
  expect figures(sold + [(12, [dated(3, b())])]) == (3, 9)
  expect figures(sold + [(12, [row("C", listed)])]) == (12, 1)
}

test "a list date from before a sale or a contract adds nothing" {
  sold: List<(Day, List<Row>)> = [(4, [dated(-91, a())]), (10, [a(:sold(none))])]
  expect figures(sold + [(161, [dated(-91, b())])]) == (161, 1)
  pending: List<(Day, List<Row>)> = [(4, [a()]), (10, [a(:under_contract)])]
  expect figures(pending + [(41, [dated(4, b())])]) == (4, 7)
}

test "only a change of status bounds a list date, and the latest does" {
  sold: List<(Day, List<Row>)> = [(5, [a(:sold(none))]), (9, [a(:sold(480))])]
  expect figures(sold + [(12, [dated(4, b())])]) == (12, 1)
  expect figures(sold + [(12, [dated(5, b())])]) == (5, 8)

  gone: List<(Day, List<Row>)> = [(5, [a(:under_contract)]), (9, [])]
  expect figures(gone + [(12, [dated(8, b())])]) == (5, 1)
  expect figures(gone + [(12, [dated(9, b())])]) == (5, 4)
  expect figures(gone + [(11, [a()]), (12, [dated(8, b())])]) == (5, 2)
}
