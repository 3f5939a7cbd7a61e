import ./export { Row }
import ./helpers { a, b, history_of }

// Returns the last day's changes, given an export for each day and a gap of two days.
fn news(exports: List<List<Row>>) -> List<Change> {
  latest(history_of(List.filled_by(exports.size, day => (day, exports[day]))), 2)
}

test "only a home that's never been seen is new" {
  expect news([[a()]]) == [:new]
  expect news([[a()], [b(:for_sale(500))]]) == [:relisted]
  expect news([[a()], [], [a()]]) == [:relisted]
  expect news([[a()], [a(), b(:for_sale(500))]]) == [:also_listed]
  expect news([[a()], [], [], [], [b(:for_sale(450))]]) == [:new_count]
  expect news([[a(:sold(none))], [b(:for_sale(500))]]) == [:new_count]
}

test "prices are compared across listings" {
  expect news([[a()], [], [], [b(:for_sale(450))]]) == [:relisted, :cut(500, 450)]
  expect news([[a()], [a(:for_sale(510))]]) == [:raised(500, 510)]
}

test "a sale that falls through is seen, even behind a relisting" {
  expect news([[a()], [a(:under_contract)]]) == [:under_contract]
  expect news([[a()], [a(:under_contract)], [a()]]) == [:fell_through]
  expect news([[a()], [a(:under_contract)], [], [b(:for_sale(450))]])
    == [:fell_through, :relisted, :cut(500, 450)]
}

test "a sold listing that reopens is neither a relisting nor an extra listing" {
  sold: List<List<Row>> = [[a()], [a(:sold(480))]]
  expect news(sold + [[a()]]) == [:fell_through]
  expect news(sold + [[a(:under_contract)]]) == [:under_contract]
  expect news(sold + [[a(), b(:for_sale(500))]]) == [:fell_through, :also_listed]
}

test "a sale or a withdrawal is news once" {
  expect news([[a()], [a(:sold(480))]]) == [:sold(480)]
  expect news([[a()], [a(:sold(480))], []]).is_empty()
  expect news([[a(:sold(none))], [a(:sold(480))]]) == [:sale_price(480)]
  expect news([[a()], []]) == [:withdrawn]
  expect news([[a()], [], []]).is_empty()
}

test "it's no news that one of two agents has left, or that the agent has changed" {
  expect news([[a(), b(:for_sale(500))], [b(:for_sale(500))]]).is_empty()
  expect news([[a()], [Row { ..a(), agent: "Bo" }]]).is_empty()
}
