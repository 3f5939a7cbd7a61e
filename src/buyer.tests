import ./helpers { history_of, row }

// Whether a buyer with 500 hears of a home on the last of these days, with a gap of one day.
fn hears(days: List<Standing>) -> Bool {
  history = history_of(List.filled_by(days.size, day => (day, [row("A", days[day])])))
  Buyer { name: "Kim", budget: 500 }.should_hear_of(history, 1)
}

test "a new home or a cut is news, up to the last cent of the budget" {
  expect hears([:for_sale(500)])
  expect hears([:for_sale(500.01), :for_sale(500)])
  expect hears([:for_sale(600), :withdrawn, :for_sale(500)])
  expect hears([:for_sale(500), :for_sale(600), :for_sale(500)])
  expect not hears([:for_sale(600), :for_sale(500.01)])
}

test "a home that was already in the budget isn't news until its count restarts" {
  expect not hears([:for_sale(500), :for_sale(450)])
  expect not hears([:for_sale(500), :withdrawn, :for_sale(500)])
  expect not hears([:for_sale(500), :under_contract, :for_sale(500)])
  expect hears([:for_sale(500), :withdrawn, :withdrawn, :for_sale(500)])
}

expect not hears([:for_sale(600), :sold(450)])
