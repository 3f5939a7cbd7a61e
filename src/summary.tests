import ./helpers { history_of, row }

test "relisting hides a cut only if it waits out the gap" {
  history = history_of([
    (1, [row("A", :for_sale(500))]),
    (5, [row("A", :for_sale(480))]),
    (8, []),
    (11, [row("B", :for_sale(450))]),
  ])
  expect Summary(history, 3, 12)
    == Summary { began: 1, days: 9, first_price: 500, last_price: 450, cuts: 2 }
  expect Summary(history, 2, 12)
    == Summary { began: 11, days: 2, first_price: 450, last_price: 450, cuts: 0 }
}
