import ./helpers { row }

test "only the days on which something changed are kept" {
  first = row("A", :for_sale(500))
  var home = Home(first)
  for day in 1..=3 { home.record(day, [first], true) }
  for day in 4..=6 { home.record(day, [row("A", :for_sale(450))], true) }
  expect home.history.map(snapshot => snapshot.day) == [1, 4]
  expect [0, 1, 3, 4].map(day => home.history_until(day).size) == [0, 1, 1, 2]
}
