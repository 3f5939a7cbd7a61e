const house = Details { beds: 3, baths: 2, area: 2000 }

test "the area may be a tenth off if the rooms are the same" {
  expect house.agrees_with(Details { ..house, area: 1800 })
  expect not house.agrees_with(Details { ..house, area: 1799 })
}

test "a room may be counted differently only if the area is almost the same" {
  expect house.agrees_with(Details { beds: 4, baths: 2.5, area: 1960 })
  expect not house.agrees_with(Details { beds: 4, baths: 2, area: 1959 })
  expect not house.agrees_with(Details { ..house, beds: 5 })
  expect not house.agrees_with(Details { beds: 4 })
  expect not house.agrees_with(Details { baths: 1 })
}

expect house.agrees_with(Details {})
expect Details { beds: 4 }.filled_from(house) == Details { beds: 4, baths: 2, area: 2000 }
