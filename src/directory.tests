// v1_upgrade.tests has the imports into a file that version 1 saved.
import ./market { Market }

// Returns how many homes one listing makes, if it has one of these units each day.
fn homes_made_by(units: [Str]) -> Int {
  var market = Market()
  for day, unit in units {
    text = "id,address,unit,zip,status,price\nA,1 Elm,{unit},1,active,5"
    _ = market.add_export(day, read_export(text, day, market.homes).rows)
  }

  market.homes.size
}

test "rows are looked up even in a file that version 1 never saved" {
  expect homes_made_by(["West", "W"]) == 1
  expect homes_made_by(["W", "West"]) == 2
}
