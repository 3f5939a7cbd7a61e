import ./helpers { history_of, row }
import ./standing { Standing }

// Each day has what the listings A, B and so on say. Returns the last day's snapshot.
fn outcome(days: List<List<Standing>>) -> Snapshot {
  history = history_of(List.filled_by(days.size, day => {
    (day, List.filled_by(days[day].size, at => row(["A", "B", "C"][at], days[day][at])))
  }))

  history[history.size - 1]
}

fn live(days: List<List<Standing>>) -> Text {
  outcome(days).listings.filter(each => each.is_live()).map(each => each.id).join(" ")
}

const asks = Standing.for_sale(500)
const cuts = Standing.for_sale(450)
const sold = Standing.sold(480)

test "when a sale falls through, the other agent's listing counts again" {
  back = each(asks, :under_contract)
  expect live([[asks, cuts], [sold, cuts], [back, cuts]]) == "A B"
  expect outcome([[asks, cuts], [sold, cuts], [back, cuts], [:withdrawn, cuts]]).standing == cuts
}

test "counting again isn't news of a listing" {
  pending = Standing.under_contract
  expect outcome([[asks, pending], [sold, pending], [asks, pending]]).standing == asks
  expect outcome([[asks, cuts], [sold, cuts], [pending, cuts]]).standing == pending
}

test "only the listing that sold the home releases the others" {
  both_sold: List<List<Standing>> = [[asks, asks, asks], [sold, sold, asks]]
  expect live(both_sold + [[sold, asks, asks]]) == "B"
  expect live(both_sold + [[asks, sold, asks]]) == "A C"
}

test "a sale falls through even after another listing's cut has overruled it" {
  expect live([[asks, asks, asks], [sold, asks, asks], [sold, cuts, asks], [asks, cuts, asks]])
    == "A B C"
}

test "a listing that's ignored for a real sale stays so when the next one falls through" {
  expect live([
    [asks, asks],
    [sold, asks],
    [sold, asks, cuts],
    [sold, asks, sold],
    [sold, asks, cuts],
  ]) == "C"
}
