// A home's figures since its current count began, across all of its listings.
import ./count { Gap }
import ./day { Day }
import ./snapshot { Snapshot }
import ./standing { Price }

pub data Summary { began: Day, days: Int, first_price: Price?, last_price: Price?, cuts: Int }

pub fn Summary.new(history: [Snapshot], gap: Gap, today: Day) -> Summary {
  counted = history[count.start(history, gap)..]
  prices = counted.filter_map(snapshot => snapshot.standing.asking_price())
  var cuts = 0
  for at in 1..prices.size {
    if prices[at] < prices[at - 1] { cuts += 1 }
  }

  Summary {
    began: count.first_day(history, gap),
    days: count.days_for_sale(history, gap, today),
    first_price: prices.first(),
    last_price: prices.last(),
    cuts,
  }
}
