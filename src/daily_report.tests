import random
import ./drawn
import ./helpers { row }
import ./model { Town }
import ./model_report { squeeze }
import ./standing { Price }

// The budgets fall below, on and between the drawn prices.
pub const buyers: List<(Text, Price)> = [("Pat", 399), ("Kim", 400), ("Lou", 499), ("Max", 500)]

pub fn market_with_buyers(gap: Int) -> Market {
  var market = Market()
  market.gap = gap
  for (name, budget) in buyers { market.put_buyer(name, budget) }
  market
}

test "the chosen gap decides whether a relisting is news to a buyer" {
  (gap, is_news) = each((2, true), (3, false), (99, true), (100, false))
  var market = market_with_buyers(gap)
  _ = market.add_export(1, [row("A", :for_sale(500))])
  _ = market.add_export(2, [row("A", :withdrawn)])
  imported = market.add_export(if gap < 90 { 5 } else { 102 }, [row("B", :for_sale(500))])
  expect render(market, imported).contains("Newly within budget for Max") == is_news
}

test "each day's report tells agents and buyers just what the model does" (seed: u64, gap: u8) {
  var market = market_with_buyers(gap % 8), town = Town {}, reports = List<Text>()
  for (name, budget) in buyers { town.set_budget(name, budget) }
  for export in drawn.dated_exports(seed, 20) {
    rows = export.rows()
    imported = market.add_export(export.day, rows, export.is_vouched_for)
    verdict = town.read(export)
    report = render(market, imported)
    expect squeeze(report) == model_report.daily(town, verdict, rows.size, market.gap)
    reports.push(report)
  }

  // Later exports don't change what's reported for an earlier day.
  expect market.imports.map(imported => render(market, imported)) == reports
}

test "buyers who come late or change their budgets hear just what the model says" (seed: u64) {
  var market = Market(), town = Town {}, rng = random.new(~seed)
  for export in drawn.dated_exports(seed, 20) {
    for name in ["Kim", "Max"] {
      if rng.below(2) == 0 { continue }
      budget = buyers[rng.below(buyers.size)].1
      market.put_buyer(name, budget)
      town.set_budget(name, budget)
    }

    // An import that's undone uses up nobody's news.
    rows = export.rows()
    before = copy market
    _ = market.add_export(export.day, rows)
    market.undo(export.day)
    expect market == before

    imported = market.add_export(export.day, rows, export.is_vouched_for)
    report = render(market, imported)
    verdict = town.read(export)
    expect squeeze(report) == model_report.daily(town, verdict, rows.size, market.gap)
  }
}

// Returns the homes that each buyer is told of, in an order that their days don't decide.
pub fn homes_told(market: Market, day: Day) -> List<List<Size>> {
  updates = updates_on(market, day)
  market.buyers.map(
    buyer => news_for(buyer, market, updates, day).map(update => update.position).sorted()
  )
}
