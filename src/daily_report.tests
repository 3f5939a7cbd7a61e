import ./buyer { Buyer }
import ./drawn
import ./helpers { row }
import ./model { Town }
import ./model_report { squeeze }
import ./standing { Price }

// The budgets fall below, on and between the drawn prices.
const buyers: List<(Text, Price)> = [("Pat", 399), ("Kim", 400), ("Lou", 499), ("Max", 500)]

fn market_with_buyers(gap: Int) -> Market {
  var market = Market()
  market.gap = gap
  for (name, budget) in buyers { market.put_buyer(Buyer { name, budget }) }
  market
}

test "the chosen gap decides whether a relisting is news to a buyer" {
  (gap, is_news) = each((2, true), (3, false), (99, true), (100, false))
  var market = market_with_buyers(gap)
  _ = market.add_export(1, [row("A", :for_sale(500))])
  _ = market.add_export(2, [row("A", :withdrawn)])
  imported = market.add_export(if gap < 90 { 5 } else { 102 }, [row("B", :for_sale(500))])
  expect render(market, imported).contains("Newly within budget for Max") == is_news
}

test "each day's report tells agents and buyers just what the model does" (seed: u64, gap: u8) {
  var market = market_with_buyers(gap % 8), town = Town {}, reports = List<Text>()
  for export in drawn.exports(seed, 20) {
    rows = export.rows()
    imported = market.add_export(export.day, rows, export.is_vouched_for)
    verdict = town.read(export)
    report = render(market, imported)
    expect squeeze(report) == model_report.daily(town, verdict, rows.size, market.gap, buyers)
    reports.push(report)
  }

  // Later exports don't change what's reported for an earlier day.
  expect market.imports.map(imported => render(market, imported)) == reports
}
