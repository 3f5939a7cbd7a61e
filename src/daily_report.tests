import random
import ./drawn
import ./export { Row }
import ./helpers { row }
import ./model { Town }
import ./model_report { squeeze }
import ./standing { Price, Standing }

// The budgets fall below, on and between the drawn prices.
const buyers: List<(Text, Price)> = [("Pat", 399), ("Kim", 400), ("Lou", 499), ("Max", 500)]

fn market_with_buyers(gap: Int) -> Market {
  var market = Market()
  market.gap = gap
  for (name, budget) in buyers { market.put_buyer(name, budget) }
  market
}

test "the chosen gap decides whether a relisting is news to a buyer" {
  (gap, is_news) = each((2, true), (3, false), (99, true), (100, false))
  var market = market_with_buyers(gap)
  _ = market.add_export(1, [row("A", :for_sale(500))])
  _ = market.add_export(2, [row("A", :withdrawn)])
  imported = market.add_export(if gap < 90 { 5 } else { 102 }, [row("B", :for_sale(500))])
  expect render(market, imported).contains("Newly within budget for Max") == is_news
}

test "each day's report tells agents and buyers just what the model does" (seed: u64, gap: u8) {
  var market = market_with_buyers(gap % 8), town = Town {}, reports = List<Text>()
  for (name, budget) in buyers { town.set_budget(name, budget) }
  for export in drawn.dated_exports(seed, 20) {
    rows = export.rows()
    imported = market.add_export(export.day, rows, export.is_vouched_for)
    verdict = town.read(export)
    report = render(market, imported)
    expect squeeze(report) == model_report.daily(town, verdict, rows.size, market.gap)
    reports.push(report)
  }

  // Later exports don't change what's reported for an earlier day.
  expect market.imports.map(imported => render(market, imported)) == reports
}

test "buyers who come late or change their budgets hear just what the model says" (seed: u64) {
  var market = Market(), town = Town {}, rng = random.new(~seed)
  for export in drawn.dated_exports(seed, 20) {
    for name in ["Kim", "Max"] {
      if rng.below(2) == 0 { continue }
      budget = buyers[rng.below(buyers.size)].1
      market.put_buyer(name, budget)
      town.set_budget(name, budget)
    }

    // An import that's undone uses up nobody's news.
    rows = export.rows()
    before = copy market
    _ = market.add_export(export.day, rows)
    market.undo(export.day)
    expect market == before

    imported = market.add_export(export.day, rows, export.is_vouched_for)
    report = render(market, imported)
    verdict = town.read(export)
    expect squeeze(report) == model_report.daily(town, verdict, rows.size, market.gap)
  }
}

// Returns the homes that each buyer is told of, in an order that their days don't decide.
fn homes_told(market: Market, day: Day) -> List<List<Size>> {
  updates = updates_on(market, day)
  market.buyers.map(
    buyer => news_for(buyer, market, updates, day).map(update => update.position).sorted()
  )
}

// Corrects the homes that have these ids, or does nothing if that's refused.
fn correct(edit market: Market, ids: [Text]) {
  {
    if ids.size == 1 { _ = market.split(ids) } else { _ = market.join(ids) }
  } catch _ {}
}

test "list dates change no price, cut, change or alert, and take no day away" (seed: u64, gap: u8) {
  var plain = market_with_buyers(gap % 8), dated = market_with_buyers(gap % 8)
  var rng = random.new(~seed)
  for export in drawn.dated_exports(seed, 20) {
    rows = export.rows()
    undated = rows.map(each => Row { ..each, list_date: none })
    expect dated.add_export(export.day, rows, export.is_vouched_for)
      == plain.add_export(export.day, undated, export.is_vouched_for)
    expect homes_told(dated, export.day) == homes_told(plain, export.day)

    ids = List.filled_by(rng.below(3), _ => "L{rng.below(5)}{rng.below(3)}")
    correct(edit plain, ids)
    correct(edit dated, ids)
    budget = buyers[rng.below(buyers.size)].1
    plain.put_buyer("Kim", budget)
    dated.put_buyer("Kim", budget)

    expect dated.buyers == plain.buyers and dated.homes.size == plain.homes.size
    for at, home in dated.homes {
      history = plain.homes[at].history
      expect changes.latest(home.history, dated.gap) == changes.latest(history, plain.gap)
      before = Summary(history, plain.gap, export.day)
      after = Summary(home.history, dated.gap, export.day)
      expect Summary { ..after, began: before.began, days: before.days } == before
      expect after.days >= before.days and after.began <= before.began
    }
  }
}

// Imports one home's listing, and returns whether any buyer is told of it.
fn is_told(edit market: Market, day: Day, standing: Standing) -> Bool {
  imported = market.add_export(day, [row("A", standing)])
  render(market, imported).contains("Newly within budget")
}

test "a buyer awaits what wasn't for sale when they came, even if that import is replaced" {
  seen = each(Standing.withdrawn, Standing.for_sale(500))
  var market = Market()
  _ = is_told(edit market, 1, :for_sale(500))
  _ = is_told(edit market, 9000, seen)
  market.put_buyer("Kim", 500)
  market.undo(9000)
  if each(true, false) { expect not is_told(edit market, 2, :withdrawn) }
  expect is_told(edit market, 3, :for_sale(500)) == (seen is :withdrawn)
  expect not is_told(edit market, 4, :withdrawn)
  expect not is_told(edit market, 5, :for_sale(500))
}

test "a return is printed again under its own day, if it's within today's budget" {
  var market = Market()
  _ = is_told(edit market, 1, :for_sale(500))
  _ = is_told(edit market, 2, :under_contract)
  market.put_buyer("Kim", 500)
  expect is_told(edit market, 3, :for_sale(500))
  expect not is_told(edit market, 4, :under_contract)

  budget: Price = each(499, 500, 501)
  market.put_buyer("KIM", budget)
  expect is_told(edit market, 5, :for_sale(500)) == (budget > 500)
  expect render(market, market.imports[2]).contains("for KIM") == (budget >= 500)
}

const asks = Standing.for_sale(500)

// A is at one address, and B and C at another. Returns the listings that a buyer is told of.
fn told(edit market: Market, says: [Standing]) -> List<Text> {
  rows = List.filled_by(says.size, at => {
    row(["A", "B", "C"][at], says[at], if at == 0 { "1 Elm" } else { "1 Elm Rd" })
  })

  imported = market.add_export(market.imports.size, rows, is_vouched_for: true)
  alerts(market, imported)
}

fn alerts(market: Market, imported: Import) -> List<Text> {
  news = render(market, imported).cut_text("Newly within budget").1 else return []
  news.cut_text("\n\n").0.lines()[1..].map(line => "{line.split_text("  ").last() else ""}")
}

// Kim comes after these days, and can pay what's asked.
fn market_after(days: List<List<Standing>>) -> Market {
  var market = Market()
  for says in days { _ = told(edit market, says) }
  market.put_buyer("Kim", 500)
  market
}

test "a home that a correction brings into a budget is news once, when an import has it so" {
  hidden: List<Standing> = [:withdrawn, asks, :under_contract]
  var market = market_after([hidden])
  _ = market.split(["B"])
  if each(true, false) { expect told(edit market, []).is_empty() }
  expect told(edit market, hidden) == ["B"]
  expect told(edit market, hidden).is_empty()
}

test "a correction adds no alert if a home that it came from was within the budget" {
  var market = market_after([[:for_sale(600), asks, asks]])
  if each(true, false) { _ = market.join(["A", "B"]) } else { _ = market.split(["C"]) }
  expect told(edit market, [:for_sale(600), asks, asks]).is_empty()
}

test "news that a correction brought survives the next one" {
  hidden: List<Standing> = [asks, asks, :under_contract]
  var market = market_after([hidden])
  _ = market.split(["B"])
  _ = market.join(["A", "B"])
  expect told(edit market, hidden) == ["A, B"]
}

test "a buyer who awaits a home hears of its return, whatever is joined or split meanwhile" {
  var market = market_after([[asks, asks, asks], []])
  if each(true, false) { _ = market.join(["A", "B"]) } else { _ = market.split(["B"]) }
  expect told(edit market, []).is_empty()
  expect told(edit market, [:withdrawn, :withdrawn, asks]) == ["C"]
}

test "a raise only makes a joined home news if it was away when the buyer came" {
  dear: List<Standing> = [:withdrawn, :for_sale(600)]
  was_away = each(true, false)
  var market = market_after([[asks], if was_away { [] } else { dear }])
  expect told(edit market, dear).is_empty()
  _ = market.join(["A", "B"])
  market.put_buyer("Kim", 600)
  expect told(edit market, dear).size == if was_away { 1 } else { 0 }
}

test "a wait that a join ended goes on when the join is taken back" {
  var market = market_after([[asks, asks], [:withdrawn, asks]])
  _ = market.join(["A", "B"])
  expect told(edit market, [:withdrawn, asks]).is_empty()
  expect told(edit market, []).is_empty()
  _ = market.split([each("A", "B")])
  expect told(edit market, [asks, asks]) == ["A"]
}

test "a wait that a join ended goes on when the return is undone" {
  var market = market_after([[asks], []])
  expect told(edit market, [:withdrawn, asks]) == ["B"]
  expect told(edit market, [:withdrawn, :for_sale(450)]).is_empty()
  _ = market.join(["A", "B"])
  market.undo(3)
  if each(true, false) {
    expect told(edit market, [:withdrawn, asks]).is_empty()
  } else {
    market.undo(2)
    expect told(edit market, [asks]) == ["A"]
  }
}

test "a return is printed again for the part that came back, and no other" {
  var market = market_after([[asks, asks], [:withdrawn, asks]])
  expect told(edit market, [asks, asks]) == ["A"]
  _ = market.join(["A", "B"])
  _ = market.split(["A"])
  expect alerts(market, market.imports[2]) == ["A"]
}
