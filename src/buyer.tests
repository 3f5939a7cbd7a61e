import server/scenarios { run_command }
import ./commands { import_until, news_on, output_of, refusal, with_tool }
import ./daily_report { render }
import ./drawn
import ./helpers { history_of, row }
import ./imported { Import }
import ./market { Market }

// Whether a buyer with 500 hears of a home on the last of these days, with a gap of one day.
fn hears(days: List<Standing>) -> Bool {
  history = history_of(List.filled_by(days.size, day => (day, [row("A", days[day])])))
  Buyer { name: "Kim", budget: 500 }.should_hear_of(history, 1)
}

test "a new home or a cut is news, up to the last cent of the budget" {
  expect hears([:for_sale(500)])
  expect hears([:for_sale(500.01), :for_sale(500)])
  expect hears([:for_sale(600), :withdrawn, :for_sale(500)])
  expect hears([:for_sale(500), :for_sale(600), :for_sale(500)])
  expect not hears([:for_sale(600), :for_sale(500.01)])
}

test "a home that was already in the budget isn't news until its count restarts" {
  expect not hears([:for_sale(500), :for_sale(450)])
  expect not hears([:for_sale(500), :withdrawn, :for_sale(500)])
  expect not hears([:for_sale(500), :under_contract, :for_sale(500)])
  expect hears([:for_sale(500), :withdrawn, :withdrawn, :for_sale(500)])
}

expect not hears([:for_sale(600), :sold(450)])

// Imports one home's listing, and returns whether any buyer is told of it.
fn is_told(edit market: Market, day: Day, standing: Standing) -> Bool {
  imported = market.add_export(day, [row("A", standing)])
  render(market, imported).contains("Newly within budget")
}

test "a buyer awaits what wasn't for sale when they came, even if that import is replaced" {
  seen = each(Standing.withdrawn, Standing.for_sale(500))
  var market = Market()
  _ = is_told(edit market, 1, :for_sale(500))
  _ = is_told(edit market, 9000, seen)
  market.put_buyer("Kim", 500)
  market.undo(9000)
  if each(true, false) { expect not is_told(edit market, 2, :withdrawn) }
  expect is_told(edit market, 3, :for_sale(500)) == (seen is :withdrawn)
  expect not is_told(edit market, 4, :withdrawn)
  expect not is_told(edit market, 5, :for_sale(500))
}

test "a return is printed again under its own day, if it's within today's budget" {
  var market = Market()
  _ = is_told(edit market, 1, :for_sale(500))
  _ = is_told(edit market, 2, :under_contract)
  market.put_buyer("Kim", 500)
  expect is_told(edit market, 3, :for_sale(500))
  expect not is_told(edit market, 4, :under_contract)

  budget: Price = each(499, 500, 501)
  market.put_buyer("KIM", budget)
  expect is_told(edit market, 5, :for_sale(500)) == (budget > 500)
  expect render(market, market.imports[2]).contains("for KIM") == (budget >= 500)
}

const asks = Standing.for_sale(500)

// A is at one address, and B and C at another. Returns the listings that a buyer is told of.
fn told(edit market: Market, says: [Standing]) -> List<Text> {
  rows = List.filled_by(says.size, at => {
    row(["A", "B", "C"][at], says[at], if at == 0 { "1 Elm" } else { "1 Elm Rd" })
  })

  imported = market.add_export(market.imports.size, rows, is_vouched_for: true)
  alerts(market, imported)
}

fn alerts(market: Market, imported: Import) -> List<Text> {
  news = render(market, imported).cut_text("Newly within budget").1 else return []
  news.cut_text("\n\n").0.lines()[1..].map(line => "{line.split_text("  ").last() else ""}")
}

// Kim comes after these days, and can pay what's asked.
fn market_after(days: List<List<Standing>>) -> Market {
  var market = Market()
  for says in days { _ = told(edit market, says) }
  market.put_buyer("Kim", 500)
  market
}

test "a home that a correction brings into a budget is news once, when an import has it so" {
  hidden: List<Standing> = [:withdrawn, asks, :under_contract]
  var market = market_after([hidden])
  _ = market.split(["B"])
  if each(true, false) { expect told(edit market, []).is_empty() }
  expect told(edit market, hidden) == ["B"]
  expect told(edit market, hidden).is_empty()
}

test "a correction adds no alert if a home that it came from was within the budget" {
  var market = market_after([[:for_sale(600), asks, asks]])
  if each(true, false) { _ = market.join(["A", "B"]) } else { _ = market.split(["C"]) }
  expect told(edit market, [:for_sale(600), asks, asks]).is_empty()
}

test "news that a correction brought survives the next one" {
  hidden: List<Standing> = [asks, asks, :under_contract]
  var market = market_after([hidden])
  _ = market.split(["B"])
  _ = market.join(["A", "B"])
  expect told(edit market, hidden) == ["A, B"]
}

test "a buyer who awaits a home hears of its return, whatever is joined or split meanwhile" {
  var market = market_after([[asks, asks, asks], []])
  if each(true, false) { _ = market.join(["A", "B"]) } else { _ = market.split(["B"]) }
  expect told(edit market, []).is_empty()
  expect told(edit market, [:withdrawn, :withdrawn, asks]) == ["C"]
}

test "a raise only makes a joined home news if it was away when the buyer came" {
  dear: List<Standing> = [:withdrawn, :for_sale(600)]
  was_away = each(true, false)
  var market = market_after([[asks], if was_away { [] } else { dear }])
  expect told(edit market, dear).is_empty()
  _ = market.join(["A", "B"])
  market.put_buyer("Kim", 600)
  expect told(edit market, dear).size == if was_away { 1 } else { 0 }
}

test "a wait that a join ended goes on when the join is taken back" {
  var market = market_after([[asks, asks], [:withdrawn, asks]])
  _ = market.join(["A", "B"])
  expect told(edit market, [:withdrawn, asks]).is_empty()
  expect told(edit market, []).is_empty()
  _ = market.split([each("A", "B")])
  expect told(edit market, [asks, asks]) == ["A"]
}

test "a wait that a join ended goes on when the return is undone" {
  var market = market_after([[asks], []])
  expect told(edit market, [:withdrawn, asks]) == ["B"]
  expect told(edit market, [:withdrawn, :for_sale(450)]).is_empty()
  _ = market.join(["A", "B"])
  market.undo(3)
  if each(true, false) {
    expect told(edit market, [:withdrawn, asks]).is_empty()
  } else {
    market.undo(2)
    expect told(edit market, [asks]) == ["A"]
  }
}

test "a return is printed again for the part that came back, and no other" {
  var market = market_after([[asks, asks], [:withdrawn, asks]])
  expect told(edit market, [asks, asks]) == ["A"]
  _ = market.join(["A", "B"])
  _ = market.split(["A"])
  expect alerts(market, market.imports[2]) == ["A"]
}

// Says what a buyer is due and was told of each home, apart from those with these listings.
fn news_of_others(market: Market, ids: [Text]) -> List<Text> {
  buyer = market.buyers[0]
  var lines = List<Text>()
  for at, home in market.homes {
    if ids.any(id => home.has_listing(id)) { continue }
    told_on = buyer.arrivals.keys().filter(day => buyer.arrivals_on(day).has(at))
    lines.push("{home.all_origins()[0].id} {buyer.awaited.has(at)} {told_on}")
  }

  lines
}

test "a correction changes nothing that a buyer is due or was told of other homes" (seed: u64) {
  var market = Market()
  for at, export in drawn.dated_exports(seed, 20) {
    _ = market.add_export(export.day, export.rows(), export.is_vouched_for)
    if at % 4 == 0 {
      market.put_buyer("Kim", if at % 8 == 0 { 400 } else { 450 })
    }
  }

  ids = market.homes.flat_map(home => home.all_origins().map(origin => origin.id))
  for first in ids {
    for second in ids {
      var corrected = copy market
      if first == second {
        parts = corrected.split([first]) catch _ { continue }
        named = parts.map(home => home.all_origins()[0].id)
        expect news_of_others(corrected, named) == news_of_others(market, named)
      } else {
        _ = corrected.join([first, second]) catch _ { continue }
        expect news_of_others(corrected, [first]) == news_of_others(market, [first, second])
      }
    }
  }
}

test "each buyer hears once of a home that enters their budget" with scenarios {
  with_tool(() => {
    for buyer in ["'Kim Lee' 430,000", "Max 500000", "Pat 100000"] {
      _ = output_of("buyer set {buyer}")
    }

    import_until(8)
    (_, news) = output_of("import 2027-01-11 11.csv").cut_text("Newly within budget for ")
    expect news == "Kim Lee (430,000):\n  12 Oak Street, 62704  425,000  5 days  C7 (Cy)"
    expect not output_of("import 2027-01-12 11.csv").contains("budget")
  })
}

test "a buyer who was added while a home was withdrawn hears of its return" with scenarios {
  with_tool(() => {
    _ = news_on("01-04", ["D1,active,290000"])
    _ = news_on("02-04", ["D1,withdrawn,290000"])
    _ = output_of("buyer set Kim 310,000")
    expect news_on("02-08", ["D2,active,290000"]) == [
      "3 Elm Rd, 1 relisted 32 290,000 290,000 D2",
      "Newly within budget for Kim (310,000):",
      "3 Elm Rd, 1 290,000 32 days D2",
    ]
  })
}

test "buyers are added, changed and removed by name" with scenarios {
  with_tool(() => {
    import_until(4)
    expect output_of("buyer set kim 250000") == "kim  250,000"
    expect output_of("buyer homes Kim").starts_with("1 home on")
    _ = output_of("buyer set Kim 260000")
    expect output_of("buyer homes Kim").starts_with("2 homes on")
    expect run_command("buyer set Kim 0") == refusal("a budget is an amount, such as 450,000")
    expect output_of("buyer list") == "Kim  260,000"
    expect output_of("buyer remove KIM") == "There are no buyers."
    expect run_command("buyer remove Kim") == refusal("there's no buyer named Kim")
  })
}
