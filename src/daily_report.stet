// What agents read after each export.
import bitset { BitSet }
import printf
import unicode
import ./address/address { Place }
import ./buyer { Buyer }
import ./changes
import ./day { Day }
import ./home { Home }
import ./imported { Import }
import ./market { Market }
import ./snapshot { Snapshot }
import ./summary { Summary }
import ./wording { date, money, money_or_dash }

// A home that there's news of, with its history up to that day.
type Update { position: Size, address: Str, history: [Snapshot], summary: Summary }

fn Update.new(market: Market, position: Size, day: Day) -> Update {
  home = market.homes[position]
  history = home.history_until(day)
  summary = Summary(history, market.gap, day)
  Update { position, address: home.printed_address, history, summary }
}

pub fn render(market: Market, imported: Import) -> Text {
  updates = updates_on(market, imported.day)
  heading(imported)
    + change_table(market, updates)
    + budget_news(market, updates, imported.day)
    + unlinked_homes(market, updates, imported.day)
}

// Puts the homes that have been for sale the longest first.
fn updates_on(market: Market, day: Day) -> List<Update> {
  var updates = List<Update>()
  for position, home in market.homes {
    if home.history_until(day).last()?.day == day { updates.push(Update(market, position, day)) }
  }

  updates.sort_by_int(update => -update.summary.days)
  updates
}

fn Update.listings(self) -> Text { wording.live_listings(@history[@history.size - 1]) }

fn heading(imported: Import) -> Text {
  coverage = imported.coverage
  var text = "{date(imported.day)}: {coverage.rows.with_noun("listing", "listings")}\n"
  if not imported.is_complete {
    text += "This export is suspiciously short, so nothing was withdrawn. "
    text += "Open listings left out: {coverage.missing} of {coverage.expected}.\n"
    text += "If they're really gone, undo this import and repeat it with --complete.\n"
  }

  text
}

fn change_table(market: Market, updates: [Update]) -> Text {
  var lines: List<List<Text>> = [["Address", "Change", "Days", "Asking", "At first", "Listings"]]
  for update in updates {
    found = changes.latest(update.history, market.gap)
    if found.is_empty() { continue }
    lines.push([
      update.address,
      found.map(change => change.describe()).join(", "),
      "{update.summary.days}",
      money_or_dash(update.summary.last_price),
      money_or_dash(update.summary.first_price),
      update.listings(),
    ])
  }

  if lines.size == 1 { return "\nNo changes.\n" }
  "\n" + unicode.format_table(lines, [:left, :left, :right, :right, :right])
}

// An awaited home may arrive with no change of its own, if the budget has risen to its price.
fn news_for(buyer: Buyer, market: Market, updates: [Update], day: Day) -> List<Update> {
  claim every update in result {
    update.history.last()?.standing is some(:for_sale(price)) and price <= buyer.budget
  }

  var homes = BitSet.of(buyer.arrivals_on(day))
  for update in updates {
    if buyer.should_hear_of(update.history, market.gap) { homes.add(update.position) }
  }

  // When a report is printed again, the budget may have been lowered since.
  var entered = homes.list().map(position => Update(market, position, day))
  entered.retain(update => buyer.can_buy(update.history[update.history.size - 1].standing))
  entered.sort_by_int(update => -update.summary.days)
  entered
}

fn budget_news(market: Market, updates: [Update], day: Day) -> Text {
  var text = ""
  for buyer in market.buyers {
    entered = news_for(buyer, market, updates, day)
    if entered.is_empty() { continue }
    name = printf.replace_control_chars(buyer.name)
    text += "\nNewly within budget for {name} ({money(buyer.budget)}):\n"
    lines: List<List<Text>> = entered.map(update => [
      "  {update.address}",
      money_or_dash(update.summary.last_price),
      wording.days(update.summary.days),
      update.listings(),
    ])
    text += unicode.format_table(lines, [:left, :right, :right])
  }

  text
}

// Linking errs toward keeping homes apart, so a person is shown where it did.
fn unlinked_homes(market: Market, updates: [Update], day: Day) -> Text {
  var homes_at = Map<Place, Int>()
  for home in market.homes {
    for place in home.places_on(day) { homes_at.increment(place) }
  }

  doubtful = updates.filter(update => {
    update.history.size == 1
      and market.homes[update.position].places_on(day).any(place => homes_at.get(place) != 1)
  })

  if doubtful.is_empty() { return "" }
  "\nKept apart from another home at the same address (other details, or no unit):\n"
    + unicode.format_table(doubtful.map(update => ["  {update.address}", update.listings()]), [])
}
