// What the program should print, worked out from the model. Columns are one space apart.
import time { Date }
import ./model { House, Town, Verdict }
import ./standing { Price, Standing }

// Returns the lines that aren't blank, with each run of spaces as one.
pub fn squeeze(printed: Str) -> List<Text> {
  printed.lines().filter(line => not line.is_blank()).map(line => line.words().list().join(" "))
}

pub fn daily(town: Town, verdict: Verdict, rows: Int, gap: Int) -> List<Text> {
  var lines: List<Text> = ["{date(town.today)}: {counting(rows, "listing")}"]
  if not verdict.is_complete {
    lines.push(
      "This export is suspiciously short, so nothing was withdrawn. "
        + "Open listings left out: {verdict.missing} of {verdict.expected}."
    )
    lines.push("If they're really gone, undo this import and repeat it with --complete.")
  }

  houses = longest_first(town, gap)
  changed = houses.filter(house => not changes(house, gap).is_empty())
  lines.push(
    if changed.is_empty() { "No changes." } else { "Address Change Days Asking At first Listings" }
  )
  for house in changed {
    news = changes(house, gap).join(", ")
    lines.push("{house.first_row.address.printed} {news} {figures(house, gap)} {listings(house)}")
  }

  for name, budget in town.budgets {
    entered = houses.filter(house => has_entered(house, budget, gap) or house.back_for.has(name))
    if not entered.is_empty() {
      lines.push("Newly within budget for {name} ({money(budget)}):")
    }

    for house in entered {
      prices = house.prices(gap)
      days = counting(house.days(gap), "day")
      lines.push(
        "{house.first_row.address.printed} {money(prices.last())} {days} {listings(house)}"
      )
    }
  }

  kept_apart = houses.filter(house => {
    house.calendar.size == 1
      and houses.count(other => other.first_row.address.place == house.first_row.address.place) > 1
  })

  if not kept_apart.is_empty() {
    lines.push("Kept apart from another home at the same address (other details, or no unit):")
  }

  lines + kept_apart.map(house => "{house.first_row.address.printed} {listings(house)}")
}

pub fn homes(town: Town, gap: Int, is_wanted: fn(Standing) -> Bool) -> List<Text> {
  houses = longest_first(town, gap).filter(house => is_wanted(house.board.standing))
  var lines: List<Text> = ["{counting(houses.size, "home")} on {date(town.today)}"]
  if not houses.is_empty() {
    lines.push("Address Status Since Days Asking At first Cuts Listings")
  }

  for house in houses {
    status = match house.board.standing {
      :for_sale(_) => "for sale"
      :under_contract => "under contract"
      :sold(_) => "sold"
      :withdrawn => "withdrawn"
    }

    began = date(house.since(gap, town.today))
    numbers = "{figures(house, gap)} {house.cuts(gap)}"
    lines.push("{house.first_row.address.printed} {status} {began} {numbers} {listings(house)}")
  }

  lines
}

// The home is for sale within the budget, and on its previous day for sale it wasn't.
fn has_entered(house: House, budget: Price, gap: Int) -> Bool {
  if house.board.standing is not :for_sale(_) { return false }
  match house.prices(gap).last_items(2) {
    [before, now] => now <= budget and budget < before
    [first] => first <= budget
    else => false
  }
}

// Compares today with the earlier days of the count.
fn changes(house: House, gap: Int) -> List<Text> {
  counted = house.counted(gap)
  earlier = counted[..counted.size - 1]
  match (earlier.last(), house.board.standing) {
    (none, :for_sale(_)) if house.calendar.size == 1 => ["new"]
    (none, :for_sale(_)) => ["listed again, with a new count"]
    (some(_), :for_sale(_)) => changes_for_sale(house, earlier, house.prices(gap))
    (some(before), now) if before == now => []
    (_, :under_contract) => ["under contract"]
    (_, :withdrawn) => ["withdrawn"]
    (some(:sold(_)), :sold(none)) => []
    (some(:sold(_)), :sold(price)) => ["sale price given as {money(price)}"]
    (_, :sold(none)) => ["sold"]
    (_, :sold(price)) => ["sold for {money(price)}"]
  }
}

fn changes_for_sale(house: House, earlier: [Standing], prices: [Price]) -> List<Text> {
  var found = List<Text>()
  listed = earlier.filter(standing => standing is not :withdrawn)
  if listed.last() is some(:under_contract | :sold(_)) { found.push("sale fell through") }

  before = Set.of(house.before.open_ids())
  now = Set.of(house.board.open_ids())
  if house.before.standing is :sold(_) {
    if now.any(id => house.before.said_by(id) is :withdrawn) { found.push("extra listing") }
  } else if not before.has_all(now) {
    found.push(
      if not before.is_empty() and now.has_all(before) { "extra listing" } else { "relisted" }
    )
  }

  if prices.last_items(2) is [from, to] {
    if to < from { found.push("cut by {money(from - to)}") }
    if to > from { found.push("raised by {money(to - from)}") }
  }

  found
}

fn longest_first(town: Town, gap: Int) -> List<House> {
  town.houses.values().sorted_by(house => -house.days(gap))
}

fn figures(house: House, gap: Int) -> Text {
  prices = house.prices(gap)
  "{house.days(gap)} {money(prices.last())} {money(prices.first())}"
}

fn listings(house: House) -> Text {
  names = house.board.open_ids().map(id => "{id} ({house.agents.get(id) else ""})")
  if names.is_empty() { "-" } else { names.join(", ") }
}

fn counting(number: Int, noun: Str) -> Text { number.with_noun(noun, "{noun}s") }

fn date(day: Int) -> Text { "{Date.from_day_number(day)}" }

// The drawn prices are whole, and under a thousand.
fn money(price: Price?) -> Text { price.map(known => "{known.units / 100}") else "-" }
