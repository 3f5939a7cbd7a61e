// A slow, plain version of the rules in README.md and NOTES.md, for the tests to compare the
// program with. It shares only types with the program, so that one slip can't change both.
import ./drawn { Export }
import ./export { Row }
import ./standing { Price, Standing }

// What's known of one home's listings, by their ids.
pub data Board {
  says: Map<Text, Standing> = Map(),
  news_days: Map<Text, Int> = Map(),
  price_change_days: Map<Text, Int> = Map(),
  ignored: Set<Text> = Set(),
  // For those that are ignored because of a sale, the listing that sold the home.
  sellers: Map<Text, Text> = Map(),
  standing: Standing = :withdrawn,
}

// Returns the ids of the listings that aren't ignored, and that say something that's wanted.
fn Board.ids(self, is_wanted: fn(Standing) -> Bool) -> List<Text> {
  @says.keys().filter(id => not @ignored.has(id) and is_wanted(@said_by(id)))
}

pub fn Board.open_ids(self) -> List<Text> { @ids(says => says is :for_sale(_) | :under_contract) }

pub fn Board.said_by(self, id: Str) -> Standing { @says.get(id) else :withdrawn }

fn Board.latest_news(self, ids: [Text]) -> Int {
  ids.filter_map(id => @news_days.get(id)).max() else -1
}

pub fn Board.read(edit self, day: Int, rows: [Row], is_complete: Bool) {
  known = @says.keys()
  open = @open_ids()
  listed = rows.filter(row => row.standing is not :withdrawn)
  for id in known {
    is_gone = is_complete and not listed.any(row => row.id == id)
    if is_gone and @said_by(id) is not :sold(_) { @says[id] = :withdrawn }
  }

  for row in listed {
    if (@said_by(row.id), row.standing) is (:for_sale(before), :for_sale(after))
        and before != after {
      @ignored.extend(@ids(says => says is :sold(_)))
      @price_change_days[row.id] = day
    }
  }

  reopened = listed.filter(row => @said_by(row.id) is :sold(_) and row.standing is not :sold(_))
  for row in listed { @hear(day, row.id, row.standing) }
  for id in known {
    is_sale_off = reopened.any(row => @sellers.get(id) == row.id)
    if is_sale_off and @said_by(id) is :for_sale(_) | :under_contract { @ignored.swap_remove(id) }
    if not @ignored.has(id) { _ = @sellers.swap_remove(id) }
  }

  if listed.first_where(row => open.has(row.id) and row.standing is :sold(_)) is some(sale) {
    @ignored = Set.of(known.filter(id => id != sale.id))
    @sellers.retain((_, seller) => @says.get(seller) is some(:sold(_)))
    for id in @ignored { _ = @sellers.get_or_insert(id, sale.id) }
    @standing = sale.standing
  } else {
    @standing = @add_up()
  }

  if @standing is :for_sale(_) and listed.any(row => row.standing is :for_sale(_)) {
    @ignored.extend(@ids(says => says is :sold(_)).filter(id => not known.has(id)))
  }
}

fn Board.hear(edit self, day: Int, id: Str, now: Standing) {
  (is_news, ends_ignoring) = match (@said_by(id), now) {
    (:for_sale(before), :for_sale(after)) => (false, before != after)
    (_, :for_sale(_)) | (:sold(_), :under_contract) => (true, true)
    (:under_contract, :under_contract) | (:sold(_), :sold(_)) => (false, false)
    else => (true, false)
  }

  is_heeded_again = ends_ignoring and @ignored.swap_remove(id)
  if is_news or is_heeded_again { @news_days[id] = day }
  @says[id] = now
}

fn Board.add_up(self) -> Standing {
  active = @ids(says => says is :for_sale(_))
  pending = @ids(says => says is :under_contract)
  is_overruled = active.any(id => (@price_change_days.get(id) else -1) > @latest_news(pending))
  if not pending.is_empty() and @latest_news(pending) >= @latest_news(active) and not is_overruled {
    return :under_contract
  }

  prices = active.filter_map(id => if @said_by(id) is :for_sale(price) { price } else { none })
  if prices.min() is some(lowest) { return :for_sale(lowest) }

  sold = @ids(says => says is :sold(_))
  if @latest_news(sold) > @latest_news(@ids(says => says is :withdrawn)) {
    return @said_by(sold.filter(id => @news_days.get(id) == @latest_news(sold))[0])
  }

  if @standing is :sold(_) { @standing } else { :withdrawn }
}

pub data House {
  first_row: Row,
  board: Board = Board {},
  // The home's standing on every day since it was first listed.
  calendar: List<Standing> = [],
  // The positions in the calendar of the days on which a new id appeared.
  debuts: Set<Int> = Set(),
  // Those on which a listing went from sold to active or pending.
  reopenings: Set<Int> = Set(),
  // The positions of the days that list dates add, by the position of the export that brought them.
  backdated: Map<Int, Set<Int>> = Map(),
  // Those of each listing that the latest export first had, if it found the home sold.
  held_over: Map<Text, List<Int>> = Map(),
  // What was known before the latest export.
  before: Board = Board {},
  agents: Map<Text, Text> = Map(),
  // The buyers who are to hear of it when they can next buy it, and those who can as of today.
  awaited_by: Set<Text> = Set(),
  back_for: Set<Text> = Set(),
}

// Returns the days of the current count.
pub fn House.counted(self, gap: Int) -> [Standing] {
  var start = 0, days_away = 0, days_sold = 0
  for at, standing in @calendar {
    if standing is :withdrawn {
      days_away += 1
      continue
    }

    has_fallen_through = days_sold <= gap and @reopenings.has(at)
    is_after_sale = days_sold > 0 and standing is not :sold(_) and not has_fallen_through
    is_closing = standing is :sold(_) and not @debuts.has(at)
    if (days_away > gap and not is_closing) or is_after_sale { start = at }
    days_away = 0
    days_sold = if standing is :sold(_) { days_sold + 1 } else { 0 }
  }

  @calendar[start..]
}

// Returns the positions of the current count's days for sale. Those before the calendar are
// below 0.
fn House.marked_days(self, gap: Int) -> List<Int> {
  start = @calendar.size - @counted(gap).size
  var marked = Set<Int>()
  for at in start..@calendar.size {
    if @calendar[at] is :for_sale(_) { marked.add(at) }
    if @backdated.get(at) is some(days) { marked.add_all(days) }
  }

  marked.keys()
}

pub fn House.days(self, gap: Int) -> Int { @marked_days(gap).size }

pub fn House.since(self, gap: Int, today: Int) -> Int {
  var earliest = @calendar.size - @counted(gap).size
  for at in @marked_days(gap) { earliest = min(earliest, at) }
  today - (@calendar.size - 1 - earliest)
}

// Whether the home became sold, under contract or withdrawn on that day, or was first seen so.
fn House.has_stopped_on(self, at: Int) -> Bool {
  match (@calendar.get(at - 1), @calendar.get(at)) {
    (_, some(:for_sale(_))) | (some(:sold(_)), some(:sold(_))) => false
    (before, now) => before != now
  }
}

// Notes the list dates of the export that has just been read.
fn House.backdate(edit self, day: Int, rows: [Row]) {
  now = @calendar.size - 1
  var days = Set<Int>()
  for id in @board.open_ids() { days.extend(@held_over.get(id) else []) }
  @held_over = Map()
  for row in rows {
    if @before.says.has(row.id) or row.standing is not :for_sale(_) { continue }
    earlier = List.filled_by(day - (row.list_date else day), back => now - 1 - back)
    if earlier.any(at => at + 1 < now and @has_stopped_on(at + 1)) { continue }
    days.extend(earlier)
    if @board.standing is :sold(_) { @held_over[row.id] = earlier }
  }

  @backdated[now] = days
}

// Returns the asking price on each day that the exports had it for sale in the current count.
pub fn House.prices(self, gap: Int) -> List<Price> {
  @counted(gap).filter_map(standing => if standing is :for_sale(price) { price } else { none })
}

pub fn House.cuts(self, gap: Int) -> Int {
  prices = @prices(gap)
  var cuts = 0
  for at, price in prices {
    if at > 0 and price < prices[at - 1] { cuts += 1 }
  }

  cuts
}

// The model is told which property each row is about, where the program has to work that out.
pub data Town {
  houses: Map<Int, House> = Map(),
  today: Int = 0,
  // While exports are short, how many listings were open before they began to be.
  open_before_doubt: Int? = none,
  budgets: Map<Text, Price> = Map(),
}

pub fn Town.set_budget(edit self, name: Str, budget: Price) {
  is_more = if @budgets.get(name) is some(before) { budget > before } else { true }
  @budgets[name] = budget
  for _, edit house in @houses {
    if is_more and house.board.standing is not :for_sale(_) { house.awaited_by.add(name) }
  }
}

pub data Verdict { expected: Int, missing: Int, is_complete: Bool }

pub fn Town.read(edit self, export: Export) -> Verdict {
  verdict = @judge(export)
  @record(export, verdict.is_complete)
  @open_before_doubt = if verdict.is_complete {
    none
  } else {
    @open_before_doubt else verdict.expected
  }

  verdict
}

// Reads an export that has already been judged.
pub fn Town.record(edit self, export: Export, is_complete: Bool) {
  for property, rows in export.homes {
    first_row = rows.first_where(row => row.standing is not :withdrawn) else continue
    _ = @houses.get_or_insert(property, House { first_row })
  }

  for property, edit house in @houses {
    if not house.calendar.is_empty() {
      house.calendar.grow_by(export.day - @today - 1, house.board.standing)
    }

    rows = export.homes.get(property) else []
    for row in rows {
      if row.standing is not :withdrawn { house.agents[row.id] = row.agent }
    }

    if rows.any(row => row.standing is not :withdrawn and not house.board.says.has(row.id)) {
      house.debuts.add(house.calendar.size)
    }

    for row in rows {
      if (house.board.said_by(row.id), row.standing) is (:sold(_), :for_sale(_) | :under_contract) {
        house.reopenings.add(house.calendar.size)
      }
    }

    house.before = house.board
    house.board.read(export.day, rows, is_complete)
    house.calendar.push(house.board.standing)
    house.backdate(export.day, rows)

    house.back_for = Set()
    for name, budget in @budgets {
      is_within = house.board.standing is :for_sale(price) and price <= budget
      if is_within and house.awaited_by.swap_remove(name) { house.back_for.add(name) }
    }
  }

  @today = export.day
}

// Goes through the open listings, and lets each new listing stand in for one of its own home's.
fn Town.judge(self, export: Export) -> Verdict {
  var expected = 0, missing = 0
  for property, house in @houses {
    rows = export.homes.get(property) else []
    var spare =
      rows.filter(row => row.standing is not :withdrawn and not house.board.says.has(row.id))
    for id in house.board.open_ids() {
      expected += 1
      if not rows.any(row => row.id == id) and spare.pop() is none { missing += 1 }
    }
  }

  is_short = if export.rows().is_empty() {
    expected > 0
  } else {
    missing > 1 and missing * 5 > min(expected, @open_before_doubt else expected)
  }

  Verdict { expected, missing, is_complete: export.is_vouched_for or not is_short }
}
