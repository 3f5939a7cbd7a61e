// A slow, plain version of the rules in NOTES.md, for the tests to compare the program with. It
// shares only types with the program, so that one slip can't change both.
import ./export { Row }
import ./standing { Standing }

// What's known of one home's listings, by their ids.
pub data Board {
  says: Map<Text, Standing> = Map(),
  news_days: Map<Text, Int> = Map(),
  ignored: Set<Text> = Set(),
  standing: Standing = :withdrawn,
}

// Returns the ids of the listings that aren't ignored, and that say something that's wanted.
fn Board.ids(self, is_wanted: fn(Standing) -> Bool) -> List<Text> {
  @says.keys().filter(id => not @ignored.has(id) and is_wanted(@said_by(id)))
}

pub fn Board.open_ids(self) -> List<Text> { @ids(says => says is :for_sale(_) | :under_contract) }

fn Board.said_by(self, id: Str) -> Standing { @says.get(id) else :withdrawn }

fn Board.latest_news(self, ids: [Text]) -> Int {
  ids.filter_map(id => @news_days.get(id)).max() else -1
}

pub fn Board.read(edit self, day: Int, rows: [Row], is_complete: Bool) {
  known = @says.keys()
  open = @open_ids()
  listed = rows.filter(row => row.standing is not :withdrawn)
  for id in known {
    is_gone = is_complete and not listed.any(row => row.id == id)
    if is_gone and @said_by(id) is not :sold(_) { @says[id] = :withdrawn }
  }

  for row in listed { @hear(day, row.id, row.standing) }

  if listed.first_where(row => open.has(row.id) and row.standing is :sold(_)) is some(sale) {
    @ignored = Set.of(known.filter(id => id != sale.id))
    @standing = sale.standing
  } else {
    @standing = @add_up()
  }
}

fn Board.hear(edit self, day: Int, id: Str, now: Standing) {
  (is_news, ends_ignoring) = match (@said_by(id), now) {
    (:for_sale(before), :for_sale(after)) => (false, before != after)
    (_, :for_sale(_)) | (:sold(_), :under_contract) => (true, true)
    (:under_contract, :under_contract) | (:sold(_), :sold(_)) => (false, false)
    else => (true, false)
  }

  is_heeded_again = ends_ignoring and @ignored.swap_remove(id)
  if is_news or is_heeded_again { @news_days[id] = day }
  @says[id] = now
}

fn Board.add_up(self) -> Standing {
  active = @ids(says => says is :for_sale(_))
  pending = @ids(says => says is :under_contract)
  if not pending.is_empty() and @latest_news(pending) >= @latest_news(active) {
    return :under_contract
  }

  prices = active.filter_map(id => if @said_by(id) is :for_sale(price) { price } else { none })
  if prices.min() is some(lowest) { return :for_sale(lowest) }

  sold = @ids(says => says is :sold(_))
  if @latest_news(sold) > @latest_news(@ids(says => says is :withdrawn)) {
    return @said_by(sold.filter(id => @news_days.get(id) == @latest_news(sold))[0])
  }

  if @standing is :sold(_) { @standing } else { :withdrawn }
}
