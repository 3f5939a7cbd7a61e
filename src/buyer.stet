// Buyers, and the homes that they should hear about.
import bitset { BitSet }
import unicode
import ./changes
import ./count { Gap, is_fresh_start, is_in_order }
import ./day { Day }
import ./history { was_away_on, was_for_sale_on }
import ./home { Home }
import ./reshuffle { Placed, Reshuffle }
import ./snapshot { Snapshot }
import ./standing { Price, Standing }

pub type Name = Text where not it.is_blank(), "can't be blank"

// A home is given by its position in the market, as it is in the `standings` below.
pub data Buyer {
  name: Name,
  budget: Price,
  // The homes that weren't for sale when the buyer was added or the budget raised, and that no
  // import has since had for sale within it. That takes in every home that ever sold, so it's bits.
  // A home that a correction has brought into the budget is awaited too.
  awaited: BitSet = BitSet(),
  // The awaited homes that each day's import brought, for its report and its undo.
  arrivals: Map<Day, List<Size>> = Map(),
  // The latest import's day, each time that the buyer was added or the budget raised.
  raised_on: List<Day> = [],
  // The homes whose wait a join ended, since it had them for sale as of the given day. If a split
  // or an undo shows that one wasn't back after all, it's awaited again.
  settled: Map<Size, Day> = Map(),
}

pub fn Buyer.is_named(self, name: Str) -> Bool { unicode.name_key(@name) == unicode.name_key(name) }

pub fn Buyer.can_buy(self, standing: Standing) -> Bool {
  standing is :for_sale(price) and price <= @budget
}

pub fn Buyer.await_unavailable(edit self, standings: [Standing], today: Day?) {
  claim @name == old @name and @budget == old @budget
  claim every home, standing in standings {
    @awaited.has(home) == ((old @awaited).has(home) or standing is not :for_sale(_))
  }

  if today is some(day) { _ = @raised_on.push_unique(day) }
  for home, standing in standings {
    if standing is not :for_sale(_) { @awaited.add(home) }
  }
}

pub fn Buyer.arrivals_on(self, day: Day) -> [Size] { @arrivals.get(day) else [] }

pub fn Buyer.record(edit self, day: Day, standings: [Standing]) {
  claim @name == old @name and @budget == old @budget

  // An awaited home arrives as soon as it's for sale within the budget, and can't arrive again.
  claim every home, standing in standings {
    is_due = (old @awaited).has(home) and standing is :for_sale(price) and price <= @budget
    @awaited.has(home) == ((old @awaited).has(home) and not is_due)
      and @arrivals_on(day).has(home) == (is_due or (old self).arrivals_on(day).has(home))
  }

  for home in @awaited.list() {
    if not @can_buy(standings[home]) { continue }
    @awaited.remove(home)
    @arrivals.get_or_insert(day, []).push(home)
  }
}

// Takes back the import of `day`, which leaves the market with these `homes`.
pub fn Buyer.forget(edit self, day: Day, homes: [Home]) {
  claim @name == old @name and @budget == old @budget

  awaited = @awaited.list() + (@arrivals.swap_remove(day) else [])
  @awaited = BitSet.of(awaited.filter(home => home < homes.size))
  for home, since in replace(edit @settled, Map()) {
    history = homes.get(home)?.history else continue
    if since == day and @may_await(history) {
      @awaited.add(home)
    } else {
      @settled[home] = min(since, history[history.size - 1].day)
    }
  }
}

// Hands on what the buyer was due, or was told, of a correction's sources to the homes it made.
pub fn Buyer.follow(edit self, reshuffle: Reshuffle) {
  claim @name == old @name and @budget == old @budget

  // A home that's newly within the budget is owed, and so is one that's away if a source was.
  spec was_affordable =
    reshuffle.sources.any(source => (old self).can_buy(source.latest().standing))
  spec was_awaited = reshuffle.sources.any(source => (old @awaited).has(source.position))
  claim every part in reshuffle.parts {
    standing = part.latest().standing
    if (@can_buy(standing) and not was_affordable)
        or (standing is not :for_sale(_) and was_awaited) {
      @awaited.has(part.position)
    }
  }

  inherited = @inherited_from(reshuffle.sources)
  @renumber(reshuffle)
  for part in reshuffle.parts {
    match @wait_for(part, inherited) {
      :awaited => @awaited.add(part.position)
      :settled(day) => @settled[part.position] = day
      :nothing => {}
    }
  }
}

// How a buyer stood with a correction's sources.
data Inherited {
  was_awaited: Bool,
  // The latest day as of which an earlier join ended the wait for one.
  settled_on: Day?,
  // Whether one was within the budget, and the buyer wasn't still to be told of any that was.
  is_old_news: Bool,
}

fn Buyer.inherited_from(self, sources: [Placed]) -> Inherited {
  awaited = sources.filter(source => @awaited.has(source.position))
  Inherited {
    was_awaited: not awaited.is_empty(),
    settled_on: sources.filter_map(source => @settled.get(source.position)).max(),
    is_old_news: sources.any(source => @can_buy(source.latest().standing))
      and not awaited.any(source => @can_buy(source.latest().standing)),
  }
}

// Gives the other homes their new positions. The sources are dropped, but the parts take over their
// past arrivals, so that those days' reports can be printed again.
fn Buyer.renumber(edit self, reshuffle: Reshuffle) {
  @awaited = BitSet.of(reshuffle.renumber(@awaited.list()))
  @settled = Map.of_pairs(@settled.filter_map((home, day) => (try reshuffle.moved(home), day)))
  for day, edit homes in @arrivals {
    had_source = reshuffle.sources.any(source => homes.has(source.position))
    homes = reshuffle.renumber(homes)
    if had_source { homes.append(reshuffle.heirs_of_arrival(day)) }
  }
}

type Wait = awaited | settled(Day) | nothing

// Decides whether the buyer waits for a home that a correction made.
fn Buyer.wait_for(self, part: Placed, inherited: Inherited) -> Wait {
  // A correction prints no alerts, so the next import has to tell of what it brought into budget.
  if @can_buy(part.latest().standing) and not inherited.is_old_news { return :awaited }

  // A join may have ended the wait because another home was for sale, while this one was away.
  was_settled_wrongly = inherited.settled_on is some(day) and was_away_on(part.history, day)
  if inherited.was_awaited or was_settled_wrongly {
    return if @may_await(part.history) { :awaited } else { :settled(part.latest().day) }
  }

  // This part was for sale then, but a later split or undo may yet show that some of it wasn't.
  if inherited.settled_on is some(day) and was_for_sale_on(part.history, day) {
    return :settled(day)
  }

  :nothing
}

// Whether a wait can go on for a corrected home: it's away, or it's come back but is too dear. A
// build from before `raised_on` didn't save when its buyers came, so they may have missed any home.
fn Buyer.may_await(self, history: [Snapshot]) -> Bool {
  :for_sale(price) = history[history.size - 1].standing else return true
  price > @budget and (@raised_on.is_empty() or @raised_on.any(day => was_away_on(history, day)))
}

// Before its last snapshot, the home was last for sale within the budget, and in the same count.
spec fn was_within(history: [Snapshot], budget: Price, gap: Int) -> Bool {
  earlier = history[..max(history.size - 1, 0)]
  asked = earlier.find_last_where(each => each.standing is :for_sale(_)) else return false
  history[asked].standing is :for_sale(price)
    and price <= budget
    and every at in asked + 1..history.size { not is_fresh_start(history, at, gap) }
}

// Whether the history's last snapshot brought the home into the budget. A relisting of a home that
// the buyer could already afford doesn't, and is only news if it's among their arrivals.
pub fn Buyer.should_hear_of(self, history: [Snapshot], gap: Gap) -> Bool {
  require not history.is_empty()
  spec last = history.size - 1
  spec is_affordable = history[last].standing is :for_sale(price) and price <= @budget
  spec last_asked = history[..last].last_where(each => each.standing is :for_sale(_))
  claim if result { is_affordable }

  // No home that's new, or was too dear when it was last for sale, is missed.
  claim if is_affordable and not result {
    last_asked is some(then) and then.standing is :for_sale(asked) and asked <= @budget
  }

  // Old news isn't repeated until the count restarts, and nothing else is held back.
  claim if is_in_order(history) {
    result == (is_affordable and not was_within(history, @budget, gap))
  }

  was_affordable = changes.previous_price(history, gap) is some(previous) and previous <= @budget
  @can_buy(history[history.size - 1].standing) and not was_affordable
}
