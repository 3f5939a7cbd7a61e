// Everything that's remembered, and the ways in which it may change.
import bytes { Bytes }
import ./buyer { Buyer, Name }
import ./correction { Refusal, is_one_apartment }
import ./count { Gap }
import ./coverage { Coverage, linking_hides_nothing, live_listings, surely_left_out }
import ./day { Day }
import ./export { Row }
import ./home { Home, follows_from, is_without_day }
import ./imported { Import }
import ./linking
import ./reshuffle { Reshuffle, is_ascending }
import ./standing { Price, Standing }
import ./trust { is_suspicious }
import ./wording { date }

pub type Market {
  pub gap: Gap = 90,
  // In the order in which they were first seen, so an import or its undo only changes the end.
  // Buyers know them by position.
  pub readonly homes: List<Home> = [],
  pub readonly imports: List<Import> = [],
  pub readonly buyers: List<Buyer> = [],
  // Whether the homes' places are still those of version 1 of the address rules.
  has_v1_places: Bool = true,
}

pub Market is Bytes {
  is_saved = true
  has_v1_places as "has_older_places"
}

pub data OutOfOrder { latest: Day }

pub OutOfOrder is Shown {
  fn text(self) -> Text {
    "{date(@latest)} is already imported, so give a later date or undo it"
  }
}

pub data NotLatest { latest: Day? }

pub NotLatest is Shown {
  fn text(self) -> Text {
    day = @latest else return "there's no import to undo"
    "only the latest import can be undone, which is {date(day)}"
  }
}

pub data UnknownBuyer { name: Text }

pub UnknownBuyer is Shown {
  fn text(self) -> Text { "there's no buyer named {@name}" }
}

pub fn Market.new() -> Market { Market { has_v1_places: false } }

// Brings a market that has just been read up to date.
pub fn Market.retidy(edit self) {
  if not @has_v1_places { return }
  for edit home in @homes { home.retidy() }
  @has_v1_places = false
}

spec fn keeps_budgets(before: [Buyer], after: [Buyer]) -> Bool {
  after.size == before.size and every at, buyer in before {
    after[at].name == buyer.name and after[at].budget == buyer.budget
  }
}

fn Market.standings(self) -> List<Standing> {
  @homes.map(home => home.history[home.history.size - 1].standing)
}

// `is_vouched_for` is the user's word that the export is complete, however short it looks.
pub fn Market.add_export(
  edit self,
  day: Day,
  rows: [Row],
  is_vouched_for: Bool = false,
  is_ended: Bool = false,
) -> Import {
  claim fails == ((old @imports).last() is some(latest) and day <= latest.day)
  claim if fails { identical(self, old self) }
  claim @gap == old @gap and keeps_budgets(old @buyers, @buyers)
  claim if succeeds { result.day == day and @imports == old @imports + [result] }
  claim if succeeds {
    result.is_complete == (is_vouched_for or not is_suspicious(result.coverage, old @imports))
  }

  claim if succeeds {
    @homes.size >= (old @homes).size
      and every at, home in old @homes { follows_from(home, @homes[at], result.is_complete) }
  }

  // An export that's empty, or lacks over a fifth of the open listings, is never trusted unasked.
  spec open = (old @homes).sum(home => live_listings(home))
  spec lost = (old @homes).sum(home => surely_left_out(home, rows))
  claim if succeeds {
    result.coverage.expected == open and result.coverage.missing >= lost
  }

  claim if succeeds and result.is_complete and not is_vouched_for {
    (lost <= 1 or lost * 5 <= open) and (open == 0 or not rows.is_empty())
  }

  if @imports.last() is some(latest) and day <= latest.day {
    fail OutOfOrder { latest: latest.day }
  }

  links = linking.link(replace(edit @homes, []), rows)
  proof linking_hides_nothing(old @homes, rows, links)
  coverage = Coverage(links, rows.size)
  is_complete = trust.is_complete(coverage, @imports, is_vouched_for)
  for link in take links { @homes.push(link.record(day, is_complete)) }

  standings = @standings()
  for edit buyer in @buyers { buyer.record(day, standings) }

  imported = Import { day, coverage, is_complete, is_ended, is_logged: true }
  @imports.push(imported)
  imported
}

// Naming the day keeps a repeated command from taking back a second import.
pub fn Market.undo(edit self, day: Day) {
  claim fails == ((old @imports).last()?.day != day)
  claim if fails { identical(self, old self) }
  claim @gap == old @gap and keeps_budgets(old @buyers, @buyers)

  // A home that was known before that day keeps all of its earlier history.
  claim if succeeds {
    every before in old @homes {
      if before.history.any(snapshot => snapshot.day != day) {
        @homes.any(after => is_without_day(before, after, day))
      }
    }
  }

  latest = @imports.last()?.day
  if latest != day { fail NotLatest { latest } }
  _ = @imports.pop()
  for edit home in @homes { home.forget(day) }
  @homes.retain(home => not home.history.is_empty())
  for edit buyer in @buyers { buyer.forget(day, @homes) }
}

// A correction takes out the homes at these positions and adds its parts. It changes no other home.
spec fn is_correction(before: Market, after: Market, gone: [Size], parts: [Home]) -> Bool {
  after.gap == before.gap
    and after.imports == before.imports
    and keeps_budgets(before.buyers, after.buyers)
    and after.homes.size == before.homes.size - gone.size + parts.size
    and (every part in parts { after.homes.has(part) })
    and every at, home in before.homes { gone.has(at) or after.homes.has(home) }
}

// Makes one home of the two that the names find, and returns it.
pub fn Market.join(edit self, names: [Text]) -> Home {
  claim if fails { identical(self, old self) }
  claim if succeeds { is_one_apartment(result.origins) }
  claim if succeeds {
    pair = correction.find_pair(old @homes, names)
    is_correction(old self, self, [pair.0, pair.1], [result])
  }

  (first, second) = correction.find_pair(@homes, names)
  home = correction.joined(@homes[first], @homes[second], @imports)
    else fail Refusal("different apartments can't be joined", @homes, [first, second])
  @replace_homes([first, second], [home])
  home
}

// Moves the named listings into a home of their own. Returns the home that's left, and then theirs.
pub fn Market.split(edit self, names: [Text]) -> List<Home> {
  claim if fails { identical(self, old self) }
  claim if succeeds {
    is_correction(old self, self, [correction.find_listings(old @homes, names).0], result)
  }

  (owner, moving) = correction.find_listings(@homes, names)
  (left, moved) = correction.parted(@homes[owner], moving, @imports)
  @replace_homes([owner], [left, moved])
  [left, moved]
}

fn Market.replace_homes(edit self, gone: [Size], parts: [Home]) {
  proved require is_ascending(gone, @homes.size)
  claim is_correction(old self, self, gone, parts)

  size = @homes.size
  sources = reshuffle.take_out(edit @homes, gone)
  shuffled = Reshuffle(sources, reshuffle.put_in(edit @homes, parts), size)
  for edit buyer in @buyers { buyer.follow(shuffled) }
}

// Adds a buyer, or changes the one with that name.
pub fn Market.put_buyer(edit self, name: Name, budget: Price) {
  standings = @standings()
  today = @imports.last()?.day
  if edit @buyers.first_where(each => each.is_named(name)) is some(known) {
    if budget > known.budget { known.await_unavailable(standings, today) }
    known.name = name
    known.budget = budget
  } else {
    var buyer = Buyer { name, budget }
    buyer.await_unavailable(standings, today)
    @buyers.push(buyer)
  }
}

pub fn Market.buyer(self, name: Str) -> Buyer {
  @buyers.first_where(each => each.is_named(name)) else fail UnknownBuyer { name }
}

pub fn Market.remove_buyer(edit self, name: Str) {
  leaving = @buyer(name)
  @buyers.retain(each => each != leaving)
}
