// What really happened to a home, whatever its listings make it look like.
import ./count { Gap }
import ./snapshot { Snapshot }
import ./standing { Price }
import ./wording { money }

pub type Change =
  | new
  | new_count  // A remembered home is listed after a real sale, or later than the gap.
  | relisted
  | also_listed
  | cut(from: Price, to: Price)
  | raised(from: Price, to: Price)
  | under_contract
  | fell_through
  | sold(Price?)
  | sale_price(Price)
  | withdrawn

pub fn Change.describe(self) -> Text {
  match self {
    :new => "new"
    :new_count => "listed again, with a new count"
    :relisted => "relisted"
    :also_listed => "extra listing"
    :cut(from, to) => "cut by {money(from - to)}"
    :raised(from, to) => "raised by {money(to - from)}"
    :under_contract => "under contract"
    :fell_through => "sale fell through"
    :sold(some(price)) => "sold for {money(price)}"
    :sold(none) => "sold"
    :sale_price(price) => "sale price given as {money(price)}"
    :withdrawn => "withdrawn"
  }
}

// Returns the changes that the history's last snapshot brought.
pub fn latest(history: [Snapshot], gap: Gap) -> List<Change> {
  now = history.last() else return []
  earlier = earlier_in_count(history, gap)
  before = earlier.last()?.standing
  match now.standing {
    :for_sale(_) if earlier.is_empty() => if history.size == 1 { [:new] } else { [:new_count] }
    :for_sale(price) =>
      listing_changes(earlier, now) + price_change(previous_price(history, gap), price)
    _ if before == now.standing => []
    :under_contract => [:under_contract]
    :sold(price) if before is some(:sold(_)) => if price is some(paid) {
      [:sale_price(paid)]
    } else {
      []
    }
    :sold(price) => [:sold(price)]
    :withdrawn => [:withdrawn]
  }
}

// Returns the asking price from before the last snapshot, if the current count had one.
pub fn previous_price(history: [Snapshot], gap: Gap) -> Price? {
  asked = try earlier_in_count(history, gap).last_where(each => each.standing is :for_sale(_))
  asked.standing.asking_price()
}

fn earlier_in_count(history: [Snapshot], gap: Gap) -> [Snapshot] {
  require not history.is_empty()

  history[count.start(history, gap)..history.size - 1]
}

// Says how a home that's for sale now came to be so.
fn listing_changes(earlier: [Snapshot], now: Snapshot) -> List<Change> {
  before = earlier[earlier.size - 1]
  if before.standing is :sold(_) {
    // A listing that had sold, or was ignored after the sale, was there all along.
    kept = before.listings.filter(listing => listing.standing is not :withdrawn)
    has_extra = now.listings.any(each => each.is_live() and not kept.any(was => was.id == each.id))
    return if has_extra { [:fell_through, :also_listed] } else { [:fell_through] }
  }

  var changes = List<Change>()
  if earlier.last_where(each => each.standing is not :withdrawn)?.standing == :under_contract {
    changes.push(:fell_through)
  }

  if has_listing_beyond(now, before) {
    is_replacement = before.standing is :withdrawn or has_listing_beyond(before, now)
    changes.push(if is_replacement { :relisted } else { :also_listed })
  }

  changes
}

fn has_listing_beyond(snapshot: Snapshot, other: Snapshot) -> Bool {
  snapshot.listings.any(listing => listing.is_live() and not other.has_live_listing(listing.id))
}

fn price_change(previous: Price?, price: Price) -> List<Change> {
  match previous {
    some(asked) if price < asked => [:cut(asked, price)]
    some(asked) if price > asked => [:raised(asked, price)]
    else => []
  }
}
