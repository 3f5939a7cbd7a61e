// Buyers, and the homes that they should hear about.
import unicode
import ./changes
import ./count { Gap, is_fresh_start, is_in_order }
import ./snapshot { Snapshot }
import ./standing { Price, Standing }

pub type Name = Text where not it.is_blank(), "can't be blank"
pub data Buyer { name: Name, budget: Price }

pub fn Buyer.is_named(self, name: Str) -> Bool { unicode.name_key(@name) == unicode.name_key(name) }

pub fn Buyer.can_buy(self, standing: Standing) -> Bool {
  standing is :for_sale(price) and price <= @budget
}

// Before its last snapshot, the home was last for sale within the budget, and in the same count.
spec fn was_within(history: [Snapshot], budget: Price, gap: Int) -> Bool {
  earlier = history[..max(history.size - 1, 0)]
  asked = earlier.find_last_where(each => each.standing is :for_sale(_)) else return false
  history[asked].standing is :for_sale(price)
    and price <= budget
    and every at in asked + 1..history.size { not is_fresh_start(history, at, gap) }
}

// Whether the history's last snapshot brought the home into the budget. A relisting of a home that
// the buyer could already afford doesn't.
pub fn Buyer.should_hear_of(self, history: [Snapshot], gap: Gap) -> Bool {
  require not history.is_empty()
  spec last = history.size - 1
  spec is_affordable = history[last].standing is :for_sale(price) and price <= @budget
  spec last_asked = history[..last].last_where(each => each.standing is :for_sale(_))
  claim if result { is_affordable }

  // No home that's new, or was too dear when it was last for sale, is missed.
  claim if is_affordable and not result {
    last_asked is some(then) and then.standing is :for_sale(asked) and asked <= @budget
  }

  // Old news isn't repeated until the count restarts, and nothing else is held back.
  claim if is_in_order(history) {
    result == (is_affordable and not was_within(history, @budget, gap))
  }

  was_affordable = changes.previous_price(history, gap) is some(previous) and previous <= @budget
  @can_buy(history[history.size - 1].standing) and not was_affordable
}
