// Buyers, and the homes that they should hear about.
import unicode
import ./changes
import ./count { Gap }
import ./snapshot { Snapshot }
import ./standing { Price, Standing }

pub type Name = Text where not it.is_blank(), "can't be blank"
pub data Buyer { name: Name, budget: Price }

pub fn Buyer.is_named(self, name: Str) -> Bool { unicode.name_key(@name) == unicode.name_key(name) }

pub fn Buyer.can_buy(self, standing: Standing) -> Bool {
  standing is :for_sale(price) and price <= @budget
}

// Whether the history's last snapshot brought the home into the budget. A relisting of a home that
// the buyer could already afford doesn't.
pub fn Buyer.should_hear_of(self, history: [Snapshot], gap: Gap) -> Bool {
  require not history.is_empty()
  spec last = history.size - 1
  spec is_affordable = history[last].standing is :for_sale(price) and price <= @budget
  spec last_asked = history[..last].last_where(each => each.standing is :for_sale(_))
  claim if result { is_affordable }

  // No home that's new, or was too dear when it was last for sale, is missed.
  claim if is_affordable and not result {
    last_asked is some(then) and then.standing is :for_sale(asked) and asked <= @budget
  }

  was_affordable = changes.previous_price(history, gap) is some(previous) and previous <= @budget
  @can_buy(history[history.size - 1].standing) and not was_affordable
}
