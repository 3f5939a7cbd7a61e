// Where a listing or a home stands in its sale, and at what price.
import ./amount { Amount }

pub type Price = Amount where it > 0

pub type Standing = for_sale(Price) | under_contract | sold(Price?) | withdrawn

pub fn Standing.is_open(self) -> Bool { self is :for_sale(_) | :under_contract }

pub fn Standing.asking_price(self) -> Price? {
  if self is :for_sale(price) { price } else { none }
}

pub table Status | label: Str {
  for_sale       | "for sale"
  under_contract | "under contract"
  sold           | "sold"
  withdrawn      | "withdrawn"
}

pub fn Standing.status(self) -> Status {
  match self {
    :for_sale(_) => :for_sale
    :under_contract => :under_contract
    :sold(_) => :sold
    :withdrawn => :withdrawn
  }
}
