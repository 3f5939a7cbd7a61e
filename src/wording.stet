// How values are written in reports.
import time { Date }
import ./amount { Amount }
import ./day { Day }
import ./details { Details }
import ./listing { Listing }
import ./snapshot { Snapshot }

pub fn date(day: Day) -> Text { "{Date.from_day_number(day)}" }

pub fn money(price: Amount) -> Text { price.text().with_commas().trim_suffix(".00") }

pub fn money_or_dash(price: Amount?) -> Text { price.map(known => money(known)) else "-" }

pub fn days(number: Int) -> Text { number.with_noun("day", "days") }

pub fn details(home: Details) -> Text {
  known = [
    home.kind.map(kind => "{kind.name}"),
    measure("beds", home.beds),
    measure("baths", home.baths),
    measure("area", home.area),
  ].filter_map(part => part)
  if known.is_empty() { "no details" } else { known.join(", ") }
}

fn measure(label: Str, amount: Amount?) -> Text? {
  "{label} {(try amount).text().without_trailing_zeros()}"
}

pub fn live_listings(snapshot: Snapshot) -> Text {
  live = snapshot.listings.filter(listing => listing.is_live())
  if live.is_empty() { "-" } else { live.map(listing => name(listing)).join(", ") }
}

fn name(listing: Listing) -> Text {
  if listing.agent.is_empty() { listing.id } else { "{listing.id} ({listing.agent})" }
}

expect money(1_450_000) == "1,450,000"
expect money(999.5) == "999.50"
