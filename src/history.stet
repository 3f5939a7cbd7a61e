// Looks back over a home's history, and continues it.
import ./day { Day }
import ./export { Row }
import ./snapshot { Snapshot }

pub fn was_for_sale_on(history: [Snapshot], day: Int) -> Bool {
  history.last_where(snapshot => snapshot.day <= day)?.standing is some(:for_sale(_))
}

// Whether the home was known by that day, but wasn't for sale.
pub fn was_away_on(history: [Snapshot], day: Int) -> Bool {
  history[0].day <= day and not was_for_sale_on(history, day)
}

// Returns the snapshot that follows the history, given the home's rows in the export of `day`.
pub fn next_snapshot(history: [Snapshot], day: Day, rows: [Row], is_complete: Bool) -> Snapshot {
  latest = history.last() else Snapshot.unlisted(day)
  latest.next(day, rows, is_complete, released_by(rows, history))
}

// Returns the ids of the listings that were ignored for a sale that these rows take back.
fn released_by(rows: [Row], history: [Snapshot]) -> List<Text> {
  // While every sold listing stays sold, nothing is released.
  claim result.is_empty() or any row in rows {
    row.standing is :for_sale(_) | :under_contract
      and any sale in history[history.size - 1].listings {
        sale.id == row.id and sale.standing is :sold(_)
      }
  }

  latest = history.last() else return []
  reopened = rows.filter(row => row.standing.is_open() and latest.has_sold_listing(row.id))
  if reopened.is_empty() { return [] }
  sellers(history).filter_map((id, seller) => {
    if reopened.any(row => row.id == seller) { id } else { none }
  })
}

// Maps each listing that's ignored for a sale to the listing that sold the home. Snapshots don't
// save that, and working it out serves every earlier build's files too.
fn sellers(history: [Snapshot]) -> Map<Text, Text> {
  var found = Map<Text, Text>()
  for at in 1..history.size {
    before = history[at - 1]
    after = history[at]
    sale = after.listings.first_where(each => {
      each.standing is :sold(_) and not each.is_ignored and before.has_live_listing(each.id)
    })

    for position, was in before.listings {
      now = after.listings[position]
      if not now.is_ignored or was.is_revived_by(now.standing) { _ = found.swap_remove(now.id) }
      is_for_earlier_sale = found.get(now.id) is some(seller) and after.has_sold_listing(seller)
      if sale is some(sold) and now.is_ignored and not is_for_earlier_sale {
        found[now.id] = sold.id
      }
    }
  }

  found
}
