import ./count
import ./drawn
import ./helpers { market_of, row }
import ./model { Town, Verdict }
import ./summary { Summary }

test "days have to come in order" {
  var market = market_of([[row("A", :for_sale(500))]])
  expect market.add_export(each(-1, 0), []) fails OutOfOrder { latest: 0 }
}

type Days = Int where 1 <= it <= 5
type Situation = with_ann | with_bo | with_both | under_contract | sold | unlisted
data Export { days: Days, first: Situation, second: Situation, has_new_ids: Bool }

fn rows_for(unit: Int, situation: Situation, series: Int) -> List<Row> {
  ann = row("A{series}", :for_sale(500), "1 Elm Street Apt {unit}")
  bo = row("B{series}", :for_sale(490), "Flat {unit}, 1 ELM ST.")
  match situation {
    :with_ann => [ann]
    :with_bo => [bo]
    :with_both => [ann, bo]
    :under_contract => [Row { ..ann, standing: :under_contract }]
    :sold => [Row { ..ann, standing: :sold(none) }, Row { ..bo, standing: :sold(none) }]
    :unlisted => []
  }
}

// Counts as a person would, by looking at what's really happening to the home every day.
data Watcher {
  days: Int = 0,
  days_away: Int = 0,
  days_sold: Int = 0,
  ids: Set<Text> = Set(),
  sold_ids: Set<Text> = Set(),
}

fn Watcher.see(edit self, situation: Situation, rows: [Row], gap: Int) {
  if situation is :unlisted {
    if @days_sold > 0 { @days_sold += 1 } else { @days_away += 1 }
    return
  }

  is_closing = situation is :sold and rows.all(row => @ids.has(row.id))
  has_fallen_through = @days_sold <= gap and rows.any(row => @sold_ids.has(row.id))
  is_resale = @days_sold > 0 and situation is not :sold and not has_fallen_through
  for row in rows {
    @ids.add(row.id)
    if situation is :sold { @sold_ids.add(row.id) } else { @sold_ids.swap_remove(row.id) }
  }

  if (@days_away > gap and not is_closing) or is_resale { @days = 0 }
  @days_away = 0
  @days_sold = if situation is :sold { @days_sold + 1 } else { 0 }
  if situation is :with_ann | :with_bo | :with_both { @days += 1 }
}

test "two apartments are counted as by someone who watched them" (
  exports: List<Export>,
  gap: Days,
) {
  var market = Market(), watchers = [Watcher {}, Watcher {}], day = 0, series = 0
  for export in exports {
    if export.has_new_ids { series += 1 }
    rows = rows_for(1, export.first, series) + rows_for(2, export.second, series)
    _ = market.add_export(day, rows, is_vouched_for: true)
    for _ in 0..export.days {
      watchers[0].see(export.first, rows_for(1, export.first, series), gap)
      watchers[1].see(export.second, rows_for(2, export.second, series), gap)
      for at, watcher in watchers {
        found = market.homes.filter(home => home.place.unit == "{at + 1}")
        expect found.size <= 1
        expect found.sum(home => count.days_for_sale(home.history, gap, day)) == watcher.days
      }

      day += 1
    }
  }
}

test "two agents' listings that close later than the gap keep the home's count" {
  var market = market_of([rows_for(1, :with_both, 0)])
  _ = market.add_export(1, [], is_vouched_for: true)
  _ = market.add_export(3, rows_for(1, :sold, 0))
  expect count.days_for_sale(market.homes[0].history, 1, 3) == 1
}

test "undoing an import leaves no trace of it" (exports: List<Export>) {
  var market = Market()
  for day, export in exports {
    series = if export.has_new_ids { day } else { 0 }
    rows = rows_for(1, export.first, series) + rows_for(2, export.second, series)
    var undone = copy market
    _ = undone.add_export(day, rows)
    undone.undo(day)
    expect undone == market
    _ = market.add_export(day, rows)
  }
}

test "drawn exports are judged, linked and counted as the model does" (seed: u64, gap: u8) {
  var market = Market(), town = Town {}
  for export in drawn.dated_exports(seed, 25) {
    imported = market.add_export(export.day, export.rows(), export.is_vouched_for)
    Coverage { expected, missing, .. } = imported.coverage
    expect Verdict { expected, missing, is_complete: imported.is_complete } == town.read(export)
    expect market.homes.size == town.houses.size
    for at, house in town.houses.values() {
      expect_same(market.homes[at], house, gap % 8, export.day)
    }
  }
}

fn expect_same(home: Home, house: model.House, gap: Gap, today: Day) {
  latest = home.history[home.history.size - 1]
  expect latest.listings.map(listing => listing.id) == house.board.says.keys()
  expect latest.listings.map(listing => listing.standing) == house.board.says.values()
  expect latest.standing == house.board.standing

  prices = house.prices(gap)
  expect Summary(home.history, gap, today) == Summary {
    began: house.since(gap, today),
    days: house.days(gap),
    first_price: prices.first(),
    last_price: prices.last(),
    cuts: house.cuts(gap),
  }
}

test "undoing a drawn export, short or not, leaves no trace of it" (seed: u64) {
  var market = Market()
  for export in drawn.dated_exports(seed, 12) {
    var undone = copy market
    _ = undone.add_export(export.day, export.rows(), not export.is_vouched_for)
    undone.undo(export.day)
    expect undone == market
    _ = market.add_export(export.day, export.rows(), export.is_vouched_for)
  }
}
