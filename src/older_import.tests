import ./correction
import ./drawn
import ./helpers { oak, oka, row }
import ./market { Import, Market }

fn as_older(imports: [Import]) -> List<Import> {
  imports.map(imported => Import { ..imported, is_logged: false })
}

// Each export says whether it's complete. Returns the history of the two homes that they give.
fn joined_standings(exports: List<(Bool, List<Row>)>) -> List<Standing> {
  var market = Market(), imports = List<Import>()
  for day, (is_complete, rows) in exports {
    // Three other homes, which a short export leaves out.
    others =
      List.filled_by(if is_complete { 3 } else { 0 }, at => row("Z", :for_sale(1), "{at} Elm"))
    imports.push(market.add_export(day, rows + others))
    expect imports[day].is_complete == is_complete
  }

  [first, second] = market.homes.filter(home => home.has_listing("A")) else panic("A moves once")
  home = correction.joined(first, second, as_older(imports)) else panic("they have no units")
  home.history.map(snapshot => snapshot.standing)
}

const asks = Standing.for_sale(500)
const sold = Standing.sold(480)

test "the copy that short exports leave at a listing's old address doesn't count" {
  expect joined_standings([
    (true, [oka("A", asks)]),
    (false, [oak("A", :for_sale(450))]),
    (false, [oak("A", sold)]),
    (false, []),
  ]) == [asks, :for_sale(450), sold]
}

test "a sale doesn't fall through because its id stays open at the old address" {
  both: List<Row> = [oak("A", sold), oka("A", asks)]
  expect joined_standings([(true, [oka("A", asks)]), (true, both), (true, both)]) == [asks, sold]
}

test "a sale that fell through at the other address doesn't sell the home again" {
  expect joined_standings([
    (true, [oka("A", sold)]),
    (true, [oak("A", asks)]),
    (true, [oak("A", :withdrawn)]),
  ]) == [sold, asks, :withdrawn]
}

test "splitting what was joined gives back both histories, with no log to go by" (seed: u64) {
  var market = Market()
  for export in drawn.exports(seed, 30) {
    _ = market.add_export(export.day, export.rows(), export.is_vouched_for)
  }

  imports = as_older(market.imports)
  for at, second in market.homes {
    for first in market.homes[..at] {
      home = correction.joined(first, second, imports) else continue
      (left, moved) = correction.parted(home, second.all_origins(), imports)
      expect (left.history, moved.history) == (first.history, second.history)
    }
  }
}
