// Reports on homes as they stand after the latest export.
import unicode
import ./market { Market }
import ./snapshot { Snapshot }
import ./summary { Summary }
import ./wording { date, money_or_dash }

// Lists the wanted homes, with the longest for sale first.
pub fn list(market: Market, is_wanted: fn(Snapshot) -> Bool) -> Text {
  today = market.imports.last()?.day else return "Nothing has been imported yet.\n"
  var rows = List<(Int, List<Text>)>()
  for home in market.homes {
    latest = home.history.last() else continue
    if not is_wanted(latest) { continue }
    summary = Summary(home.history, market.gap, today)
    rows.push((summary.days, cells(home.address, latest, summary)))
  }

  title = "{rows.size.with_noun("home", "homes")} on {date(today)}\n"
  if rows.is_empty() { return title }
  rows.sort_by_int(row => -row.0)
  var lines: List<List<Text>> = [
    ["Address", "Status", "Since", "Days", "Asking", "At first", "Cuts", "Listings"],
  ]
  for row in take rows { lines.push(row.1) }
  title + unicode.format_table(lines, [:left, :left, :left, :right, :right, :right, :right])
}

fn cells(address: Str, latest: Snapshot, summary: Summary) -> List<Text> {
  [
    address,
    latest.standing.status().label,
    date(summary.began),
    "{summary.days}",
    money_or_dash(summary.last_price),
    money_or_dash(summary.first_price),
    "{summary.cuts}",
    wording.live_listings(latest),
  ]
}
