// Reports on homes as they stand after the latest export.
import printf
import unicode
import ./address/search { Search }
import ./changes
import ./count { Gap }
import ./day { Day }
import ./home { Home }
import ./market { Market }
import ./snapshot { Snapshot }
import ./summary { Summary }
import ./wording { date, money_or_dash }

// Lists the wanted homes, with the longest for sale first.
pub fn list(market: Market, is_wanted: fn(Snapshot) -> Bool) -> Text {
  today = market.imports.last()?.day else return "Nothing has been imported yet.\n"
  var rows = List<(Int, List<Text>)>()
  for home in market.homes {
    latest = home.history.last() else continue
    if not is_wanted(latest) { continue }
    summary = Summary(home.history, market.gap, today)
    rows.push((summary.days, cells(home, latest, summary)))
  }

  title = "{rows.size.with_noun("home", "homes")} on {date(today)}\n"
  if rows.is_empty() { return title }
  rows.sort_by_int(row => -row.0)
  var lines: List<List<Text>> = [
    ["Address", "Status", "Since", "Days", "Asking", "At first", "Cuts", "Listings"],
  ]
  for row in take rows { lines.push(row.1) }
  title + unicode.format_table(lines, [:left, :left, :left, :right, :right, :right, :right])
}

fn cells(home: Home, latest: Snapshot, summary: Summary) -> List<Text> {
  [
    home.printed_address,
    latest.standing.status().label,
    date(summary.began),
    "{summary.days}",
    money_or_dash(summary.last_price),
    money_or_dash(summary.first_price),
    "{summary.cuts}",
    wording.live_listings(latest),
  ]
}

pub data NotFound {}

pub NotFound is Shown {
  fn text(self) -> Text { "no home has that address or listing id" }
}

// Tells the story of each home that has this listing id or address.
pub fn show(market: Market, query: Str) -> Text {
  search = Search(query)
  found = market.homes.filter(home => home.is_found_by(search))
  if found.is_empty() { fail NotFound {} }
  stories(market, found)
}

pub fn stories(market: Market, homes: [Home]) -> Text {
  today = market.imports.last()?.day else panic("homes come from imports")
  homes.map(home => story(home, market.gap, today)).join("\n")
}

fn story(home: Home, gap: Gap, today: Day) -> Text {
  latest = home.history[home.history.size - 1]
  summary = Summary(home.history, gap, today)
  var lines: List<List<Text>> = [["Date", "Status", "Asking", "Change", "Listings"]]
  for at, snapshot in home.history {
    found = changes.latest(home.history[..at + 1], gap)
    if found.is_empty() { continue }
    lines.push([
      date(snapshot.day),
      snapshot.standing.status().label,
      money_or_dash(snapshot.standing.asking_price()),
      found.map(change => change.describe()).join(", "),
      wording.live_listings(snapshot),
    ])
  }

  "{printf.replace_control_chars(home.printed_address)} ({wording.details(latest.details)})\n"
    + "{wording.days(summary.days)} for sale and {summary.cuts.with_noun("cut", "cuts")} "
    + "from {date(summary.began)} to {date(today)}\n\n"
    + unicode.format_table(lines, [:left, :left, :right])
}
