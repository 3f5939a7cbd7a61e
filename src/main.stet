// The command line of tdom, True Days on Market.
import cli
import error
import io
import system
import time { Date }
import unicode
import ./amount
import ./buyer
import ./correction
import ./count { Gap }
import ./daily_report
import ./directory
import ./export
import ./home_report
import ./market { Market }
import ./standing { Price }
import ./storage
import ./trust
import ./wording { money }

// Every command saves through the one function that locks the file, and replaces it whole.
claim never uses files except [files.read, storage.change]

// Follows homes through daily listing exports, to show their true days on the market.
data Options {
  data: cli.File?,  // where homes are remembered (default: tdom.data)
  command: Command,
}

type Command =
  | import(date: Date, export: cli.File, ImportOptions)  // add a day's export, and print its report
  | undo(date: Date)  // take back the latest import, which has to be of this date
  | report(date: Date?)  // print a day's report again (default: the latest)
  | homes(HomesOptions)  // list the homes on the market, with their true days and cuts
  | show(home: Text)  // print the history of a home, given its address or a listing id
  | join(name: Text, other: Text?)  // make two homes one, given their addresses or listing ids
  | split(names: Names)  // move listings into a home of their own, given their ids or addresses
  | gap(days: Gap?)  // show or set how long a home may be off the market and keep its count
  | buyer(BuyerCommand)  // keep the buyers and their budgets

type Names = List<Text> where it.size > 0

type BuyerCommand =
  | set(name: buyer.Name, budget: Text)  // add a buyer, or change their budget
  | remove(name: Text)                   // forget a buyer
  | list                                 // list the buyers
  | homes(name: Text)                    // list every home that's for sale within a buyer's budget

data ImportOptions {
  complete: Bool,  // withdraw what's missing, even if the export looks too short
}

data HomesOptions {
  all: Bool,  // include sold and withdrawn homes
}

Options is cli.Cli { data as "--data FILE", command as "COMMAND" }
ImportOptions is cli.Cli
HomesOptions is cli.Cli

// Returns what the command prints.
fn run(command: Command, path: Path) -> Text {
  match command {
    :import(date, file, options) => import_export(date, io.read_text(file.path()), options, path)
    :undo(date) => storage.change(path, (edit market) => {
      market.undo(date.day_number())
      "The import of {date} is undone.\n"
    })
    :report(date) => report(storage.load(path), date)
    :show(query) => home_report.show(storage.load(path), query)
    :join(name, other) => storage.change(path, (edit market) => {
      home = market.join(if other is some(second) { [name, second] } else { [name] })
      home_report.stories(market, [home])
    })
    :split(names) => storage.change(path, (edit market) => {
      parts = market.split(names)
      home_report.stories(market, parts)
    })
    :gap(none) => describe_gap(storage.load(path))
    :gap(some(days)) => storage.change(path, (edit market) => {
      market.gap = days
      describe_gap(market)
    })
    :buyer(subcommand) => run_buyer(subcommand, path)
    :homes(options) =>
      home_report.list(storage.load(path), home => options.all or home.standing.is_open())
  }
}

fn import_export(date: Date, text: Str, options: ImportOptions, path: Path) -> Text {
  (reply, bad_dates) = storage.change(path, (edit market) => {
    parsed = directory.read_export(text, date.day_number(), market.homes)
    imported = market.add_export(date.day_number(), parsed.rows, options.complete, parsed.is_ended)

    // Only linking shows whether an export is short. If it's refused now, the market isn't saved.
    trust.check_last_line(market.imports, options.complete)
    (daily_report.render(market, imported), parsed.bad_dates)
  })

  if bad_dates > 0 {
    warn(
      "the list date in {bad_dates.with_noun("row", "rows")} was taken as blank, "
        + "since it isn't YYYY-MM-DD, is after the import's date or is too long before it"
    )
  }

  reply
}

fn report(market: Market, date: Date?) -> Text {
  imported = market.imports.last_where(each => date is none or date?.day_number() == each.day)
    else fail error.other("no export has been imported for that day")
  daily_report.render(market, imported)
}

fn describe_gap(market: Market) -> Text {
  "A relisting within {wording.days(market.gap)} continues the old count.\n"
}

fn run_buyer(command: BuyerCommand, path: Path) -> Text {
  match command {
    :set(name, written) => {
      budget = parse_price(written) else fail error.other("a budget is an amount, such as 450,000")
      storage.change(path, (edit market) => {
        market.put_buyer(name, budget)
        buyer_list(market)
      })
    }
    :remove(name) => storage.change(path, (edit market) => {
      market.remove_buyer(name)
      buyer_list(market)
    })
    :list => buyer_list(storage.load(path))
    :homes(name) => {
      market = storage.load(path)
      client = market.buyer(name)
      home_report.list(market, home => client.can_buy(home.standing))
    }
  }
}

fn parse_price(written: Str) -> Price? { Price.of(try amount.parse(written)) }

fn buyer_list(market: Market) -> Text {
  if market.buyers.is_empty() { return "There are no buyers.\n" }
  unicode.format_table(market.buyers.map(each => [each.name, money(each.budget)]), [:left, :right])
}

fn warn(problem: Str) { Log.line("tdom: {system.unquoted_line(problem)}") }

fn complain(problems: [Text]) -> u8 {
  for problem in problems { warn(problem) }
  1
}

pub fn main() -> u8 {
  options = cli.read<Options>("tdom") catch e { return cli.report(e) }
  path: Path = if options.data is some(file) { file.path() } else { "tdom.data" }
  reply = run(options.command, path) catch failure {
    return match failure {
      export.Invalid(invalid) => complain(invalid.problems + ["nothing was imported"])
      correction.Refusal(refusal) => complain(refusal.lines)
      else => complain(["{failure}"])
    }
  }

  io.with_stdout(print => print(reply)) catch e {
    return io.report(3, "tdom: the command was carried out, but its output was lost: {e}")
  }

  0
}
