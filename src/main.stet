// The command line of tdom, True Days on Market.
import cli
import error
import io
import system
import time { Date }
import ./daily_report
import ./export
import ./home_report
import ./market { Market }
import ./storage

// Follows homes through daily listing exports, to show their true days on the market.
data Options {
  data: cli.File?,  // where homes are remembered (default: tdom.data)
  command: Command,
}

type Command =
  | import(date: Date, export: cli.File, ImportOptions)  // add a day's export, and print its report
  | report(date: Date?)  // print a day's report again (default: the latest)
  | homes(HomesOptions)  // list the homes on the market, with their true days and cuts

data ImportOptions {
  complete: Bool,  // withdraw what's missing, even if the export looks too short
}

data HomesOptions {
  all: Bool,  // include sold and withdrawn homes
}

Options is cli.Cli { data as "--data FILE", command as "COMMAND" }
ImportOptions is cli.Cli
HomesOptions is cli.Cli

// Returns what the command prints.
fn run(command: Command, path: Path) -> Text {
  match command {
    :import(date, file, options) => {
      rows = export.parse(io.read_text(file.path()))
      storage.change(path, (edit market) => {
        imported = market.add_export(date.day_number(), rows, options.complete)
        daily_report.render(market, imported)
      })
    }
    :report(date) => report(storage.load(path), date)
    :homes(options) =>
      home_report.list(storage.load(path), home => options.all or home.standing.is_open())
  }
}

fn report(market: Market, date: Date?) -> Text {
  imported = market.imports.last_where(each => date is none or date?.day_number() == each.day)
    else fail error.other("no export has been imported for that day")
  daily_report.render(market, imported)
}

fn complain(problems: [Text]) -> u8 {
  for problem in problems { Log.line("tdom: {system.unquoted_line(problem)}") }
  1
}

fn main() -> u8 {
  options = cli.read<Options>("tdom") catch e { return cli.report(e) }
  path: Path = if options.data is some(file) { file.path() } else { "tdom.data" }
  reply = run(options.command, path) catch failure {
    return match failure {
      export.Invalid(invalid) => complain(invalid.problems + ["nothing was imported"])
      else => complain(["{failure}"])
    }
  }

  io.with_stdout(print => print(reply)) catch e {
    return io.report(3, "tdom: the command was carried out, but its output was lost: {e}")
  }

  0
}
