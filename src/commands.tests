// Helpers for the tests that run the real main on a simulated machine.
import server/scenarios { CommandResult, run_command, write_file }
import ./main
import ./model_report { squeeze }

const header = "id,address,unit,postcode,status,price,beds,sqft,agent\n"

pub const monday = header + """
  A1,12 Oak Street,,62704,active,450000,3,1800,Ann
  B1,12 OAK ST,,62704,active,450000,3,1820,Bo
  A2,1 Elm Road,1,62704,active,250000,2,900,Ann
  A3,1 Elm Road,2,62704,active,260000,2,900,Ann
  """

const friday = header + """
  A1,12 Oak Street,,62704,withdrawn,,3,1800,Ann
  A2,1 Elm Road,1,62704,pending,250000,2,900,Ann
  A3,1 Elm Road,2,62704,active,260000,2,900,Ann
  """

pub const next_monday = header + """
  C7,12 Oak St.,,62704,active,425000,3,1850,Cy
  A2,1 Elm Road,1,62704,active,250000,2,900,Ann
  A3,1 Elm Rd #2,,62704,sold,255000,2,900,Ann
  """

// Plays a scene on a machine that has a week's exports, each named for its day in January 2027.
pub fn with_tool(scene: fn()) {
  scenarios.run(
    main.main,
    autostart: false,
    files: [("4.csv", monday), ("8.csv", friday), ("11.csv", next_monday), ("empty.csv", header)],
    scene,
  )
}

// Returns what a command printed, which has to have succeeded with no warning.
fn printed_by(ran: CommandResult) -> Text {
  expect (ran.exit_code, ran.stderr) == (0, "")
  ran.stdout.trim_suffix("\n")
}

pub fn output_of(command: Str) -> Text { printed_by(run_command(command)) }

// Writes an export, and imports it.
pub fn run_import(day: Str, headings: Str, rows: Str, options: Str = "") -> CommandResult {
  write_file("day.csv", "{headings}\n{rows}\n")
  run_command("import {day} day.csv {options}")
}

pub fn report_of(day: Str, headings: Str, rows: Str, options: Str = "") -> Text {
  printed_by(run_import(day, headings, rows, options))
}

// Imports one house's listings, each as "id,status,price", and returns the report below its
// heading.
pub fn news_on(day: Str, listings: [Str]) -> List<Text> {
  rows = listings.map(listing => "{listing},3 Elm Rd,1").join("\n")
  report = squeeze(report_of("2027-{day}", "id,status,price,address,postcode", rows, "--complete"))
  copy report[2..]
}

pub const typed_headings = "id,address,unit,postcode,status,price,type,agent"

pub fn refusal(message: Str) -> CommandResult {
  CommandResult { exit_code: 1, stderr: "tdom: {message}\n" }
}

// Imports the week's exports, up to that of this day.
pub fn import_until(last: Int) {
  for day in [4, 8, 11] {
    if day <= last { _ = output_of("import 2027-01-{day.zero_pad(2)} {day}.csv") }
  }
}
