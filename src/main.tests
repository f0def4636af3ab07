// Helpers that run the real main on a simulated machine. The tests that use them are in scenes/,
// with a file for each topic.
import server/scenarios { CommandResult, run_command, write_file }

pub fn with_tool(scene: fn()) { scenarios.run(main, autostart: false, scene) }

// Runs the command on these files, each given whole. `on` goes with `loans`.
pub fn run_on(
  register: Str,
  survey: Str,
  renumberings: Str? = none,
  loans: Str? = none,
  on: Str = "2026-11-30",
  deaccessions: Str? = none,
  garments: Str? = none,
  options: Str = "",
) -> CommandResult {
  write_file("register.csv", register)
  write_file("survey.csv", survey)
  var command = "register.csv survey.csv"
  for (name, file) in [
    ("renumberings", renumberings),
    ("loans", loans),
    ("deaccessions", deaccessions),
    ("garments", garments),
  ] {
    text = file else continue
    write_file("{name}.csv", text)
    command.add(" --{name} {name}.csv")
  }

  if loans is not none { command.add(" --on {on}") }
  run_command("{command} {options}".trim())
}

pub fn loan_book(rows: Str) -> Text { "number,borrower,out,due,returned\n{rows}" }

// The lines under one of the report's headings.
pub fn section(report: Str, title: Str) -> List<Text> {
  block = report.split_text("\n\n").first_where(each => each.starts_with(title)) else return []
  block.lines()[1..].map(line => "{line}")
}

pub fn expect_ditto_refused(result: CommandResult, file_and_row: Str) {
  expect result.exit_code == 2 and result.stdout == ""
  expect result.stderr.starts_with("reconcile: {file_and_row}: ditto marks")
}
