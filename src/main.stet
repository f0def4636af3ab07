// The command. It reads the files, and leaves every decision to the other modules.
import cli
import io
import ./accounts
import ./catalog { Catalog }
import ./page
import ./register
import ./renumberings { Renumberings }
import ./report
import ./sheets { Mistakes, Sheet }
import ./survey

// Compares a textile register with a storeroom survey. Every file is CSV in UTF-8.
data Options {
  register: cli.File,
  survey: cli.File,
  renumberings: cli.File?,           // the table of old and new numbers
  longest_range: Positive = 10_000,  // take a longer range of numbers for a typing mistake
}

Options is cli.Cli { register as "REGISTER", survey as "SURVEY" }

type Positive = Int where it >= 1

const all_settled: u8 = 0
const needs_attention: u8 = 1
const bad_input: u8 = 2
const output_lost: u8 = 3

fn main() -> u8 {
  options = cli.read<Options>("reconcile") catch e { return cli.report(e) }

  // Every file is read before giving up, so that one run shows the mistakes in all of them.
  register_rows = load(options.register, text => register.read(text, options.longest_range))
  survey_rows = load(options.survey, text => survey.read(text))
  changes = match options.renumberings {
    some(file) => load(file, text => renumberings.read(text, options.longest_range))
    none => Renumberings.empty()
  }

  (some(pieces), some(finds), some(numbering)) =
    (register_rows, survey_rows, changes) else return bad_input

  ledger = accounts.draw_up(Catalog.new(pieces, numbering), finds)
  io.write_stdout(report.write(ledger)) catch e {
    return io.report(output_lost, "reconcile: the output is incomplete: {e}")
  }

  if ledger.is_settled() { all_settled } else { needs_attention }
}

// Returns none if the file can't be used, after saying why.
fn load<T: Owned>(file: cli.File, read: fn(Str) -> Sheet<T> fails Mistakes) -> T? {
  text = io.read_text(file.path()) catch e {
    // Guessing at another encoding could change the letters of a name.
    hint = if e.reason is :not_utf8 { "; save it as \"CSV UTF-8\"" } else { "" }
    tell("{e.unquoted()}{hint}")
    return none
  }

  sheet = read(text) catch mistakes {
    for mistake in mistakes.list { tell("{file.text()}, row {mistake.row}: {mistake.message}") }
    return none
  }

  for column in sheet.ignored_columns { tell("{file.text()}: ignoring the column \"{column}\"") }
  take sheet.contents
}

fn tell(message: Str) { io.print_error("reconcile: {page.printable(message)}") }
