// The command. It reads the files, and leaves every decision to the other modules.
import cli
import io
import time { Date }
import ./catalog { Catalog }
import ./deaccessions { Deaccession, all_name_pieces }
import ./export
import ./garments { Glossary }
import ./loans { LoanBook, has_return_while_lent }
import ./page
import ./reconciliation { Reconciliation }
import ./register { Piece }
import ./renumberings { Renumberings }
import ./report
import ./sheets { Mistakes, Sheet }
import ./survey

// Compares a textile register with a storeroom survey. Every file is CSV in UTF-8.
data Options {
  register: cli.File,
  survey: cli.File,
  renumberings: cli.File?,  // the table of old and new numbers
  loans: cli.File?,  // the loan book
  on: Date?,  // the day of the survey, as in 2026-11-30, which decides what was on loan
  deaccessions: cli.File?,  // the table of pieces that were given away or destroyed
  garments: cli.File?,  // the table of words for garments
  csv: Bool,  // print a spreadsheet of every piece in place of the report
  suggestions: Size = 3,  // how many candidates to list for each unidentified piece
  longest_range: Positive = 10_000,  // take a longer range of numbers for a typing mistake
} where loans is none or on is not none, "--loans needs --on, the day of the survey"

Options is cli.Cli {
  register as "REGISTER", survey as "SURVEY", on as "--on DATE"
}

type Positive = Int where it >= 1

const all_settled: u8 = 0
const needs_attention: u8 = 1
const bad_input: u8 = 2
const output_lost: u8 = 3

fn main() -> u8 {
  // Unless it was only asked for help, it exits with 0 or 1 only once it has printed the whole
  // reconciliation, and with 0 only if nothing in that needs attention.
  claim if result <= 1 and cli.read never failed {
    any reconcile(options) returned some(reconciled) {
      (result == 0) == reconciled.ledger.is_settled()
        and if options.csv {
          io.printed() == export.write(reconciled).bytes
        } else {
          io.printed() == report.write(reconciled, options.deaccessions is not none).bytes
        }
    }
  }

  // A run that finds a tag on a different garment never exits with 0.
  claim every reconcile(_) returned made {
    result != 0
      or (made is some(reconciled) and every account in reconciled.ledger.accounts {
        every find in account.finds {
          account.piece.garments.is_empty()
            or find.garments.is_empty()
            or any garment in find.garments { account.piece.garments.has(garment) }
        }
      })
  }

  // A run never exits with 0 if a piece that's listed as deaccessioned is found or on loan.
  claim every reconcile(_) returned made {
    result != 0
      or (made is some(reconciled) and every account in reconciled.ledger.accounts {
        account.deaccession is none or (account.finds.is_empty() and account.loans.is_empty())
      })
  }

  // Records that could be read are always reconciled.
  claim not reconcile returned some(_) or result <= 1 or (result == 3 and io.with_stdout failed)

  // A second --loans or --renumberings would otherwise take the place of the first.
  options = cli.read<Options>("reconcile", reject_repeats: true) catch e { return cli.report(e) }

  reconciled = reconcile(options) else return bad_input
  output = if options.csv {
    export.write(reconciled)
  } else {
    report.write(reconciled, has_deaccessions: options.deaccessions is not none)
  }

  io.with_stdout(add => add(output)) catch e {
    return io.report(output_lost, "reconcile: the output is incomplete: {e}")
  }

  if reconciled.ledger.is_settled() { all_settled } else { needs_attention }
}

// Every file is read before giving up, so that one run shows the mistakes in all of them.
fn reconcile(options: Options) -> Reconciliation? {
  // Nothing is reconciled from a part of the records.
  claim result is none
    or (io.read_text never failed
      and garments.read never failed
      and register.read never failed
      and survey.read never failed
      and renumberings.read never failed
      and loans.read never failed
      and deaccessions.read never failed)

  // Without the table, no piece is deaccessioned.
  claim if result is some(reconciled) and options.deaccessions is none {
    every account in reconciled.ledger.accounts { account.deaccession is none }
  }

  // A loan whose return is dated after today never accounts for a piece.
  claim if result is some(reconciled) {
    every account in reconciled.ledger.accounts {
      every open in account.loans {
        if open.loan.returned is some(back) {
          any Clock.now() returned now { back <= time.date(now) }
        }
      }
    }
  }

  // All is never settled if, by the day of the survey, a piece came back after one of its open
  // loans went out.
  claim if result is some(reconciled)
      and reconciled.ledger.is_settled()
      and options.on is some(day) {
    every loans.read(_, _, _) returned sheet {
      every catalog_of(_, _) returned built {
        built is some(catalog) and not has_return_while_lent(catalog, sheet.contents, day)
      }
    }
  }

  glossary = load_glossary(options)
  known = glossary else Glossary.empty()
  pieces = load(options.register, text => register.read(text, options.longest_range, known))
  finds = load(options.survey, text => survey.read(text, known))
  catalog = catalog_of(pieces, load_renumberings(options))
  lending = load_loans(options)
  listed = load_deaccessions(options, catalog)
  if glossary is none { return none }
  book = try lending
  made = Reconciliation.new(try catalog, try finds, book, try listed, options.suggestions)
  prove every account in made.ledger.accounts {
    every open in account.loans { book.open_loans.has(open) }
  }

  made
}

fn catalog_of(take pieces: List<Piece>?, take changes: Renumberings?) -> Catalog? {
  Catalog.new(try pieces, try changes)
}

fn load_glossary(options: Options) -> Glossary? {
  file = options.garments else return Glossary.empty()
  load(file, text => garments.read(text))
}

fn load_renumberings(options: Options) -> Renumberings? {
  file = options.renumberings else return Renumberings.empty()
  load(file, text => renumberings.read(text, options.longest_range))
}

fn load_loans(options: Options) -> LoanBook? {
  claim if result is some(book) {
    every open in book.open_loans {
      if open.loan.returned is some(back) {
        any Clock.now() returned now { back <= time.date(now) }
      }
    }
  }

  // It's the whole book, as it stood on the day of the survey.
  claim if result is some(book) and options.on is some(on) {
    every loans.read(_, _, _) returned sheet { book == LoanBook.as_of(on, sheet.contents) }
  }

  file = options.loans else return LoanBook.empty()
  day = options.on else panic("Options has a day whenever it has loans")
  today = time.date(Clock.now())
  all_loans = try load(file, text => loans.read(text, options.longest_range, today))
  LoanBook.as_of(day, all_loans)
}

fn load_deaccessions(options: Options, catalog: Catalog?) -> List<Deaccession>? {
  claim if result is some(listed) and catalog is some(known) { all_name_pieces(known, listed) }
  claim if options.deaccessions is none { result is some(listed) and listed.is_empty() }

  file = options.deaccessions else return List<Deaccession>()
  load(file, text => deaccessions.read(text, options.longest_range, catalog))
}

// Returns none if the file can't be used, after saying why.
fn load<T: Owned>(file: cli.File, read: fn(Str) -> Sheet<T> fails Mistakes) -> T? {
  text = io.read_text(file.path()) catch e {
    // Guessing at another encoding could change the letters of a name.
    hint = if e.reason is :not_utf8 { "; save it as \"CSV UTF-8\"" } else { "" }
    tell("{e.unquoted()}{hint}")
    return none
  }

  sheet = read(text) catch mistakes {
    for mistake in mistakes.list { tell("{file.text()}, row {mistake.row}: {mistake.message}") }
    return none
  }

  for column in sheet.ignored_columns {
    match column {
      :named(name) => tell("{file.text()}: ignoring the column \"{name}\"")
      :unnamed(place) => tell("{file.text()}: ignoring column {place}, which has no name")
    }
  }

  take sheet.contents
}

fn tell(message: Str) { io.print_error("reconcile: {page.printable(message)}") }
