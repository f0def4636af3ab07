// The whole reconciliation as CSV, with the register's and the survey's words in separate columns.
import csv
import ./accounts { Account, StrayLoan }
import ./descriptions { Description }
import ./numbers { Number }
import ./outfits { Outfit }
import ./reconciliation { Reconciliation }
import ./register { Entry }
import ./suggestions { Lead }
import ./survey { Find }

data Line {
  status: Text,
  number: Text = "",
  registered_as: Text = "",
  outfit: Text = "",
  outfit_status: Text = "",
  loan: Text = "",
  note: Text = "",
  suggestions: Text = "",
  entry: Frozen<Entry>? = none,
  find: Find? = none,
}

data Membership { outfit: Text = "", status: Text = "" }

pub fn write(reconciliation: Reconciliation) -> Text {
  // `for_people` would put an apostrophe before some terms, where it reads as a glottal stop.
  var writer = csv.Writer.for_programs(',')
  writer.write_row(header())

  by_number = memberships(reconciliation.outfits)
  for account in reconciliation.ledger.accounts {
    line = account_line(account, by_number.get(account.piece.label.number) else Membership {})
    if account.finds.is_empty() { writer.write_row(line.cells()) }
    for find in account.finds { writer.write_row(Line { ..line, find }.cells()) }
  }

  for lead in reconciliation.leads { writer.write_row(lead_line(lead).cells()) }
  for stray in reconciliation.ledger.stray_loans { writer.write_row(loan_line(stray).cells()) }

  // Without a byte-order mark, Excel garbles every accented letter.
  "\u{feff}{writer.take_text()}"
}

fn memberships(outfits: [Outfit]) -> Map<Number, Membership> {
  var by_number = Map<Number, Membership>()
  for outfit in outfits {
    status = if outfit.is_complete() { "complete" } else { "incomplete" }
    for part in outfit.parts {
      by_number[part.piece.label.number] = Membership { outfit: outfit.name, status }
    }
  }

  by_number
}

fn account_line(account: Account, membership: Membership) -> Line {
  Line {
    status: account.status().text,
    number: account.current.text(),
    registered_as: account.piece.label.text(),
    outfit: membership.outfit,
    outfit_status: membership.status,
    loan: account.loans.map(open => open.text()).join("; also "),
    note: if account.has_conflict() { "records disagree" } else { "" },
    entry: account.piece.entry,
  }
}

fn lead_line(lead: Lead) -> Line {
  // Whatever is suggested, the columns for a number stay blank.
  claim result.number == "" and result.registered_as == "" and result.entry is none

  find = lead.stray.find
  suggestions = lead.candidates.map(candidate => "{candidate.account.current.text()}?").join(" ")
  if find.is_untagged() { return Line { status: "untagged", suggestions, find } }
  Line { status: "unmatched tag", note: "the tag {lead.stray.why.reason}", suggestions, find }
}

fn loan_line(stray: StrayLoan) -> Line {
  note = "{stray.open.loan.label.text()} {stray.why.reason}"
  Line { status: "unmatched loan", loan: stray.open.text(), note }
}

fn header() -> List<Text> {
  own: List<Text> = [
    "status", "number", "registered_as", "outfit", "outfit_status", "loan", "note", "suggestions",
  ]
  own
    + ["register_row"]
    + descriptions.columns.map(column => "register_{column}")
    + ["survey_row", "tag", "location"]
    + descriptions.columns.map(column => "survey_{column}")
}

fn Line.cells(self) -> List<Text> {
  var cells: List<Text> = [
    @status,
    @number,
    @registered_as,
    @outfit,
    @outfit_status,
    @loan,
    @note,
    @suggestions,
  ]
  match @entry {
    some(entry) => cells += ["{entry.row}"] + description_cells(entry.description)
    none => cells.grow_by(1 + descriptions.columns.size, "")
  }

  match @find {
    some(find) =>
      cells += ["{find.row}", find.tag, find.location] + description_cells(find.description)
    none => cells.grow_by(3 + descriptions.columns.size, "")
  }

  cells
}

// These are in the order of `descriptions.columns`.
fn description_cells(description: Description) -> List<Text> {
  [
    description.object,
    description.community,
    description.term,
    description.fiber,
    description.technique,
    descriptions.measure_text(description.length) else "",
    descriptions.measure_text(description.width) else "",
  ]
}
