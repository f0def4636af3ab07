// The whole reconciliation as CSV, with the register's and the survey's words in separate columns.
part spreadsheet

import csv
import ./accounts { Account, StrayLoan }
import ./descriptions { Description }
import ./numbers { Number }
import ./outfits { Outfit, index_by_part, outfit_of }
import ./reconciliation { Reconciliation }
import ./register { Entry }
import ./suggestions { Lead }
import ./survey { Find }

data Line {
  status: Text,
  number: Text = "",
  registered_as: Text = "",
  outfit: Text = "",
  outfit_status: Text = "",
  loan: Text = "",
  note: Text = "",
  suggestions: Text = "",
  entry: Frozen<Entry>? = none,
  find: Find? = none,
}

data Membership { outfit: Text = "", status: Text = "" }

// What one row is about.
spec data Subject {
  account: Account? = none,
  outfit: Outfit? = none,
  find: Find? = none,
  loan: StrayLoan? = none,
}

// A registered piece has a row for each time it was found, or else one row. Then come the strays.
spec fn subjects(reconciliation: Reconciliation) -> [Subject] {
  reconciliation.ledger.accounts.flat_map(account => subjects_of(account, reconciliation.outfits))
    + reconciliation.leads.map(lead => Subject { find: lead.stray.find })
    + reconciliation.ledger.stray_loans.map(loan => Subject { loan })
}

spec fn subjects_of(account: Account, outfits: [Outfit]) -> [Subject] {
  outfit = outfit_of(outfits, account.piece.label.number)
  if account.finds.is_empty() { return [Subject { account, outfit }] }
  account.finds.map(find => Subject { account, outfit, find })
}

spec fn verdict(outfit: Outfit?) -> Text {
  judged = outfit else return ""
  if judged.is_complete() { "complete" } else { "incomplete" }
}

spec fn note_on(account: Account) -> Text {
  if account.has_conflict() { return "records disagree" }
  if account.status() is :deaccessioned and account.deaccession is some(reason) {
    reason
  } else {
    ""
  }
}

spec fn status_of(subject: Subject) -> Text {
  if subject.account is some(account) { return account.status().text }
  find = subject.find else return "unmatched loan"
  if find.is_untagged() { "untagged" } else { "unmatched tag" }
}

spec fn cell(row: [Text], column: Text) -> Text? { row.get(header.find(column) else -1) }

// Each source's words are in that source's columns, which are blank if it has no record.
spec fn shows(row: [Text], subject: Subject) -> Bool {
  opaque
  registered = subject.account?.piece.entry.description
  surveyed = subject.find?.description
  row.size == header.size
    and cell(row, "register_community") == (registered?.community else "")
    and cell(row, "register_term") == (registered?.term else "")
    and cell(row, "survey_community") == (surveyed?.community else "")
    and cell(row, "survey_term") == (surveyed?.term else "")
    and cell(row, "location") == (subject.find?.location else "")
    and cell(row, "outfit_status") == verdict(subject.outfit)
    and match subject.account {
      some(account) => cell(row, "number") == account.current.text()
        and cell(row, "registered_as") == account.piece.label.text()
        and cell(row, "note") == note_on(account)
      none => cell(row, "number") == "" and cell(row, "registered_as") == ""
    }
    and cell(row, "status") == status_of(subject)
}

spec fn is_table_of(rows: [List<Text>], listed: [Subject]) -> Bool {
  rows.size == 1 + listed.size
    and rows[0] == header
    and every at, subject in listed { shows(rows[1 + at], subject) }
}

pub fn write(reconciliation: Reconciliation) -> Text {
  // This is what a program that opens the file will find in it.
  claim is_table_of(csv.rows(result, ','), subjects(reconciliation))

  Reconciliation { ledger, outfits, leads } = reconciliation
  by_number = memberships(outfits)
  var sheet = Spreadsheet.new()
  for done, account in ledger.accounts {
    invariant sheet.listed == ledger.accounts[..done].flat_map(each => subjects_of(each, outfits))

    line = account_line(account, by_number.get(account.piece.label.number) else Membership {})
    spec outfit = outfit_of(outfits, account.piece.label.number)
    if account.finds.is_empty() { sheet.add(line, proof_only(Subject { account, outfit })) }
    spec earlier = sheet.listed
    for at, find in account.finds {
      invariant sheet.listed
        == earlier + account.finds[..at].map(each => Subject { account, outfit, find: each })

      sheet.add(Line { ..line, find }, proof_only(Subject { account, outfit, find }))
    }
  }

  spec registered = sheet.listed
  for done, lead in leads {
    invariant sheet.listed
      == registered + leads[..done].map(each => Subject { find: each.stray.find })

    sheet.add(lead_line(lead), proof_only(Subject { find: lead.stray.find }))
  }

  spec pieces = sheet.listed
  for done, loan in ledger.stray_loans {
    invariant sheet.listed
      == pieces + ledger.stray_loans[..done].map(each => Subject { loan: each })

    sheet.add(loan_line(loan), proof_only(Subject { loan }))
  }

  prove sheet.listed == subjects(reconciliation)
  sheet.into_text()
}

fn memberships(outfits: [Outfit]) -> Map<Number, Membership> {
  claim every number: Number {
    (result.get(number)?.status else "") == verdict(outfit_of(outfits, number))
  }

  index_by_part(outfits, outfits.map(outfit => Membership {
    outfit: outfit.name,
    status: if outfit.is_complete() { "complete" } else { "incomplete" },
  }))
}

fn account_line(account: Account, membership: Membership) -> Line {
  Line {
    status: account.status().text,
    number: account.current.text(),
    registered_as: account.piece.label.text(),
    outfit: membership.outfit,
    outfit_status: membership.status,
    loan: account.loans.map(open => open.text()).join("; also "),
    note: if account.has_conflict() { "records disagree" } else { account.deaccession else "" },
    entry: account.piece.entry,
  }
}

fn lead_line(lead: Lead) -> Line {
  // Whatever is suggested, the columns for a number stay blank.
  claim result.number == "" and result.registered_as == "" and result.entry is none

  find = lead.stray.find
  suggestions = lead.candidates.map(candidate => "{candidate.account.current.text()}?").join(" ")
  if find.is_untagged() { return Line { status: "untagged", suggestions, find } }
  Line { status: "unmatched tag", note: "the tag {lead.stray.why.reason}", suggestions, find }
}

fn loan_line(stray: StrayLoan) -> Line {
  note = "{stray.open.loan.label.text()} {stray.why.reason}"
  Line { status: "unmatched loan", loan: stray.open.text(), note }
}

const header: List<Text> = column_names()

fn column_names() -> List<Text> {
  own: List<Text> = [
    "status", "number", "registered_as", "outfit", "outfit_status", "loan", "note", "suggestions",
  ]
  own
    + ["register_row"]
    + descriptions.columns.map(column => "register_{column}")
    + ["survey_row", "tag", "location"]
    + descriptions.columns.map(column => "survey_{column}")
}

fn Line.cells(self) -> List<Text> {
  var cells: List<Text> = [
    @status,
    @number,
    @registered_as,
    @outfit,
    @outfit_status,
    @loan,
    @note,
    @suggestions,
  ]
  match @entry {
    some(entry) => cells += ["{entry.row}"] + description_cells(entry.description)
    none => cells.grow_by(1 + descriptions.columns.size, "")
  }

  match @find {
    some(find) =>
      cells += ["{find.row}", find.tag, find.location] + description_cells(find.description)
    none => cells.grow_by(3 + descriptions.columns.size, "")
  }

  cells
}

// These are in the order of `descriptions.columns`.
fn description_cells(description: Description) -> List<Text> {
  [
    description.object,
    description.community,
    description.term,
    description.fiber,
    description.technique,
    descriptions.measure_text(description.length) else "",
    descriptions.measure_text(description.width) else "",
  ]
}
