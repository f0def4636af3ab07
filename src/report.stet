// The report that people read. It lists what needs attention, and also every incomplete outfit,
// open loan and deaccession. Any other piece was simply found, and is only counted.
import ./accounts { Account, Ledger, Status, Stray, StrayLoan, is_sought }
import ./descriptions { Description, Measure }
import ./garments { are_different }
import ./likeness { Likeness }
import ./numbers { Number }
import ./outfits { Outfit }
import ./page { Page, has_line }
import ./reconciliation { Reconciliation }
import ./register { Entry }
import ./suggestions { Candidate, Lead }
import ./survey { Find }

// The piece's whereabouts are given, with what the register and the survey say on lines of their
// own.
spec fn lists_account(text: [u8], depth: Int, account: Account) -> Bool {
  has_line(text, depth, account_line(account))
    and has_line(text, depth + 1, register_line(account.piece.entry))
    and every find in account.finds { has_line(text, depth + 1, survey_line(find)) }
}

spec fn lists_lead(text: [u8], lead: Lead) -> Bool {
  has_line(text, 1, stray_line(lead.stray))
    and has_line(text, 2, survey_line(lead.stray.find))
    and every candidate in lead.candidates {
      has_line(text, 2, candidate_line(candidate))
        and has_line(text, 3, register_line(candidate.account.piece.entry))
    }
}

// Each stray that's offered this part is given as a place to look for it.
spec fn says_where_to_look(text: [u8], part: Account, leads: [Lead]) -> Bool {
  every lead in leads {
    if any candidate in lead.candidates { candidate.account == part } {
      has_line(text, 3, hint_line(lead.stray.find))
    }
  }
}

spec fn lists_outfit(text: [u8], outfit: Outfit, leads: [Lead]) -> Bool {
  every part in outfit.parts {
    lists_account(text, 2, part) and says_where_to_look(text, part, leads)
  }
}

// `has_deaccessions` says that a table of them was given, even an empty one.
pub fn write(reconciliation: Reconciliation, has_deaccessions: Bool) -> Text {
  // Only a piece that was found once, on no different garment, and isn't also on loan or
  // deaccessioned, may go unlisted.
  claim every account in reconciliation.ledger.accounts {
    (account.finds.size == 1
        and account.loans.is_empty()
        and account.deaccession is none
        and not are_different(account.piece.garments, account.finds[0].garments))
      or lists_account(result, 1, account)
  }

  claim every outfit in reconciliation.outfits {
    outfit.is_complete() or lists_outfit(result, outfit, reconciliation.leads)
  }

  claim every lead in reconciliation.leads { lists_lead(result, lead) }
  claim every stray in reconciliation.ledger.stray_loans { has_line(result, 2, loan_line(stray)) }

  Reconciliation { ledger, outfits, leads } = reconciliation
  var page = Page.new()
  add_summary(edit page, ledger, has_deaccessions)
  add_outfits(edit page, outfits, leads)
  add_accounts(edit page, "MISSING", ledger.with_status(:missing))
  add_accounts(edit page, "IN DOUBT: ENTRIES THAT SHARE A NUMBER", ledger.with_status(:in_doubt))
  add_accounts(
    edit page,
    "RECORDS THAT DISAGREE",
    ledger.accounts.filter(each => each.has_conflict()),
  )
  add_leads(edit page, "UNTAGGED PIECES", leads.filter(lead => lead.stray.find.is_untagged()))
  add_leads(edit page, "UNMATCHED TAGS", leads.filter(lead => not lead.stray.find.is_untagged()))
  add_stray_loans(edit page, ledger.stray_loans)
  add_accounts(edit page, "ON LOAN", ledger.with_status(:on_loan))
  add_accounts(edit page, "DEACCESSIONED", ledger.with_status(:deaccessioned))
  page.text
}

fn add_summary(edit page: Page, ledger: Ledger, has_deaccessions: Bool) {
  counts = Status.all
    .filter(status => has_deaccessions or status != :deaccessioned)
    .map(status => "{ledger.accounts.count(each => each.status() == status)} {status.text}")
  page.line(0, "Registered pieces: {ledger.accounts.size} ({counts.join(", ")})")

  matched = ledger.accounts.sum(account => account.finds.size)
  untagged = ledger.strays.count(stray => stray.find.is_untagged())
  kinds =
    "{matched} matched, {untagged} untagged, {ledger.strays.size - untagged} with unmatched tags"
  page.line(0, "Surveyed pieces: {matched + ledger.strays.size} ({kinds})")
}

fn add_outfits(edit page: Page, outfits: [Outfit], leads: [Lead]) {
  claim every outfit in outfits {
    outfit.is_complete() or lists_outfit(page.text, outfit, leads)
  }

  incomplete = outfits.filter(outfit => not outfit.is_complete())
  counts = "{outfits.size - incomplete.size} complete, {incomplete.size} incomplete"
  page.line(0, "Outfits: {outfits.size} ({counts})")
  if incomplete.is_empty() { return }

  page.heading("INCOMPLETE OUTFITS", incomplete.size)
  hints = hints_of(leads)
  for done, outfit in incomplete {
    invariant every listed in incomplete[..done] { lists_outfit(page.text, listed, leads) }

    add_outfit(edit page, outfit, hints)
  }
}

// Parts that are in doubt may share a number, and an entry's parts share a row, but none share
// both.
data PartKey { row: Size, registered_as: Number }

fn key_of(part: Account) -> PartKey {
  PartKey { row: part.piece.entry.row, registered_as: part.piece.label.number }
}

// The lines that say where to look for each piece, in the survey's order.
type Hints = Map<PartKey, List<Text>>

fn hints_of(leads: [Lead]) -> Hints {
  claim every lead in leads {
    every candidate in lead.candidates {
      result.get(key_of(candidate.account)) is some(lines) and lines.has(hint_line(lead.stray.find))
    }
  }

  var hints = Hints()
  for lead in leads {
    for candidate in lead.candidates {
      hints.get_or_insert(key_of(candidate.account), []).push(hint_line(lead.stray.find))
    }
  }

  hints
}

fn hint_line(find: Find) -> Text {
  claim result.starts_with("suggestion only: survey row {find.row} in {find.location}")

  "suggestion only: survey row {find.row} in {find.location}?"
}

fn add_outfit(edit page: Page, outfit: Outfit, hints: Hints) {
  claim page.keeps(old page) and every part in outfit.parts {
    lists_account(page.text, 2, part)
      and if hints.get(key_of(part)) is some(lines) {
        every line in lines { has_line(page.text, 3, line) }
      }
  }

  present = outfit.parts.count(part => part.status().is_accounted_for)
  page.line(
    1,
    "{outfit.name}: {present} of {outfit.parts.size.with_noun("part", "parts")} accounted for",
  )
  for part in outfit.parts {
    add_account(edit page, 2, part)
    lines = hints.get(key_of(part)) else continue
    for line in lines { page.line(3, line) }
  }
}

fn add_accounts(edit page: Page, title: Str, accounts: [Account]) {
  claim page.keeps(old page) and every account in accounts { lists_account(page.text, 1, account) }

  if accounts.is_empty() { return }
  page.heading(title, accounts.size)
  for account in accounts { add_account(edit page, 1, account) }
}

fn add_account(edit page: Page, depth: Size, account: Account) {
  claim page.keeps(old page) and lists_account(page.text, depth, account)

  page.line(depth, account_line(account))
  page.line(depth + 1, register_line(account.piece.entry))
  for find in account.finds { page.line(depth + 1, survey_line(find)) }
}

fn add_leads(edit page: Page, title: Str, leads: [Lead]) {
  claim page.keeps(old page) and every lead in leads { lists_lead(page.text, lead) }

  if leads.is_empty() { return }
  page.heading(title, leads.size)
  for lead in leads {
    page.line(1, stray_line(lead.stray))
    page.line(2, survey_line(lead.stray.find))
    add_candidates(edit page, lead)
  }
}

fn stray_line(stray: Stray) -> Text {
  claim if stray.find.is_untagged() { result == "{stray.find.location}: no tag" }

  find = stray.find
  tag = if find.is_untagged() { "no tag" } else { "tag \"{find.tag}\" {stray.why.reason}" }
  "{find.location}: {tag}"
}

fn add_candidates(edit page: Page, lead: Lead) {
  claim page.keeps(old page)
  claim every candidate in lead.candidates {
    has_line(page.text, 2, candidate_line(candidate))
      and has_line(page.text, 3, register_line(candidate.account.piece.entry))
  }

  for candidate in lead.candidates {
    page.line(2, candidate_line(candidate))
    page.line(3, register_line(candidate.account.piece.entry))
  }

  if lead.left_out > 0 {
    page.line(
      2,
      "{lead.left_out.with_noun("candidate", "candidates")} not shown; raise --suggestions for more",
    )
  } else if lead.candidates.is_empty() {
    page.line(2, "no candidates")
  }
}

fn candidate_line(candidate: Candidate) -> Text {
  claim result.starts_with("suggestion only: {candidate.account.current.text()}")
  claim if candidate.beside is some(part) { result.ends_with(", beside {part.text()}") }

  line = "suggestion only: {name(candidate.account)}? {reasons(candidate.likeness)}"
  if candidate.beside is some(part) { "{line}, beside {part.text()}" } else { line }
}

fn reasons(likeness: Likeness) -> Text {
  "fiber {likeness.fiber.text}, technique {likeness.technique.text}, size {likeness.size.text}"
}

fn add_stray_loans(edit page: Page, strays: [StrayLoan]) {
  claim page.keeps(old page) and every stray in strays { has_line(page.text, 2, loan_line(stray)) }

  if strays.is_empty() { return }
  page.heading("UNMATCHED LOANS", strays.size)
  for stray in strays {
    page.line(1, "{stray.open.loan.label.text()} {stray.why.reason}")
    page.line(2, loan_line(stray))
  }
}

fn loan_line(stray: StrayLoan) -> Text {
  claim result.starts_with("loans row {stray.open.loan.row}: on loan to {stray.open.loan.borrower}")

  "loans row {stray.open.loan.row}: {stray.open.text()}"
}

fn account_line(account: Account) -> Text {
  claim result.starts_with(account.current.text())
  claim every find in account.finds { result.contains("found in {find.location}") }
  claim every find in account.finds {
    if are_different(account.piece.garments, find.garments) {
      result.contains("found in {find.location} (garment differs)")
    }
  }

  claim every open in account.loans { result.contains("on loan to {open.loan.borrower}") }
  claim if is_sought(account) { result.ends_with(account.status().text) }
  claim if account.deaccession is some(reason) {
    if account.finds.is_empty() and account.loans.is_empty() {
      result.ends_with(": deaccessioned ({reason})")
    } else {
      result.ends_with("; also deaccessioned ({reason})")
    }
  }

  "{name(account)}: {whereabouts(account)}"
}

fn name(account: Account) -> Text {
  claim result.starts_with(account.current.text())

  registered = account.piece.label
  if registered.number == account.current.number { return account.current.text() }
  "{account.current.text()} (registered as {registered.text()})"
}

fn whereabouts(account: Account) -> Text {
  var places =
    account.finds.map(find => found_in(account, find)) + account.loans.map(open => open.text())
  if account.conflicting_return() is some(back) { places.push(back.text()) }
  if account.deaccession is some(reason) { places.push("deaccessioned ({reason})") }
  if places.is_empty() { account.status().text } else { places.join("; also ") }
}

fn found_in(account: Account, find: Find) -> Text {
  is_doubtful = garments.differ(account.piece.garments, find.garments)
  "found in {find.location}{if is_doubtful { " (garment differs)" } else { "" }}"
}

spec fn quotes(line: [u8], description: Description) -> Bool {
  (description.community.is_empty() or line.contains("community \"{description.community}\""))
    and (description.term.is_empty() or line.contains("term \"{description.term}\""))
}

// This is given only the entry, and `survey_line` only the find, so neither can mix the two up.
fn register_line(entry: Entry) -> Text {
  claim result.starts_with("register row {entry.row}") and quotes(result, entry.description)

  described("register row {entry.row}", entry.description)
}

fn survey_line(find: Find) -> Text {
  claim result.starts_with("survey row {find.row}") and quotes(result, find.description)

  described("survey row {find.row}", find.description)
}

fn described(source: Str, description: Description) -> Text {
  claim result.starts_with(source) and quotes(result, description)

  facts: List<Text> = [
    description.object,
    quoted("community", description.community),
    quoted("term", description.term),
    description.fiber,
    description.technique,
    size(description.length, description.width),
  ]

  given = facts.filter(fact => not fact.is_empty())
  if given.is_empty() { source } else { "{source}: {given.join(" | ")}" }
}

fn quoted(label: Str, words: Str) -> Text {
  if words.is_empty() { "" } else { "{label} \"{words}\"" }
}

fn size(length: Measure?, width: Measure?) -> Text {
  if length is none and width is none { return "" }
  "{descriptions.measure_text(length) else "?"} x {descriptions.measure_text(width) else "?"} cm"
}
