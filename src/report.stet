// The report that people read. It lists what needs attention, and only counts the rest.
import ./accounts { Account, Ledger, Status, StrayLoan }
import ./descriptions { Description, Measure }
import ./likeness { Likeness }
import ./outfits { Outfit }
import ./page { Page }
import ./reconciliation { Reconciliation }
import ./suggestions { Lead }
import ./survey { Find }

pub fn write(reconciliation: Reconciliation) -> Text {
  ledger = reconciliation.ledger
  var page = Page.new()
  add_summary(edit page, ledger)
  add_outfits(edit page, reconciliation.outfits)
  add_accounts(edit page, "MISSING", ledger.with_status(:missing))
  add_accounts(edit page, "IN DOUBT: ENTRIES THAT SHARE A NUMBER", ledger.with_status(:in_doubt))
  add_accounts(
    edit page,
    "RECORDS THAT DISAGREE",
    ledger.accounts.filter(each => each.has_conflict()),
  )
  leads = reconciliation.leads
  add_leads(edit page, "UNTAGGED PIECES", leads.filter(lead => lead.stray.find.is_untagged()))
  add_leads(edit page, "UNMATCHED TAGS", leads.filter(lead => not lead.stray.find.is_untagged()))
  add_stray_loans(edit page, ledger.stray_loans)
  add_accounts(edit page, "ON LOAN", ledger.with_status(:on_loan))
  page.text
}

fn add_summary(edit page: Page, ledger: Ledger) {
  counts = Status.all.map(
    status => "{ledger.accounts.count(each => each.status() == status)} {status.text}"
  )
  page.line(0, "Registered pieces: {ledger.accounts.size} ({counts.join(", ")})")

  matched = ledger.accounts.sum(account => account.finds.size)
  untagged = ledger.strays.count(stray => stray.find.is_untagged())
  kinds =
    "{matched} matched, {untagged} untagged, {ledger.strays.size - untagged} with unmatched tags"
  page.line(0, "Surveyed pieces: {matched + ledger.strays.size} ({kinds})")
}

fn add_outfits(edit page: Page, outfits: [Outfit]) {
  incomplete = outfits.filter(outfit => not outfit.is_complete())
  counts = "{outfits.size - incomplete.size} complete, {incomplete.size} incomplete"
  page.line(0, "Outfits: {outfits.size} ({counts})")
  if incomplete.is_empty() { return }

  page.heading("INCOMPLETE OUTFITS", incomplete.size)
  for outfit in incomplete {
    present = outfit.parts.count(part => part.status().is_accounted_for)
    page.line(
      1,
      "{outfit.name}: {present} of {outfit.parts.size.with_noun("part", "parts")} accounted for",
    )
    for part in outfit.parts { add_account(edit page, 2, part) }
  }
}

fn add_accounts(edit page: Page, title: Str, accounts: [Account]) {
  if accounts.is_empty() { return }
  page.heading(title, accounts.size)
  for account in accounts { add_account(edit page, 1, account) }
}

fn add_account(edit page: Page, depth: Size, account: Account) {
  page.line(depth, "{name(account)}: {whereabouts(account)}")
  page.line(depth + 1, register_line(account))
  for find in account.finds { page.line(depth + 1, survey_line(find)) }
}

fn add_leads(edit page: Page, title: Str, leads: [Lead]) {
  if leads.is_empty() { return }
  page.heading(title, leads.size)
  for lead in leads {
    find = lead.stray.find
    tag = if find.is_untagged() { "no tag" } else { "tag \"{find.tag}\" {lead.stray.why.reason}" }
    page.line(1, "{find.location}: {tag}")
    page.line(2, survey_line(find))
    add_candidates(edit page, lead)
  }
}

fn add_candidates(edit page: Page, lead: Lead) {
  for candidate in lead.candidates {
    page.line(2, "suggestion only: {name(candidate.account)}? {reasons(candidate.likeness)}")
    page.line(3, register_line(candidate.account))
  }

  if lead.left_out > 0 {
    page.line(
      2,
      "{lead.left_out.with_noun("candidate", "candidates")} not shown; raise --suggestions for more",
    )
  } else if lead.candidates.is_empty() {
    page.line(2, "no candidates")
  }
}

fn reasons(likeness: Likeness) -> Text {
  "fiber {likeness.fiber.text}, technique {likeness.technique.text}, size {likeness.size.text}"
}

fn add_stray_loans(edit page: Page, strays: [StrayLoan]) {
  if strays.is_empty() { return }
  page.heading("UNMATCHED LOANS", strays.size)
  for stray in strays {
    page.line(1, "{stray.open.loan.label.text()} {stray.why.reason}")
    page.line(2, "loans row {stray.open.loan.row}: {stray.open.text()}")
  }
}

fn name(account: Account) -> Text {
  registered = account.piece.label
  if registered.number == account.current.number { return registered.text() }
  "{account.current.text()} (registered as {registered.text()})"
}

fn whereabouts(account: Account) -> Text {
  places =
    account.finds.map(find => "found in {find.location}") + account.loans.map(open => open.text())
  if places.is_empty() { account.status().text } else { places.join("; also ") }
}

fn register_line(account: Account) -> Text {
  entry = account.piece.entry
  described("register row {entry.row}", entry.description)
}

fn survey_line(find: Find) -> Text { described("survey row {find.row}", find.description) }

fn described(source: Str, description: Description) -> Text {
  facts: List<Text> = [
    description.object,
    quoted("community", description.community),
    quoted("term", description.term),
    description.fiber,
    description.technique,
    size(description.length, description.width),
  ]

  given = facts.filter(fact => not fact.is_empty())
  if given.is_empty() { source } else { "{source}: {given.join(" | ")}" }
}

fn quoted(label: Str, words: Str) -> Text {
  if words.is_empty() { "" } else { "{label} \"{words}\"" }
}

fn size(length: Measure?, width: Measure?) -> Text {
  if length is none and width is none { return "" }
  "{descriptions.measure_text(length) else "?"} x {descriptions.measure_text(width) else "?"} cm"
}
