// Compares the reconciliation with a slow model of RULES.md, in a world of few numbers.
import time { Date }
import ./catalog { Unmatched }
import ./deaccessions
import ./loans
import ./register
import ./renumberings
import ./sheets { Mistakes }
import ./survey

type Base = Int where 1 <= it <= 5
type Part = whole | a | b
type Day = Int where 1 <= it <= 3
data Id { base: Base, part: Part }

table Place    | cell: Str | id: Int {
  drawer       | "Cajón"   | 1
  drawer_again | " CAJON " | 1
  box          | "Caja"    | 2
}

type Record =
  | entry(Id)
  | outfit(Base)
  | change(Id, Id)
  | outfit_change(Base, Base)
  | tag(Id, Place)
  | no_tag(Place)
  | loan(Id, Day, Day?)
  | deaccession(Id)

const survey_day = 2

fn Id.text(self) -> Text {
  if @part is :whole { "{@base}" } else { "{@base}{@part.name}" }
}

// The same records, as the program's files and as the model's lists.
type World {
  register_file: Text = "number,fiber\n",
  changes_file: Text = "old,new\n",
  survey_file: Text = "tag,location,fiber\n",
  loans_file: Text = "number,borrower,out,returned\n",
  pieces: List<Id> = [],
  changes: List<(Id, Id)> = [],
  tags: List<(Id?, Place)> = [],
  lent: List<(Id, Day)> = [],
  returned: List<(Id, Day)> = [],
  listed: List<Id> = [],
}

fn World.add(edit self, record: Record) {
  match record {
    :entry(id) => {
      @register_file.add("{id.text()},lana\n")
      @pieces.push(id)
    }
    :outfit(base) => {
      @register_file.add("{base}a-b,lana\n")
      @pieces.extend([Id { base, part: :a }, Id { base, part: :b }])
    }
    :change(from, to) => @add_change(from, to)
    :outfit_change(from, to) =>
      @add_change(Id { base: from, part: :whole }, Id { base: to, part: :whole })
    :tag(id, place) => {
      @survey_file.add("0{id.text().upper_ascii()},{place.cell},lana\n")
      @tags.push((id, place))
    }
    :no_tag(place) => {
      @survey_file.add(",{place.cell},lana\n")
      @tags.push((none, place))
    }
    :loan(id, out, back) => {
      returned = if back is some(day) { "2026-01-0{max(out, day)}" } else { "" }
      @loans_file.add("{id.text()},M,2026-01-0{out},{returned}\n")
      if out <= survey_day and (back else 9) > survey_day { @lent.push((id, out)) }
      if back is some(day) and max(out, day) <= survey_day { @returned.push((id, max(out, day))) }
    }
    :deaccession(id) => @listed.push(id)
  }
}

fn World.add_change(edit self, from: Id, to: Id) {
  @changes_file.add("{from.text()},{to.text()}\n")
  if from != to { @changes.push((from, to)) }
}

fn World.next(self, id: Id) -> Id? {
  for (from, to) in @changes {
    if from == id { return to }
  }

  for (from, to) in @changes {
    if from.base == id.base and from.part is :whole and to.part is :whole {
      return Id { base: to.base, part: id.part }
    }
  }

  none
}

// There are only 15 numbers, so a longer history has gone round in a circle.
fn World.history(self, id: Id) -> List<Id> {
  var history: List<Id> = [id]
  while history.size <= 15 and @next(history[history.size - 1]) is some(next) { history.push(next) }
  history
}

fn World.now(self, id: Id) -> Id { @history(id).last() else panic("a history isn't empty") }

fn World.is_contradictory(self) -> Bool {
  @changes.any(((from, to)) => @next(from) != to or @history(from).size > 15)
}

fn World.is_shared(self, piece: Id) -> Bool {
  @pieces.count(other => @now(other) == @now(piece)) > 1
}

fn World.names(self, id: Id, piece: Id) -> Bool {
  not @is_shared(piece) and (@history(id).has(piece) or @history(piece).has(id))
}

fn World.status(self, piece: Id) -> Str {
  if @tags.any(((tag, _)) => tag is some(id) and @names(id, piece)) { return "found" }
  if @lent.any(((id, _)) => @names(id, piece)) { return "on loan" }
  if @is_shared(piece) { return "in doubt" }
  if @listed.any(id => @names(id, piece)) { "deaccessioned" } else { "missing" }
}

fn World.is_registered(self, id: Id) -> Bool { @pieces.any(piece => @names(id, piece)) }

// Says why a number names no piece.
fn World.why_unmatched(self, id: Id) -> Unmatched {
  holders = @pieces.count(piece => @now(piece) == @now(id))
  if holders > 1 { return :in_doubt }
  for piece in @pieces {
    for part in [Part.a, :b] {
      lettered = Id { base: id.base, part }
      if id.part is :whole and (@history(lettered).has(piece) or @history(piece).has(lettered)) {
        return :needs_letter
      }

      // Or it has become the bare number of an outfit, as that was registered or as it is today.
      if holders == 0
          and @now(id).part is :whole
          and [piece, @now(piece)].has(Id { base: @now(id).base, part }) {
        return :needs_letter
      }
    }
  }

  :unregistered
}

// Each row's reason is its own number, so that the rows that name one piece can be told apart.
fn deaccessions_file(ids: [Id]) -> Text {
  "number,reason\n{ids.map(id => "{id.text()},as {id.text()}\n").join("")}"
}

fn World.reason(self, piece: Id) -> Text? {
  first = try @listed.first_where(id => @names(id, piece))
  "as {first.text()}"
}

fn World.disagrees(self, piece: Id) -> Bool {
  seen = @tags.count(((tag, _)) => tag is some(id) and @names(id, piece))
    + @lent.count(((id, _)) => @names(id, piece))
  has_come_back = @lent.any(((lent, out)) => {
    @names(lent, piece) and @returned.any(((id, back)) => @names(id, piece) and back > out)
  })

  seen > 1 or has_come_back or (seen == 1 and @reason(piece) is not none)
}

// Expects just the rows that name no one piece to be refused, and reads the table without them.
fn World.mended_deaccessions(self, catalog: Catalog) -> List<Deaccession> {
  var refused = List<Id>()
  _ = deaccessions.read(deaccessions_file(@listed), 9, catalog) catch Mistakes(e) {
    refused = e.list.map(mistake => @listed[mistake.row - 2])
  }

  expect refused == @listed.filter(id => not @is_registered(id))
  deaccessions.read(
    deaccessions_file(@listed.filter(id => @is_registered(id))),
    9,
    catalog,
  ).contents
}

fn World.family(self, piece: Id) -> List<Id> {
  var bases: List<Int> = [piece.base]
  for _ in 0..5 {
    for (from, to) in @changes {
      if bases.has(from.base) { _ = bases.push_unique(to.base) }
      if bases.has(to.base) { _ = bases.push_unique(from.base) }
    }
  }

  @pieces.filter(other => bases.has(other.base))
}

fn World.has_had_a_letter(self, piece: Id) -> Bool {
  for base in 1..=5 {
    if [Part.a, :b].any(part => @now(Id { base, part }) == @now(piece)) { return true }
  }

  false
}

fn World.beside(self, piece: Id, place: Place) -> Id? {
  parts = @family(piece)
  if not parts.any(part => @has_had_a_letter(part)) { return none }
  first = try parts.first_where(part => @tags.any(((tag, seen)) => {
    seen.id == place.id and tag is some(id) and @names(id, part)
  }))

  @now(first)
}

fn World.outfits(self) -> List<(List<Text>, Bool)> {
  var found = List<(List<Text>, Bool)>()
  for piece in @pieces {
    parts = @family(piece)
    if not parts.any(part => @has_had_a_letter(part)) { continue }
    is_complete = parts.all(part => @status(part) == "found" or @status(part) == "on loan")
    _ = found.push_unique((parts.map(part => part.text()), is_complete))
  }

  found
}

fn expect_agreement(records: [Record]) {
  var world = World {}
  for record in records { world.add(record) }

  numbering = renumberings.read(world.changes_file, 9).contents catch _ {
    expect world.is_contradictory()
    return
  }

  expect not world.is_contradictory()
  day = Date.of(2026, 1, survey_day) else panic("that's a date")
  today = Date.of(2026, 1, 3) else panic("that's a date")
  catalog = Catalog.new(register.read(world.register_file, 9).contents, numbering)
  book = LoanBook.as_of(day, loans.read(world.loans_file, 9, today).contents)
  result = Reconciliation.new(
    catalog,
    survey.read(world.survey_file).contents,
    book,
    world.mended_deaccessions(catalog),
    1000,
  )

  expect result.ledger.accounts.map(each => "{each.current.text()} {each.status().text}")
    == world.pieces.map(piece => "{world.now(piece).text()} {world.status(piece)}")
  expect result.ledger.accounts.map(each => (each.deaccession, each.has_conflict()))
    == world.pieces.map(piece => (world.reason(piece), world.disagrees(piece)))
  expect result.outfits.map(
    each => (each.parts.map(part => part.piece.label.text()), each.is_complete())
  ) == world.outfits()
  expect result.ledger.stray_loans.map(stray => stray.why)
    == world.lent
      .filter(((id, _)) => not world.is_registered(id))
      .map(((id, _)) => world.why_unmatched(id))
  strays = world.tags.filter(
    ((tag, _)) => not world.pieces.any(piece => tag is some(id) and world.names(id, piece))
  )
  expect result.leads.size == strays.size

  // Everything is wool, so each stray is offered every piece that's missing or in doubt, and
  // those that are beside their outfits come first.
  lost = world.pieces.filter(piece => world.status(piece) is "missing" | "in doubt")
  for at, lead in result.leads {
    if strays[at].0 is some(id) { expect lead.stray.why == world.why_unmatched(id) }
    expected = lost.map(id => (id.text(), world.beside(id, strays[at].1)?.text()))
    expect lead.candidates.map(each => (each.account.piece.label.text(), each.beside?.text()))
      == expected.sorted_by(each => each.1 is none)
  }
}

test "generated records agree with the model" (records: List<Record>) { expect_agreement(records) }

// Generated records seldom line up into a chain with a tag at its end, so this tries them all.
test "every pair of renumberings among three bases agrees with the model" {
  var ids = List<Id>()
  for base in 1..=3 {
    ids.extend([Id { base, part: :whole }, Id { base, part: :b }])
  }

  first = Record.change(each(ids), each(ids))
  for from in ids {
    for to in ids {
      for tag in ids {
        expect_agreement([
          :outfit(1),
          first,
          :change(from, to),
          :tag(Id { base: 1, part: :a }, :drawer),
          :tag(tag, :box),
          :no_tag(:drawer_again),
        ])

        // The number that was on the tag is listed instead, before another name for 1b.
        expect_agreement([
          :outfit(1),
          first,
          :change(from, to),
          :deaccession(tag),
          :deaccession(Id { base: 1, part: :b }),
          :tag(Id { base: 1, part: :a }, :drawer),
          :no_tag(:drawer_again),
        ])
      }
    }
  }
}

test "a bare number is explained as the model explains it when its part is in doubt" {
  var ids = List<Id>()
  for base in 1..=3 {
    ids.extend([Id { base, part: :whole }, Id { base, part: :b }])
  }

  first = Record.change(each(ids), each(ids))
  entry = Record.entry(Id { base: 1, part: :b })
  for from in ids {
    for to in ids {
      expect_agreement(
        [entry, entry, first, :change(from, to)] + ids.map(id => Record.tag(id, :box))
      )
    }
  }
}
