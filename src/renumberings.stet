// The table of old and new numbers. Its rows may come in any order, and may form chains.
part proofs/renumberings

import ./numbers { Label, Number }
import ./sheets { Columns, Mistake, Mistakes, Sheet }

pub data Change { row: Size, from: Label, to: Label }

// No number has two successors or leads back to itself, so each has one current number.
pub type Renumberings { pub readonly changes: Map<Number, Change> }
  claim every number, change in @changes { change.from.number == number }

// These terms put the rules in RULES.md into claims, and share no code with what they check.
pub spec data Steps { count: Int }

// A number's own row decides. Without one, a part follows its outfit, unless that became a part.
pub spec fn Renumberings.next(self, number: Number) -> Number? {
  match (@changes.get(number), @changes.get(Number { base: number.base, part: none })) {
    (some(own), _) => own.to.number
    (none, some(outfit)) if outfit.to.number.part is none => Number {
      base: outfit.to.number.base,
      part: number.part,
    }
    else => none
  }
}

// Where a number has got to after that many renumberings, or after all of them if it had fewer.
pub spec fn Renumberings.after(self, number: Number, count: Int) -> Number {
  decreases count

  if count <= 0 { return number }
  before = @after(number, count - 1)
  @next(before) else before
}

pub spec fn Renumberings.becomes(self, from: Number, to: Number) -> Bool {
  any steps: Steps { steps.count >= 0 and @after(from, steps.count) == to }
}

pub spec fn Renumberings.ends_at(self, from: Number, last: Number) -> Bool {
  @becomes(from, last) and @next(last) is none
}

pub spec fn Renumberings.name_one_object(self, one: Number, other: Number) -> Bool {
  @becomes(one, other) or @becomes(other, one)
}

pub spec fn Renumberings.was_a_part(self, now: Number) -> Bool {
  any once: Number { once.part is not none and @ends_at(once, now) }
}

spec fn Renumberings.has_end(self, from: Number) -> Bool {
  any last: Number { @ends_at(from, last) }
}

spec fn Renumberings.has_circle(self) -> Bool {
  any number: Number { @next(number) is some(next) and @becomes(next, number) }
}

// The table has each row that changes a number, and nothing else.
spec fn is_table_of(by_old: Map<Number, Change>, rows: [Change]) -> Bool {
  (every number, change in by_old {
    rows.has(change) and number == change.from.number and number != change.to.number
  })
    and every row in rows {
      row.from.number == row.to.number or by_old.get(row.from.number)?.to.number == row.to.number
    }
}

spec fn has_fork(rows: [Change]) -> Bool {
  any one in rows {
    any other in rows {
      one.from.number == other.from.number
        and one.to.number != other.to.number
        and one.to.number != one.from.number
        and other.to.number != other.from.number
    }
  }
}

pub fn read(text: Str, longest_range: Int) -> Sheet<Renumberings> {
  sheet = sheets.read(text, Columns { required: ["old", "new"] }, row => {
    olds = row.labels("old", longest_range)
    news = row.labels("new", longest_range)
    if olds.size != news.size {
      fail row.mistake(
        "new",
        "covers {news.size.with_noun("number", "numbers")}, but old covers {olds.size}",
      )
    }

    List.filled_by(olds.size, at => Change { row: row.number(), from: olds[at], to: news[at] })
  })

  sheet.with_contents(Renumberings.new(sheets.flattened(sheet).contents))
}

pub fn Renumberings.empty() -> Renumberings { Renumberings { changes: Map() } }

pub fn Renumberings.new(changes: [Change]) -> Renumberings {
  claim if succeeds { is_table_of(result.changes, changes) }
  claim if succeeds {
    every number: Number { result.has_end(number) }
  }

  // Only a number with two successors, or a circle, gets a table refused.
  claim if fails {
    has_fork(changes) or any refused: Renumberings {
      is_table_of(refused.changes, changes) and refused.has_circle()
    }
  }

  var by_old = Map<Number, Change>(), mistakes = List<Mistake>()
  for done, change in changes {
    invariant if mistakes.is_empty() {
      is_table_of(by_old, changes[..done])
    } else {
      has_fork(changes)
    }

    if change.from.number == change.to.number { continue }
    earlier = by_old.get_or_insert(change.from.number, change)
    if earlier.to.number != change.to.number {
      message = "{change.from.text()} already became {earlier.to.text()} in row {earlier.row}"
      mistakes.push(Mistake { row: change.row, message })
    }
  }

  renumberings = Renumberings { changes: by_old }
  mistakes.append(renumberings.circles())
  mistakes.dedup_by(mistake => mistake.row)
  if not mistakes.is_empty() { fail Mistakes { list: mistakes } }
  renumberings
}

// Follows each chain once. A chain that meets a number from its own walk is a circle.
fn Renumberings.circles(self) -> List<Mistake> {
  claim if result.is_empty() {
    every number: Number { @has_end(number) }
  } else {
    @has_circle()
  }

  var first_walk = Map<Number, Number>(), mistakes = List<Mistake>()
  for start, change in @changes {
    invariant every _, walk in first_walk { not _rest.has(walk) }
    invariant every number, _ in @changes { _rest.has(number) or first_walk.has(number) }
    invariant if mistakes.is_empty() {
      every number, _ in first_walk { @has_end(number) }
    } else {
      @has_circle()
    }

    var label = change.from
    spec earlier = first_walk
    while not first_walk.has(label.number) {
      invariant every number, walk in first_walk {
        if walk == start { @becomes(number, label.number) } else { earlier.get(number) == walk }
      }

      invariant every number, _ in earlier { first_walk.has(number) }
      invariant first_walk.has(start) or label.number == start
      invariant if mistakes.is_empty() {
        first_walk.get(label.number) != start and every number, _ in earlier { @has_end(number) }
      } else {
        @has_circle()
      }

      first_walk[label.number] = start
      proof becomes_itself(self, label.number)
      prove every number, walk in first_walk {
        if walk == start { @becomes(number, @next(label.number) else label.number) }
      } by {
        becomes_next(self, number, label.number)
      }

      spec last = label.number
      label = @successor(label.number) else break
      prove @next(last) == label.number
      if first_walk.get(label.number) == start {
        message = "following {change.from.text()} goes round in a circle through {label.text()}"
        mistakes.push(Mistake { row: change.row, message })
      }
    }

    prove if mistakes.is_empty() { @has_end(label.number) } by {
      becomes_itself(self, label.number)
    }

    prove every number, walk in first_walk {
      if mistakes.is_empty() and walk == start { @has_end(number) }
    } by {
      shares_end(self, number, label.number)
    }
  }

  proof rows_end_so_all_do(self)
  mistakes
}

// A part keeps its letter when its outfit is renumbered, unless it has a row of its own.
fn Renumberings.successor(self, number: Number) -> Label? {
  claim result?.number == @next(number)

  if @changes.get(number) is some(change) { return change.to }
  of_outfit = try @changes.get(number.whole())
  if of_outfit.to.number.part is none { of_outfit.to.with_part(number.part) } else { none }
}

pub fn Renumberings.current(self, label: Label) -> Label {
  claim @ends_at(label.number, result.number)

  var latest = label
  while @successor(latest.number) is some(next) {
    proof becomes_next(self, label.number, latest.number)
    latest = next
  }

  latest
}

// Gives the current number of each piece that once lost its letter, and what it was until then.
pub fn Renumberings.former_parts(self) -> Map<Number, Label> {
  claim every now, _ in result { @was_a_part(now) }
  claim every now: Number {
    if now.part is none and @was_a_part(now) { result.has(now) }
  }

  var former = Map<Number, Label>()
  for number, change in @changes {
    invariant every done, row in @changes {
      if not _rest.has(done) and drops_a_letter(row) {
        any now, _ in former { @ends_at(done, now) }
      }
    }

    if number.part is not none and change.to.number.part is none {
      former[@current(change.from).number] = change.from
    }
  }

  prove every now: Number {
    if now.part is none and @was_a_part(now) { former.has(now) }
  } by {
    some_row_dropped_the_letter(self, now)
    prove every number, _ in @changes {
      every last, _ in former {
        if @ends_at(number, now) and @ends_at(number, last) { last == now }
      }
    } by {
      has_one_end(self, number, now, last)
    }
  }

  former
}

// Returns whether one number became the other. Two numbers that were both changed to a third, by
// mistake, still belong to different objects.
pub fn Renumberings.are_linked(self, one: Number, other: Number) -> Bool {
  claim result == @name_one_object(one, other)

  @leads_to(one, other) or @leads_to(other, one)
}

fn Renumberings.leads_to(self, from: Number, goal: Number) -> Bool {
  claim result == @becomes(from, goal)

  var number = from
  while number != goal {
    // A step along the chain doesn't change whether the goal lies ahead.
    invariant @becomes(number, goal) == @becomes(from, goal)

    proof first_step(self, number, goal)
    next = @successor(number) else return false
    number = next.number
  }

  true
}
