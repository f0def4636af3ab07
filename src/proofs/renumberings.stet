// Facts about chains of renumberings.
part of renumberings

proof fn steps_add_up(numbering: Renumberings, from: Number, first: Int, then: Int) {
  require first >= 0, then >= 0
  claim numbering.after(numbering.after(from, first), then) == numbering.after(from, first + then)
}

proof fn current_number_stays(numbering: Renumberings, number: Number, count: Int) {
  require numbering.next(number) is none
  claim numbering.after(number, count) == number
}

proof fn becomes_after(numbering: Renumberings, from: Number, steps: Steps) {
  require steps.count >= 0
  claim numbering.becomes(from, numbering.after(from, steps.count))
}

pub proof fn becomes_itself(numbering: Renumberings, number: Number) {
  claim numbering.becomes(number, number)
}

proof fn becomes_next(numbering: Renumberings, from: Number, last: Number) {
  require numbering.becomes(from, last)
  claim if numbering.next(last) is some(next) { numbering.becomes(from, next) }
  prove every steps: Steps {
    if steps.count >= 0 and numbering.after(from, steps.count) == last {
      numbering.becomes(from, numbering.next(last) else last)
    }
  } by {
    becomes_after(numbering, from, Steps { count: steps.count + 1 })
  }
}

proof fn first_step(numbering: Renumberings, from: Number, goal: Number) {
  require from != goal
  claim numbering.becomes(from, goal)
    == (numbering.next(from) is some(next) and numbering.becomes(next, goal))

  if numbering.next(from) is some(next) {
    prove every steps: Steps {
      if steps.count >= 0 and numbering.after(from, steps.count) == goal {
        numbering.becomes(next, goal)
      }
    } by {
      steps_add_up(numbering, from, 1, steps.count - 1)
    }

    prove every steps: Steps {
      if steps.count >= 0 and numbering.after(next, steps.count) == goal {
        numbering.becomes(from, goal)
      }
    } by {
      steps_add_up(numbering, from, 1, steps.count)
    }
  } else {
    prove every steps: Steps { numbering.after(from, steps.count) == from } by {
      current_number_stays(numbering, from, steps.count)
    }
  }
}

// A piece has the same current number, whichever of its numbers you start from.
pub proof fn linked_numbers_end_together(
  numbering: Renumberings,
  one: Number,
  other: Number,
  one_now: Number,
  other_now: Number,
) {
  require numbering.ends_at(one, one_now), numbering.ends_at(other, other_now)
  claim if numbering.name_one_object(one, other) { one_now == other_now }

  if numbering.becomes(one, other) {
    becomes_in_turn(numbering, one, other, other_now)
    has_one_end(numbering, one, one_now, other_now)
  } else if numbering.becomes(other, one) {
    // This mirrors the case above.
    becomes_in_turn(numbering, other, one, one_now)
    has_one_end(numbering, other, one_now, other_now)
  }
}

proof fn becomes_in_turn(numbering: Renumberings, first: Number, second: Number, third: Number) {
  require numbering.becomes(first, second), numbering.becomes(second, third)
  claim numbering.becomes(first, third)
  prove every some_steps: Steps {
    every more: Steps {
      if some_steps.count >= 0
          and more.count >= 0
          and numbering.after(first, some_steps.count) == second
          and numbering.after(second, more.count) == third {
        numbering.becomes(first, third)
      }
    }
  } by {
    steps_add_up(numbering, first, some_steps.count, more.count)
  }
}

proof fn has_one_end(numbering: Renumberings, from: Number, one: Number, other: Number) {
  require numbering.ends_at(from, one), numbering.ends_at(from, other)
  claim one == other
  prove every some_steps: Steps {
    every more: Steps {
      if some_steps.count >= 0
          and more.count >= 0
          and numbering.after(from, some_steps.count) == one
          and numbering.after(from, more.count) == other {
        one == other
      }
    }
  } by {
    // Taking both runs of steps, in either order, gives `one` and also `other`.
    steps_add_up(numbering, from, some_steps.count, more.count)
    steps_add_up(numbering, from, more.count, some_steps.count)
    current_number_stays(numbering, one, more.count)
    current_number_stays(numbering, other, some_steps.count)  // This mirrors the line above.
  }
}

proof fn shares_end(numbering: Renumberings, from: Number, later: Number) {
  require numbering.becomes(from, later), numbering.has_end(later)
  claim numbering.has_end(from)
  prove every last: Number {
    if numbering.ends_at(later, last) { numbering.ends_at(from, last) }
  } by {
    becomes_in_turn(numbering, from, later, last)
  }
}

// A part with no row of its own can only go round in a circle if its outfit does, so it's enough to
// follow the numbers that have rows.
proof fn rows_end_so_all_do(numbering: Renumberings) {
  claim if rows_end(numbering) {
    every number: Number { numbering.has_end(number) }
  }

  if rows_end(numbering) {
    prove every number: Number { numbering.has_end(number) } by {
      any_number_ends(numbering, number)
    }
  }
}

spec fn rows_end(numbering: Renumberings) -> Bool {
  every number, _ in numbering.changes { numbering.has_end(number) }
}

proof fn any_number_ends(numbering: Renumberings, number: Number) {
  require rows_end(numbering)
  claim numbering.has_end(number)

  outfit = Number { base: number.base, part: none }
  prove every steps: Steps {
    if steps.count >= 0 and numbering.next(numbering.after(outfit, steps.count)) is none {
      numbering.has_end(number)
    }
  } by {
    part_ends(numbering, number, steps.count)
  }
}

proof fn part_ends(numbering: Renumberings, number: Number, count: Int) {
  require rows_end(numbering), count >= 0
  require numbering.next(numbering.after(Number { base: number.base, part: none }, count)) is none
  claim numbering.has_end(number)
  decreases count

  if numbering.changes.has(number) { return }
  if numbering.next(number) is some(next) {
    outfit = Number { base: number.base, part: none }
    prove numbering.after(outfit, 1) == Number { base: next.base, part: none }
    steps_add_up(numbering, outfit, 1, count - 1)
    part_ends(numbering, next, count - 1)
    shares_end(numbering, number, next)
  }
}

spec fn drops_a_letter(row: Change) -> Bool {
  row.from.number.part is not none and row.to.number.part is none
}

// Following its outfit never costs a part its letter.
proof fn letter_is_dropped_by_a_row(numbering: Renumberings, once: Number, count: Int) {
  require once.part is not none, numbering.after(once, count).part is none
  claim any number, row in numbering.changes {
    drops_a_letter(row) and numbering.becomes(number, numbering.after(once, count))
  }

  decreases count

  before = numbering.after(once, count - 1)
  if before.part is none {
    letter_is_dropped_by_a_row(numbering, once, count - 1)
    prove every number, _ in numbering.changes {
      if numbering.becomes(number, before) {
        numbering.becomes(number, numbering.after(once, count))
      }
    } by {
      becomes_next(numbering, number, before)
    }
  } else {
    becomes_itself(numbering, before)
  }
}

proof fn some_row_dropped_the_letter(numbering: Renumberings, now: Number) {
  require now.part is none, numbering.was_a_part(now)
  claim any number, row in numbering.changes {
    drops_a_letter(row) and numbering.ends_at(number, now)
  }

  prove every once: Number {
    every steps: Steps {
      if once.part is not none and numbering.after(once, steps.count) == now {
        any number, row in numbering.changes {
          drops_a_letter(row) and numbering.becomes(number, now)
        }
      }
    }
  } by {
    letter_is_dropped_by_a_row(numbering, once, steps.count)
  }
}
