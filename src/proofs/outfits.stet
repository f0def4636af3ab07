// Facts about the bases that renumberings join.
part of outfits

spec fn are_positions(ids: Map<Text, Size>) -> Bool {
  every at, base in ids.keys() { ids.get(base) == at }
}

spec fn share_a_set(ids: Map<Text, Size>, sets: graph.UnionFind, one: Text, other: Text) -> Bool {
  one == other
    or (ids.get(one) is some(this)
      and ids.get(other) is some(that)
      and sets.smallest_in_set(this) == sets.smallest_in_set(that))
}

proof fn joins_are_an_equivalence(changes: [Change]) {
  claim every base: Text { are_joined(changes, base, base) }
  claim every one: Text {
    every other: Text {
      are_joined(changes, one, other) == are_joined(changes, other, one)
    }
  }

  claim every one: Text {
    every middle: Text {
      every other: Text {
        if are_joined(changes, one, middle) and are_joined(changes, middle, other) {
          are_joined(changes, one, other)
        }
      }
    }
  }

  if changes.size > 0 { joins_are_an_equivalence(changes[..changes.size - 1]) }
}

proof fn a_row_joins_its_bases(changes: [Change], change: Change) {
  require changes.has(change)
  claim are_joined(changes, change.from.number.base, change.to.number.base)

  earlier = changes[..changes.size - 1]
  joins_are_an_equivalence(earlier)
  if changes[changes.size - 1] != change { a_row_joins_its_bases(earlier, change) }
}

proof fn later_numbers_are_joined(numbering: Renumberings, from: Number, count: Int) {
  claim are_joined(numbering.changes.values(), from.base, numbering.after(from, count).base)
  decreases count

  joins_are_an_equivalence(numbering.changes.values())
  if count <= 0 { return }
  later_numbers_are_joined(numbering, from, count - 1)
  before = numbering.after(from, count - 1)
  if numbering.changes.get(before) is some(own) {
    a_row_joins_its_bases(numbering.changes.values(), own)
  } else if numbering.changes.get(Number { base: before.base, part: none }) is some(outfit) {
    a_row_joins_its_bases(numbering.changes.values(), outfit)
  }
}

proof fn linked_numbers_are_joined(numbering: Renumberings, one: Number, other: Number) {
  require numbering.name_one_object(one, other)
  claim are_joined(numbering.changes.values(), one.base, other.base)

  joins_are_an_equivalence(numbering.changes.values())
  prove every steps: Steps {
    are_joined(numbering.changes.values(), one.base, numbering.after(one, steps.count).base)
      and are_joined(
        numbering.changes.values(),
        other.base,
        numbering.after(other, steps.count).base,
      )
  } by {
    // Either number may be the older one.
    later_numbers_are_joined(numbering, one, steps.count)
    later_numbers_are_joined(numbering, other, steps.count)
  }
}
