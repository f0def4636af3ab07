// Gathers the parts of each outfit, however they were entered or renumbered.
part proofs/outfits

import graph
import ./accounts { Account }
import ./numbers { Label, Number }
import ./register { Piece }
import ./renumberings { Change, Renumberings, Steps }

pub data Outfit { name: Text, parts: List<Account> }

pub fn Outfit.is_complete(self) -> Bool {
  claim result == every part in @parts { not part.finds.is_empty() or not part.loans.is_empty() }

  @parts.all(part => part.status().is_accounted_for)
}

// The outfit of the piece that was registered under this number.
pub spec fn outfit_of(outfits: [Outfit], number: Number) -> Outfit? {
  claim match result {
    some(outfit) => outfits.has(outfit)
      and any part in outfit.parts { part.piece.label.number == number }
    none => every outfit in outfits {
      every part in outfit.parts { part.piece.label.number != number }
    }
  }

  last = outfits.last() else return none
  if any part in last.parts { part.piece.label.number == number } { return last }
  outfit_of(outfits[..outfits.size - 1], number)
}

// Each part's number has the value that goes with its outfit, and no other number has one.
spec fn is_index<T>(by_number: Map<Number, T>, outfits: [Outfit], values: [T]) -> Bool {
  every number: Number {
    match outfit_of(outfits, number) {
      some(own) => any at, outfit in outfits {
        outfit == own and identical(by_number.get(number), values.get(at))
      }
      none => not by_number.has(number)
    }
  }
}

// Takes a value for each outfit, and files it under the registered number of each of its parts.
pub fn index_by_part<T: Copy>(outfits: [Outfit], values: [T]) -> Map<Number, T> {
  require values.size == outfits.size
  claim is_index(result, outfits, values)

  var by_number = Map<Number, T>()
  for done, outfit in outfits {
    // The outfits so far are indexed, and the loop below adds just this one's parts.
    invariant is_index(by_number, outfits[..done], values)

    spec earlier = by_number
    for at, part in outfit.parts {
      invariant every number: Number {
        if any each in outfit.parts[..at] { each.piece.label.number == number } {
          identical(by_number.get(number), values.get(done))
        } else {
          identical(by_number.get(number), earlier.get(number))
        }
      }

      by_number[part.piece.label.number] = values[done]
    }
  }

  by_number
}

// Two bases are joined if they're the same, or if these rows lead from one to the other. A row
// counts in either direction, and whatever its letters are.
pub spec fn are_joined(changes: [Change], one: Text, other: Text) -> Bool {
  last = changes.last() else return one == other
  earlier = changes[..changes.size - 1]
  from = last.from.number.base
  to = last.to.number.base
  are_joined(earlier, one, other)
    or (are_joined(earlier, one, from) and are_joined(earlier, to, other))
    or (are_joined(earlier, one, to) and are_joined(earlier, from, other))
}

pub spec fn belong_together(renumberings: Renumberings, one: Piece, other: Piece) -> Bool {
  are_joined(renumberings.changes.values(), one.label.number.base, other.label.number.base)
}

// Two pieces that have ever been numbered alike, apart from their letters, stay together.
pub proof fn no_renumbering_splits_an_outfit(
  renumberings: Renumberings,
  one: Piece,
  other: Piece,
  one_once: Number,
  other_once: Number,
) {
  require renumberings.name_one_object(one.label.number, one_once)
  require renumberings.name_one_object(other.label.number, other_once)
  require one_once.base == other_once.base
  claim belong_together(renumberings, one, other)

  // Each piece is joined to the base that they shared, and so to the other.
  linked_numbers_are_joined(renumberings, one.label.number, one_once)
  linked_numbers_are_joined(renumberings, other_once, other.label.number)
  joins_are_an_equivalence(renumberings.changes.values())
}

// If no row touches an outfit's number, it takes in no piece from another number.
pub proof fn an_untouched_outfit_stands_alone(changes: [Change], base: Text, other: Text) {
  require every change in changes {
    change.from.number.base != base and change.to.number.base != base
  }

  claim are_joined(changes, base, other) == (other == base)
}

// The piece has a letter, or has had one.
pub spec fn is_a_part(renumberings: Renumberings, account: Account) -> Bool {
  account.piece.label.number.part is not none
    or account.current.number.part is not none
    or renumberings.was_a_part(account.current.number)
}

pub fn gather(accounts: [Account], renumberings: Renumberings) -> List<Outfit> {
  // An outfit has all the pieces that are joined to any one of its parts, and no others.
  claim every outfit in result {
    every part in outfit.parts {
      every account in accounts {
        outfit.parts.has(account) == belong_together(renumberings, part.piece, account.piece)
      }
    }
  }

  // No piece is in two outfits.
  claim every at, outfit in result {
    every earlier in 0..at {
      every part in outfit.parts { not result[earlier].parts.has(part) }
    }
  }

  claim every outfit in result {
    any part in outfit.parts { is_a_part(renumberings, part) }
  }

  // No outfit leaves out a piece that was registered under the same number as one of its parts.
  claim every outfit in result {
    every part in outfit.parts {
      accounts.has(part) and every account in accounts {
        if account.piece.label.number.base == part.piece.label.number.base {
          outfit.parts.has(account)
        }
      }
    }
  }

  // Every lettered part is in an outfit.
  claim every account in accounts {
    if is_a_part(renumberings, account) {
      any outfit in result { outfit.parts.has(account) }
    }
  }

  families = Families.new(renumberings)
  former_parts = renumberings.former_parts()
  groups = accounts.group_by(account => families.of(account))
  var outfits = List<Outfit>()
  for family, parts in groups {
    invariant every account in accounts {
      if is_a_part(renumberings, account) and not _rest.has(families.of(account)) {
        any outfit in outfits { outfit.parts.has(account) }
      }
    }

    invariant every outfit in outfits {
      every part in outfit.parts {
        groups.has(families.of(part)) and not _rest.has(families.of(part))
      }
    }

    invariant every at, outfit in outfits {
      every earlier in 0..at {
        every part in outfit.parts { not outfits[earlier].parts.has(part) }
      }
    }

    prove every part in parts { families.of(part) == family }
    prove every account in accounts {
      if families.of(account) == family { parts.has(account) }
    }

    if name_of(parts, former_parts) is some(name) { outfits.push(Outfit { name, parts }) }
  }

  outfits
}

// Returns none if no piece has ever had a letter, and so these aren't an outfit.
fn name_of(pieces: [Account], former_parts: Map<Number, Label>) -> Text? {
  claim (result is none) == every each in pieces {
    each.piece.label.number.part is none
      and each.current.number.part is none
      and not former_parts.has(each.current.number)
  }

  if pieces.first_where(each => each.current.number.part is not none) is some(part) {
    return part.current.stem
  }

  if pieces.first_where(each => each.piece.label.number.part is not none) is some(part) {
    return part.piece.label.stem
  }

  part = try pieces.first_where(each => former_parts.has(each.current.number))
  former_parts[part.current.number].stem
}

// Two bases are in one family if any renumbering joins them. So a part that was given a number of
// its own, or was added under the outfit's new number, still has to be accounted for.
type Families { heads: Map<Text, Text> }

fn Families.new(renumberings: Renumberings) -> Families {
  claim every one: Text {
    every other: Text {
      (result.head(one) == result.head(other))
        == are_joined(renumberings.changes.values(), one, other)
    }
  }

  changes = renumberings.changes.values()
  var ids = Map<Text, Size>(), sets = graph.UnionFind.new()
  for done, change in changes {
    invariant are_positions(ids)
    invariant every id: Int {
      if 0 <= id < ids.size {
        0 <= sets.smallest_in_set(id) < ids.size
      } else {
        sets.smallest_in_set(id) == id
      }
    }

    invariant every one: Text {
      every other: Text {
        share_a_set(ids, sets, one, other) == are_joined(changes[..done], one, other)
      }
    }

    from: Size = ids.get_or_insert(change.from.number.base, ids.size)
    to: Size = ids.get_or_insert(change.to.number.base, ids.size)
    _ = sets.union(from, to)
  }

  bases = ids.keys()
  var heads = Map<Text, Text>()
  for id, head in sets.labels(bases.size) {
    invariant every base: Text {
      if ids.get(base) is some(at) and at < id {
        heads.get(base) == bases[sets.smallest_in_set(at)]
      } else {
        not heads.has(base)
      }
    }

    heads[bases[id]] = bases[head]
  }

  Families { heads }
}

fn Families.head(self, base: Text) -> Text { @heads.get(base) else base }

fn Families.of(self, account: Account) -> Text { @head(account.piece.label.number.base) }
