// Gathers the parts of each outfit, however they were entered or renumbered.
import graph
import ./accounts { Account }
import ./renumberings { Renumberings }

pub data Outfit { name: Text, parts: List<Account> }

pub fn Outfit.is_complete(self) -> Bool {
  claim result == every part in @parts { not part.finds.is_empty() or not part.loans.is_empty() }

  @parts.all(part => part.status().is_accounted_for)
}

pub fn gather(accounts: [Account], renumberings: Renumberings) -> List<Outfit> {
  // No outfit leaves out a piece that was registered under the same number as one of its parts.
  claim every outfit in result {
    every part in outfit.parts {
      accounts.has(part) and every account in accounts {
        if account.piece.label.number.base == part.piece.label.number.base {
          outfit.parts.has(account)
        }
      }
    }
  }

  // Every lettered part is in an outfit.
  claim every account in accounts {
    if account.piece.label.number.part is not none {
      any outfit in result { outfit.parts.has(account) }
    }
  }

  families = Families.new(renumberings)
  groups = accounts.group_by(account => families.of(account))
  var outfits = List<Outfit>()
  for family, parts in groups {
    invariant every account in accounts {
      if account.piece.label.number.part is not none and not _rest.has(families.of(account)) {
        any outfit in outfits { outfit.parts.has(account) }
      }
    }

    prove every account in accounts {
      if families.of(account) == family { parts.has(account) }
    }

    if name_of(parts) is some(name) { outfits.push(Outfit { name, parts }) }
  }

  outfits
}

// Returns none if no piece has a letter, and so these aren't an outfit.
fn name_of(pieces: [Account]) -> Text? {
  claim if result is none {
    every each in pieces { each.piece.label.number.part is none }
  }

  if pieces.first_where(each => each.current.number.part is not none) is some(part) {
    return part.current.stem
  }

  part = try pieces.first_where(each => each.piece.label.number.part is not none)
  part.piece.label.stem
}

// Two bases are in one family if any renumbering joins them. So a part that was given a number of
// its own, or was added under the outfit's new number, still has to be accounted for.
type Families { heads: Map<Text, Text> }

fn Families.new(renumberings: Renumberings) -> Families {
  var ids = Map<Text, Size>(), sets = graph.UnionFind.new()
  for _, change in renumberings.changes {
    from: Size = ids.get_or_insert(change.from.number.base, ids.size)
    to: Size = ids.get_or_insert(change.to.number.base, ids.size)
    _ = sets.union(from, to)
  }

  bases = ids.keys()
  var heads = Map<Text, Text>()
  for id, head in sets.labels(bases.size) { heads[bases[id]] = bases[head] }
  Families { heads }
}

fn Families.of(self, account: Account) -> Text {
  base = account.piece.label.number.base
  @heads.get(base) else base
}
