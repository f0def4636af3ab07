// Suggests what each stray might be. This only reads the ledger, so a suggestion settles nothing,
// and the same candidate may be suggested for several strays.
import ./accounts { Account, Ledger, Stray, is_sought }
import ./garments { Garment, are_different }
import ./likeness { Likeness, Traits }
import ./neighbors { Neighbors, neighbor }
import ./numbers { Label }
import ./outfits { Outfit }

// `beside` is the first part of the candidate's outfit that was found where the stray lies.
pub data Candidate { account: Account, likeness: Likeness, beside: Label? }

// `left_out` counts the plausible candidates that didn't fit in the list.
pub data Lead { stray: Stray, candidates: List<Candidate>, left_out: Int }

// The two sides of a comparison, each with what can be worked out beforehand.
data Unidentified { traits: Traits, place: Text?, garments: List<Garment> }
data Sought { account: Account, traits: Traits, neighbors: Frozen<Neighbors>? }

fn Sought.neighbor_in(self, place: Text?) -> read Label? { (try @neighbors).get(try place) }

fn Unidentified.likeness(self, other: Sought) -> Likeness {
  is_beside_outfit = other.neighbor_in(@place) is not none
  Likeness { ..@traits.likeness(other.traits), is_beside_outfit }
}

fn Unidentified.could_be(self, other: Sought) -> Bool {
  not garments.differ(other.account.piece.garments, @garments)
}

spec fn Unidentified.accepts(self, other: Sought) -> Bool {
  @could_be(other) and @likeness(other).is_plausible()
}

spec fn beside(stray: Stray, account: Account, outfits: [Outfit]) -> Label? {
  neighbor(outfits, account.piece.label.number, stray.find.place())
}

spec fn likeness_of(stray: Stray, account: Account, outfits: [Outfit]) -> Likeness {
  Likeness {
    ..Traits.new(stray.find.description).likeness(Traits.new(account.piece.entry.description)),
    is_beside_outfit: beside(stray, account, outfits) is not none,
  }
}

spec fn is_candidate(stray: Stray, account: Account, outfits: [Outfit]) -> Bool {
  is_sought(account)
    and not are_different(account.piece.garments, stray.find.garments)
    and likeness_of(stray, account, outfits).is_plausible()
}

// The list has as many candidates as it may, in order, and leaves out none that's closer.
pub spec fn lists_the_closest(
  lead: Lead,
  accounts: [Account],
  outfits: [Outfit],
  most: Int,
) -> Bool {
  opaque
  Lead { stray, candidates, left_out } = lead
  total = accounts.count(account => is_candidate(stray, account, outfits))
  candidates.size == min(total, most)
    and left_out == total - candidates.size
    and (every at, listed in candidates {
      is_candidate(stray, listed.account, outfits)
        and listed.likeness == likeness_of(stray, listed.account, outfits)
        and listed.beside == beside(stray, listed.account, outfits)
        and every earlier in 0..at {
          candidates[earlier].likeness.rank() <= listed.likeness.rank()
        }
    })
    and every account in accounts { not is_passed_over(lead, account, outfits) }
}

spec fn is_passed_over(lead: Lead, account: Account, outfits: [Outfit]) -> Bool {
  is_candidate(lead.stray, account, outfits)
    and (every listed in lead.candidates { listed.account != account })
    and (lead.left_out == 0 or any listed in lead.candidates {
      likeness_of(lead.stray, account, outfits).rank() < listed.likeness.rank()
    })
}

pub fn for_strays(ledger: Ledger, outfits: [Outfit], most: Size) -> List<Lead> {
  claim result.map(lead => lead.stray) == ledger.strays

  // A piece that was found, is on loan or was deaccessioned is never suggested.
  claim every lead in result {
    every candidate in lead.candidates {
      ledger.accounts.has(candidate.account)
        and candidate.account.finds.is_empty()
        and candidate.account.loans.is_empty()
        and candidate.account.deaccession is none
    }
  }

  claim every lead in result { lists_the_closest(lead, ledger.accounts, outfits, most) }

  by_part = neighbors.by_part(outfits)
  pool = ledger.accounts.filter(account => account.status().is_sought).map(account => Sought {
    account,
    traits: Traits.new(account.piece.entry.description),
    neighbors: by_part.get(account.piece.label.number),
  })

  gathered: ProofOnly<List<Outfit>> = proof_only(outfits)
  leads = ledger.strays.map(stray => lead_for(stray, pool, gathered, most))
  prove pool.map(each => each.account) == sought(ledger.accounts)
  prove every lead in leads { lists_the_closest(lead, ledger.accounts, outfits, most) } by {
    the_rest_are_no_candidates(lead, ledger.accounts, outfits, most)
  }

  leads
}

spec fn sought(accounts: [Account]) -> [Account] { accounts.filter(account => is_sought(account)) }

proof fn the_rest_are_no_candidates(lead: Lead, accounts: [Account], outfits: [Outfit], most: Int) {
  require lists_the_closest(lead, sought(accounts), outfits, most)
  claim lists_the_closest(lead, accounts, outfits, most)
}

fn lead_for(stray: Stray, pool: [Sought], outfits: ProofOnly<List<Outfit>>, most: Size) -> Lead {
  proved require every each in pool {
    is_sought(each.account)
      and each.traits == Traits.new(each.account.piece.entry.description)
      and each.neighbor_in(stray.find.place()) == beside(stray, each.account, outfits)
  }

  claim lists_the_closest(result, pool.map(each => each.account), outfits, most)

  find = stray.find
  piece = Unidentified {
    traits: Traits.new(find.description),
    place: find.place(),
    garments: find.garments,
  }

  // The comparison that was prepared is the one that the claims describe.
  prove every other in pool {
    piece.likeness(other) == likeness_of(stray, other.account, outfits)
      and piece.accepts(other) == is_candidate(stray, other.account, outfits)
  }

  (best, plausible) = closest(piece, pool, most)
  candidates = best.map(((at, likeness)) => Candidate {
    account: pool[at].account,
    likeness,
    beside: pool[at].neighbor_in(piece.place),
  })

  Lead { stray, candidates, left_out: plausible - best.size }
}

// Ties stay in the register's order.
spec fn precedes(one: (Int, Likeness), other: (Int, Likeness)) -> Bool {
  one.1.rank() < other.1.rank() or (one.1.rank() == other.1.rank() and one.0 < other.0)
}

spec fn are_closest(
  best: [(Size, Likeness)],
  piece: Unidentified,
  pool: [Sought],
  is_cut_short: Bool,
) -> Bool {
  (every place, (at, likeness) in best {
    at < pool.size
      and likeness == piece.likeness(pool[at])
      and piece.accepts(pool[at])
      and every earlier in 0..place { precedes(best[earlier], best[place]) }
  })
    and every at, other in pool {
      if piece.accepts(other) {
        (any kept in best { kept.0 == at })
          or (is_cut_short and every kept in best { precedes(kept, (at, piece.likeness(other))) })
      }
    }
}

// Take the garments away from both sides, and ask for every candidate. Those that were listed are
// still there, with the same likeness and in the same order, and only different garments are added.
pub proof fn garments_only_rule_out(
  piece: Unidentified,
  pool: [Sought],
  bare_piece: Unidentified,
  bare_pool: [Sought],
  most: Size,
) {
  require bare_piece.traits == piece.traits, bare_piece.place == piece.place
  require bare_piece.garments.is_empty(), bare_pool.size == pool.size, pool.size <= most
  require every at, other in pool {
    bare_pool[at].traits == other.traits and identical(bare_pool[at].neighbors, other.neighbors)
  }

  spec kept = closest(piece, pool, most).0
  spec whole = closest(bare_piece, bare_pool, most).0
  claim every each in kept { whole.has(each) }
  claim every each in whole {
    kept.has(each) == not are_different(pool[each.0].account.piece.garments, piece.garments)
  }

  claim every later in 0..kept.size {
    every earlier in 0..later {
      every i in 0..whole.size {
        every j in 0..whole.size {
          if whole[i] == kept[earlier] and whole[j] == kept[later] { i < j }
        }
      }
    }
  }
}

// Returns the best few, with their positions in the pool, and how many are plausible in all.
fn closest(piece: Unidentified, pool: [Sought], most: Size) -> (List<(Size, Likeness)>, Int) {
  claim result.1 == pool.count(other => piece.accepts(other))
  claim result.0.size == min(result.1, most) and are_closest(result.0, piece, pool, result.1 > most)

  var best = List<(Size, Likeness)>(), plausible = 0
  for at, other in pool {
    invariant plausible == pool[..at].count(each => piece.accepts(each))
    invariant best.size == min(plausible, most)
      and are_closest(best, piece, pool[..at], plausible > most)

    if not piece.could_be(other) { continue }
    likeness = piece.likeness(other)
    if not likeness.is_plausible() { continue }
    plausible += 1
    rank = likeness.rank()
    place = best.partition_point(((_, kept)) => kept.rank() <= rank)
    prove every i, kept in best {
      if i < place { precedes(kept, (at, likeness)) } else { precedes((at, likeness), kept) }
    }

    best.insert(place, (at, likeness))
    best.truncate(most)
  }

  (best, plausible)
}
