// Suggests what each stray might be. This only reads the ledger, so a suggestion settles nothing,
// and the same candidate may be suggested for several strays.
import ./accounts { Account, Ledger, Stray }
import ./likeness { Likeness, Traits }

pub data Candidate { account: Account, likeness: Likeness }

// `left_out` counts the plausible candidates that didn't fit in the list.
pub data Lead { stray: Stray, candidates: List<Candidate>, left_out: Int }

data Unaccounted { account: Account, traits: Traits }

pub fn for_strays(ledger: Ledger, most: Size) -> List<Lead> {
  claim result.map(lead => lead.stray) == ledger.strays

  // A piece that was found or is on loan is never suggested.
  claim every lead in result {
    every candidate in lead.candidates {
      ledger.accounts.has(candidate.account)
        and candidate.account.finds.is_empty()
        and candidate.account.loans.is_empty()
    }
  }

  pool = ledger.accounts
    .filter(account => not account.status().is_accounted_for)
    .map(account => Unaccounted { account, traits: Traits.new(account.piece.entry.description) })
  ledger.strays.map(stray => lead_for(stray, pool, most))
}

// The best come first, and ties stay in the register's order.
fn lead_for(stray: Stray, pool: [Unaccounted], most: Size) -> Lead {
  traits = Traits.new(stray.find.description)
  var best = List<(Size, Likeness)>(), plausible = 0
  for at, other in pool {
    likeness = traits.likeness(other.traits)
    if not likeness.is_plausible() { continue }
    plausible += 1
    rank = likeness.rank()
    best.insert(best.partition_point(((_, kept)) => kept.rank() <= rank), (at, likeness))
    best.truncate(most)
  }

  candidates = best.map(((at, likeness)) => Candidate { account: pool[at].account, likeness })
  Lead { stray, candidates, left_out: plausible - best.size }
}
