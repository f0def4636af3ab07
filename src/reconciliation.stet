// Everything that's worked out from the museum's records, before any of it is worded.
import ./accounts { Ledger }
import ./catalog { Catalog }
import ./deaccessions { Deaccession, all_name_pieces }
import ./loans { LoanBook, is_late }
import ./neighbors
import ./outfits { Outfit }
import ./suggestions { Lead }
import ./survey { Find }

pub data Reconciliation { ledger: Ledger, outfits: List<Outfit>, leads: List<Lead> }

pub fn Reconciliation.new(
  catalog: Catalog,
  finds: [Find],
  book: LoanBook,
  deaccessions: [Deaccession],
  most_suggestions: Size,
) -> Reconciliation {
  proved require all_name_pieces(catalog, deaccessions)

  // If an outfit is called complete, each piece that was registered under its number, or that a
  // renumbering joins to it, has a tagged find or an open loan that names that very piece.
  claim every outfit in result.outfits {
    if outfit.is_complete() {
      every part in outfit.parts {
        every at, piece in catalog.pieces {
          if piece.label.number.base == part.piece.label.number.base
              or outfits.belong_together(catalog.renumberings, part.piece, piece) {
            accounts.finds_of(catalog, finds, at).size > 0
              or accounts.loans_of(catalog, book.open_loans, at).size > 0
          }
        }
      }
    }
  }

  // All is settled exactly when each piece is in one place or else deaccessioned, no tag is on a
  // different garment, no piece has come back since an open loan went out, and no find or loan is
  // left over or late.
  claim result.ledger.is_settled()
    == ((every at in 0..catalog.pieces.size {
      accounts.place_count(
        accounts.finds_of(catalog, finds, at),
        accounts.loans_of(catalog, book.open_loans, at),
        accounts.reason_of(catalog, deaccessions, at),
      ) == 1
        and not accounts.came_back_while_lent(
          accounts.loans_of(catalog, book.open_loans, at),
          accounts.returns_of(catalog, book.returns, at),
        )
        and not accounts.is_on_another_garment(
          catalog.pieces[at],
          accounts.finds_of(catalog, finds, at),
        )
    })
      and (every find in finds { not accounts.is_stray(catalog, find) })
      and every open in book.open_loans {
        not accounts.is_stray_loan(catalog, open) and not is_late(open)
      })

  // If all is settled, an outfit can only be incomplete for want of deaccessioned parts.
  claim if result.ledger.is_settled() {
    result.leads.is_empty() and every outfit in result.outfits {
      every part in outfit.parts {
        not part.finds.is_empty() or not part.loans.is_empty() or part.deaccession is not none
      }
    }
  }

  // Every piece has its own finds, loans, returns and deaccession, and no outfit is left out.
  claim result.ledger.accounts.size == catalog.pieces.size
  claim every at, account in result.ledger.accounts {
    account.piece == catalog.pieces[at]
      and account.current == catalog.currents[at]
      and account.finds == accounts.finds_of(catalog, finds, at)
      and account.loans == accounts.loans_of(catalog, book.open_loans, at)
      and account.returns == accounts.returns_of(catalog, book.returns, at)
      and account.deaccession == accounts.reason_of(catalog, deaccessions, at)
  }

  claim every account in result.ledger.accounts {
    if outfits.is_a_part(catalog.renumberings, account) {
      any outfit in result.outfits { outfit.parts.has(account) }
    }
  }

  // Every stray gets its closest candidates, and as many as were asked for.
  claim result.leads.map(lead => lead.stray) == result.ledger.strays
  claim every lead in result.leads {
    suggestions.lists_the_closest(lead, result.ledger.accounts, result.outfits, most_suggestions)
  }

  // A candidate is beside a part of its own outfit that was found in the stray's place, if there's
  // any such part.
  claim every lead in result.leads {
    every candidate in lead.candidates {
      every outfit in result.outfits {
        if outfit.parts.has(candidate.account) {
          candidate.beside == neighbors.first_in(outfit.parts, lead.stray.find.place())
        }
      }
    }
  }

  ledger = accounts.draw_up(catalog, finds, book, deaccessions)
  gathered = outfits.gather(ledger.accounts, catalog.renumberings)
  leads = suggestions.for_strays(ledger, gathered, most_suggestions)
  prove every lead in leads {
    every candidate in lead.candidates {
      every outfit in gathered {
        if outfit.parts.has(candidate.account) {
          candidate.beside == neighbors.first_in(outfit.parts, lead.stray.find.place())
        }
      }
    }
  } by {
    neighbors.neighbors_share_an_outfit(
      gathered,
      outfit,
      candidate.account,
      lead.stray.find.place(),
    )
  }

  Reconciliation { ledger, outfits: gathered, leads }
}
