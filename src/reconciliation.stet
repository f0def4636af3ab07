// Everything that's worked out from the museum's records, before any of it is worded.
import ./accounts { Ledger }
import ./catalog { Catalog }
import ./loans { OpenLoan }
import ./outfits { Outfit }
import ./suggestions { Lead }
import ./survey { Find }

pub data Reconciliation { ledger: Ledger, outfits: List<Outfit>, leads: List<Lead> }

pub fn Reconciliation.new(
  catalog: Catalog,
  finds: [Find],
  loans: [OpenLoan],
  most_suggestions: Size,
) -> Reconciliation {
  ledger = accounts.draw_up(catalog, finds, loans)
  Reconciliation {
    ledger,
    outfits: outfits.gather(ledger.accounts, catalog.renumberings),
    leads: suggestions.for_strays(ledger, most_suggestions),
  }
}
