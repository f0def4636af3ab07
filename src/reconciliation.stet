// Everything that's worked out from the museum's records, before any of it is worded.
import ./accounts { Ledger }
import ./catalog { Catalog }
import ./loans { OpenLoan }
import ./outfits { Outfit }
import ./survey { Find }

pub data Reconciliation { ledger: Ledger, outfits: List<Outfit> }

pub fn Reconciliation.new(catalog: Catalog, finds: [Find], loans: [OpenLoan]) -> Reconciliation {
  ledger = accounts.draw_up(catalog, finds, loans)
  Reconciliation { ledger, outfits: outfits.gather(ledger.accounts, catalog.renumberings) }
}
