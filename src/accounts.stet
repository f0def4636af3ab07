// Says what became of each registered piece.
import ./catalog { Catalog, Lookup, Unmatched }
import ./numbers { Label }
import ./register { Piece }
import ./survey { Find }

pub table Status | text: Str  | is_accounted_for: Bool {
  found          | "found"    | true
  in_doubt       | "in doubt" | false
  missing        | "missing"  | false
}

pub data Account { piece: Piece, current: Label, is_number_shared: Bool, finds: List<Find> = [] }

// A surveyed piece that no tag ties to the register.
pub data Stray { find: Find, why: Unmatched }

pub data Ledger { accounts: List<Account>, strays: List<Stray> }

pub fn Account.status(self) -> Status {
  if not @finds.is_empty() { return :found }
  if @is_number_shared { :in_doubt } else { :missing }
}

// A piece can only be in one place.
pub fn Account.has_conflict(self) -> Bool { @finds.size > 1 }

pub fn Ledger.with_status(self, status: Status) -> List<Account> {
  @accounts.filter(account => account.status() == status)
}

pub fn Ledger.is_settled(self) -> Bool {
  @strays.is_empty()
    and @accounts.all(account => account.status().is_accounted_for and not account.has_conflict())
}

pub fn draw_up(catalog: Catalog, finds: [Find]) -> Ledger {
  var accounts = catalog.pieces.map(piece => open_account(catalog, piece)), strays = List<Stray>()
  for find in finds {
    match identify(catalog, find) {
      :piece(at) => accounts[at].finds.push(find)
      :unmatched(why) => strays.push(Stray { find, why })
    }
  }

  Ledger { accounts, strays }
}

fn open_account(catalog: Catalog, piece: Piece) -> Account {
  current = catalog.renumberings.current(piece.label)
  Account { piece, current, is_number_shared: catalog.is_shared(current.number) }
}

// Only the tag is looked at. However well a piece fits a description, that confirms nothing.
fn identify(catalog: Catalog, find: Find) -> Lookup {
  label = find.label() else return :unmatched(:not_one_number)
  catalog.look_up(label)
}
