// Says what became of each registered piece.
import ./catalog { Catalog, Lookup, Unmatched }
import ./loans { OpenLoan }
import ./numbers { Label }
import ./register { Piece }
import ./survey { Find }

pub table Status | text: Str  | is_accounted_for: Bool {
  found          | "found"    | true
  on_loan        | "on loan"  | true
  in_doubt       | "in doubt" | false
  missing        | "missing"  | false
}

pub data Account {
  piece: Piece,
  current: Label,
  is_number_shared: Bool,
  finds: List<Find> = [],
  loans: List<OpenLoan> = [],
}

// A surveyed piece that no tag ties to the register.
pub data Stray { find: Find, why: Unmatched }

pub data StrayLoan { open: OpenLoan, why: Unmatched }

pub data Ledger { accounts: List<Account>, strays: List<Stray>, stray_loans: List<StrayLoan> }

pub fn Account.status(self) -> Status {
  if not @finds.is_empty() { return :found }
  if not @loans.is_empty() { return :on_loan }
  if @is_number_shared { :in_doubt } else { :missing }
}

// A piece can only be in one place.
pub fn Account.has_conflict(self) -> Bool { @finds.size + @loans.size > 1 }

fn Account.is_settled(self) -> Bool {
  @status().is_accounted_for and not @has_conflict() and not @loans.any(open => open.is_overdue())
}

pub fn Ledger.with_status(self, status: Status) -> List<Account> {
  @accounts.filter(account => account.status() == status)
}

pub fn Ledger.is_settled(self) -> Bool {
  @strays.is_empty() and @stray_loans.is_empty() and @accounts.all(account => account.is_settled())
}

pub fn draw_up(catalog: Catalog, finds: [Find], loans: [OpenLoan]) -> Ledger {
  var accounts = catalog.pieces.map(piece => open_account(catalog, piece)), strays = List<Stray>()
  for find in finds {
    match identify(catalog, find) {
      :piece(at) => accounts[at].finds.push(find)
      :unmatched(why) => strays.push(Stray { find, why })
    }
  }

  var stray_loans = List<StrayLoan>()
  for open in loans {
    match catalog.look_up(open.loan.label) {
      :piece(at) => accounts[at].loans.push(open)
      :unmatched(why) => stray_loans.push(StrayLoan { open, why })
    }
  }

  Ledger { accounts, strays, stray_loans }
}

fn open_account(catalog: Catalog, piece: Piece) -> Account {
  current = catalog.renumberings.current(piece.label)
  Account { piece, current, is_number_shared: catalog.is_shared(current.number) }
}

// Only the tag is looked at. However well a piece fits a description, that confirms nothing.
fn identify(catalog: Catalog, find: Find) -> Lookup {
  label = find.label() else return :unmatched(:not_one_number)
  catalog.look_up(label)
}
