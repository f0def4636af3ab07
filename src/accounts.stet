// Says what became of each registered piece.
import ./catalog { Catalog, Lookup, Unmatched, has_rival }
import ./deaccessions { Deaccession, all_name_pieces }
import ./garments { are_different }
import ./loans { LoanBook, OpenLoan, Return, is_late }
import ./numbers { Label }
import ./register { Piece }
import ./survey { Find }

// A deaccessioned piece isn't looked for, but it completes no outfit.
pub table Status | text: Str       | is_accounted_for: Bool | is_sought: Bool {
  found          | "found"         | true                   | false
  on_loan        | "on loan"       | true                   | false
  in_doubt       | "in doubt"      | false                  | true
  missing        | "missing"       | false                  | true
  deaccessioned  | "deaccessioned" | false                  | false
}

pub data Account {
  piece: Piece,
  current: Label,
  is_number_shared: Bool,
  finds: List<Find> = [],
  loans: List<OpenLoan> = [],
  returns: List<Return> = [],
  deaccession: Text? = none,  // the reason, if the piece is listed as given away or destroyed
}

// A surveyed piece that no tag ties to the register.
pub data Stray { find: Find, why: Unmatched }

pub data StrayLoan { open: OpenLoan, why: Unmatched }

pub data Ledger { accounts: List<Account>, strays: List<Stray>, stray_loans: List<StrayLoan> }

pub fn Account.status(self) -> Status {
  claim (result == :found) == not @finds.is_empty()
  claim (result == :on_loan) == (@finds.is_empty() and not @loans.is_empty())
  claim (result == :deaccessioned)
    == (@finds.is_empty() and @loans.is_empty() and @deaccession is not none)
  claim (result == :in_doubt) == (is_sought(self) and @is_number_shared)

  if not @finds.is_empty() { return :found }
  if not @loans.is_empty() { return :on_loan }
  if @deaccession is not none { return :deaccessioned }
  if @is_number_shared { :in_doubt } else { :missing }
}

// No record says what became of the piece.
pub spec fn is_sought(account: Account) -> Bool {
  account.finds.is_empty() and account.loans.is_empty() and account.deaccession is none
}

// A piece is in one place if it was found once, or is lent once, or else was deaccessioned.
pub spec fn place_count(finds: [Find], loans: [OpenLoan], deaccession: Text?) -> Int {
  finds.size + loans.size + if deaccession is none { 0 } else { 1 }
}

pub spec fn is_on_another_garment(piece: Piece, finds: [Find]) -> Bool {
  any find in finds { are_different(piece.garments, find.garments) }
}

pub spec fn came_back_while_lent(loans: [OpenLoan], own_returns: [Return]) -> Bool {
  any open in loans {
    any back in own_returns { open.loan.out < back.day }
  }
}

// If the piece has come back since an open loan went out, that loan may never have been closed.
pub fn Account.conflicting_return(self) -> Return? {
  claim (result is not none) == came_back_while_lent(@loans, @returns)

  // It's the latest return, and the first of them in a tie.
  claim if result is some(latest) {
    (every back in @returns { back.day <= latest.day })
      and @returns.first_where(back => back.day == latest.day) == latest
  }

  latest = try @returns.max_by(back => back.day)
  if @loans.any(open => open.loan.out < latest.day) { latest } else { none }
}

// The records disagree if they put the piece in two places, counting a deaccession as one, if it
// came back after an open loan went out, or if its tag is on a different garment.
pub fn Account.has_conflict(self) -> Bool {
  claim result
    == (place_count(@finds, @loans, @deaccession) > 1
      or came_back_while_lent(@loans, @returns)
      or is_on_another_garment(@piece, @finds))

  @finds.size + @loans.size > 1
    or @conflicting_return() is not none
    or (@deaccession is not none and @status().is_accounted_for)
    or @finds.any(find => garments.differ(@piece.garments, find.garments))
}

fn Account.is_settled(self) -> Bool {
  not @status().is_sought and not @has_conflict() and not @loans.any(open => open.is_overdue())
}

pub fn Ledger.with_status(self, status: Status) -> List<Account> {
  @accounts.filter(account => account.status() == status)
}

pub fn Ledger.is_settled(self) -> Bool {
  claim result
    == (@strays.is_empty() and @stray_loans.is_empty() and every account in @accounts {
      place_count(account.finds, account.loans, account.deaccession) == 1
        and not came_back_while_lent(account.loans, account.returns)
        and not is_on_another_garment(account.piece, account.finds)
        and every open in account.loans { not is_late(open) }
    })

  @strays.is_empty() and @stray_loans.is_empty() and @accounts.all(account => account.is_settled())
}

spec fn is_tagged_as(catalog: Catalog, find: Find, at: Int) -> Bool {
  opaque
  find.label() is some(label) and catalog.stands_for(label.number, at)
}

pub spec fn is_stray_loan(catalog: Catalog, open: OpenLoan) -> Bool {
  every at in 0..catalog.pieces.size { not catalog.stands_for(open.loan.label.number, at) }
}

pub spec fn is_stray(catalog: Catalog, find: Find) -> Bool {
  every at in 0..catalog.pieces.size { not is_tagged_as(catalog, find, at) }
}

pub spec fn finds_of(catalog: Catalog, finds: [Find], at: Int) -> [Find] {
  finds.filter(find => is_tagged_as(catalog, find, at))
}

pub spec fn loans_of(catalog: Catalog, loans: [OpenLoan], at: Int) -> [OpenLoan] {
  loans.filter(open => catalog.stands_for(open.loan.label.number, at))
}

pub spec fn returns_of(catalog: Catalog, all_returns: [Return], at: Int) -> [Return] {
  all_returns.filter(back => catalog.stands_for(back.label.number, at))
}

pub spec fn reason_of(catalog: Catalog, deaccessions: [Deaccession], at: Int) -> Text? {
  deaccessions.first_where(each => catalog.stands_for(each.label.number, at))?.reason
}

pub fn draw_up(
  catalog: Catalog,
  finds: [Find],
  book: LoanBook,
  deaccessions: [Deaccession],
) -> Ledger {
  proved require all_name_pieces(catalog, deaccessions)

  // Each registered piece has an account, with just the finds, loans and returns that name it, and
  // the reason from the first deaccession that does.
  claim result.accounts.size == catalog.pieces.size
  claim every at, account in result.accounts {
    account.piece == catalog.pieces[at]
      and account.current == catalog.currents[at]
      and account.is_number_shared == has_rival(catalog.currents, at)
      and account.finds == finds_of(catalog, finds, at)
      and account.loans == loans_of(catalog, book.open_loans, at)
      and account.returns == returns_of(catalog, book.returns, at)
      and account.deaccession == reason_of(catalog, deaccessions, at)
  }

  // Every other find or loan is a stray.
  claim result.strays.map(stray => stray.find) == finds.filter(find => is_stray(catalog, find))
  claim result.stray_loans.map(stray => stray.open)
    == book.open_loans.filter(open => is_stray_loan(catalog, open))

  // No untagged piece is given a number, and no one piece of cloth is counted for two.
  claim every account in result.accounts {
    every find in account.finds { not find.is_untagged() }
  }

  claim every at, account in result.accounts {
    every other in 0..at {
      every find in account.finds { not result.accounts[other].finds.has(find) }
    }
  }

  var accounts = List.filled_by(catalog.pieces.size, at => Account {
    piece: catalog.pieces[at],
    current: catalog.currents[at],
    is_number_shared: catalog.is_shared(at),
  })

  strays = enter_finds(edit accounts, catalog, finds)
  stray_loans = enter_loans(edit accounts, catalog, book.open_loans)
  enter_returns(edit accounts, catalog, book.returns)
  enter_deaccessions(edit accounts, catalog, deaccessions)
  Ledger { accounts, strays, stray_loans }
}

// Gives back the finds that belong in no account.
fn enter_finds(edit accounts: [Account], catalog: Catalog, finds: [Find]) -> List<Stray> {
  proved require accounts.size == catalog.pieces.size
  proved require every account in accounts { account.finds.is_empty() }

  var strays = List<Stray>()
  for done, find in finds {
    invariant every at, account in accounts {
      account.finds == finds_of(catalog, finds[..done], at)
    }

    invariant every at, account in accounts {
      every kept in account.finds { identify(catalog, kept) is :piece(named) and named == at }
    }

    invariant strays.map(stray => stray.find)
      == finds[..done].filter(each => is_stray(catalog, each))

    match identify(catalog, find) {
      :piece(at) => accounts[at].finds.push(find)
      :unmatched(why) => strays.push(Stray { find, why })
    }
  }

  strays
}

// Only the tag is looked at. However well a piece fits a description, that confirms nothing.
fn identify(catalog: Catalog, find: Find) -> Lookup {
  claim every at in 0..catalog.pieces.size {
    (result is :piece(named) and named == at) == is_tagged_as(catalog, find, at)
  }

  claim (result is :unmatched(_)) == is_stray(catalog, find)
  claim if result is :piece(at) { at < catalog.pieces.size and not find.is_untagged() }

  label = find.label() else return :unmatched(:not_one_number)
  catalog.look_up(label)
}

// Gives back the loans that belong in no account.
fn enter_loans(edit accounts: [Account], catalog: Catalog, loans: [OpenLoan]) -> List<StrayLoan> {
  proved require accounts.size == catalog.pieces.size
  proved require every account in accounts { account.loans.is_empty() }

  var strays = List<StrayLoan>()
  for done, open in loans {
    invariant every at, account in accounts {
      account.loans == loans_of(catalog, loans[..done], at)
    }

    invariant strays.map(stray => stray.open)
      == loans[..done].filter(each => is_stray_loan(catalog, each))

    match catalog.look_up(open.loan.label) {
      :piece(at) => accounts[at].loans.push(open)
      :unmatched(why) => strays.push(StrayLoan { open, why })
    }
  }

  strays
}

// A return that names no piece needs no attention, so it's dropped.
fn enter_returns(edit accounts: [Account], catalog: Catalog, all_returns: [Return]) {
  proved require accounts.size == catalog.pieces.size
  proved require every account in accounts { account.returns.is_empty() }

  for done, back in all_returns {
    invariant every at, account in accounts {
      account.returns == returns_of(catalog, all_returns[..done], at)
    }

    if catalog.piece_named(back.label) is some(at) { accounts[at].returns.push(back) }
  }
}

fn enter_deaccessions(edit accounts: [Account], catalog: Catalog, deaccessions: [Deaccession]) {
  proved require accounts.size == catalog.pieces.size
  proved require every account in accounts { account.deaccession is none }
  proved require all_name_pieces(catalog, deaccessions)

  for done, each in deaccessions {
    invariant every at, account in accounts {
      account.deaccession == reason_of(catalog, deaccessions[..done], at)
    }

    :piece(at) = catalog.look_up(each.label) else panic("a deaccession of no piece is refused")
    if accounts[at].deaccession is none { accounts[at].deaccession = each.reason }
  }
}

// Change all but the numbers and the tags, garments and locations included. Each registered piece
// keeps its status, and each surveyed one is counted for the same piece as before.
pub proof fn only_numbers_and_tags_count(
  catalog: Catalog,
  finds: [Find],
  other_catalog: Catalog,
  other_finds: [Find],
  book: LoanBook,
  deaccessions: [Deaccession],
) {
  require identical(catalog.renumberings, other_catalog.renumberings)
  require catalog.currents == other_catalog.currents, finds.size == other_finds.size
  require every at, piece in catalog.pieces { piece.label == other_catalog.pieces[at].label }
  require every at, find in finds { find.tag == other_finds[at].tag }
  require all_name_pieces(catalog, deaccessions)

  claim every at, account in draw_up(catalog, finds, book, deaccessions).accounts {
    account.status()
      == draw_up(other_catalog, other_finds, book, deaccessions).accounts[at].status()
  }

  claim every at, find in finds {
    every piece in 0..catalog.pieces.size {
      is_tagged_as(catalog, find, piece) == is_tagged_as(other_catalog, other_finds[at], piece)
    }
  }

  prove every at in 0..catalog.pieces.size {
    finds_of(catalog, finds, at).is_empty() == finds_of(other_catalog, other_finds, at).is_empty()
  }
}
