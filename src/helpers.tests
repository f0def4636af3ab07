// Helpers that several modules' tests share. Those that run the whole command are in main.tests.
import ./accounts { Ledger }
import ./catalog { Catalog }
import ./loans { LoanBook }
import ./register
import ./renumberings { Renumberings }
import ./sheets { Mistakes }
import ./survey

// Writes any text as one cell of a CSV file.
pub fn quoted(text: Str) -> Text { "\"{text.replace("\"", "\"\"")}\"" }

// Gives the row and the message of each mistake, or an empty list if the file is accepted.
pub fn mistakes<T: Owned>(read: fn() -> T fails Mistakes) -> List<Text> {
  _ = read() catch e { return e.list.map(each => "{each.row}: {each.message}") }
  []
}

// The rest take a file's rows with spaces between them, as in "1-3 4a-b" or "1,T-1 2,T-2".
pub fn renumberings_of(changes: Str) -> Renumberings {
  renumberings.read("old,new\n{changes.replace(" ", "\n")}\n", 100).contents
}

pub fn catalog_of(entries: Str, changes: Str) -> Catalog {
  pieces = register.read("number\n{entries.replace(" ", "\n")}\n", 100).contents
  Catalog.new(pieces, renumberings_of(changes))
}

pub fn ledger_of(entries: Str, tags: Str, changes: Str) -> Ledger {
  finds = survey.read("location,tag\nD,{tags.replace(" ", "\nD,")}\n").contents
  accounts.draw_up(catalog_of(entries, changes), finds, LoanBook.empty(), [])
}
