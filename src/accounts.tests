import ./helpers { ledger_of }

// Gives each piece's status, and then why each stray is one.
fn outcome(entries: Str, tags: Str, changes: Str = "") -> Text {
  ledger = ledger_of(entries, tags, changes)
  statuses = ledger.accounts.map(each => "{each.piece.label.text()}:{each.status().name}")
  (statuses + ledger.strays.map(stray => "{stray.why.name}")).join(" ")
}

test "a tag finds its own piece and no other" {
  expect outcome("1-3 4a-b", "02 4B") == "1:missing 2:found 3:missing 4a:missing 4b:found"
}

test "a tag that the register doesn't have finds nothing" {
  expect outcome("1 4a", "2 1a 4b") == "1:missing 4a:missing unregistered unregistered unregistered"
}

test "an outfit's number doesn't say which part was found" {
  expect outcome("4a-b", "4 4a-b") == "4a:missing 4b:missing needs_letter not_one_number"
}

test "a bare number needs a letter if its piece has since become a part" {
  expect outcome("1", "5", "1,5a") == "1:missing needs_letter"
}

test "an untagged piece isn't taken for the only missing one" {
  expect outcome("1", "") == "1:missing not_one_number"
}

test "one tag doesn't settle two entries with the same number" {
  expect outcome("1-2 2", "1 2") == "1:found 2:in_doubt 2:in_doubt in_doubt"
}

test "a tag from any of the three schemes finds a piece that's registered in any of them" {
  entry = each("45", "T-12", "1998.4")
  expect outcome("{entry}a-b", each("45b", "T-12b", "1998.4b"), "45,T-12 T-12,1998.4")
    == "{entry}a:missing {entry}b:found"
}

test "a number that was reused or given twice leaves both entries in doubt" {
  expect outcome("1 2", each("1", "2", "3"), each("1,2 2,3", "1,3 2,3"))
    == "1:in_doubt 2:in_doubt in_doubt"
}

test "another object that was given the same new number doesn't pass for this one" {
  expect outcome("1", "2", "1,3 2,3") == "1:missing unregistered"
}
