import ./helpers { mistakes, renumberings_of }

fn label(text: Str) -> Label { numbers.read(text).expand()[0] }
fn now(rows: Str, text: Str) -> Text { renumberings_of(rows).current(label(text)).text() }

test "a number is followed through both changes, whatever the order of the rows" {
  rows = each("44-46,T-11-13 T-12,1998.4", "T-12,1998.4 44-46,T-11-13")
  expect now(rows, each("45", "t012", "1998.4")) == "1998.4"
  expect now(rows, "46") == "T-13" and now(rows, "47") == "47"
}

test "parts follow their outfit, unless they have a row of their own" {
  rows = "45,T-12 T-12b,1998.9 T-12,1998.4"
  expect now(rows, "45a") == "1998.4a" and now(rows, "45b") == "1998.9"
}

test "an object may become a part, but a part can't gain a second letter" {
  expect now("7,T-3b", "7") == "T-3b" and now("7,T-3b", "7a") == "7a"
}

test "a kept number and a repeated row are harmless" {
  expect now("45,045 45,T-1 45,T1", "45") == "T-1"
}

test "a row that keeps a part's number doesn't stop it from following its outfit" {
  expect now(each("45b,45b 45,T-1", "45,T-1 45b,45b"), "45b") == "T-1b"
}

test "two numbers that became the same aren't linked to each other" {
  changes = renumberings_of("1,9 2,9")
  expect changes.are_linked(label("9").number, label("1").number)
  expect not changes.are_linked(label("1").number, label("2").number)
}

test "a table that can't be followed is refused" {
  expect mistakes(() => renumberings_of("1-3,T-1-2"))
    == [`2: new "T-1-2" covers 2 numbers, but old covers 3`]
  expect mistakes(() => renumberings_of("1-3,T-1-3 1-3,R-1-3"))
    == ["3: 1 already became T-1 in row 2"]
  expect mistakes(() => renumberings_of("1,2 2,3 3,2"))
    == ["2: following 1 goes round in a circle through 2"]
  expect mistakes(() => renumberings_of("1,2 2a,1a"))
    == ["3: following 2a goes round in a circle through 2a"]
}
