import ./helpers { ledger_of, renumberings_of }
import ./sheets { Mistakes }

fn outfits_of(entries: Str, tags: Str, changes: Str = "") -> List<Text> {
  gather(ledger_of(entries, tags, changes).accounts, renumberings_of(changes)).map(outfit => {
    parts = outfit.parts.map(part => part.piece.label.text()).join(" ")
    "{outfit.name} is {if outfit.is_complete() { "complete" } else { "incomplete" }}: {parts}"
  })
}

test "a range isn't an outfit" { expect outfits_of("1-3", "1", "1,9").is_empty() }

test "an outfit needs every part" {
  expect outfits_of("4a-b 5a-b", "4a 4b 5b") == ["4 is complete: 4a 4b", "5 is incomplete: 5a 5b"]
}

test "nothing stands in for a part" {
  expect outfits_of("4a-b", each("4a 4a", "4a ", "4a 4", "4a 4c", "4a-b", ""))
    == ["4 is incomplete: 4a 4b"]
}

test "parts may be entered apart, and one may have no letter" {
  expect outfits_of("4a 7 04b 4", "4a 4b") == ["4 is incomplete: 4a 04b 4"]
}

test "a part that was added under the new number belongs to the outfit" {
  expect outfits_of("4a-b T-9c", "4a 4b", "4,T-9") == ["T-9 is incomplete: 4a 4b T-9c"]
}

test "a part that got a number of its own still belongs to the outfit" {
  expect outfits_of("4a-b", "4a", "4b,77") == ["4 is incomplete: 4a 4b"]
  expect outfits_of("4a-b", "76 77", "4a-b,76-77") == ["4 is complete: 4a 4b"]
}

test "pieces that were renumbered as parts become an outfit" {
  expect outfits_of("1-2", "T-5a", "1-2,T-5a-b") == ["T-5 is incomplete: 1 2"]
}

test "pieces that were parts only before or between their other numbers are an outfit" {
  expect outfits_of("76-77", "4a", "4a-b,76-77") == ["4 is incomplete: 76 77"]
  expect outfits_of("1-2", "T-5a", "1-2,T-5a-b T-5a-b,1998.1-2") == ["T-5 is incomplete: 1 2"]
}

test "a piece doesn't become an outfit because a part that isn't registered was renumbered" {
  expect outfits_of("4", "4", "4b,77").is_empty()
}

table Fragment | text: Str {
  digit        | "1"
  own_number   | "45"
  letter       | "c"
  dot          | "."
  slash        | "/"
  dash         | "-"
  comma        | ","
  hard_space   | "\u{a0}"
}

type Ending = List<Fragment> where it.size <= 4

test "however a part's number goes on, it's refused or its outfit needs it" (ending: Ending) {
  outfit = each("45", "T-45", "1998.T.45")
  part = "\"{outfit}{each("b", "B")}{ending.map(each => each.text).join("")}\""

  // The lost piece is registered under that number, or has become it, or once had it.
  (lost, changes) = each([(part, ""), ("7", "7,{part}"), ("7", "{part},7")])
  verdicts = outfits_of("{outfit}a {lost}", "{outfit}a", changes) catch Mistakes(_) { return }
  expect verdicts.size == 1 and verdicts[0].starts_with("{outfit} is incomplete")
}
