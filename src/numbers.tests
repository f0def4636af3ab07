fn expanded(cell: Str) -> Text { read(cell).expand().map(label => label.text()).join(" ") }
fn number(cell: Str) -> Number { read(cell).expand()[0].number }

test "a range gives every number from its first to its last" {
  expect expanded("112-114") == "112 113 114"
  expect expanded("7-7") == "7"
  expect expanded("T-098-101") == "T-098 T-099 T-100 T-101"
  expect expanded(" T-9 – t10 ") == "T-9 T-10"
  expect expanded("1998.12.9-10") == "1998.12.9 1998.12.10"
  expect expanded("1998.12.9-1998.12.10") == "1998.12.9 1998.12.10"
}

test "an outfit gives each lettered part" {
  expect expanded("45a-c") == "45a 45b 45c"
  expect expanded("T-45 A, c–e") == "T-45a T-45c T-45d T-45e"
  expect expanded(each("1998.3.b", "1998.3-b", "1998.3B")) == "1998.3b"
  expect read("1a-z").count() == 26
}

test "case, leading zeros and punctuation don't make a different number" {
  expect number(each("t45b", "T 045 B", "T.45.b", "T/0045-b")) == number("T-45b")
  expect number("1998/02/00") == number("1998.2.0")
}

test "numbers that only look alike stay apart" {
  expect number("1998.1") != number("1998.10")
  expect number("1.23") != number("12.3")
  expect number(each("T-45", "45a", "450")) != number("45")
}

test "a cell that could be misread is refused" {
  expect read(
    each("", "s/n", "4?", "45bis", "45ñ", "-45", "45-", "45.", "45a-", "45a,")
  ) fails :not_a_number
  expect read(each("45 al 48", "45 46", "45, 46", "45..48", "1-2-3", "45-47a")) fails :not_a_number
  expect read(each("112-18", "45c-a")) fails :backward
  expect read(each("T-4-R-9", "1998.1.4-1998.2.9", "4-T9")) fails :mixed_series
  expect read("45a-c,b") fails :repeated_part
  expect read("1-99999999999999999999") fails :too_large
}

test "no digit may come after a part's letter" {
  expect read(
    each("45b.1", "45b.1-2", "45B1", "45a/45b", "45a-45c", "45a, 45b", "45b.1a-c", "1998t45")
  ) fails :divided_part
  expect read("1998.T.45-1998T48") fails :divided_part
}

test "a letter that follows a point, and has a digit after it, isn't a part's" {
  expect expanded("1998.T.45") == "1998.T.45" and expanded("45.b.1") == "45.b.1"
  expect number(each("1998.T.45", "45.b.1")).part is none
}

table Fragment | text: Str {
  zero         | "0"
  seven        | "7"
  letter       | "b"
  dash         | "-"
  long         | "–"
  dot          | "."
  comma        | ","
  space        | " "
  accent       | "é"
}

test "each number that's shown reads back as itself" (fragments: List<Fragment>) {
  span = read(fragments.first_items(7).map(each => each.text).join("")) catch _ { return }
  if span.count() > 1000 { return }
  for label in span.expand() { expect read(label.text()).expand() == [label] }
}

test "a cell is refused for a digit after a part's letter exactly when it has one" (
  fragments: List<Fragment>,
) {
  cell = fragments.map(each => each.text).join("")
  shape = cell.replace("0", "7")
  (_, after_part) = shape.cut_text("7b")
  reason = refusal(cell)
  expect (reason == :divided_part) == (after_part else "").contains("7")
}

fn refusal(cell: Str) -> Unreadable? {
  _ = read(cell) catch reason { return reason }
  none
}

// These tests write a number in a generated way, and know which number they meant.
table Series | spellings: List<Text> {
  plain      | [""]
  textile    | ["T-", "t", "T ", "t.", "T/"]
  twice      | ["TT-", "tt"]
  year       | ["1998.", "1998/", "01998."]
  lot        | ["1998.1.", "1998/01/", "1998.1/"]
  other_lot  | ["1998.10.", "1998/010."]
  lettered   | ["1998.T.", "1998/t"]
}

type Serial = Int where 0 <= it <= 120
type Choice = Int where 0 <= it <= 14
data Meant { series: Series, serial: Serial }

fn Meant.written(self, choice: Choice) -> Text {
  "{@series.spellings[choice % @series.spellings.size]}{@serial.zero_pad(1 + choice / 5)}"
}

test "two spellings are one number exactly when they mean the same" (
  one: Meant,
  other: Meant,
  first: Choice,
  second: Choice,
) {
  for meant in [
    one,
    other,
    Meant { ..one, serial: other.serial },
    Meant { ..one, series: other.series },
  ] {
    expect (number(one.written(first)) == number(meant.written(second))) == (one == meant)
  }
}

test "a range gives the numbers that its pieces' tags would" (
  start: Meant,
  end: Serial,
  first: Choice,
  second: Choice,
) {
  ending = each(Meant { ..start, serial: end }.written(second), "{end}")
  cell = "{start.written(first)}{each("-", " – ")}{ending}"
  if end < start.serial {
    expect read(cell) fails :backward
    return
  }

  var tags = List<Number>()
  for serial in start.serial..=end { tags.push(number(Meant { ..start, serial }.written(second))) }
  expect read(cell).expand().map(label => label.number) == tags
}

test "an outfit gives the numbers that its parts' tags would" (
  outfit: Meant,
  first: Letter,
  last: Letter,
  choice: Choice,
) {
  cell = "{outfit.written(choice)}{Char(first)}-{Char(last)}"
  if last < first {
    expect read(cell) fails :backward
    return
  }

  var tags = List<Number>()
  for letter in first..=last {
    tags.push(number("{outfit.written(0)}{Char(letter)}".upper_ascii()))
  }

  expect read(cell).expand().map(label => label.number) == tags
  expect Set.of(tags).size == tags.size and not tags.has(number(outfit.written(0)))
}
