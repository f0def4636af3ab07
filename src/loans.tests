import ./sheets { Mistakes }

const header = "number,borrower,out,due,returned\n"
const today = Date { year: 2026, month: 12, day: 31 }

fn state(dates: Str, day: Str) -> Str {
  loan = read("{header}1,Museo,{dates}\n", 100, today).contents[0]
  open = loan.open_on(Date.parse(day) else panic("the test's dates are valid")) else return "home"
  if open.is_overdue() { "overdue" } else { "out" }
}

fn mistakes(text: Str) -> List<Text> {
  _ = read(text, 100, today) catch Mistakes(e) { return e.list.map(each => each.message) }
  []
}

test "a loan is open from the day that it goes out until the day before it's back" {
  dates = "2026-03-10,,2026-04-20"
  expect state(dates, each("2026-03-09", "2026-04-20", "9999-12-31")) == "home"
  expect state(dates, each("2026-03-10", "2026-04-19")) == "out"
  expect state("2026-03-10,,2026-03-10", "2026-03-10") == "home"
}

test "a due date doesn't end a loan" {
  expect state("2026-03-10,2026-04-20,", "2026-04-20") == "out"
  expect state("2026-03-10,2026-04-20,", each("2026-04-21", "9999-12-31")) == "overdue"
}

test "a cell of spaces isn't a date" { expect state("2026-03-10, , ", "9999-12-31") == "out" }

test "a row may lend several pieces" {
  loans = read("{header}4a-b,Museo,2026-03-10,,\n", 100, today).contents
  expect loans.map(loan => loan.label.text()) == ["4a", "4b"]
}

test "a loan whose dates can't be trusted is refused" {
  expect mistakes(
    "{header}1,M,03/04/2026,,\n2,M,,,\n3,M,2026-03-10,,2026-03-09\n4,M,2026-03-10,,yes"
  )
    == [
      `out "03/04/2026" isn't a date like 2026-03-31`,
      "out is blank",
      `returned "2026-03-09" is before the piece went out`,
      `returned "yes" isn't a date like 2026-03-31`,
    ]
  expect mistakes("number,borrower,out,retuned\n") == ["there's no column named returned"]
}

test "a piece may have come back today, but no later" {
  expect state("2026-03-10,,2026-12-31", "2026-12-30") == "out"
  expect mistakes("{header}1,M,2026-03-10,,2027-01-01\n2,M,,,\n3-4,M,2090-01-10,,2090-02-10\n") == [
    `returned "2027-01-01" is later than today`,
    "out is blank",
    `returned "2090-02-10" is later than today`,
  ]
}
