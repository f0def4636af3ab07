import ./helpers { mistakes }

const today = Date { year: 2026, month: 12, day: 31 }

fn loans_in(rows: Str) -> List<Loan> {
  read("number,borrower,out,due,returned\n{rows}", 100, today).contents
}

fn state(dates: Str, day: Str) -> Str {
  loan = loans_in("1,Museo,{dates}\n")[0]
  open = loan.open_on(Date.parse(day) else panic("the test's dates are valid")) else return "home"
  if open.is_overdue() { "overdue" } else { "out" }
}

test "a loan is open from the day that it goes out until the day before it's back" {
  dates = "2026-03-10,,2026-04-20"
  expect state(dates, each("2026-03-09", "2026-04-20", "9999-12-31")) == "home"
  expect state(dates, each("2026-03-10", "2026-04-19")) == "out"
  expect state("2026-03-10,,2026-03-10", "2026-03-10") == "home"
}

test "a due date doesn't end a loan" {
  expect state("2026-03-10,2026-04-20,", "2026-04-20") == "out"
  expect state("2026-03-10,2026-04-20,", each("2026-04-21", "9999-12-31")) == "overdue"
}

test "a cell of spaces isn't a date" { expect state("2026-03-10, , ", "9999-12-31") == "out" }

test "a row may lend several pieces" {
  loans = loans_in("4a-b,Museo,2026-03-10,,\n")
  expect loans.map(loan => loan.label.text()) == ["4a", "4b"]
}

test "a loan whose dates can't be trusted is refused" {
  rows = "1,M,03/04/2026,,\n2,M,,,\n3,M,2026-03-10,,2026-03-09\n4,M,2026-03-10,,yes"
  expect mistakes(() => loans_in(rows)) == [
    `2: out "03/04/2026" isn't a date like 2026-03-31`,
    "3: out is blank",
    `4: returned "2026-03-09" is before the piece went out`,
    `5: returned "yes" isn't a date like 2026-03-31`,
  ]
  expect mistakes(() => read("number,borrower,out,retuned\n", 100, today))
    == ["1: there's no column named returned"]
}

test "a piece may have come back today, but no later" {
  expect state("2026-03-10,,2026-12-31", "2026-12-30") == "out"
  rows = "1,M,2026-03-10,,2027-01-01\n2,M,,,\n3-4,M,2090-01-10,,2090-02-10\n"
  expect mistakes(() => loans_in(rows)) == [
    `2: returned "2027-01-01" is later than today`,
    "3: out is blank",
    `4: returned "2090-02-10" is later than today`,
  ]
}
