// A piece that came back after one of its open loans went out needs attention.
import csv
import server/scenarios { CommandResult }
import ../main { loan_book, run_on, section, with_tool }

with scenarios

// The first three are the numbers that one piece has had. It's registered as T-7a.
table Lent   | cell: Str | is_the_piece: Bool {
  earlier    | "7a"      | true
  with_other | "T-7a-b"  | true
  later      | "1998.7a" | true
  other      | "T-7b"    | false
}

// The survey is on the 4th.
type DayOfMay = Int where 1 <= it <= 5
data LoanRow { lent: Lent, out: DayOfMay, back: DayOfMay? } where out <= (back else out)

fn LoanRow.is_open(self) -> Bool { @out <= 4 and (@back else 5) > 4 }

// Gives the day and the row of the return that the report should give for a piece.
fn return_since_lent(book: [LoanRow], is_about: fn(Lent) -> Bool) -> (Int, Int)? {
  for day in reverse 1..5 {
    if not book.any(row => is_about(row.lent) and row.is_open() and row.out < day) { continue }
    for at, row in book {
      if is_about(row.lent) and row.back == day { return (day, at + 2) }
    }
  }

  none
}

fn run_book(book: [LoanRow], survey: Str, options: Str = "") -> CommandResult {
  rows = book.map(row => {
    returned = if row.back is some(day) { "2026-05-0{day}" } else { "" }
    "{row.lent.cell},M,2026-05-0{row.out},{returned}\n"
  })

  run_on(
    "number\nT-7a-b\n",
    survey,
    renumberings: "old,new\n7,T-7\nT-7,1998.7\n",
    loans: "number,borrower,out,returned\n{rows.join("")}",
    on: "2026-05-04",
    options: options,
  )
}

fn expect_returns_noticed(book: [LoanRow], is_found: Bool) {
  // The other part is found unless it's lent, so that it seldom decides the exit code.
  other_loans = book.count(row => row.lent is :with_other | :other and row.is_open())
  other_return = return_since_lent(book, lent => lent is :with_other | :other)
  survey = "tag,location\n{if is_found { "7a,A" } else { "" }}\n"
    + if other_loans == 0 { "7b,A\n" } else { "" }

  lendings = book
    .filter(row => row.lent.is_the_piece and row.is_open())
    .map(row => "on loan to M since 2026-05-0{row.out}")
  var records = List<Text>()
  if is_found { records.push("found in A") }
  records += lendings
  if return_since_lent(book, lent => lent.is_the_piece) is some((day, row)) {
    records.push("returned 2026-05-0{day} (loans row {row})")
  }

  result = run_book(book, survey)
  is_settled = records.size == 1 and other_loans <= 1 and other_return is none
  expect result.exit_code == if is_settled { 0 } else { 1 }

  status = if records.is_empty() { "missing" } else { records.join("; also ") }
  line = "1998.7a (registered as T-7a): {status}"
  expect result.stdout.lines().all(each => not each.contains("1998.7a") or each.trim() == line)
  expect section(result.stdout, "RECORDS THAT DISAGREE").has("  {line}") == (records.size > 1)

  spreadsheet = run_book(book, survey, "--csv").stdout
  var reader = csv.named_reader(spreadsheet, ',')
  expect reader.next()
  expect reader.get("loan") == lendings.join("; also ")
  expect reader.get("note") == if records.size > 1 { "records disagree" } else { "" }
}

test "a loan that nobody closed doesn't hide a piece that came back and was lost" {
  with_tool(() => {
    loans = """
      7,Museo A,1990-01-01,,
      7,Museo B,2005-01-01,,2006-01-01
      8,Museo A,1990-01-01,,2005-01-01
      8,Museo B,2005-01-01,,
      9,Museo A,2026-01-05,,2026-12-01
      9,Museo B,2026-12-02,,2026-12-20
      99,Museo B,2005-01-01,,2006-01-01
      """
    result = run_on("number\n7-9\n", "tag,location\n", loans: loan_book(loans))
    expect result.exit_code == 1
    expect result.stdout == """
      Registered pieces: 3 (0 found, 3 on loan, 0 in doubt, 0 missing)
      Surveyed pieces: 0 (0 matched, 0 untagged, 0 with unmatched tags)
      Outfits: 0 (0 complete, 0 incomplete)

      RECORDS THAT DISAGREE (1)
        7: on loan to Museo A since 1990-01-01; also returned 2006-01-01 (loans row 3)
          register row 2

      ON LOAN (3)
        7: on loan to Museo A since 1990-01-01; also returned 2006-01-01 (loans row 3)
          register row 2
        8: on loan to Museo B since 2005-01-01
          register row 2
        9: on loan to Museo A since 2026-01-05
          register row 2

      """
  })
}

test "the latest return under any number is given, after the loans and before a deaccession" {
  with_tool(() => {
    loans = """
      45b,Museo A,1990-01-01,,1991-01-01
      T-45a-b,Museo B,2026-01-05,,2026-11-30
      45b,Museo A,1990-01-01,,
      T-45b,Museo B,2026-01-05,,2026-11-30
      """
    result = run_on(
      "number\n45a-b\n",
      "tag,location\n45a,Drawer 1\n",
      renumberings: "old,new\n45,T-45\n",
      loans: loan_book(loans),
      deaccessions: "number,reason\n45b,gift\n",
    )
    line = "T-45b (registered as 45b): on loan to Museo A since 1990-01-01; "
      + "also returned 2026-11-30 (loans row 3); also deaccessioned (gift)"
    expect result.exit_code == 1
    expect result.stdout == """
      Registered pieces: 2 (1 found, 1 on loan, 0 in doubt, 0 missing, 0 deaccessioned)
      Surveyed pieces: 1 (1 matched, 0 untagged, 0 with unmatched tags)
      Outfits: 1 (1 complete, 0 incomplete)

      RECORDS THAT DISAGREE (1)
        {line}
          register row 2

      ON LOAN (1)
        {line}
          register row 2

      """
  })
}

test "any loan book is judged by its returns as well as its open loans" (
  book: List<LoanRow>,
  is_found: Bool,
) {
  with_tool(() => expect_returns_noticed(book, is_found))
}

test "a return counts from the day after an open loan went out to the day of the survey" {
  open = LoanRow { lent: :earlier, out: 2, back: each(none, 5) }
  lent = each(Lent.all)
  with_tool(() => {
    for back in 1..=5 {
      expect_returns_noticed([open, LoanRow { lent, out: 1, back }], false)
      expect_returns_noticed([LoanRow { lent, out: back, back }, open], false)
    }
  })
}
