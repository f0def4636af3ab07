// The loan book, and which of its loans were open, or had ended, on the day of the survey.
import time { Date }
import unicode
import ./numbers { Label }
import ./sheets { Columns, Row, Sheet }

// One piece's loan. A row that names several pieces gives one of these for each.
pub data Loan { row: Size, label: Label, borrower: Text, out: Date, due: Date?, returned: Date? }

pub type OpenLoan { pub readonly loan: Loan, pub readonly day: Date }
  // The piece had left by that day, and hadn't come back.
  claim @loan.out <= @day
  claim if @loan.returned is some(back) { @day < back }

// One piece's coming back from a loan.
pub data Return { row: Size, label: Label, day: Date }

// A piece may be kept until the end of the day that it's due.
pub spec fn is_late(open: OpenLoan) -> Bool { open.day > (open.loan.due else open.day) }

pub fn OpenLoan.is_overdue(self) -> Bool {
  claim result == is_late(self)

  @loan.due is some(due) and due < @day
}

pub fn OpenLoan.text(self) -> Text {
  lent = "on loan to {@loan.borrower} since {@loan.out}"
  due = @loan.due else return lent
  if @is_overdue() { "{lent}, OVERDUE (was due {due})" } else { "{lent}, due {due}" }
}

pub fn Return.text(self) -> Text { "returned {@day} (loans row {@row})" }

pub fn Loan.open_on(self, day: Date) -> OpenLoan? {
  claim (result is none) == (day < @out or (@returned is some(back) and back <= day))
  claim if result is some(open) { open.loan == self and open.day == day }

  if day < @out { return none }
  if @returned is some(back) and back <= day { return none }
  OpenLoan { loan: self, day }
}

pub fn all_open_on(book: [Loan], day: Date) -> List<OpenLoan> {
  claim result.map(open => open.loan)
    == book.filter(loan => loan.out <= day and not (loan.returned is some(back) and back <= day))
  claim every open in result { open.day == day }

  book.filter_map(loan => loan.open_on(day))
}

fn Loan.return_by(self, day: Date) -> Return? {
  back = try @returned
  if back <= day { Return { row: @row, label: @label, day: back } } else { none }
}

pub fn all_returns_by(book: [Loan], day: Date) -> List<Return> {
  claim every loan in book {
    if loan.returned is some(back) and back <= day {
      result.has(Return { row: loan.row, label: loan.label, day: back })
    }
  }

  claim every back in result {
    back.day <= day and any loan in book {
      loan.row == back.row and loan.label == back.label and loan.returned == back.day
    }
  }

  book.filter_map(loan => loan.return_by(day))
}

pub fn read(text: Str, longest_range: Int, today: Date) -> Sheet<List<Loan>> {
  claim if succeeds {
    every loan in result.contents { (loan.returned else today) <= today }
  }

  // If a misspelled `returned` were ignored, every loan ever made would count as open.
  columns = Columns { required: ["number", "borrower", "out", "returned"], optional: ["due"] }
  sheet = sheets.read(text, columns, row => {
    labels = row.labels("number", longest_range)
    borrower = row.filled_cell("borrower")
    out = read_date(row, "out")
    due = read_later_date(row, "due", out)
    returned = read_later_date(row, "returned", out)
    if returned is some(back) and back > today {
      fail row.mistake("returned", "is later than today")
    }

    labels.map(label => Loan { row: row.number(), label, borrower, out, due, returned })
  })

  Sheet {
    contents: sheet.contents.flat_map(loans => loans),
    ignored_columns: sheet.ignored_columns,
  }
}

fn read_date(row: Row, column: Str) -> Date {
  text = unicode.trim(row.filled_cell(column))
  Date.parse(text) else fail row.mistake(column, "isn't a date like 2026-03-31")
}

fn read_later_date(row: Row, column: Str, out: Date) -> Date? {
  if row.is_blank(column) { return none }
  date = read_date(row, column)
  if date < out { fail row.mistake(column, "is before the piece went out") }
  date
}
