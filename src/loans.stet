// The loan book, and which of its loans were open, or had ended, on the day of the survey.
import time { Date }
import unicode
import ./catalog { Catalog }
import ./numbers { Label }
import ./sheets { Columns, Row, Sheet }

// One piece's loan. A row that names several pieces gives one of these for each.
pub data Loan { row: Size, label: Label, borrower: Text, out: Date, due: Date?, returned: Date? }

pub type OpenLoan { pub readonly loan: Loan, pub readonly day: Date }
  // The piece had left by that day, and hadn't come back.
  claim @loan.out <= @day
  claim if @loan.returned is some(back) { @day < back }

// One piece's coming back from a loan.
pub data Return { row: Size, label: Label, day: Date }

// The loan book as it stood on one day: the loans that were open, and the returns up to then.
pub type LoanBook { pub readonly open_loans: List<OpenLoan>, pub readonly returns: List<Return> }

// By that day, some piece had come back after one of its open loans went out. That loan may never
// have been closed, and so could hide a lost piece. This is about the rows as they were read, so
// that a claim which uses it checks `LoanBook` too.
pub spec fn has_return_while_lent(catalog: Catalog, loans: [Loan], day: Date) -> Bool {
  any open in loans {
    any closed in loans {
      not (open.returned is some(end) and end <= day)
        and (closed.returned is some(back) and open.out < back <= day)
        and any at in 0..catalog.pieces.size {
          catalog.stands_for(open.label.number, at) and catalog.stands_for(closed.label.number, at)
        }
    }
  }
}

// A piece may be kept until the end of the day that it's due.
pub spec fn is_late(open: OpenLoan) -> Bool { open.day > (open.loan.due else open.day) }

pub fn OpenLoan.is_overdue(self) -> Bool {
  claim result == is_late(self)

  @loan.due is some(due) and due < @day
}

pub fn OpenLoan.text(self) -> Text {
  lent = "on loan to {@loan.borrower} since {@loan.out}"
  due = @loan.due else return lent
  if @is_overdue() { "{lent}, OVERDUE (was due {due})" } else { "{lent}, due {due}" }
}

pub fn Return.text(self) -> Text { "returned {@day} (loans row {@row})" }

pub fn Loan.open_on(self, day: Date) -> OpenLoan? {
  claim (result is none) == (day < @out or (@returned is some(back) and back <= day))
  claim if result is some(open) { open.loan == self and open.day == day }

  if day < @out { return none }
  if @returned is some(back) and back <= day { return none }
  OpenLoan { loan: self, day }
}

fn Loan.return_by(self, day: Date) -> Return? {
  back = try @returned
  if back <= day { Return { row: @row, label: @label, day: back } } else { none }
}

pub fn LoanBook.empty() -> LoanBook { LoanBook { open_loans: [], returns: [] } }

pub fn LoanBook.as_of(day: Date, loans: [Loan]) -> LoanBook {
  claim result.open_loans.map(open => open.loan)
    == loans.filter(loan => loan.out <= day and not (loan.returned is some(back) and back <= day))
  claim every open in result.open_loans { open.day == day }

  // It has every return up to that day, and no other.
  claim every loan in loans {
    if loan.returned is some(back) and back <= day {
      result.returns.has(Return { row: loan.row, label: loan.label, day: back })
    }
  }

  claim every back in result.returns {
    back.day <= day and any loan in loans {
      loan.row == back.row and loan.label == back.label and loan.returned == back.day
    }
  }

  LoanBook {
    open_loans: loans.filter_map(loan => loan.open_on(day)),
    returns: loans.filter_map(loan => loan.return_by(day)),
  }
}

pub fn read(text: Str, longest_range: Int, today: Date) -> Sheet<List<Loan>> {
  claim if succeeds {
    every loan in result.contents { (loan.returned else today) <= today }
  }

  // If a misspelled `returned` were ignored, every loan ever made would count as open.
  columns = Columns { required: ["number", "borrower", "out", "returned"], optional: ["due"] }
  sheet = sheets.read(text, columns, row => {
    labels = row.labels("number", longest_range)
    borrower = row.filled_cell("borrower")
    out = read_date(row, "out")
    due = read_later_date(row, "due", out)
    returned = read_later_date(row, "returned", out)
    if returned is some(back) and back > today {
      fail row.mistake("returned", "is later than today")
    }

    labels.map(label => Loan { row: row.number(), label, borrower, out, due, returned })
  })

  sheets.flattened(sheet)
}

fn read_date(row: Row, column: Str) -> Date {
  text = unicode.trim(row.filled_cell(column))
  Date.parse(text) else fail row.mistake(column, "isn't a date like 2026-03-31")
}

fn read_later_date(row: Row, column: Str, out: Date) -> Date? {
  if row.is_blank(column) { return none }
  date = read_date(row, column)
  if date < out { fail row.mistake(column, "is before the piece went out") }
  date
}
