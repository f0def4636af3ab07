// Reads a spreadsheet that was saved as CSV, and gathers all of its mistakes, so that they can be
// mended in one sitting.
import csv
import unicode
import ./numbers { Label, Span }

pub data Columns { required: List<Text>, optional: List<Text> = [] }

// Rows are numbered as a spreadsheet shows them.
pub data Mistake { row: Size, message: Text }
pub data Mistakes { list: List<Mistake> }

pub data Sheet<T> { contents: T, ignored_columns: List<Text> }

pub type Row { reader: read csv.Reader }

pub fn Row.number(self) -> Size { @reader.row_number }

// Returns the cell exactly as it was written. An optional column that's left out reads as blank.
pub fn Row.cell(self, column: Str) -> Str { @reader.get(column) else "" }

pub fn Row.is_blank(self, column: Str) -> Bool { unicode.trim(@cell(column)).is_empty() }

pub fn Row.filled_cell(self, column: Str) -> Str {
  if @is_blank(column) {
    fail Mistake { row: @number(), message: "{column} is blank" }
  }

  @cell(column)
}

pub fn Row.mistake(self, column: Str, complaint: Str) -> Mistake {
  Mistake { row: @number(), message: "{column} \"{@cell(column)}\" {complaint}" }
}

// One extra digit can turn a range into millions of pieces, so a long one has to be asked for.
pub fn Row.labels(self, column: Str, longest_range: Int) -> List<Label> {
  cell = @filled_cell(column)
  span: Span = numbers.read(cell) catch reason { fail @mistake(column, reason.message) }
  if span is :range(_) and span.count() > longest_range {
    fail @mistake(column, "covers {span.count()} numbers; if that's right, raise --longest-range")
  }

  span.expand()
}

pub fn read<T: Owned>(
  text: Str,
  columns: Columns,
  read_row: fn(Row) -> T fails Mistake,
) -> Sheet<List<T>> {
  var reader = open(text, columns), rows = List<T>(), mistakes = List<Mistake>()
  loop {
    has_row = reader.next() catch e {
      mistakes.push(Mistake { row: reader.row_number, message: "{e.kind.message()}" })
      break
    }

    if not has_row { break }
    if reader.row.all(cell => unicode.trim(cell).is_empty()) { continue }
    row = read_row(Row { reader }) catch mistake {
      mistakes.push(mistake)
      continue
    }

    rows.push(row)
  }

  if not mistakes.is_empty() { fail Mistakes { list: mistakes } }
  known = columns.required + columns.optional
  ignored_columns = reader.names.filter(name => not name.is_empty() and not known.has(name))
  Sheet { contents: rows, ignored_columns }
}

fn open(text: Str, columns: Columns) -> csv.Reader {
  var reader = csv.named_reader(text, separator(text)) catch e {
    fail bad_header("{e.kind.message()}")
  }

  reader.rename_columns(name => name.trim().lower_ascii()) catch e {
    fail bad_header("{e.kind.message()}")
  }

  absent = columns.required.filter(name => not reader.names.has(name))
  if not absent.is_empty() {
    fail bad_header("there's no column named {absent.join(" or ")}")
  }

  reader
}

// Only the header is consulted, so that punctuation in the cells can't change how they're split.
fn separator(text: Str) -> csv.Separator {
  csv.guess_separator(text.split('\n').first_where(line => not line.is_blank()) else "")
}

fn bad_header(message: Str) -> Mistakes { Mistakes { list: [Mistake { row: 1, message }] } }
