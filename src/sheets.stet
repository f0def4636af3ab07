// Reads a spreadsheet that was saved as CSV, and gathers all of its mistakes, so that they can be
// mended in one sitting.
import csv
import unicode
import ./dittos
import ./numbers { Label, Span }

pub data Columns { required: List<Text>, optional: List<Text> = [] }

// Rows are numbered as a spreadsheet shows them.
pub data Mistake { row: Size, message: Text }
pub data Mistakes { list: List<Mistake> }

// A column with no name is known by its place, counting from 1.
pub type IgnoredColumn = named(Text) | unnamed(Int)

pub data Sheet<T> { contents: T, ignored_columns: List<IgnoredColumn> }

pub fn Sheet.with_contents<T, U>(self, take contents: U) -> Sheet<U> {
  Sheet { contents, ignored_columns: @ignored_columns }
}

// This is for a file in which one row may stand for several pieces.
pub fn flattened<T: Copy>(sheet: Sheet<List<List<T>>>) -> Sheet<List<T>> {
  sheet.with_contents(sheet.contents.flat_map(items => items))
}

pub type Row { names: [Text], reader: read csv.Reader } where names.size == reader.row.size

pub fn Row.number(self) -> Size { @reader.row_number }

// Returns the cell exactly as it was written. An optional column that's left out reads as blank.
pub fn Row.cell(self, column: Str) -> Str {
  at = @names.find(column) else return ""
  @reader.row[at]
}

pub fn Row.is_blank(self, column: Str) -> Bool { is_blank(@cell(column)) }

pub fn Row.filled_cell(self, column: Str) -> Str {
  if @is_blank(column) {
    fail Mistake { row: @number(), message: "{column} is blank" }
  }

  @cell(column)
}

pub fn Row.mistake(self, column: Str, complaint: Str) -> Mistake {
  Mistake { row: @number(), message: "{column} \"{@cell(column)}\" {complaint}" }
}

// One extra digit can turn a range into millions of pieces, so a long one has to be asked for.
pub fn Row.labels(self, column: Str, longest_range: Int) -> List<Label> {
  cell = @filled_cell(column)
  span: Span = numbers.read(cell) catch reason { fail @mistake(column, reason.message) }
  if span is :range(_) and span.count() > longest_range {
    fail @mistake(column, "covers {span.count()} numbers; if that's right, raise --longest-range")
  }

  span.expand()
}

pub fn read<T: Owned>(
  text: Str,
  columns: Columns,
  read_row: fn(Row) -> T fails Mistake,
) -> Sheet<List<T>> {
  // Whatever `read_row` makes sure of is true of every item.
  claim if succeeds {
    every item in result.contents {
      any row: Row { read_row(row) returns made and identical(made, item) }
    }
  }

  separator = separator_of(text, columns)
  var reader = csv.reader(text, separator)
  names = read_header(edit reader, separator, columns)
  var rows = List<T>(), mistakes = List<Mistake>(), is_filled = List.filled(names.size, false)
  loop {
    next = next_row(edit reader, separator) catch e {
      mistakes.push(Mistake { row: reader.row_number, message: "{e.kind.message()}" })
      break
    }

    if next is :end { break }
    if next is :joined_by_dittos(_) {
      mistakes.push(Mistake { row: reader.row_number, message: dittos.complaint })
      continue
    }

    if reader.row.size != names.size {
      message = "a row has a different number of cells than the header"
      mistakes.push(Mistake { row: reader.row_number, message })
      break
    }

    for at, cell in reader.row {
      if not is_blank(cell) { is_filled[at] = true }
    }

    row = read_row(Row { names, reader }) catch mistake {
      mistakes.push(mistake)
      continue
    }

    rows.push(row)
  }

  if not mistakes.is_empty() { fail Mistakes { list: mistakes } }
  Sheet { contents: rows, ignored_columns: columns.ignored(names, is_filled) }
}

fn Columns.has(self, name: Str) -> Bool { @required.has(name) or @optional.has(name) }

// A spreadsheet may save empty columns beside the table, and those aren't worth a note.
fn Columns.ignored(self, names: [Text], is_filled: [Bool]) -> List<IgnoredColumn> {
  var ignored = List<IgnoredColumn>()
  for at, name in names {
    if name.is_empty() {
      if is_filled[at] { ignored.push(:unnamed(at + 1)) }
    } else if not @has(name) {
      ignored.push(:named(name))
    }
  }

  ignored
}

fn read_header(edit reader: csv.Reader, separator: csv.Separator, columns: Columns) -> List<Text> {
  (names, first) = read_names(edit reader, separator) catch e {
    fail bad_header(reader, "{e.kind.message()}")
  }

  // The other sign compares lines with the file's width, which only the header can give.
  if first is :joined_by_dittos(:cell_spans_rows) { fail bad_header(reader, dittos.complaint) }

  if names.any(name => columns.has(name) and names.count(other => other == name) > 1) {
    fail bad_header(reader, "two columns have the same name")
  }

  absent = columns.required.filter(name => not names.has(name))
  if not absent.is_empty() {
    fail bad_header(reader, "there's no column named {absent.join(" or ")}")
  }

  names
}

fn read_names(edit reader: csv.Reader, separator: csv.Separator) -> (List<Text>, NextRow) {
  first = next_row(edit reader, separator)
  if first is :end { return ([], first) }
  (reader.row.map(name => unicode.trim(name).lower_ascii()), first)
}

type NextRow = filled | joined_by_dittos(dittos.Sign) | end

// Skips blank rows. Ditto marks are looked for first, since in a file with tabs what lies between
// two of them may look blank.
fn next_row(edit reader: csv.Reader, separator: csv.Separator) -> NextRow {
  while reader.next() {
    if dittos.sign_in(reader.row, separator) is some(sign) { return :joined_by_dittos(sign) }
    if not reader.row.all(cell => is_blank(cell)) { return :filled }
  }

  :end
}

// A register of one column fits them all. It's read with the first, since 45a,c has a comma.
const separators: List<csv.Separator> = [';', ',', '\t', '|']

// Only the names that we know are consulted, so that punctuation in another heading, or in a cell,
// can't change how the file is split. Another heading may list any number of those names, so having
// all the required ones comes first.
fn separator_of(text: Str, columns: Columns) -> csv.Separator {
  // A file with none of those names will be refused, and the guess only decides how that's worded.
  var best = csv.guess_separator(text), best_fit = (false, 0)
  for candidate in separators {
    var reader = csv.reader(text, candidate)
    (names, _) = read_names(edit reader, candidate) catch _ { continue }
    fit = (columns.required.all(name => names.has(name)), names.count(name => columns.has(name)))
    if fit > best_fit {
      best = candidate
      best_fit = fit
    }
  }

  best
}

fn bad_header(reader: csv.Reader, message: Str) -> Mistakes {
  Mistakes { list: [Mistake { row: reader.row_number, message }] }
}

fn is_blank(cell: Str) -> Bool { unicode.trim(cell).is_empty() }
