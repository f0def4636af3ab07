// A ditto mark that's typed into a CSV file is read as a quote, so two of them make one cell of all
// that lies between them. This recognizes a row that has swallowed others in that way.
import csv { Separator }
import unicode

pub const complaint =
  "ditto marks (\") seem to join this row to later ones; write out what they stand for"

// What gives such a row away.
pub type Sign = cell_spans_rows | lines_are_whole_rows

pub fn sign_in(cells: [Text], separator: Separator) -> Sign? {
  if not cells.any(cell => has_line_break(cell)) { return none }
  if cells.any(cell => spans_rows(cell, separator)) { return :cell_spans_rows }
  if are_whole_rows(cells, separator) { :lines_are_whole_rows } else { none }
}

fn spans_rows(cell: Str, separator: Separator) -> Bool {
  has_line_break(cell) and cell.has(separator) and lies_between_marks(cell, separator)
}

// Marks that end one row and begin the next have only a line break between them. That mostly leaves
// too many cells, but other pairs of marks may have swallowed just enough separators to hide it.
// These two rows of four cells are read as one row of four:
//
//     typed       read
//     ",",8,"     [,] [8] [line break] [,9,]
//     ",",9,"
//
// So this cuts the row at such line breaks, and asks whether each line, as it was typed, had as
// many cells as the whole row has now.
fn are_whole_rows(cells: [Text], separator: Separator) -> Bool {
  lines = cells.split_where(cell => has_line_break(cell) and unicode.trim(cell).is_empty())
  if lines.size == 1 or cells.size == 1 { return false }
  for at, line in lines {
    var typed = line.sum(cell => cells_as_typed(cell, separator))
    if at > 0 { typed += 1 }               // The line began with a mark.
    if at < lines.size - 1 { typed += 1 }  // It ended with one.
    if typed != cells.size { return false }
  }

  true
}

// The cell [,9,] was typed as three: a mark, a 9 and another mark.
fn cells_as_typed(cell: Str, separator: Separator) -> Int {
  if lies_between_marks(cell, separator) { cell.bytes.count(c => c == separator) + 1 } else { 1 }
}

// A mark fills its cell, so what follows one, and what comes before the next, is a cell's edge.
fn lies_between_marks(cell: Str, separator: Separator) -> Bool {
  edges = [Char(separator), '\n', '\r']
  inner = unicode.trim_where(cell, c => c.is_space() and not edges.has(c))
  not inner.is_empty() and edges.has(Char(inner[0])) and edges.has(Char(inner[inner.size - 1]))
}

fn has_line_break(cell: Str) -> Bool { cell.has('\n') or cell.has('\r') }
