// A ditto mark that's typed into a CSV file is read as a quote, so two of them make one cell of all
// that lies between them. This recognizes a row that has swallowed others in that way.
import csv { Separator }
import unicode

pub const complaint =
  "ditto marks (\") seem to join this row to later ones; write out what they stand for"

pub fn have_joined_rows(cells: [Text], separator: Separator) -> Bool {
  cells.any(cell => has_line_break(cell))
    and (cells.any(cell => spans_rows(cell, separator)) or are_whole_rows(cells, separator))
}

pub fn spans_rows(cell: Str, separator: Separator) -> Bool {
  has_line_break(cell) and cell.has(separator) and lies_between_marks(cell, separator)
}

// Marks that end one row and begin the next have only a line break between them. That mostly leaves
// too many cells, but other pairs of marks may have swallowed just enough separators to hide it.
fn are_whole_rows(cells: [Text], separator: Separator) -> Bool {
  lines = cells.split_where(cell => has_line_break(cell) and unicode.trim(cell).is_empty())
  if lines.size == 1 or cells.size == 1 { return false }
  for at, line in lines {
    marks_at_breaks = if at == 0 or at == lines.size - 1 { 1 } else { 2 }
    swallowed = line
      .filter(cell => lies_between_marks(cell, separator))
      .sum(cell => cell.bytes.count(c => c == separator))
    if line.size + marks_at_breaks + swallowed != cells.size { return false }
  }

  true
}

// A mark fills its cell, so what follows one, and what comes before the next, is a cell's edge.
fn lies_between_marks(cell: Str, separator: Separator) -> Bool {
  edges = [Char(separator), '\n', '\r']
  inner = unicode.trim_where(cell, c => c.is_space() and not edges.has(c))
  not inner.is_empty() and edges.has(Char(inner[0])) and edges.has(Char(inner[inner.size - 1]))
}

fn has_line_break(cell: Str) -> Bool { cell.has('\n') or cell.has('\r') }
