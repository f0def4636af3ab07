// Headings are made of the marks that could be taken for a file's own punctuation.
table Fragment | text: Str {
  word         | "notas"
  comma        | ", "
  semicolon    | ";"
  tab          | "\t"
  bar          | "|"
  quote        | "\""
  line_break   | "\n"
}

table Padding | text: Str {
  bare        | ""
  space       | " "
  hard_space  | "\u{a0}"
}

type Width = Int where 1 <= it <= 4

fn written(fragments: [Fragment]) -> Text { fragments.map(each => each.text).join("") }

test "a saved table reads back, whatever its other headings and its blank rows" (
  before: List<List<Fragment>>,
  after: List<List<Fragment>>,
  padding: Padding,
  words: List<Fragment>,
  blank_rows: [Width?; 3],
) {
  term = "xha{written(words)}"
  headings = before.map(each => written(each))
    + ["Term{padding.text}", "number"]
    + after.map(each => written(each))
  cells: List<Text> =
    List.filled_by(headings.size, at => if at == before.size { term } else { "x" })

  var writer = csv.Writer.for_programs(each(',', ';'))
  var row_count = 0
  var expected = List<(Int, Text)>()
  for at, row in [headings, cells, cells] {
    if blank_rows[at] is some(width) {
      writer.write_row(List.filled(width, "{padding.text}"))
      row_count += 1
    }

    writer.write_row(row)
    row_count += 1
    if at > 0 { expected.push((row_count, term)) }
  }

  text = "{each("", "\u{feff}")}{writer.take_text()}"
  columns = Columns { required: ["number"], optional: ["term"] }
  expect read(text, columns, row => (Int(row.number()), "{row.cell("term")}")).contents == expected
}
