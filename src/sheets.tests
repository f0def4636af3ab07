import ./ditto_model { looks_like_dittos }

// Headings are made of the marks that could be taken for a file's own punctuation.
table Fragment | text: Str {
  word         | "notas"
  comma        | ", "
  semicolon    | ";"
  tab          | "\t"
  bar          | "|"
  quote        | "\""
  line_break   | "\n"
}

table Padding | text: Str {
  bare        | ""
  space       | " "
  hard_space  | "\u{a0}"
}

type Width = Int where 1 <= it <= 4

fn written(fragments: [Fragment]) -> Text { fragments.map(each => each.text).join("") }

test "a saved table reads back, whatever its other headings and its blank rows" (
  before: List<List<Fragment>>,
  after: List<List<Fragment>>,
  padding: Padding,
  words: List<Fragment>,
  blank_rows: [Width?; 3],
) {
  term = "xha{written(words)}"
  headings = before.map(each => written(each))
    + ["Term{padding.text}", "number"]
    + after.map(each => written(each))
  cells: List<Text> =
    List.filled_by(headings.size, at => if at == before.size { term } else { "x" })

  separator: csv.Separator = each(',', ';')
  var writer = csv.Writer.for_programs(separator)
  var row_count = 0
  var expected = List<(Int, Text)>()
  for at, row in [headings, cells, cells] {
    if blank_rows[at] is some(width) {
      writer.write_row(List.filled(width, "{padding.text}"))
      row_count += 1
    }

    writer.write_row(row)
    row_count += 1
    if at > 0 { expected.push((row_count, term)) }
  }

  text = "{each("", "\u{feff}")}{writer.take_text()}"
  columns = Columns { required: ["number"], optional: ["term"] }
  var ditto_rows = List<Int>()
  if headings.any(heading => looks_like_dittos(heading, "{Char(separator)}")) {
    ditto_rows.push(if blank_rows[0] is none { 1 } else { 2 })
  }

  sheet = read(text, columns, row => (Int(row.number()), "{row.cell("term")}")) catch e {
    expect e.list == ditto_rows.map(row => Mistake { row, message: dittos.complaint })
    return
  }

  expect ditto_rows.is_empty() and sheet.contents == expected
}

// A heading may mention any known name but `location`, so only one separator gives that column.
type Mention = tag | object | term | fiber

test "a file is read with the one separator that gives it all its required columns" (
  mentions: List<Mention>,
) {
  (separator, mark) = (each(",", ";", "\t", "|"), each(",", ";", "\t", "|"))
  if mark == separator { return }
  heading = "notas{mentions.map(mention => "{mark} {mention.name}").join("")}"
  var headings: List<Text> = ["tag", "location"], cells: List<Text> = ["7", "A"]
  place = each(0..3)
  headings.insert(place, heading)
  cells.insert(place, "x")

  sheet = read(
    "{headings.join(separator)}\n{cells.join(separator)}\n",
    Columns { required: ["tag", "location"], optional: ["object", "term", "fiber"] },
    row => "{row.cell("tag")} in {row.cell("location")}",
  )
  expect sheet.contents == ["7 in A"] and sheet.ignored_columns == [:named(heading)]
}

test "of several such separators, the one that gives the most known names wins, and then the first" {
  (text, number) = each([
    ("number;x,number,term\n1;x,2,x\n", "2"),
    ("number;x,number\n1;x,2\n", "1"),
    ("number,x;number\n1,x;2\n", "2"),
    ("number\tx,number\n1\tx,2\n", "2"),
    ("number|x\tnumber\n1|x\t2\n", "2"),
    ("number;x|term|fiber|x,number\n1;x,2\n", "1"),
  ])
  columns = Columns { required: ["number"], optional: ["term", "fiber"] }
  expect read(text, columns, row => "{row.cell("number")}").contents == [number]
}

fn ditto_rows_of(text: Str) -> List<Int> {
  _ = read(text, Columns { required: ["number"] }, row => row.number()) catch e {
    expect e.list.all(mistake => mistake.message == dittos.complaint)
    return e.list.map(mistake => Int(mistake.row))
  }

  []
}

test "a cell is refused if it has a line break and the separator, and one of them at each end" {
  expect ditto_rows_of(
    "number,notas\n7,\"{each("\n9,", ",\r\n", " ,a\nb,\u{a0}", "\t\na,b\r ")}\"\n"
  ) == [2]
  expect ditto_rows_of("number\tnotas\n7\tx\n\t\"\n\t\"\n") == [3]
}

test "any other cell of several lines is read" {
  cell = each("\n", ",", ",a,", "\na\n", "\n9;", "\na,b", "a\nb,", "a,\nb")
  expect ditto_rows_of("number,notas\n7,\"{cell}\"\n") == []
  expect ditto_rows_of("number,a,b\n7,\"\n\",\"{cell}\"\n") == []
  expect ditto_rows_of("number,a,b,c\n7,\"x, y\",\"\n\",\"x, y, z\"\n") == []
}

test "each pair of ditto marks is reported, even if it leaves the wrong number of cells" {
  expect ditto_rows_of("number,a,b\n1,\",x\n2,x,\"\n3,x,x\n4,\",x\n5,\",x\n") == [2, 4]
}

test "marks that join three whole rows end to end are refused" {
  rows = [`",1,x,","`, `",",2,","`, `",",3,x,"`]
  expect ditto_rows_of("number,a,b,c,d\n{rows.join("\n")}\n") == [2]
}

// What a person may type in a cell, with no CSV writer to quote it.
table Typed   | text: Str {
  word        | "x"
  ditto       | "\""
  blank       | ""
  space_ditto | " \""
  ditto_space | "\"\u{a0}"
  quoted      | "\"x, y; z\""
}

// Types a number in one column, and the other cells as given. Every row has to be read, unless the
// table has ditto marks and is refused.
fn expect_no_row_lost(rows: [List<Typed>], number_at: Int, separator: Str, line_end: Str) {
  width = (rows.first() else return).size
  headings = List.filled_by(width, at => if at == number_at { "number" } else { "notas" })
  var lines: List<Text> = [headings.join(separator)]
  for number, row in rows {
    cells: List<Text> =
      List.filled_by(width, at => if at == number_at { "{number}" } else { row[at].text })
    lines.push(cells.join(separator))
  }

  sheet = read(
    lines.join(line_end),
    Columns { required: ["number"] },
    row => "{row.cell("number")}",
  ) catch _ {
    expect rows.any(row => row.any(cell => cell is :ditto | :space_ditto | :ditto_space))
    return
  }

  expect sheet.contents == List.filled_by(rows.size, number => "{number}")
}

test "two ditto marks in a column lose no row, whatever is around them and between them" {
  (separator, line_end) = (each(",", ";", "\t", "|"), each("\n", "\r\n", "\n\n"))
  (column, number_at) = each((0, 1), (1, 0), (1, 2), (2, 1))
  for other in Typed.all {
    for between in Typed.all {
      for first in [Typed.ditto, :ditto_space] {
        for last in [Typed.ditto, :space_ditto] {
          rows = [first, between, last].map(mark => List.filled_by(3, at => if at == column {
            mark
          } else {
            other
          }))

          expect_no_row_lost(rows, number_at, separator, line_end)
        }
      }
    }
  }
}

test "no pattern of ditto marks in two rows makes one of them vanish" {
  width = each(2..7)
  for pattern in 0..(1 << (2 * width)) {
    cells = List.filled_by(2 * width, at => if ((pattern >> at) & 1) == 1 {
      Typed.ditto
    } else {
      Typed.word
    })

    for number_at in 0..width {
      expect_no_row_lost([cells[..width], cells[width..]], number_at, ",", "\n")
    }
  }
}
