import ./ditto_model { looks_like_dittos }
import ./helpers { quoted }
import ./numbers { Number }
import ./sheets { Mistakes }

fn tagged(tag: Str) -> Find { read("tag,location\n\"{tag}\",D1\n").contents[0] }

test "a tag gives a number only if it has exactly one" {
  expect tagged("t 045 B").label()?.number == Number { base: "T.45", part: 'b' }
  expect tagged(each("", " ", "s/n", "T-4?", "45a-c", "45a,b", "45-46")).label() is none
}

test "only a blank cell means that there's no tag" {
  expect tagged(each("", " ", "\u{a0}\t")).is_untagged()
  expect not tagged(each("?", "-", "s/n")).is_untagged()
}

test "a surveyed piece needs a location" {
  expect read("tag,location\n45, \n") fails Mistakes { .. }
}

table Layout    | start: Str | separator: Str | line_end: Str {
  unix          | ""         | ","            | "\n"
  excel         | "\u{feff}" | ","            | "\r\n"
  spanish_excel | "\u{feff}" | ";"            | "\r\n"
}

type Line = blank | blank_cells | seen(Seen)
data Seen { tag: Text, community: Text, term: Text }

test "every row is read once, in order, with its own number and words" (
  lines: List<Line>,
  layout: Layout,
) {
  // The columns are out of their usual order, and one is unknown.
  var rows: List<Text> = ["Term,notes,TAG,community,location".replace(",", layout.separator)]
  var expected = List<(Int, Seen)>()
  for line in lines {
    match line {
      :blank => rows.push("")
      :blank_cells => rows.push(" ,,,,".replace(",", layout.separator))
      :seen(seen) => {
        cells: List<Text> = [seen.term, "x", seen.tag, seen.community, "A"]
        rows.push(cells.map(cell => quoted(cell)).join(layout.separator))
        expected.push((rows.size, seen))
      }
    }
  }

  ditto_rows = expected
    .filter(((_, seen)) => {
      [seen.tag, seen.community, seen.term].any(cell => looks_like_dittos(cell, layout.separator))
    })
    .map(((row, _)) => row)
  text = "{layout.start}{rows.join(layout.line_end)}{each("", layout.line_end)}"
  finds = read(text).contents catch Mistakes(e) {
    expect e.list.map(mistake => Int(mistake.row)) == ditto_rows
    return
  }

  expect ditto_rows.is_empty()
  expect finds.map(find => {
    seen = Seen {
      tag: find.tag,
      community: find.description.community,
      term: find.description.term,
    }

    (Int(find.row), seen)
  }) == expected
}

fn place(location: Str) -> Text {
  read("tag,location\n,{quoted(location)}\n").contents[0].place()
    else panic("the test's locations are recorded")
}

test "a place is the same apart from case, accents and outer spaces, and nothing else" {
  expect place(each("CAJON 4", "cajo\u{301}n 4", "\u{a0}Cajón 4 \t")) == place("Cajón 4")
  expect place(each("Cajón  4", "Cajón4", "Cajón 04", "Cajón 4.", "Cajón 41")) != place("Cajón 4")
}
