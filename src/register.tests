import ./garments
import ./helpers { mistakes }

test "each piece of an entry has that entry's row and words" {
  pieces = read("number,community\n1-2,Mitla\n\n,\n3a-b, Yalálag \n", 100).contents
  expect pieces.map(
    each => "{each.label.text()}|{each.entry.row}|{each.entry.description.community}"
  ) == ["1|2|Mitla", "2|2|Mitla", "3a|5| Yalálag ", "3b|5| Yalálag "]
}

test "a sheet from a Spanish spreadsheet is read" {
  sheet = read("\u{feff}Number; Length_cm ;Donante\r\n7;85,5;x\r\n", 100)
  expect sheet.contents[0].entry.description.length == 85.5
  expect sheet.ignored_columns == [:named("donante")]
}

test "every bad row is reported" {
  text = "number,width_cm\n9-3,\n1,\n,4\n2,0\n3,\"1,200\"\n1-101,\n1-100,\n"
  expect mistakes(() => read(text, 100)) == [
    `2: number "9-3" runs backward`,
    "4: number is blank",
    `5: width_cm "0" isn't a size like 85 or 85.5`,
    `6: width_cm "1,200" isn't a size like 85 or 85.5`,
    `7: number "1-101" covers 101 numbers; if that's right, raise --longest-range`,
  ]
}

test "a bad size isn't taken for one that wasn't recorded" {
  size = each("ca. 90", "0", "-5", "90?", "s/d 90", "s/n", "x", "９０")
  expect mistakes(() => read("number,length_cm\n1,{size}\n", 100))
    == ["2: length_cm \"{size}\" isn't a size like 85 or 85.5"]
}

test "a file that isn't a register is refused" {
  expect mistakes(() => read(each("", "tag,location\n"), 100))
    == ["1: there's no column named number"]
  expect mistakes(() => read(";\n\"tag\";\"location\"\n", 100))
    == ["2: there's no column named number"]
  expect mistakes(() => read("number,\"term\n", 100)) == ["1: a quote isn't closed"]
  expect mistakes(() => read("number,term,term\n", 100)) == ["1: two columns have the same name"]
  expect mistakes(() => read("number,Number\n", 100)) == ["1: two columns have the same name"]
  expect mistakes(() => read("number,term\n1,a\n\n2,b,c\n", 100))
    == ["4: a row has a different number of cells than the header"]
  expect mistakes(() => read("number,term\n1,a\n2,\"b\n", 100)) == ["3: a quote isn't closed"]
}

test "a good register isn't refused for its other headings or its blank rows" {
  text = each(
    "number;Notas (donante, fecha, precio)\n45a,c;x\n",
    "\"Fecha de\ningreso\";number\nx;45a,c\n",
    "number\n45a,c\n",
    "number,notas,notas\n\"45a,c\",x,y\n",
    "number\u{a0},term\n\"45a,c\",x\n",
    ",\nnumber,term\n\"45a,c\",x\n",
    "number,term\n \n\"45a,c\",x\n,,\n",
  )
  expect mistakes(() => read(text, 100)) == []
  expect read(text, 100).contents.map(piece => piece.label.text()) == ["45a", "45c"]
}

// Gives each piece's number and garments.
fn garments_of(number: Str, object: Str) -> Text {
  glossary = garments.read("word,garment\nhuipil,huipil\nceñidor,faja\n").contents
  pieces = read("number;object\n{number};{object}\n", 100, glossary).contents
  pieces.map(each => "{each.label.text()}:{each.garments.map(name => name[0]).join("+")}").join(" ")
}

test "an outfit's garments go to its parts in the order written, counting repeats" {
  expect garments_of("45a-c", "traje: huipil, faja y ceñidor") == "45a:huipil 45b:faja 45c:faja"
  expect garments_of("45c,a", "faja y huipil") == "45c:faja 45a:huipil"
}

test "with any other count, the parts have no garment" {
  expect garments_of("45a-b", each("traje", "traje con huipil", "huipil, faja, faja"))
    == "45a: 45b:"
}

test "any other piece has all the garments that its entry names" {
  expect garments_of("1-2", "huipil y faja") == "1:huipil+faja 2:huipil+faja"
  expect garments_of("45a", "huipil y faja") == "45a:huipil+faja"
  expect garments_of("45", "huipil") == "45:huipil"
}
