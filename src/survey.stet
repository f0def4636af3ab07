// The storeroom survey, which has a row for each piece that was seen.
import unicode
import ./descriptions { Description }
import ./garments { Garment, Glossary }
import ./numbers { Label }
import ./sheets { Columns, Sheet }
import ./spelling

pub data Find {
  row: Size,
  tag: Text,
  location: Text,
  description: Description,
  garments: List<Garment>,
}

pub fn Find.is_untagged(self) -> Bool {
  claim if @tag.is_empty() { result }
  claim if any c in @tag.bytes { c.is_digit() } { not result }

  unicode.trim(@tag).is_empty()
}

// The location in the form that's compared, so that "Cajón 4" and " CAJON 4" are one place.
pub fn Find.place(self) -> Text? {
  claim (result is none) == not descriptions.is_recorded(@location)

  if not descriptions.is_recorded(@location) { return none }
  spelling.folded(unicode.trim(@location))
}

// Returns none unless the tag has exactly one number on it. A tag that says 45a-c is tied to one
// piece of cloth, and doesn't say which of the three that is.
pub fn Find.label(self) -> Label? {
  if @is_untagged() { return none }
  span = numbers.read(@tag) catch _ { return none }
  if span.count() != 1 { return none }
  span.expand()[0]
}

pub fn read(text: Str, glossary: Glossary = Glossary.empty()) -> Sheet<List<Find>> {
  columns = Columns { required: ["tag", "location"], optional: descriptions.columns }
  sheets.read(text, columns, row => Find {
    row: row.number(),
    tag: row.cell("tag"),
    location: row.filled_cell("location"),
    description: descriptions.read(row),
    garments: glossary.named_in(row.cell("object")),
  })
}
