// The museum's register, in which one entry may cover many pieces.
import ./descriptions { Description }
import ./numbers { Label }
import ./sheets { Columns, Sheet }

pub data Entry { row: Size, description: Description }

// One thing that can lie in a drawer: a textile, or one part of an outfit.
pub data Piece { label: Label, entry: Frozen<Entry> }

pub fn read(text: Str, longest_range: Int) -> Sheet<List<Piece>> {
  sheet = sheets.read(
    text,
    Columns { required: ["number"], optional: descriptions.columns },
    row => {
      labels = row.labels("number", longest_range)
      entry = Frozen.of(Entry { row: row.number(), description: descriptions.read(row) })
      labels.map(label => Piece { label, entry })
    },
  )

  Sheet {
    contents: sheet.contents.flat_map(pieces => pieces),
    ignored_columns: sheet.ignored_columns,
  }
}
