// The museum's register, in which one entry may cover many pieces.
import ./descriptions { Description }
import ./garments { Garment, Glossary }
import ./numbers { Label }
import ./sheets { Columns, Sheet }

pub data Entry { row: Size, description: Description }

// One thing that can lie in a drawer: a textile, or one part of an outfit.
pub data Piece { label: Label, entry: Frozen<Entry>, garments: List<Garment> }

pub fn read(
  text: Str,
  longest_range: Int,
  glossary: Glossary = Glossary.empty(),
) -> Sheet<List<Piece>> {
  sheet = sheets.read(
    text,
    Columns { required: ["number"], optional: descriptions.columns },
    row => {
      labels = row.labels("number", longest_range)
      entry = Frozen.of(Entry { row: row.number(), description: descriptions.read(row) })
      pieces_of(entry, labels, glossary.named_in(entry.description.object))
    },
  )

  sheets.flattened(sheet)
}

// An outfit's parts get a garment each. With too many or too few, any pairing would be a guess.
fn pieces_of(entry: Frozen<Entry>, labels: [Label], named: [Garment]) -> List<Piece> {
  claim result.size == labels.size
  claim every at, piece in result { piece.label == labels[at] and piece.entry == entry }
  claim every at, piece in result {
    if labels.size == 1 or piece.label.number.part is none {
      piece.garments == named
    } else if named.size == labels.size {
      piece.garments == [named[at]]
    } else {
      piece.garments.is_empty()
    }
  }

  List.filled_by(labels.size, at => {
    label = labels[at]
    is_one_of_several_parts = labels.size > 1 and label.number.part is not none
    own = if not is_one_of_several_parts {
      named
    } else if named.size == labels.size {
      named[at..at + 1]
    } else {
      named[..0]
    }

    Piece { label, entry, garments: own }
  })
}
