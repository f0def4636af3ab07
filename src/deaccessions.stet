// The pieces that the museum has given away or destroyed, whose entries stay in the register.
import ./catalog { Catalog }
import ./numbers { Label }
import ./sheets { Columns, Row, Sheet }

// One piece's deaccession. A row that names several pieces gives one of these for each.
pub data Deaccession { label: Label, reason: Text }

pub spec fn names_a_piece(catalog: Catalog, label: Label) -> Bool {
  any at in 0..catalog.pieces.size { catalog.stands_for(label.number, at) }
}

pub spec fn all_name_pieces(catalog: Catalog, deaccessions: [Deaccession]) -> Bool {
  every each in deaccessions { names_a_piece(catalog, each.label) }
}

// There's no catalog if the register or the renumberings were refused. The table's other mistakes
// can still be shown.
pub fn read(text: Str, longest_range: Int, catalog: Catalog?) -> Sheet<List<Deaccession>> {
  claim if succeeds and catalog is some(known) { all_name_pieces(known, result.contents) }

  sheet = sheets.read(text, Columns { required: ["number", "reason"] }, row => {
    labels = row.labels("number", longest_range)
    reason = row.filled_cell("reason")
    if catalog is some(known) { check_registered(row, labels, known) }
    labels.map(label => Deaccession { label, reason })
  })

  sheets.flattened(sheet)
}

fn check_registered(row: Row, labels: [Label], catalog: Catalog) {
  claim succeeds == every label in labels { names_a_piece(catalog, label) }

  for label in labels {
    :unmatched(why) = catalog.look_up(label) else continue
    which = if labels.size > 1 { "covers {label.text()}, which " } else { "" }
    fail row.mistake("number", "{which}{why.reason}")
  }
}
