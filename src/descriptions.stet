// What one source, the register or the survey, says about a textile.
import unicode
import ./sheets { Row }

pub type Centimeters = Decimal(2)
pub type Measure = Centimeters where it > 0

// The fields can't be written from outside, so nothing can tidy a name or fill it in from the
// other source.
pub type Description {
  pub readonly object: Text,
  pub readonly community: Text,
  pub readonly term: Text,  // the maker's own word for it
  pub readonly fiber: Text,
  pub readonly technique: Text,
  pub readonly length: Measure?,
  pub readonly width: Measure?,
}

pub const columns: List<Text> = [
  "object", "community", "term", "fiber", "technique", "length_cm", "width_cm",
]

const words_for_not_recorded: List<Text> = [
  "s/d", "n/d", "n/a", "sin datos", "desconocido", "desconocida", "unknown",
]

// This is for fibers, techniques, sizes and locations. Any other cell means what it says.
pub fn is_recorded(cell: Str) -> Bool {
  claim if cell.is_empty() { not result }

  text = unicode.trim(cell)
  text.chars.any(c => unicode.is_letter(c) or unicode.is_digit(c))
    and not words_for_not_recorded.any(words => text.equals_no_case_ascii(words))
}

pub fn read(row: Row) -> Description {
  claim if succeeds {
    result.community == row.cell("community") and result.term == row.cell("term")
  }

  claim if succeeds {
    result.fiber == row.cell("fiber")
      and result.technique == row.cell("technique")
      and (result.length is not none) == is_recorded(row.cell("length_cm"))
      and (result.width is not none) == is_recorded(row.cell("width_cm"))
  }

  Description {
    object: row.cell("object"),
    community: row.cell("community"),
    term: row.cell("term"),
    fiber: row.cell("fiber"),
    technique: row.cell("technique"),
    length: read_measure(row, "length_cm"),
    width: read_measure(row, "width_cm"),
  }
}

fn read_measure(row: Row, column: Str) -> Measure? {
  if not is_recorded(row.cell(column)) { return none }
  text = unicode.trim(row.cell(column)).replace(",", ".")

  // With three places, the mark may be separating thousands.
  (_, fraction) = text.cut('.')
  if (fraction else "").size <= 2 and Centimeters.read(text) is some(size) and size > 0 {
    return size
  }

  fail row.mistake(column, "isn't a size like 85 or 85.5")
}

pub fn measure_text(measure: Measure?) -> Text? { (try measure).text().without_trailing_zeros() }
