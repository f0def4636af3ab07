// The museum's table of words for garments, and which garments an `object` cell names.
import unicode
import ./sheets { Columns, Row, Sheet }
import ./spelling

// Words without case or accents. A garment is known by the words of its own name.
pub type Phrase = List<Text>
pub type Garment = Phrase

// The last two fields are for telling the user which row a later one contradicts.
data Meaning { garment: Garment, as_written: Text, row: Size }

pub type Glossary { meanings: Map<Phrase, Meaning>, most_words: Size }
  claim every phrase, _ in @meanings { phrase.size <= @most_words }

pub fn Glossary.empty() -> Glossary { Glossary { meanings: Map(), most_words: 0 } }

pub fn read(text: Str) -> Sheet<Glossary> {
  var glossary = Glossary.empty()
  sheet = sheets.read(text, Columns { required: ["word", "garment"] }, row => glossary.add(row))
  sheet.with_contents(glossary)
}

fn Glossary.add(edit self, row: Row) {
  word = read_phrase(row, "word")
  garment = read_phrase(row, "garment")

  // The garment is also a word for itself.
  phrases = [("word", word), ("garment", garment)]
  for (column, phrase) in phrases {
    if @meanings.get(phrase) is some(earlier) and earlier.garment != garment {
      fail row.mistake(column, "already names \"{earlier.as_written}\" in row {earlier.row}")
    }
  }

  meaning = Meaning { garment, as_written: row.cell("garment"), row: row.number() }
  for (_, phrase) in phrases {
    @most_words = max(@most_words, phrase.size)
    _ = @meanings.get_or_insert(phrase, meaning)
  }
}

fn read_phrase(row: Row, column: Str) -> Phrase {
  words = words_of(row.cell(column))
  if words.is_empty() { fail row.mistake(column, "has no letters or digits") }
  words
}

fn words_of(cell: Str) -> Phrase {
  unicode
    .split_where(spelling.folded(cell), c => not unicode.is_letter(c) and not unicode.is_digit(c))
    .filter(word => not word.is_empty())
    .map(word => "{word}")
}

// Gives the garments in the order written, with any repeats.
pub fn Glossary.named_in(self, object: Str) -> List<Garment> {
  if @meanings.is_empty() { return [] }
  words = words_of(object)
  var named = List<Garment>(), at = 0
  while at < words.size {
    if @longest_match(words[at..]) is some((size, garment)) {
      named.push(garment)
      at += size
    } else {
      at += 1
    }
  }

  named
}

// Finds the table's longest phrase that these words begin with, and gives its size and its garment.
fn Glossary.longest_match(self, words: [Text]) -> (Size, Garment)? {
  claim if result is some((size, garment)) {
    1 <= size <= words.size and @meanings.get(words[..size])?.garment == garment
  }

  claim every longer in (result?.0 else 0) + 1..=words.size { not @meanings.has(words[..longer]) }

  for size in reverse 1..min(@most_words, words.size) + 1 {
    if @meanings.get(words[..size]) is some(meaning) { return (size, meaning.garment) }
  }

  none
}

pub spec fn are_different(these: [Garment], those: [Garment]) -> Bool {
  these.size > 0 and those.size > 0 and every this in these {
    every that in those { this != that }
  }
}

// A piece that has no garment could be any.
pub fn differ(these: [Garment], those: [Garment]) -> Bool {
  claim result == are_different(these, those)

  not these.is_empty() and not those.is_empty() and not these.any(this => those.has(this))
}
