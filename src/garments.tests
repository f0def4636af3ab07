import ./helpers { mistakes }
import ./sheets { Mistakes }

const rows = """
  word,garment
  huipil,huipil
  pozahuanco,enredo
  falda de enredo,enredo
  falda,enagua
  ceñidor,faja
  tipo 2,Paño de cabeza
  """

fn named(object: Str, text: Str = rows) -> List<Text> {
  read(text).contents.named_in(object).map(garment => garment.join(" "))
}

test "a cell names its garments in order, without case or accents, and with repeats" {
  expect named("traje: HUIPIL, pozahuanco y cen\u{303}idor/Cenidor")
    == ["huipil", "enredo", "faja", "faja"]
}

test "each garment is a word for itself, and either may have several words" {
  expect named("enagua, pano-de-cabeza y TIPO 2") == ["enagua", "pano de cabeza", "pano de cabeza"]
}

test "the longest phrase that fits is taken" {
  expect named(each("Falda de enredo", "falda, de  (enredo)")) == ["enredo"]
  expect named("falda de lana, enredo") == ["enagua", "enredo"]
}

test "a phrase further left wins over a longer one that overlaps it" {
  expect named("a b c d", "word,garment\na b,x\nb c d,y\nd,z\n") == ["x", "z"]
}

test "only whole words count" {
  expect named(each("", "traje", "refajado", "huipiles", "faja2", "tipo 22", "fajaʼ", "paño")) == []
  expect named(each("faja_2", "«faja»", "faja’", "faja™", "una\u{a0}faja")) == ["faja"]
}

test "a cell without letters or digits is refused" {
  expect mistakes(() => read("word,garment\n?,faja\nfaja, \n,faja\n\u{301},faja\n7,7\n")) == [
    `2: word "?" has no letters or digits`,
    `3: garment " " has no letters or digits`,
    `4: word "" has no letters or digits`,
    "5: word \"\u{301}\" has no letters or digits",
  ]
}

test "a word that would have two garments is refused, beside the other mistakes" {
  expect mistakes(() => read("word,garment\nfalda,enagua\nFALDA,enredo\n-,faja\n"))
    == [`3: word "FALDA" already names "enagua" in row 2`, `4: word "-" has no letters or digits`]
  expect mistakes(() => read("word,garment\npozahuanco,enredo\nenredo,enagua\n"))
    == [`3: word "enredo" already names "enredo" in row 2`]
  expect mistakes(() => read("word,garment\nenredo,enagua\npozahuanco,enredo\n"))
    == [`3: garment "enredo" already names "enagua" in row 2`]
}

test "a row may be repeated, however it's spelled" {
  expect mistakes(() => read("word,garment\nceñidor,faja\nCENIDOR, Faja.\nfaja,faja\n")) == []
}

// The rest is a slow model of RULES.md. It's told which word each spelling is.
table Word    | cell: Str | letter: Str {
  skirt       | "falda"   | "f"
  skirt_again | "FALDÁ"   | "f"
  of          | "de"      | "d"
  wrap        | "enredo"  | "e"
  longer      | "faldas"  | "s"
}

type Words = List<Word> where 1 <= it.size <= 3
type Rows = List<(Words, Words)> where it.size <= 4

fn letters(words: [Word]) -> Text { words.map(word => word.letter).join("") }
fn cell(words: [Word], gap: Str) -> Text { words.map(word => word.cell).join(gap) }

fn model_named(pairs: [(Text, Text)], rest: Str) -> List<Text> {
  if rest.is_empty() { return [] }
  fitting = pairs.filter(((word, _)) => rest.starts_with(word))
  (word, garment) = fitting.max_by(pair => pair.0.size) else return model_named(pairs, rest[1..])
  [garment] + model_named(pairs, rest[word.size..])
}

test "generated tables are refused, or name garments, as the model says" (
  listed: Rows,
  object: List<Word>,
) {
  var text = "word;garment\n", pairs = List<(Text, Text)>()
  for (word, garment) in listed {
    text.add("{cell(word, " ")};{cell(garment, "-")}\n")
    pairs.extend([(letters(word), letters(garment)), (letters(garment), letters(garment))])
  }

  is_ambiguous = pairs.any(one => pairs.any(other => one.0 == other.0 and one.1 != other.1))
  glossary = read(text).contents catch Mistakes(_) {
    expect is_ambiguous
    return
  }

  expect not is_ambiguous
  words = object + listed.flat_map(row => row.0)
  found = glossary.named_in(cell(words, each(" ", ", ")))
  expect found.map(
    garment => garment.map(word => if word == "faldas" { "s" } else { word[..1] }).join("")
  ) == model_named(pairs, letters(words))
}
