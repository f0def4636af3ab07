import time { Date }
import ./catalog { Catalog }
import ./deaccessions
import ./garments
import ./loans { LoanBook }
import ./outfits
import ./register
import ./renumberings { Renumberings }
import ./survey

const entries = """
  number,fiber,technique,length_cm,width_cm
  1,seda,sarga,100,50
  2,lana,sarga,,
  3,lana,sarga,108,50
  4-5,lana,sarga,101,50
  6,seda,gasa,100,50
  7,lana y seda,sarga,100,50
  8,lana,sarga,100,50
  """

fn suggested(rows: Str, most: Size) -> List<Text> {
  catalog = Catalog.new(register.read(entries, 100).contents, Renumberings.empty())
  finds = survey.read("tag,location,fiber,technique,length_cm,width_cm\n8,A,,,,\n{rows}").contents
  for_strays(accounts.draw_up(catalog, finds, LoanBook.empty(), []), [], most).map(lead => {
    "{lead.candidates.map(each => each.account.current.text()).join(" ")} +{lead.left_out}"
  })
}

test "the closest come first, and a piece that was found is never suggested" {
  expect suggested(",B,lana,sarga,100,50", 9) == ["4 5 3 7 2 1 +0"]
}

test "a short list keeps the best, and says how many more there are" {
  expect suggested(",B,lana,sarga,100,50", 1) == ["4 +5"]
  expect suggested(",B,lana,sarga,100,50", 4) == ["4 5 3 7 +2"]
}

test "a suggestion doesn't use a candidate up" {
  expect suggested(",B,seda,gasa,,\n6?,C,seda,gasa,,", 9) == ["6 +0", "6 +0"]
}

test "a piece with no description gets no suggestions" { expect suggested(",B,,,,", 9) == [" +0"] }

// The rest is a slow model of the rules for candidates. It's told what each cell means.
table Words    | cell: Str         | items: Str {
  blank        | ""                | ""
  no_data      | "S/D"             | ""
  unknown      | " desconocida"    | ""
  wool         | "lana"            | "wool"
  wool_again   | "lana; s/d"       | "wool"
  cotton       | "Algodón"         | "cotton"
  cotton_again | "ALGODON?"        | "cotton"
  brown_cotton | "algodón coyuchi" | "brown-cotton"
  blend        | "lana y algodón"  | "cotton wool"
  blend_again  | "algodon/Lana"    | "cotton wool"
}

// These are just within and just outside a tenth of each other.
table Side  | cell: Str | hundredths: Int {
  blank     | ""        | 0
  no_data   | "n/d"     | 0
  queried   | "?"       | 0
  meter     | "100"     | 10_000
  shrunk    | "90"      | 9000
  shorter   | "89.99"   | 8999
  stretched | "104.5"   | 10_450
  half      | "50"      | 5000
}

// Each letter stands for a garment.
table Object | cell: Str       | letters: Str {
  unlisted   | "textil"        | ""
  tunic      | "Huipil"        | "t"
  sash       | "faja"          | "s"
  sash_again | "ceñidor"       | "s"
  both       | "faja y huipil" | "st"
}

const garment_words = "word,garment\nhuipil,huipil\nceñidor,faja\n"

data Cloth { object: Object = :unlisted, fiber: Words, technique: Words, length: Side, width: Side }
type Fate = missing | in_doubt | found | on_loan | deaccessioned

// Whether a piece has a fellow part, and where that was found.
type Company = alone | elsewhere | beside
data Registered { cloth: Cloth, fate: Fate, company: Company }
type Most = Int where 0 <= it <= 4

data Verdict { fiber: Str, technique: Str, size: Str, gap: Int, is_beside: Bool }

fn Cloth.cells(self) -> Text {
  "{@object.cell},{@fiber.cell},{@technique.cell},{@length.cell},{@width.cell}"
}

fn words_verdict(one: Words, other: Words) -> Str {
  if one.items.is_empty() or other.items.is_empty() { return "not recorded" }
  if one.items == other.items { return "agrees" }
  is_shared =
    ["wool", "cotton"].any(item => one.items.contains(item) and other.items.contains(item))
  if is_shared { "partly agrees" } else { "differs" }
}

fn thousandths_apart(one: Side, other: Side) -> Int {
  (1000 * (one.hundredths - other.hundredths).abs()).ceil_div(max(one.hundredths, other.hundredths))
}

fn size_verdict(one: Cloth, other: Cloth) -> (Str, Int) {
  sides = [(one.length, other.length), (one.width, other.width)]
  match sides.filter(((this, that)) => this.hundredths > 0 and that.hundredths > 0)[..] {
    [] => ("not recorded", 1000)
    [(this, that)] => {
      gap = thousandths_apart(this, that)
      (if gap <= 100 { "partly agrees" } else { "differs" }, gap)
    }
    else => {
      gap = min(
        max(thousandths_apart(one.length, other.length), thousandths_apart(one.width, other.width)),
        max(thousandths_apart(one.length, other.width), thousandths_apart(one.width, other.length)),
      )
      (if gap <= 100 { "agrees" } else { "differs" }, gap)
    }
  }
}

fn verdict(one: Cloth, other: Cloth, is_beside: Bool) -> Verdict {
  (size, gap) = size_verdict(one, other)
  fiber = words_verdict(one.fiber, other.fiber)
  Verdict { fiber, technique: words_verdict(one.technique, other.technique), size, gap, is_beside }
}

fn Verdict.count(self, text: Str) -> Int { [@fiber, @technique, @size].count(each => each == text) }

fn Verdict.score(self) -> Int {
  2 * @count("agrees")
    + @count("partly agrees")
    - @count("differs")
    + if @is_beside { 3 } else { 0 }
}

fn Verdict.agreements(self) -> Int {
  @count("agrees") + @count("partly agrees") + if @is_beside { 1 } else { 0 }
}

fn are_other_garments(one: Object, other: Object) -> Bool {
  one is not :unlisted
    and other is not :unlisted
    and not one.letters.bytes.any(each => other.letters.has(each))
}

// Gives every candidate, the closest first.
fn model_candidates(pieces: [Registered], stray: Cloth) -> List<Text> {
  var ranked = List<(Int, Int, Int, Text)>()
  for at, piece in pieces {
    Registered { cloth, fate, company } = piece
    if are_other_garments(stray.object, cloth.object) { continue }
    each = verdict(stray, cloth, company is :beside)
    if fate is :found | :on_loan | :deaccessioned or each.agreements() <= each.count("differs") {
      continue
    }

    number = if company is :alone { "{at}" } else { "{at}a" }
    fellow = if company is :beside { "{at}b" } else { "" }
    for _ in 0..if fate is :in_doubt { 2 } else { 1 } {
      ranked.push(
        (
          -each.score(),
          each.gap,
          at,
          "{number}: {each.fiber}, {each.technique}, {each.size}, {fellow}",
        )
      )
    }
  }

  ranked.sorted().map(each => each.3)
}

fn expect_agreement(pieces: [Registered], strays: [Cloth], most: Size) {
  // Every other piece has the strays' community and term, which must make no difference.
  columns = "community,term,object,fiber,technique,length_cm,width_cm"
  var register_file = "number,{columns}\n", survey_file = "tag,location,{columns}\n"
  var loans_file = "number,borrower,out,returned\n", deaccessions_file = "number,reason\n"
  for at, piece in pieces {
    Registered { cloth, fate, company } = piece
    number = if company is :alone { "{at}" } else { "{at}a" }
    entry =
      "{number},{if at % 2 == 1 { "Mitla,xha" } else { "Juchitán,bidaani" }},{cloth.cells()}\n"
    register_file.add(entry)
    match fate {
      :missing => {}
      :in_doubt => register_file.add(entry)
      :found => survey_file.add("{number},B,,,{cloth.cells()}\n")
      :on_loan => loans_file.add("{number},M,2026-01-01,\n")
      :deaccessioned => deaccessions_file.add("{number},sold\n")
    }

    if company is not :alone {
      register_file.add("{at}b,,,,,,,\n")
      survey_file.add("{at}b,{if company is :beside { "b" } else { "A" }},,,,,,,\n")
    }
  }

  for at, stray in strays {
    survey_file.add("{["", "s/n", "T-1"][at % 3]},B,Mitla,xha,{stray.cells()}\n")
  }

  day = Date.of(2026, 1, 1) else panic("that's a date")
  glossary = garments.read(garment_words).contents
  catalog = Catalog.new(register.read(register_file, 1, glossary).contents, Renumberings.empty())
  ledger = accounts.draw_up(
    catalog,
    survey.read(survey_file, glossary).contents,
    LoanBook.as_of(day, loans.read(loans_file, 1, day).contents),
    deaccessions.read(deaccessions_file, 1, catalog).contents,
  )

  leads = for_strays(ledger, outfits.gather(ledger.accounts, Renumberings.empty()), most)
  expect leads.size == strays.size
  for at, lead in leads {
    expected = model_candidates(pieces, strays[at])
    expect lead.candidates.map(each => {
      Likeness { fiber, technique, size, .. } = each.likeness
      fellow = each.beside?.text() else ""
      "{each.account.current.text()}: {fiber.text}, {technique.text}, {size.text}, {fellow}"
    }) == expected.first_items(most)

    expect lead.left_out == max(expected.size - most, 0)
  }
}

test "generated descriptions get the model's candidates" (
  pieces: List<Registered>,
  strays: List<Cloth>,
  most: Most,
) {
  expect_agreement(pieces, strays, most)
  expect_agreement(pieces, strays, 1000)
}

test "every size, against every mix of agreements, is ranked as the model ranks it" {
  var pieces = List<Registered>()
  for length in Side.all {
    for width in Side.all {
      for fiber in [Words.blank, :wool, :cotton_again, :blend] {
        for technique in [Words.blank, :wool, :brown_cotton, :blend_again] {
          cloth = Cloth { fiber, technique, length, width }
          for company in [Company.alone, :beside] {
            pieces.push(Registered { cloth, fate: :missing, company })
          }
        }
      }
    }
  }

  stray = Cloth { fiber: :cotton, technique: :blend, length: each(Side.all), width: each(Side.all) }
  expect_agreement(pieces, [stray], each(3, 1000))
}
