// How alike two descriptions are in fiber, technique and size. Communities and makers' terms take
// no part in it: deciding that two spellings name the same thing isn't this program's place.
import text_search
import unicode
import ./descriptions { Description, Measure }

pub table Agreement | text: Str       | points: i8 {
  agrees            | "agrees"        | 2
  partly            | "partly agrees" | 1
  unknown           | "not recorded"  | 0
  differs           | "differs"       | -1
}

// The difference between two sizes, in thousandths of the larger, rounded up.
pub type Gap = Int where 0 <= it <= 1000

const widest_gap = 1000
const tolerated_gap = 100  // Cloth stretches and shrinks, and fringes may or may not be measured.

const points_for_lying_beside = 3

pub data Likeness {
  fiber: Agreement,
  technique: Agreement,
  size: Agreement,
  gap: Gap,
  is_beside_outfit: Bool = false,  // The descriptions alone can't tell.
}

// A folded copy of a description, which is only compared and never shown.
pub type Traits { fibers: List<Text>, techniques: List<Text>, length: Measure?, width: Measure? }

pub fn Traits.new(description: Description) -> Traits {
  claim result.length == description.length and result.width == description.width

  Traits {
    fibers: phrases(description.fiber),
    techniques: phrases(description.technique),
    length: description.length,
    width: description.width,
  }
}

spec fn say_the_same(one: Text, other: Text) -> Bool {
  one == other or (not descriptions.is_recorded(one) and not descriptions.is_recorded(other))
}

// Nor does it matter whether a cell is blank, or how else it says that nothing was recorded.
pub proof fn only_fiber_technique_and_size_count(one: Description, other: Description) {
  require say_the_same(one.fiber, other.fiber), say_the_same(one.technique, other.technique)
  require one.length == other.length, one.width == other.width
  claim Traits.new(one) == Traits.new(other)
}

spec fn are_within_a_tenth(one: Measure?, other: Measure?) -> Bool {
  one is some(this)
    and other is some(that)
    and 10 * this.units >= 9 * that.units
    and 10 * that.units >= 9 * this.units
}

pub fn Traits.likeness(self, other: Traits) -> Likeness {
  claim (result.size is :agrees)
    == ((are_within_a_tenth(@length, other.length) and are_within_a_tenth(@width, other.width))
      or (are_within_a_tenth(@length, other.width) and are_within_a_tenth(@width, other.length)))

  claim (result.size is :unknown)
    == ((@length is none or other.length is none) and (@width is none or other.width is none))

  (size, gap) = compare_sizes(self, other)
  Likeness {
    fiber: compare_phrases(@fibers, other.fibers),
    technique: compare_phrases(@techniques, other.techniques),
    size,
    gap,
  }
}

// One difference may be outvoted, since a fiber can be misjudged and an outfit's entry may give
// the size of only one part.
pub fn Likeness.is_plausible(self) -> Bool {
  claim result
    == ([@fiber, @technique, @size].count(each => each is :agrees | :partly)
        + (if @is_beside_outfit { 1 } else { 0 })
      > [@fiber, @technique, @size].count(each => each is :differs))

  votes = [@fiber, @technique, @size].sum(agreement => Int(agreement.points).sign())
  votes + @points_for_place().sign() > 0
}

fn Likeness.points_for_place(self) -> Int {
  if @is_beside_outfit { points_for_lying_beside } else { 0 }
}

// The smaller rank is the better one.
pub fn Likeness.rank(self) -> (Int, Int) {
  (-(Int(@fiber.points) + @technique.points + @size.points + @points_for_place()), @gap)
}

spec fn is_no_worse(one: Agreement, other: Agreement) -> Bool {
  one == other or one is :agrees or other is :differs or (one is :partly and other is :unknown)
}

// A piece that's closer in some way, and further in none, comes first.
pub proof fn closer_ranks_first(one: Likeness, other: Likeness) {
  require is_no_worse(one.fiber, other.fiber), is_no_worse(one.technique, other.technique)
  require is_no_worse(one.size, other.size), one.gap <= other.gap, one != other
  require one.is_beside_outfit or not other.is_beside_outfit
  claim one.rank() < other.rank()
}

const item_marks = ascii_set(",;")     // A slash can't set off "s/d", which has one of its own.
const list_marks = ascii_set(",;/+&")  // Folding can turn other punctuation into any of these.
const conjunctions: List<Text> = ["y", "e", "con", "and", "with"]

// Turns "Algodón y seda cruda" into " algodon " and " seda cruda ". The outer spaces let
// `contains` match whole words only.
fn phrases(cell: Str) -> List<Text> {
  if not descriptions.is_recorded(cell) { return [] }
  var found = List<Text>()
  for item in cell.split_in(item_marks) {
    if descriptions.is_recorded(item) { add_phrases(edit found, item) }
  }

  found.sorted()
}

fn add_phrases(edit found: List<Text>, item: Str) {
  // This isn't `spelling.folded`, and swapping them would change the candidates. It also turns ɨ
  // into i, and the glottal stop ʼ into an apostrophe, which then separates words.
  folded = text_search.fold(item)
  for listed in folded.split_in(list_marks) {
    var words = unicode.split_where(listed, c => not unicode.is_letter(c) and not c.is_digit())
    words.retain(word => not word.is_empty())
    for phrase in words.split_where(word => conjunctions.has(word)) {
      if not phrase.is_empty() { _ = found.push_unique(" {phrase.join(" ")} ") }
    }
  }
}

fn compare_phrases(these: [Text], those: [Text]) -> Agreement {
  if these.is_empty() or those.is_empty() { return :unknown }
  if these == those { return :agrees }
  overlap = these.any(this => those.any(that => this.contains(that) or that.contains(this)))
  if overlap { :partly } else { :differs }
}

fn compare_sizes(one: Traits, other: Traits) -> (Agreement, Gap) {
  if wider_gap(gap_between(one.length, other.length), gap_between(one.width, other.width))
      is some(straight) {
    // Two people may not agree on which side is the length.
    turned = wider_gap(gap_between(one.length, other.width), gap_between(one.width, other.length))
    gap = min(straight, turned else straight)
    return (if gap <= tolerated_gap { :agrees } else { :differs }, gap)
  }

  gap = gap_between(one.length, other.length) else gap_between(one.width, other.width)
  known = gap else return (:unknown, widest_gap)
  (if known <= tolerated_gap { :partly } else { :differs }, known)
}

fn wider_gap(one: Gap?, other: Gap?) -> Gap? { max(try one, try other) }

fn gap_between(one: Measure?, other: Measure?) -> Gap? {
  claim (result is none) == (one is none or other is none)
  claim (result is some(gap) and gap <= tolerated_gap) == are_within_a_tenth(one, other)

  larger = max(try one, try other).units
  smaller = min(try one, try other).units
  (larger - smaller).mul_div(widest_gap, larger, :up) else panic("a gap is at most 1000")
}
