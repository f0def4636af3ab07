// Object numbers, such as 112, T-045b or 1998.12.3, and the cells that stand for several of them.

pub type Letter = u8 where 'a' <= it <= 'z'

// A number in the form that's compared, so that "T-045 B" and "t45b" are equal.
pub data Number { base: Text, part: Letter? = none }

// A number for showing to people. The stem is the base as its source spelled it.
pub data Label { stem: Text, number: Number }

// What one cell says. It's kept short until `expand`, so that a mistyped range can be refused.
pub type Span = single(Label) | parts(Label, List<Letter>) | range(Range)

data Range { prefix: Text, first: Size, last: Size, width: Size } where first <= last

pub table Unreadable | message: Str {
  not_a_number       | "isn't a number like T-45, a range like T-45-48 or an outfit like T-45a-c"
  backward           | "runs backward"
  mixed_series       | "starts in one series and ends in another"
  repeated_part      | "names a part twice"
  divided_part       | "has a digit after a part's letter; give each part a letter of its own"
  too_large          | "has too many digits for a range"
}

const digits = ascii_set_where(c => c.is_digit())
const letters = ascii_set_where(c => c.is_letter())
const separators = ascii_set(" ./-")

pub fn Number.whole(self) -> Number { Number { base: @base } }

pub fn Label.with_part(self, part: Letter?) -> Label {
  Label { stem: @stem, number: Number { base: @number.base, part } }
}

pub fn Label.text(self) -> Text {
  if @number.part is some(letter) { "{@stem}{Char(letter)}" } else { @stem }
}

pub fn Span.count(self) -> Int {
  match self {
    :single(_) => 1
    :parts(_, parts) => parts.size
    :range(range) => range.last - range.first + 1
  }
}

pub fn Span.expand(self) -> List<Label> {
  claim result.size == @count()

  match self {
    :single(label) => [label]
    :parts(label, parts) => parts.map(letter => label.with_part(letter))
    :range(range) => List.filled_by(@count(), offset => range.label(range.first + offset))
  }
}

fn Range.label(self, serial: Int) -> Label { label_of("{@prefix}{serial.zero_pad(@width)}") }

pub fn read(cell: Str) -> Span {
  text = cell.replace("–", "-").replace("—", "-").replace("\u{a0}", " ")
  first_digit = text.find_in(digits) else fail Unreadable.not_a_number
  last_digit = text.bytes.find_last_where(c => c.is_digit()) else fail Unreadable.not_a_number
  head = text[..last_digit + 1]
  tail = text[last_digit + 1..].trim()

  // Only a final letter is read as a part, so 45b.1 would be left out of outfit 45.
  for at in 1..head.size {
    if head[at - 1].is_digit() and head[at].is_letter() { fail Unreadable.divided_part }
  }

  // A dash before the first digit is part of the series' name, and one after it makes a range.
  if text[first_digit..last_digit].find('-') is some(offset) {
    if not tail.is_empty() { fail Unreadable.not_a_number }
    dash = first_digit + offset
    return :range(read_range(read_stem(head[..dash]), read_stem(head[dash + 1..])))
  }

  label = label_of(read_stem(head))
  if tail.is_empty() { :single(label) } else { :parts(label, read_parts(tail)) }
}

// Spaces are refused after the first digit, so that "45 al 48" isn't taken for a single number.
fn read_stem(text: Str) -> Str {
  stem = text.trim()
  first_digit = stem.find_in(digits) else fail Unreadable.not_a_number
  is_well_formed = stem.bytes.all(c => c.is_digit() or c.is_letter() or separators.has(c))
    and not separators.has(stem[0])
    and stem[stem.size - 1].is_digit()
    and stem[first_digit..].split_in(separators).all(group => not group.is_empty())
    and not stem[first_digit..].has(' ')
    and not stem[first_digit..].has('-')
  if not is_well_formed { fail Unreadable.not_a_number }
  stem
}

// The end may be written in full, as in T-45-T-48, or by its last group of digits alone.
fn read_range(start: Str, end: Str) -> Range {
  (prefix, first_digits) = cut_serial(start)
  (end_prefix, last_digits) = cut_serial(end)
  if not end_prefix.is_empty() and base_of(end_prefix) != base_of(prefix) {
    fail Unreadable.mixed_series
  }

  first = read_serial(first_digits)
  last = read_serial(last_digits)
  if last < first { fail Unreadable.backward }
  Range { prefix, first, last, width: first_digits.size }
}

fn cut_serial(stem: Str) -> (Str, Str) {
  at = if stem.bytes.find_last_where(c => not c.is_digit()) is some(last) { last + 1 } else { 0 }
  (stem[..at], stem[at..])
}

fn read_serial(text: Str) -> Size {
  serial = text.to_int() else fail Unreadable.too_large
  Size.of(serial) else fail Unreadable.too_large
}

// Reads a list such as "a", "a-c" or ".a, c-e".
fn read_parts(tail: Str) -> List<Letter> {
  list = if separators.has(tail[0]) { tail[1..] } else { tail }
  var parts = List<Letter>()
  for item in list.split(',') {
    (start, end) = item.cut('-')
    first = read_letter(start)
    last = read_letter(end else start)
    if last < first { fail Unreadable.backward }
    for letter in first..=last {
      if parts.has(letter) { fail Unreadable.repeated_part }
      parts.push(letter)
    }
  }

  parts
}

fn read_letter(text: Str) -> Letter {
  [letter] = text.trim().bytes else fail Unreadable.not_a_number
  Letter.of(letter.lower_ascii()) else fail Unreadable.not_a_number
}

fn label_of(stem: Str) -> Label { Label { stem, number: Number { base: base_of(stem) } } }

// Keeps the groups of letters and of digits, without their case, leading zeros or punctuation.
fn base_of(stem: Str) -> Text {
  var groups = List<Text>(), at = 0
  while at < stem.size {
    start = at
    if stem[at].is_digit() {
      at = stem.skip(at, digits)
      groups.push(stem[min(stem.skip(start, "0"), at - 1)..at])
    } else if stem[at].is_letter() {
      at = stem.skip(at, letters)
      groups.push(stem[start..at].upper_ascii())
    } else {
      at += 1
    }
  }

  groups.join(".")
}
