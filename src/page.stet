// Lays out text for a terminal.
part proofs/page

pub type Page { pub readonly text: Text = "" }
  claim @text.is_empty() or @text.ends_with("\n")

// One of the text's lines is this, from its start to its end.
pub spec fn has_line(text: [u8], depth: Int, line: Str) -> Bool {
  opaque
  ("\n".bytes + text).contains(
    "\n".bytes + "  ".repeat(depth).bytes + spelled_out(line) + "\n".bytes
  )
}

pub spec fn Page.keeps(self, earlier: Page) -> Bool {
  every depth: Size {
    every line: Text {
      if has_line(earlier.text, depth, line) { has_line(@text, depth, line) }
    }
  }
}

pub spec fn spelled_out(text: Str) -> [u8] { text.char_list().flat_map(c => spelling(c)) }

spec fn spelling(c: Char) -> [u8] {
  if c.is_unsafe_to_print() { "<U+{Int(c).hex(4).upper_ascii()}>".bytes } else { "{c}".bytes }
}

pub fn Page.new() -> Page { Page {} }

pub fn Page.line(edit self, depth: Size, line: Str) {
  claim @keeps(old self) and has_line(@text, depth, line)

  @text.add("{"  ".repeat(depth)}{printable(line)}\n")
  proof lines_stay(old @text, @text)
  proof line_is_added(old @text, @text, depth, line)
}

pub fn Page.heading(edit self, title: Str, count: Int) {
  claim @keeps(old self)

  @text.add("\n{title} ({count})\n")
  proof lines_stay(old @text, @text)
}

// A character that a terminal would act on is spelled out, so that a cell can't forge or erase a
// line of the report. Every other character is left as it is.
pub fn printable(text: Str) -> Text {
  claim result.bytes == spelled_out(text)
  claim if text.char_list().all(c => not c.is_unsafe_to_print()) { result == text }

  var shown = ""
  for c in text.chars {
    invariant if text.char_list().all(each => not each.is_unsafe_to_print()) {
      shown.bytes + _rest.bytes == text.bytes
        and _rest.char_list().all(each => not each.is_unsafe_to_print())
    }

    if c.is_unsafe_to_print() {
      shown.add("<U+{Int(c).hex(4).upper_ascii()}>")
    } else {
      shown.push_char(c)
    }
  }

  shown
}

expect printable("a\n\u{1b}[2J") == "a<U+000A><U+001B>[2J"
expect printable(" Ñuu Sa\u{331}vi ꞌndaʼ\"") == " Ñuu Sa\u{331}vi ꞌndaʼ\""
