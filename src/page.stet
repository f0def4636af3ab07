// Lays out text for a terminal.

pub type Page { pub readonly text: Text = "" }

pub fn Page.new() -> Page { Page {} }

pub fn Page.line(edit self, depth: Size, line: Str) {
  @text.add("{"  ".repeat(depth)}{printable(line)}\n")
}

pub fn Page.heading(edit self, title: Str, count: Int) { @text.add("\n{title} ({count})\n") }

// A character that a terminal would act on is spelled out, so that a cell can't forge or erase a
// line of the report. Every other character is left as it is.
pub fn printable(text: Str) -> Text {
  var shown = ""
  for c in text.chars {
    if c.is_unsafe_to_print() {
      shown.add("<U+{Int(c).hex(4).upper_ascii()}>")
    } else {
      shown.push_char(c)
    }
  }

  shown
}

expect printable("a\n\u{1b}[2J") == "a<U+000A><U+001B>[2J"
expect printable(" Ñuu Sa\u{331}vi ꞌndaʼ\"") == " Ñuu Sa\u{331}vi ꞌndaʼ\""
