// Facts about finding a line in a text.
part of page

proof fn lines_stay(earlier: [u8], text: [u8]) {
  require earlier.is_prefix_of(text)
  claim every depth: Size {
    every line: Text {
      if has_line(earlier, depth, line) { has_line(text, depth, line) }
    }
  }
}

proof fn line_is_added(earlier: [u8], text: [u8], depth: Size, line: Str) {
  require earlier.is_empty() or earlier.ends_with("\n")
  require text == earlier + "  ".repeat(depth).bytes + spelled_out(line) + "\n".bytes
  claim has_line(text, depth, line)
  prove appears_at(
    "\n".bytes + text,
    "\n".bytes + "  ".repeat(depth).bytes + spelled_out(line) + "\n".bytes,
    earlier.size,
  )
}
