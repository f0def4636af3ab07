// Facts about finding a line in a text.
part of page

pub proof fn contains_middle(before: [u8], middle: [u8], after: [u8]) {
  claim (before + middle + after).contains(middle)
  prove appears_at(before + middle + after, middle, before.size)
}

pub proof fn still_contains(before: [u8], middle: [u8], after: [u8], sought: [u8]) {
  require middle.contains(sought)
  claim (before + middle + after).contains(sought)
  prove every at in 0..middle.size + 1 {
    if appears_at(middle, sought, at) {
      appears_at(before + middle + after, sought, before.size + at)
    }
  }
}

proof fn lines_stay(earlier: [u8], text: [u8]) {
  require earlier.is_prefix_of(text)
  claim every depth: Size {
    every line: Text {
      if has_line(earlier, depth, line) { has_line(text, depth, line) }
    }
  } by {
    prove "\n".bytes + text == "\n".bytes + earlier + text[earlier.size..]
    still_contains(
      [],
      "\n".bytes + earlier,
      text[earlier.size..],
      "\n".bytes + "  ".repeat(depth).bytes + spelled_out(line) + "\n".bytes,
    )
  }
}

proof fn line_is_added(earlier: [u8], text: [u8], depth: Size, line: Str) {
  require earlier.is_empty() or earlier.ends_with("\n")
  require text == earlier + "  ".repeat(depth).bytes + spelled_out(line) + "\n".bytes
  claim has_line(text, depth, line)
  prove appears_at(
    "\n".bytes + text,
    "\n".bytes + "  ".repeat(depth).bytes + spelled_out(line) + "\n".bytes,
    earlier.size,
  )
}

pub proof fn join_contains(parts: [Text], separator: Str, part: Text) {
  require parts.has(part)
  claim parts.join(separator).contains(part)

  earlier = parts[..parts.size - 1]
  if parts.size == 1 {
    contains_middle([], part, [])
  } else if parts[parts.size - 1] == part {
    contains_middle(earlier.join(separator).bytes + separator.bytes, part, [])
  } else {
    join_contains(earlier, separator, part)
    still_contains([], earlier.join(separator), separator.bytes + parts[parts.size - 1].bytes, part)
  }
}
