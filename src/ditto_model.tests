// RULES.md's first case of ditto marks, for the tests that put any text at all in a cell.
pub fn looks_like_dittos(cell: Str, separator: Str) -> Bool {
  marked = cell.replace("\r", "\n")
  kept = marked.char_list().filter(c => c == '\n' or not c.is_space()).map(c => "{c}")
  kept.has("\n")
    and kept.has(separator)
    and [kept[0], kept[kept.size - 1]].all(edge => edge == "\n" or edge == separator)
}
