// The form in which locations and garments' words are compared. It's never shown.
import unicode

// Drops case and accents, and nothing else. `text_search.fold`, which is used for fibers and
// techniques, would also turn one letter for a glottal stop into an apostrophe, and leave the
// other's capital as it is.
pub fn folded(text: Str) -> Text {
  var plain = ""
  for c in unicode.nfd(unicode.fold_full(text)).chars {
    if unicode.category(c) is not :nonspacing_mark { plain.push_char(c) }
  }

  plain
}

expect folded(each("CEÑIDOR", "cen\u{303}idor", "Cenido\u{331}r")) == "cenidor"
expect folded("NDAꞋ ndaʼ  Ɨ–2") == "ndaꞌ ndaʼ  ɨ–2"
