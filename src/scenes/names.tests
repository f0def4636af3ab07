// Community names and makers' terms come out exactly as each source recorded them.
import csv
import server/scenarios
import ../ditto_model { looks_like_dittos }
import ../helpers { quoted }
import ../main { expect_ditto_refused, run_on, with_tool }

with scenarios

// Passes the words through a found piece, a missing one and an untagged one.
fn expect_preserved(registered: Str, surveyed: Str) {
  register = "number,community,term\n1a-b,{quoted(registered)},{quoted(surveyed)}\n"
  words = "{quoted(surveyed)},{quoted(registered)}"
  survey = "tag,location,community,term\n1a,A,{words}\n,B,{words}\n"

  result = run_on(register, survey, options: "--csv")
  if looks_like_dittos(registered, ",") or looks_like_dittos(surveyed, ",") {
    expect_ditto_refused(result, "register.csv, row 2")
    return
  }

  var reader = csv.named_reader(result.stdout, ','), rows = List<List<Text>>()
  while reader.next() {
    columns = ["register_community", "register_term", "survey_community", "survey_term"]
    rows.push(columns.map(name => "{reader.get(name) else "no such column"}"))
  }

  expect rows == [
    [registered, surveyed, surveyed, registered],
    [registered, surveyed, "", ""],
    ["", "", surveyed, registered],
  ]

  both = "{registered}{surveyed}"
  if registered.is_empty() or surveyed.is_empty() or both.chars.any(c => c.is_unsafe_to_print()) {
    return
  }

  text = run_on(register, survey).stdout
  expect text.count("register row 2: community \"{registered}\" | term \"{surveyed}\"\n") == 3
  for row in [2, 3] {
    expect text.contains("survey row {row}: community \"{surveyed}\" | term \"{registered}\"\n")
  }
}

test "any community name or term comes out as it went in" (registered: Text, surveyed: Text) {
  with_tool(() => expect_preserved(registered, surveyed))
}

test "spellings that software likes to tidy are left alone" {
  words = each(
    "Ñuu Sa\u{331}vi",
    "Yala\u{301}lag",
    "ꞌndaʼ",
    "'nda’",
    "-ni",
    " dos  ",
    "a;b;c;d,\"e\"",
    "a\r\nb",
  )
  with_tool(() => expect_preserved(words, "Yalálag"))
}

test "a cell's tabs and line breaks aren't taken for the file's separators" {
  with_tool(() => expect_preserved("\t", "\n\t\n\ta"))
}

test "a line break in a name is spelled out, and the words beside it are left alone" {
  with_tool(() => {
    register = "number,community,term,width_cm\n1,\"Ñuu\n  2: missing\",ꞌndaʼ,40\n"
    expect run_on(register, "tag,location\n").stdout.ends_with("""
      MISSING (1)
        1: missing
          register row 2: community "Ñuu<U+000A>  2: missing" | term "ꞌndaʼ" | ? x 40 cm

      """)
  })
}
