// These tests run the real main on a simulated machine.
import csv
import server/scenarios { CommandResult, run_command, start_command, write_file }
import ./ditto_model { looks_like_dittos }
import ./helpers { quoted }

pub fn with_tool(scene: fn()) { scenarios.run(main, autostart: false, scene) }

// Runs the command on these files, each given whole. `on` goes with `loans`.
pub fn run_on(
  register: Str,
  survey: Str,
  renumberings: Str? = none,
  loans: Str? = none,
  on: Str = "2026-11-30",
  deaccessions: Str? = none,
  garments: Str? = none,
  options: Str = "",
) -> CommandResult {
  write_file("register.csv", register)
  write_file("survey.csv", survey)
  var command = "register.csv survey.csv"
  for (name, file) in [
    ("renumberings", renumberings),
    ("loans", loans),
    ("deaccessions", deaccessions),
    ("garments", garments),
  ] {
    text = file else continue
    write_file("{name}.csv", text)
    command.add(" --{name} {name}.csv")
  }

  if loans is not none { command.add(" --on {on}") }
  run_command("{command} {options}".trim())
}

pub fn loan_book(rows: Str) -> Text { "number,borrower,out,due,returned\n{rows}" }

test "a collection with nothing amiss exits with 0" with scenarios {
  with_tool(() => {
    result = run_on("number\n1-2\n", "tag,location\n2,A\n1,B\n")
    expect result.exit_code == 0 and result.stderr == ""
    expect result.stdout == """
      Registered pieces: 2 (2 found, 0 on loan, 0 in doubt, 0 missing)
      Surveyed pieces: 2 (2 matched, 0 untagged, 0 with unmatched tags)
      Outfits: 0 (0 complete, 0 incomplete)

      """
  })
}

test "the report lists what needs attention, in each source's words" with scenarios {
  with_tool(() => {
    result = run_on(
      "number,community,length_cm\n1-2,Yalalag,80.50\n3,,\n3,,\n",
      "tag,location,community,term\n1,A,Yalálag,\n1,B,,\n ,C,,lhall xha\n9,D,,\n",
    )
    expect result.exit_code == 1
    expect result.stdout == """
      Registered pieces: 4 (1 found, 0 on loan, 2 in doubt, 1 missing)
      Surveyed pieces: 4 (2 matched, 1 untagged, 1 with unmatched tags)
      Outfits: 0 (0 complete, 0 incomplete)

      MISSING (1)
        2: missing
          register row 2: community "Yalalag" | 80.5 x ? cm

      IN DOUBT: ENTRIES THAT SHARE A NUMBER (2)
        3: in doubt
          register row 3
        3: in doubt
          register row 4

      RECORDS THAT DISAGREE (1)
        1: found in A; also found in B
          register row 2: community "Yalalag" | 80.5 x ? cm
          survey row 2: community "Yalálag"
          survey row 3

      UNTAGGED PIECES (1)
        C: no tag
          survey row 4: term "lhall xha"
          no candidates

      UNMATCHED TAGS (1)
        D: tag "9" isn't in the register
          survey row 5
          no candidates

      """
  })
}

test "mistakes in every file are reported, and nothing is reconciled" with scenarios {
  with_tool(() => {
    expect run_on("number\n3-1\n", "tag,location\n1,\n") == CommandResult {
      exit_code: 2,
      stderr: """
        reconcile: register.csv, row 2: number "3-1" runs backward
        reconcile: survey.csv, row 2: location is blank

        """,
    }
  })
}

test "a file that's absent or in another encoding is refused" with scenarios {
  with_tool(() => {
    write_file("latin.csv", concat(["number,fiber\n1,algod", [u8(0xf3)], "n\n"]))
    expect run_command("latin.csv absent.csv") == CommandResult {
      exit_code: 2,
      stderr: """
        reconcile: latin.csv: it isn't UTF-8 text; save it as "CSV UTF-8"
        reconcile: absent.csv: no such file or folder

        """,
    }
  })
}

test "a misspelled column is pointed out" with scenarios {
  with_tool(() => {
    expect run_on("number,fibre\n", "tag,location\n").stderr
      == "reconcile: register.csv: ignoring the column \"fibre\"\n"
  })
}

test "a long range is expanded when it's asked for" with scenarios {
  with_tool(() => {
    expect run_on("number\n1-3\n", "tag,location\n", options: "--longest-range 2").exit_code == 2
    expect run_on("number\n1-3\n", "tag,location\n", options: "--longest-range 3").exit_code == 1
    expect run_on("number\n1-10000\n", "tag,location\n").exit_code == 1
  })
}

test "a renumbered piece is shown under its current and its registered number" with scenarios {
  with_tool(() => {
    result = run_on("number\n1-2\n", "tag,location\nT8,A\n", renumberings: "old,new\n1-2,T-08-09\n")
    expect result.stdout.contains("MISSING (1)\n  T-09 (registered as 2): missing\n")
  })
}

test "any one thing that needs attention gives exit code 1, and is listed" with scenarios {
  (entries, tags, loans, heading) = each([
    ("2\n", "", "", "MISSING (1)"),
    ("2\n2\n", "", "", "IN DOUBT: ENTRIES THAT SHARE A NUMBER (2)"),
    ("", "1,B\n", "", "RECORDS THAT DISAGREE (1)"),
    ("", "", "1,M,2026-01-05,,\n", "RECORDS THAT DISAGREE (1)"),
    ("2\n", "", "2,M,2026-01-05,,\n2,N,2026-01-06,,\n", "RECORDS THAT DISAGREE (1)"),
    ("", ",B\n", "", "UNTAGGED PIECES (1)"),
    ("", "9,B\n", "", "UNMATCHED TAGS (1)"),
    ("", "", "9,M,2026-01-05,,\n", "UNMATCHED LOANS (1)"),
    ("2\n", "", "2,M,2026-01-05,2026-11-29,\n", "ON LOAN (1)"),
  ])
  with_tool(() => {
    register = "number\n1\n{entries}"
    survey = "tag,location\n1,A\n{tags}"
    result = run_on(register, survey, loans: loan_book(loans))
    expect result.exit_code == 1 and result.stdout.lines().has(heading)
    expect run_on(register, survey, loans: loan_book(loans), options: "--csv").exit_code == 1
  })
}

test "the spreadsheet has a row for every piece, with the two sources side by side" with scenarios {
  with_tool(() => {
    result = run_on(
      "number,community,fiber\n4a-c,Yalalag,lana\n",
      "tag,location,community,fiber,width_cm\n4A,A,Yalálag,,\n4a,B,,,\n,C,,lana,9.50\n7,D,,,\n",
      loans: loan_book("4c,Museo,2026-01-05,,\n8,Museo,2026-01-05,,\n"),
      options: "--csv",
    )
    expect result.exit_code == 1
    expect result.stdout.lines()[1..] == [
      "found,4a,4a,4,incomplete,,records disagree,,2,,Yalalag,,lana,,,,2,4A,A,,Yalálag,,,,,",
      "found,4a,4a,4,incomplete,,records disagree,,2,,Yalalag,,lana,,,,3,4a,B,,,,,,,",
      "missing,4b,4b,4,incomplete,,,,2,,Yalalag,,lana,,,,,,,,,,,,,",
      "on loan,4c,4c,4,incomplete,on loan to Museo since 2026-01-05,,,2,,Yalalag,,lana,,,,,,,,,,,,,",
      "untagged,,,,,,,4b?,,,,,,,,,4,,C,,,,lana,,,9.5",
      "unmatched tag,,,,,,the tag isn't in the register,,,,,,,,,,5,7,D,,,,,,,",
      "unmatched loan,,,,,on loan to Museo since 2026-01-05,8 isn't in the register,,,,,,,,,,,,,,,,,,,",
    ]
  })
}

test "each value is under its own column of the spreadsheet" with scenarios {
  with_tool(() => {
    columns = "object,community,term,fiber,technique,length_cm,width_cm"
    result = run_on(
      "number,{columns}\n\n4a,huipil,Yalalag,xha,lana,sarga,110,90.5\n",
      "tag,location,{columns}\nt9A,Box 1,blusa,Yalálag,lhall,seda,gasa,108,89\n",
      renumberings: "old,new\n4,T-9\n",
      options: "--csv",
    )
    expect result.exit_code == 0 and result.stdout.starts_with("\u{feff}")
    [names, cells] = csv.rows(result.stdout, ',') else panic("one piece has one row")
    expect List.filled_by(names.size, at => "{names[at]}={cells[at]}") == [
      "status=found", "number=T-9a", "registered_as=4a", "outfit=T-9", "outfit_status=complete",
      "loan=", "note=", "suggestions=", "register_row=3", "register_object=huipil",
      "register_community=Yalalag", "register_term=xha", "register_fiber=lana",
      "register_technique=sarga", "register_length_cm=110", "register_width_cm=90.5",
      "survey_row=2", "tag=t9A", "location=Box 1", "survey_object=blusa",
      "survey_community=Yalálag", "survey_term=lhall", "survey_fiber=seda", "survey_technique=gasa",
      "survey_length_cm=108", "survey_width_cm=89",
    ]
  })
}

// Passes the words through a found piece, a missing one and an untagged one.
fn expect_preserved(registered: Str, surveyed: Str) {
  register = "number,community,term\n1a-b,{quoted(registered)},{quoted(surveyed)}\n"
  words = "{quoted(surveyed)},{quoted(registered)}"
  survey = "tag,location,community,term\n1a,A,{words}\n,B,{words}\n"

  result = run_on(register, survey, options: "--csv")
  if looks_like_dittos(registered, ",") or looks_like_dittos(surveyed, ",") {
    expect_ditto_refused(result, "register.csv, row 2")
    return
  }

  var reader = csv.named_reader(result.stdout, ','), rows = List<List<Text>>()
  while reader.next() {
    columns = ["register_community", "register_term", "survey_community", "survey_term"]
    rows.push(columns.map(name => "{reader.get(name) else "no such column"}"))
  }

  expect rows == [
    [registered, surveyed, surveyed, registered],
    [registered, surveyed, "", ""],
    ["", "", surveyed, registered],
  ]

  both = "{registered}{surveyed}"
  if registered.is_empty() or surveyed.is_empty() or both.chars.any(c => c.is_unsafe_to_print()) {
    return
  }

  text = run_on(register, survey).stdout
  expect text.count("register row 2: community \"{registered}\" | term \"{surveyed}\"\n") == 3
  for row in [2, 3] {
    expect text.contains("survey row {row}: community \"{surveyed}\" | term \"{registered}\"\n")
  }
}

test "any community name or term comes out as it went in" (registered: Text, surveyed: Text)
    with scenarios {
  with_tool(() => expect_preserved(registered, surveyed))
}

test "spellings that software likes to tidy are left alone" with scenarios {
  words = each(
    "Ñuu Sa\u{331}vi",
    "Yala\u{301}lag",
    "ꞌndaʼ",
    "'nda’",
    "-ni",
    " dos  ",
    "a;b;c;d,\"e\"",
    "a\r\nb",
  )
  with_tool(() => expect_preserved(words, "Yalálag"))
}

test "a reader that goes away, as `head` does, ends the command quietly" with scenarios {
  with_tool(() => {
    _ = run_on("number\n1\n", "tag,location\n")
    process = start_command("register.csv survey.csv")
    process.close_output()
    expect process.wait_for_exit(1m) == 141
  })
}

test "a cell's tabs and line breaks aren't taken for the file's separators" with scenarios {
  with_tool(() => expect_preserved("\t", "\n\t\n\ta"))
}

test "a line break in a name is spelled out, and the words beside it are left alone"
    with scenarios {
  with_tool(() => {
    register = "number,community,term,width_cm\n1,\"Ñuu\n  2: missing\",ꞌndaʼ,40\n"
    expect run_on(register, "tag,location\n").stdout.ends_with("""
      MISSING (1)
        1: missing
          register row 2: community "Ñuu<U+000A>  2: missing" | term "ꞌndaʼ" | ? x 40 cm

      """)
  })
}

test "a mistake in the loans or the renumberings alone stops the reconciliation" with scenarios {
  too_long = "\"1-10001\" covers 10001 numbers; if that's right, raise --longest-range"
  (changes, loans, complaint) = each([
    ("1,2\n2,1\n", "", "renumberings.csv, row 2: following 1 goes round in a circle through 1"),
    ("1,2-3\n", "", `renumberings.csv, row 2: new "2-3" covers 2 numbers, but old covers 1`),
    ("1-10001,T-1-10001\n", "", "renumberings.csv, row 2: old {too_long}"),
    ("", "1, ,2026-01-05,,\n", "loans.csv, row 2: borrower is blank"),
    ("", "1-10001,M,2026-01-05,,\n", "loans.csv, row 2: number {too_long}"),
    (
      "",
      "\u{1b}[2J,M,2026-01-05,,\n",
      "loans.csv, row 2: number \"<U+001B>[2J\" isn't a number like T-45, a range like T-45-48 or an outfit like T-45a-c",
    ),
  ])
  with_tool(() => {
    expect run_on(
      "number\n1\n",
      "tag,location\n1,A\n",
      renumberings: "old,new\n{changes}",
      loans: loan_book(loans),
    ) == CommandResult { exit_code: 2, stderr: "reconcile: {complaint}\n" }
  })
}

test "a second loan book or table doesn't take the place of the first" with scenarios {
  (option, first, second) = each([
    (
      "--loans",
      "number,borrower,out,returned\n1,M,2026-01-05,\n",
      "number,borrower,out,returned\n",
    ),
    ("--deaccessions", "number,reason\n1,sold\n", "number,reason\n"),
    ("--garments", "word,garment\nfaja,faja\n", "word,garment\n"),
    ("--renumberings", "old,new\n1,T-1\n", "old,new\nT-1,1998.1\n"),
  ])
  with_tool(() => {
    write_file("first.csv", first)
    write_file("second.csv", second)
    options = "{option} first.csv {option} second.csv --on 2026-11-30"
    result = run_on("number\n1\n", "tag,location\n1,A\n", options: options)
    expect result.exit_code == 2 and result.stdout == ""
    expect result.stderr.contains("{option} was given twice")
  })
}

test "a column that has lost its heading isn't dropped in silence" with scenarios {
  with_tool(() => {
    // A spreadsheet saves a heading that's merged over two columns like this.
    expect run_on("number,,object,\n45,a-c,traje,\n", "tag,location\n45,A\n").stderr
      == "reconcile: register.csv: ignoring column 2, which has no name\n"
  })
}

type Heading = absent | spaces | unknown
data ExtraColumn { heading: Heading, is_filled_by_row: [Bool; 2] }

test "in any file, each column that holds something is read or else pointed out" (
  before: List<ExtraColumn>,
  after: List<ExtraColumn>,
) with scenarios {
  files: List<(Text, List<Text>)> = [
    ("garments.csv", ["word,garment", "falda,enagua", "faja,faja"]),
    ("register.csv", ["number", "1", "2-4"]),
    ("survey.csv", ["tag,location", "1,A", "2,A"]),
    ("renumberings.csv", ["old,new", "1,T-1", "2,T-2"]),
    ("loans.csv", ["number,borrower,out,returned", "1,M,2027-01-05,", "2,M,2027-01-05,"]),
    ("deaccessions.csv", ["number,reason", "3,sold", "4,sold"]),
  ]
  with_tool(() => {
    var texts = Map<Text, Text>(), notes = ""
    for (name, lines) in files {
      var rows = lines.map(line => line.split(',').map(cell => "{cell}"))
      for at, extra in before + after {
        place = if at < before.size { at } else { rows[0].size }
        rows[0].insert(place, match extra.heading {
          :absent => ""
          :spaces => "  "
          :unknown => "notas {at}"
        })

        for row, is_filled in extra.is_filled_by_row {
          rows[row + 1].insert(place, if is_filled { "xha" } else { " " })
        }

        if extra.heading is :unknown {
          notes.add("reconcile: {name}: ignoring the column \"notas {at}\"\n")
        } else if extra.is_filled_by_row.has(true) {
          notes.add("reconcile: {name}: ignoring column {place + 1}, which has no name\n")
        }
      }

      texts[name] = rows.map(cells => cells.join(",")).join("\n")
    }

    result = run_on(
      texts["register.csv"],
      texts["survey.csv"],
      renumberings: texts["renumberings.csv"],
      loans: texts["loans.csv"],
      deaccessions: texts["deaccessions.csv"],
      garments: texts["garments.csv"],
    )
    expect result.exit_code == 0 and result.stderr == notes
  })
}

test "an outfit isn't called complete for want of reading some of its parts" with scenarios {
  (entries, tag, row, number) = each([
    ("45a,huipil\n45b.1-2,huarache\n", "45a", 3, "45b.1-2"),
    ("45a/45b,huipil y enredo\n45c,faja\n", "45c", 2, "45a/45b"),
  ])
  with_tool(() => {
    expect run_on("number,object\n{entries}", "tag,location\n{tag},Drawer 1\n") == CommandResult {
      exit_code: 2,
      stderr: "reconcile: register.csv, row {row}: number \"{number}\" {needs_own_letter}\n",
    }
  })
}

const needs_own_letter = "has a digit after a part's letter; give each part a letter of its own"

test "a digit after a part's letter is refused in the renumberings and the loans" with scenarios {
  (changes, loans, complaint) = each([
    ("45b,46b1\n", "", `renumberings.csv, row 2: new "46b1"`),
    ("44b.1,45b\n", "", `renumberings.csv, row 2: old "44b.1"`),
    ("", "45a/45b,M,2026-01-05,,\n", `loans.csv, row 2: number "45a/45b"`),
  ])
  with_tool(() => {
    survey = "tag,location\n45a,Drawer 1\n45b,Drawer 1\n"
    expect run_on(
      "number\n45a-b\n",
      survey,
      renumberings: "old,new\n{changes}",
      loans: loan_book(loans),
    ) == CommandResult { exit_code: 2, stderr: "reconcile: {complaint} {needs_own_letter}\n" }
  })
}

test "a tag with a digit after its part's letter is unmatched, and refuses nothing" with scenarios {
  with_tool(() => {
    result = run_on("number\n1998.T.45\n", "tag,location\n1998/t/045,Drawer 1\n45b.1,Drawer 2\n")
    expect result.exit_code == 1 and result.stderr == ""
    expect result.stdout == """
      Registered pieces: 1 (1 found, 0 on loan, 0 in doubt, 0 missing)
      Surveyed pieces: 2 (1 matched, 0 untagged, 1 with unmatched tags)
      Outfits: 0 (0 complete, 0 incomplete)

      UNMATCHED TAGS (1)
        Drawer 2: tag "45b.1" isn't a single number
          survey row 3
          no candidates

      """
  })
}

// The lines under one of the report's headings.
pub fn section(report: Str, title: Str) -> List<Text> {
  block = report.split_text("\n\n").first_where(each => each.starts_with(title)) else return []
  block.lines()[1..].map(line => "{line}")
}

pub fn expect_ditto_refused(result: CommandResult, file_and_row: Str) {
  expect result.exit_code == 2 and result.stdout == ""
  expect result.stderr.starts_with("reconcile: {file_and_row}: ditto marks")
}

test "ditto marks don't swallow entries, even in an ignored column or the header" with scenarios {
  with_tool(() => {
    found = "tag,location\n7,Drawer 1\n8,Drawer 1\n"
    register = "number,community\n7,Yalálag\n8,\"\n9,\"\n"
    expect_ditto_refused(run_on(register, found), "register.csv, row 3")
    expect_ditto_refused(run_on("number,\"\n9,\"\n7-8,\n", found), "register.csv, row 1")

    survey = "tag;notes;location\r\n7;moth;Drawer 1\r\n8;\";Drawer 1\r\n"
      + "9;torn;Drawer 2\r\n10;\";Drawer 2\r\n"
    expect_ditto_refused(run_on("number\n7-10\n", survey), "survey.csv, row 3")
  })
}

test "ditto marks that end one row and begin the next don't make one piece of two" with scenarios {
  with_tool(() => {
    survey = "location,community,tag,fiber\nA,Mitla,7,lana\n\",\",8,\"\n\",\",9,\"\n"
    expect_ditto_refused(run_on("number\n7-9\n", survey), "survey.csv, row 3")
  })
}

test "a registered outfit's old number is said to lack a letter, and matches nothing"
    with scenarios {
  with_tool(() => {
    changes = "old,new\n{each("45,T-45", "45a-b,T-45a-b")}\nT-45a-b,1998.1a-b\n46a,T-46a\n"
    register = "number\n45a-b\n"
    survey = "tag,location\n45,Drawer 1\nT-45,Drawer 2\n46,Drawer 3\n"
    loans = loan_book("45,Museo A,2020-01-01,,\n")
    result = run_on(register, survey, renumberings: changes, loans: loans)
    expect result.exit_code == 1
    expect result.stdout.starts_with(
      "Registered pieces: 2 (0 found, 0 on loan, 0 in doubt, 2 missing)\n"
    )
    expect result.stdout.ends_with("""
      UNMATCHED TAGS (3)
        Drawer 1: tag "45" is an outfit's number, with no part letter
          survey row 2
          no candidates
        Drawer 2: tag "T-45" is an outfit's number, with no part letter
          survey row 3
          no candidates
        Drawer 3: tag "46" isn't in the register
          survey row 4
          no candidates

      UNMATCHED LOANS (1)
        45 is an outfit's number, with no part letter
          loans row 2: on loan to Museo A since 2020-01-01

      """)
    expect run_on(register, survey, renumberings: changes, deaccessions: "number,reason\n45,gift\n")
      == CommandResult {
        exit_code: 2,
        stderr: "reconcile: deaccessions.csv, row 2: number \"45\" is an outfit's number, with no part letter\n",
      }
  })
}

test "a good file isn't refused for the names in an ignored column's heading" with scenarios {
  (register, survey) = ("number\n7\n", "tag,location\n7,A\n")
  with_tool(() => {
    for (result, file, heading) in [
      (
        run_on("number;description (object, fiber, technique, size)\n7;huipil\n", survey),
        "register.csv",
        "description (object, fiber, technique, size)",
      ),
      (run_on("number,notes; term\n7,x\n", survey), "register.csv", "notes; term"),
      (
        run_on(register, "tag;location;notes (object, community, term, fiber, technique)\n7;A;x\n"),
        "survey.csv",
        "notes (object, community, term, fiber, technique)",
      ),
    ] {
      expect result.exit_code == 0
      expect result.stderr == "reconcile: {file}: ignoring the column \"{heading}\"\n"
    }
  })
}

test "an ignored column may hold several lines, or a quote that was saved as CSV" with scenarios {
  with_tool(() => {
    result = run_on(
      "number;description (object, fiber, technique, size)\n7;\"huipil;\nalgodón\"\n8;\"\nrebozo\n\"\n",
      "tag,location,notes; object; term; fiber\n7,Drawer 1,x\n8,Drawer 1,\"\"\"\"\n",
    )
    expect result.exit_code == 0 and result.stderr.count("ignoring") == 2
    expect result.stdout == """
      Registered pieces: 2 (2 found, 0 on loan, 0 in doubt, 0 missing)
      Surveyed pieces: 2 (2 matched, 0 untagged, 0 with unmatched tags)
      Outfits: 0 (0 complete, 0 incomplete)

      """
  })
}
