// Which files are refused, and which columns are ignored.
import server/scenarios { CommandResult, run_command, write_file }
import ../main { expect_ditto_refused, loan_book, run_on, with_tool }

with scenarios

type Heading = absent | spaces | unknown
data ExtraColumn { heading: Heading, is_filled_by_row: [Bool; 2] }

test "mistakes in every file are reported, and nothing is reconciled" {
  with_tool(() => {
    expect run_on("number\n3-1\n", "tag,location\n1,\n") == CommandResult {
      exit_code: 2,
      stderr: """
        reconcile: register.csv, row 2: number "3-1" runs backward
        reconcile: survey.csv, row 2: location is blank

        """,
    }
  })
}

test "a mistake in the loans or the renumberings alone stops the reconciliation" {
  too_long = "\"1-10001\" covers 10001 numbers; if that's right, raise --longest-range"
  (changes, loans, complaint) = each([
    ("1,2\n2,1\n", "", "renumberings.csv, row 2: following 1 goes round in a circle through 1"),
    ("1,2-3\n", "", `renumberings.csv, row 2: new "2-3" covers 2 numbers, but old covers 1`),
    ("1-10001,T-1-10001\n", "", "renumberings.csv, row 2: old {too_long}"),
    ("", "1, ,2026-01-05,,\n", "loans.csv, row 2: borrower is blank"),
    ("", "1-10001,M,2026-01-05,,\n", "loans.csv, row 2: number {too_long}"),
    (
      "",
      "\u{1b}[2J,M,2026-01-05,,\n",
      "loans.csv, row 2: number \"<U+001B>[2J\" isn't a number like T-45, a range like T-45-48 or an outfit like T-45a-c",
    ),
  ])
  with_tool(() => {
    expect run_on(
      "number\n1\n",
      "tag,location\n1,A\n",
      renumberings: "old,new\n{changes}",
      loans: loan_book(loans),
    ) == CommandResult { exit_code: 2, stderr: "reconcile: {complaint}\n" }
  })
}

test "a file that's absent or in another encoding is refused" {
  with_tool(() => {
    write_file("latin.csv", concat(["number,fiber\n1,algod", [u8(0xf3)], "n\n"]))
    expect run_command("latin.csv absent.csv") == CommandResult {
      exit_code: 2,
      stderr: """
        reconcile: latin.csv: it isn't UTF-8 text; save it as "CSV UTF-8"
        reconcile: absent.csv: no such file or folder

        """,
    }
  })
}

test "a misspelled column is pointed out" {
  with_tool(() => {
    expect run_on("number,fibre\n", "tag,location\n").stderr
      == "reconcile: register.csv: ignoring the column \"fibre\"\n"
  })
}

test "a column that has lost its heading isn't dropped in silence" {
  with_tool(() => {
    // A spreadsheet saves a heading that's merged over two columns like this.
    expect run_on("number,,object,\n45,a-c,traje,\n", "tag,location\n45,A\n").stderr
      == "reconcile: register.csv: ignoring column 2, which has no name\n"
  })
}

test "in any file, each column that holds something is read or else pointed out" (
  before: List<ExtraColumn>,
  after: List<ExtraColumn>,
) {
  files: List<(Text, List<Text>)> = [
    ("garments.csv", ["word,garment", "falda,enagua", "faja,faja"]),
    ("register.csv", ["number", "1", "2-4"]),
    ("survey.csv", ["tag,location", "1,A", "2,A"]),
    ("renumberings.csv", ["old,new", "1,T-1", "2,T-2"]),
    ("loans.csv", ["number,borrower,out,returned", "1,M,2027-01-05,", "2,M,2027-01-05,"]),
    ("deaccessions.csv", ["number,reason", "3,sold", "4,sold"]),
  ]
  with_tool(() => {
    var texts = Map<Text, Text>(), notes = ""
    for (name, lines) in files {
      var rows = lines.map(line => line.split(',').map(cell => "{cell}"))
      for at, extra in before + after {
        place = if at < before.size { at } else { rows[0].size }
        rows[0].insert(place, match extra.heading {
          :absent => ""
          :spaces => "  "
          :unknown => "notas {at}"
        })

        for row, is_filled in extra.is_filled_by_row {
          rows[row + 1].insert(place, if is_filled { "xha" } else { " " })
        }

        if extra.heading is :unknown {
          notes.add("reconcile: {name}: ignoring the column \"notas {at}\"\n")
        } else if extra.is_filled_by_row.has(true) {
          notes.add("reconcile: {name}: ignoring column {place + 1}, which has no name\n")
        }
      }

      texts[name] = rows.map(cells => cells.join(",")).join("\n")
    }

    result = run_on(
      texts["register.csv"],
      texts["survey.csv"],
      renumberings: texts["renumberings.csv"],
      loans: texts["loans.csv"],
      deaccessions: texts["deaccessions.csv"],
      garments: texts["garments.csv"],
    )
    expect result.exit_code == 0 and result.stderr == notes
  })
}

test "a good file isn't refused for the names in an ignored column's heading" {
  (register, survey) = ("number\n7\n", "tag,location\n7,A\n")
  with_tool(() => {
    for (result, file, heading) in [
      (
        run_on("number;description (object, fiber, technique, size)\n7;huipil\n", survey),
        "register.csv",
        "description (object, fiber, technique, size)",
      ),
      (run_on("number,notes; term\n7,x\n", survey), "register.csv", "notes; term"),
      (
        run_on(register, "tag;location;notes (object, community, term, fiber, technique)\n7;A;x\n"),
        "survey.csv",
        "notes (object, community, term, fiber, technique)",
      ),
    ] {
      expect result.exit_code == 0
      expect result.stderr == "reconcile: {file}: ignoring the column \"{heading}\"\n"
    }
  })
}

test "an ignored column may hold several lines, or a quote that was saved as CSV" {
  with_tool(() => {
    result = run_on(
      "number;description (object, fiber, technique, size)\n7;\"huipil;\nalgodón\"\n8;\"\nrebozo\n\"\n",
      "tag,location,notes; object; term; fiber\n7,Drawer 1,x\n8,Drawer 1,\"\"\"\"\n",
    )
    expect result.exit_code == 0 and result.stderr.count("ignoring") == 2
    expect result.stdout == """
      Registered pieces: 2 (2 found, 0 on loan, 0 in doubt, 0 missing)
      Surveyed pieces: 2 (2 matched, 0 untagged, 0 with unmatched tags)
      Outfits: 0 (0 complete, 0 incomplete)

      """
  })
}

test "ditto marks don't swallow entries, even in an ignored column or the header" {
  with_tool(() => {
    found = "tag,location\n7,Drawer 1\n8,Drawer 1\n"
    register = "number,community\n7,Yalálag\n8,\"\n9,\"\n"
    expect_ditto_refused(run_on(register, found), "register.csv, row 3")
    expect_ditto_refused(run_on("number,\"\n9,\"\n7-8,\n", found), "register.csv, row 1")

    survey = "tag;notes;location\r\n7;moth;Drawer 1\r\n8;\";Drawer 1\r\n"
      + "9;torn;Drawer 2\r\n10;\";Drawer 2\r\n"
    expect_ditto_refused(run_on("number\n7-10\n", survey), "survey.csv, row 3")
  })
}

test "ditto marks that end one row and begin the next don't make one piece of two" {
  with_tool(() => {
    survey = "location,community,tag,fiber\nA,Mitla,7,lana\n\",\",8,\"\n\",\",9,\"\n"
    expect_ditto_refused(run_on("number\n7-9\n", survey), "survey.csv, row 3")
  })
}
