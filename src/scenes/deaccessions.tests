// Pieces that were given away or destroyed.
import server/scenarios { CommandResult }
import ../main { loan_book, run_on, with_tool }

with scenarios

type Lending = not_lent | returned | open
data History { is_listed: Bool, is_tagged: Bool, lending: Lending }
const history_numbers: List<Text> = ["1a", "1b", "2"]

// Every piece is wool, as is the untagged one if there is one.
fn run_histories(
  histories: [History],
  has_stray: Bool,
  has_table: Bool = true,
  options: Str = "",
) -> CommandResult {
  var survey = "tag,location,fiber\n", loans = "", listed = "number,reason\n"
  for at, history in histories {
    number = history_numbers[at]
    if history.is_listed { listed.add("{number},sold\n") }
    if history.is_tagged { survey.add("{number},A,lana\n") }
    match history.lending {
      :not_lent => {}
      :returned => loans.add("{number},M,2026-01-05,,2026-02-05\n")
      :open => loans.add("{number},M,2026-01-05,,\n")
    }
  }

  if has_stray { survey.add(",A,lana\n") }
  run_on(
    "number,fiber\n1a-b,lana\n2,lana\n",
    survey,
    loans: loan_book(loans),
    deaccessions: if has_table { listed } else { none },
    options: options,
  )
}

test "a deaccessioned piece needs no attention" {
  with_tool(() => {
    result = run_on(
      "number,object\n7,huipil\n8,rebozo\n",
      "tag,location\n7,Drawer 1\n",
      deaccessions: "number,reason\n8,moth damage\n",
    )
    expect result.exit_code == 0 and result.stderr == ""
    expect result.stdout == """
      Registered pieces: 2 (1 found, 0 on loan, 0 in doubt, 0 missing, 1 deaccessioned)
      Surveyed pieces: 1 (1 matched, 0 untagged, 0 with unmatched tags)
      Outfits: 0 (0 complete, 0 incomplete)

      DEACCESSIONED (1)
        8: deaccessioned (moth damage)
          register row 3: rebozo

      """
  })
}

test "the first row to name a piece, by any of its numbers, gives its reason" {
  with_tool(() => {
    result = run_on(
      "number,object,community\n7-10,servilleta,Yalálag\n",
      "tag,location\n",
      renumberings: "old,new\n7-10,T-7-10\n",
      deaccessions: "number;reason\nt09;devuelta a la comunidad\n8-10;moth damage\n",
    )
    expect result.exit_code == 1 and result.stderr == ""
    expect result.stdout == """
      Registered pieces: 4 (0 found, 0 on loan, 0 in doubt, 1 missing, 3 deaccessioned)
      Surveyed pieces: 0 (0 matched, 0 untagged, 0 with unmatched tags)
      Outfits: 0 (0 complete, 0 incomplete)

      MISSING (1)
        T-7 (registered as 7): missing
          register row 2: servilleta | community "Yalálag"

      DEACCESSIONED (3)
        T-8 (registered as 8): deaccessioned (moth damage)
          register row 2: servilleta | community "Yalálag"
        T-9 (registered as 9): deaccessioned (devuelta a la comunidad)
          register row 2: servilleta | community "Yalálag"
        T-10 (registered as 10): deaccessioned (moth damage)
          register row 2: servilleta | community "Yalálag"

      """
  })
}

test "a deaccessioned piece is no candidate, and isn't counted as one" {
  with_tool(() => {
    result = run_on(
      "number,object,fiber,length_cm,width_cm\n7,rebozo,lana,200,70\n8,rebozo,lana,,\n",
      "tag,location,fiber,length_cm,width_cm\n,Box 9,lana,200,70\n",
      deaccessions: "number,reason\n7,exchanged\n",
      options: "--suggestions 1",
    )
    expect result.exit_code == 1 and result.stderr == ""
    expect result.stdout == """
      Registered pieces: 2 (0 found, 0 on loan, 0 in doubt, 1 missing, 1 deaccessioned)
      Surveyed pieces: 1 (0 matched, 1 untagged, 0 with unmatched tags)
      Outfits: 0 (0 complete, 0 incomplete)

      MISSING (1)
        8: missing
          register row 3: rebozo | lana

      UNTAGGED PIECES (1)
        Box 9: no tag
          survey row 2: lana | 200 x 70 cm
          suggestion only: 8? fiber agrees, technique not recorded, size not recorded
            register row 3: rebozo | lana

      DEACCESSIONED (1)
        7: deaccessioned (exchanged)
          register row 2: rebozo | lana | 200 x 70 cm

      """
  })
}

test "a listed piece is never suggested" (histories: [History; 3]) {
  with_tool(() => {
    report = run_histories(histories, has_stray: true).stdout
    for at, history in histories {
      expect report.contains("suggestion only: {history_numbers[at]}?")
        == not (history.is_listed or history.is_tagged or history.lending is :open)
    }
  })
}

test "a listed piece that's found or on loan keeps its status, but needs attention" {
  with_tool(() => {
    result = run_on(
      "number,object\n7,huipil\n8,rebozo\n",
      "tag,location\n7,Drawer 1\n",
      loans: "number,borrower,out,returned\n8,Museo Comunitario,2026-01-05,\n",
      deaccessions: "number,reason\n7-8,moth damage\n",
    )
    expect result.exit_code == 1 and result.stderr == ""
    expect result.stdout == """
      Registered pieces: 2 (1 found, 1 on loan, 0 in doubt, 0 missing, 0 deaccessioned)
      Surveyed pieces: 1 (1 matched, 0 untagged, 0 with unmatched tags)
      Outfits: 0 (0 complete, 0 incomplete)

      RECORDS THAT DISAGREE (2)
        7: found in Drawer 1; also deaccessioned (moth damage)
          register row 2: huipil
          survey row 2
        8: on loan to Museo Comunitario since 2026-01-05; also deaccessioned (moth damage)
          register row 3: rebozo

      ON LOAN (1)
        8: on loan to Museo Comunitario since 2026-01-05; also deaccessioned (moth damage)
          register row 3: rebozo

      """
  })
}

test "the spreadsheet's note is the reason, unless the records disagree" {
  with_tool(() => {
    result = run_on(
      "number,object,term\n7,huipil,\n8,rebozo,bidaani’\n",
      "tag,location\n7,Drawer 1\n",
      deaccessions: "number,reason\n7,exchanged\n8,\"destroyed, 1987\"\n",
      options: "--csv",
    )
    expect result.exit_code == 1 and result.stderr == ""
    expect result.stdout
      == run_on("number\n", "tag,location\n", options: "--csv").stdout
        + "found,7,7,,,,records disagree,,2,huipil,,,,,,,2,7,Drawer 1,,,,,,,\r\n"
        + "deaccessioned,8,8,,,,\"destroyed, 1987\",,3,rebozo,,bidaani’,,,,,,,,,,,,,,\r\n"
  })
}

test "a deaccessioned part leaves its outfit incomplete, but needs no attention" {
  (register, survey, listed) =
    ("number\n45a-b\n", "tag,location\n45a,A\n", "number,reason\n45b,sold\n")
  with_tool(() => {
    result = run_on(register, survey, deaccessions: listed)
    expect result.exit_code == 0 and result.stderr == ""
    expect result.stdout == """
      Registered pieces: 2 (1 found, 0 on loan, 0 in doubt, 0 missing, 1 deaccessioned)
      Surveyed pieces: 1 (1 matched, 0 untagged, 0 with unmatched tags)
      Outfits: 1 (0 complete, 1 incomplete)

      INCOMPLETE OUTFITS (1)
        45: 1 of 2 parts accounted for
          45a: found in A
            register row 2
            survey row 2
          45b: deaccessioned (sold)
            register row 2

      DEACCESSIONED (1)
        45b: deaccessioned (sold)
          register row 2

      """
    expect run_on(register, survey, deaccessions: listed, options: "--csv").stdout
      .lines()[2]
      .starts_with("deaccessioned,45b,45b,45,incomplete,,sold,")
  })
}

test "a listed part that was found is marked in its outfit too, and is listed once" {
  with_tool(() => {
    report = run_on(
      "number\n45a-c\n",
      "tag,location\n45a,A\n45a,B\n,A\n",
      loans: "number,borrower,out,returned\n45a,M,2026-01-05,\n",
      deaccessions: "number,reason\n45a-b,\"sold\nin 1987\"\n45a,burned\n",
    ).stdout
    line = "45a: found in A; also found in B; also on loan to M since 2026-01-05; "
      + "also deaccessioned (sold<U+000A>in 1987)\n"
    expect report.contains("  45: 1 of 3 parts accounted for\n    {line}")
    expect report.contains("RECORDS THAT DISAGREE (1)\n  {line}")

    // 45b would be beside its outfit too.
    expect report.lines().filter(each => each.contains("beside")) == [
      "    suggestion only: 45c? fiber not recorded, technique not recorded, size not recorded, beside 45a",
    ]
  })
}

test "a run exits with 0 exactly when each piece is found, lent or listed, and only one of those" {
  history = History {
    is_listed: each(false, true),
    is_tagged: each(false, true),
    lending: each(Lending.all),
  }

  found = History { is_listed: false, is_tagged: true, lending: :not_lent }
  histories = each([[found, history, found], [found, found, history]])
  with_tool(() => {
    result = run_histories(histories, has_stray: false, options: each("", "--csv"))
    records = [history.is_listed, history.is_tagged, history.lending is :open].count(is_so => is_so)
    expect result.exit_code == if records == 1 { 0 } else { 1 }
  })
}

test "an empty table of deaccessions only adds its count to the report" (
  histories: [History; 3],
  has_stray: Bool,
) {
  unlisted = histories.map(history => History { ..history, is_listed: false })
  with_tool(() => {
    without = run_histories(histories, has_stray, has_table: false)
    expect not without.stdout.contains("deaccessioned")
    expect run_histories(unlisted, has_stray) == CommandResult {
      ..without,
      stdout: without.stdout.replace(" missing)\n", " missing, 0 deaccessioned)\n"),
    }

    expect run_histories(unlisted, has_stray, options: "--csv")
      == run_histories(histories, has_stray, has_table: false, options: "--csv")
  })
}

test "a mistake in the deaccessions stops the reconciliation" {
  (entries, rows, complaint) = each([
    (
      "7-8",
      "7,exchanged\n8-9,moth damage",
      `3: number "8-9" covers 9, which isn't in the register`,
    ),
    ("7\n7", "7,exchanged", `2: number "7" leads to a number that several entries share`),
    ("7", "7,", "2: reason is blank"),
  ])
  with_tool(() => {
    expect run_on("number\n{entries}\n", "tag,location\n", deaccessions: "number,reason\n{rows}\n")
      == CommandResult { exit_code: 2, stderr: "reconcile: deaccessions.csv, row {complaint}\n" }
  })
}

test "another file's mistake hides none in the deaccessions, and invents none" {
  listed = "number,reason\n9,sold\n7,\n"
  with_tool(() => {
    expect run_on("number\n7\n", "tag,location\n7,\n", deaccessions: listed).stderr == """
      reconcile: survey.csv, row 2: location is blank
      reconcile: deaccessions.csv, row 2: number "9" isn't in the register
      reconcile: deaccessions.csv, row 3: reason is blank

      """
    expect run_on("number\n9-7\n", "tag,location\n", deaccessions: listed).stderr == """
      reconcile: register.csv, row 2: number "9-7" runs backward
      reconcile: deaccessions.csv, row 3: reason is blank

      """
  })
}
