// Which loans account for a piece, and which need attention.
import time
import server/scenarios { CommandResult, run_command }
import ../main { loan_book, run_on, with_tool }

with scenarios

type DaysAhead = Int where -2 <= it <= 2

fn date_after(start: Moment, days: Int) -> time.Date { time.date(start + 24h * days) }

test "a loan settles a piece until it's overdue or returned" {
  with_tool(() => {
    for (dates, exit_code, line) in [
      (",", 0, "1: on loan to Museo since 2026-01-05\n"),
      ("2026-11-30,", 0, "1: on loan to Museo since 2026-01-05, due 2026-11-30\n"),
      ("2026-11-29,", 1, "1: on loan to Museo since 2026-01-05, OVERDUE (was due 2026-11-29)\n"),
      (",2026-11-30", 1, "1: missing\n"),
    ] {
      result =
        run_on("number\n1\n", "tag,location\n", loans: loan_book("1,Museo,2026-01-05,{dates}\n"))
      expect Int(result.exit_code) == exit_code and result.stdout.contains(line)
    }
  })
}

test "a loan is marked as overdue from the day after it's due" {
  with_tool(() => {
    result = run_on(
      "number\n7-8\n",
      "tag,location\n",
      loans: loan_book("7,Museo A,2026-01-05,2026-11-30,\n8,Museo B,2026-01-05,2026-11-29,\n"),
    )
    expect result.exit_code == 1 and result.stderr == ""
    expect result.stdout == """
      Registered pieces: 2 (0 found, 2 on loan, 0 in doubt, 0 missing)
      Surveyed pieces: 0 (0 matched, 0 untagged, 0 with unmatched tags)
      Outfits: 0 (0 complete, 0 incomplete)

      ON LOAN (2)
        7: on loan to Museo A since 2026-01-05, due 2026-11-30
          register row 2
        8: on loan to Museo B since 2026-01-05, OVERDUE (was due 2026-11-29)
          register row 2

      """
  })
}

test "a loan that wasn't open on the day needs no attention, whatever it names" {
  with_tool(() => {
    loans = loan_book("1,M,2026-12-01,,\n9,M,2026-01-05,2026-02-01,2026-11-30\n")
    result = run_on("number\n1\n", "tag,location\n1,A\n", loans: loans, options: each("", "--csv"))
    expect result.exit_code == 0
  })
}

test "a loan that's contradicted, or that names no piece, is listed" {
  with_tool(() => {
    loans = "1,Museo,2026-01-05,,\n2,Taller,2026-02-06,,\n"
    result = run_on("number\n1\n2a\n", "tag,location\n1,A\n2a,A\n", loans: loan_book(loans))
    expect result.stdout == """
      Registered pieces: 2 (2 found, 0 on loan, 0 in doubt, 0 missing)
      Surveyed pieces: 2 (2 matched, 0 untagged, 0 with unmatched tags)
      Outfits: 1 (1 complete, 0 incomplete)

      RECORDS THAT DISAGREE (1)
        1: found in A; also on loan to Museo since 2026-01-05
          register row 2
          survey row 2

      UNMATCHED LOANS (1)
        2 is an outfit's number, with no part letter
          loans row 3: on loan to Taller since 2026-02-06

      """
  })
}

test "a piece that's lent twice shows both loans" {
  with_tool(() => {
    result = run_on(
      "number\n1\n",
      "tag,location\n",
      loans: loan_book("1,M,2026-01-05,,\n1,N,2026-01-06,,\n"),
      options: each("", "--csv"),
    )
    expect result.stdout.contains(
      "on loan to M since 2026-01-05; also on loan to N since 2026-01-06"
    )
  })
}

test "loans can't be judged without the day of the survey" {
  with_tool(() => {
    result = run_command("register.csv survey.csv --loans loans.csv")
    expect result.exit_code == 2 and result.stderr.contains("--loans needs --on")
  })
}

test "a return that's mistyped into the future doesn't hide a lost piece" {
  with_tool(() => {
    expect run_on(
      "number,object\n7,huipil\n",
      "tag,location\n",
      loans: "number,borrower,out,returned\n7,Museo Comunitario,2019-03-01,2091-08-28\n",
      on: "2024-11-30",
    )
      == CommandResult {
        exit_code: 2,
        stderr: "reconcile: loans.csv, row 2: returned \"2091-08-28\" is later than today\n",
      }
  })
}

test "a piece may have come back since the survey, or be due or go out in the future" {
  with_tool(() => {
    result = run_on(
      "number,object\n7,huipil\n",
      "tag,location\n",
      loans: """
        number,borrower,out,due,returned
        7,Museo Comunitario,2024-03-01,2091-03-01,2024-12-15
        7,Casa de la Cultura,2090-01-10,,
        """,
      on: "2024-11-30",
    )
    expect result.exit_code == 0 and result.stderr == ""
    expect result.stdout == """
      Registered pieces: 1 (0 found, 1 on loan, 0 in doubt, 0 missing)
      Surveyed pieces: 0 (0 matched, 0 untagged, 0 with unmatched tags)
      Outfits: 0 (0 complete, 0 incomplete)

      ON LOAN (1)
        7: on loan to Museo Comunitario since 2024-03-01, due 2091-03-01
          register row 2: huipil

      """
  })
}

test "the clock refuses a return after today, and decides nothing else" (
  lent: DaysAhead,
  due: DaysAhead,
  surveyed: DaysAhead,
  back: DaysAhead?,
) {
  with_tool(() => {
    // It's the first or the last minute of a day.
    midnight = time.date(Clock.now() + 24h).start_of_day()
    scenarios.move_clock(midnight + each(30s, 24h - 30s) - Clock.now())

    out = min(lent, min(due, back else due))
    dates = [some(out), due, back].map(days => if days is some(n) {
      "{date_after(midnight, n)}"
    } else {
      ""
    })

    loans = loan_book("7,M,{dates.join(",")}\n")
    on = "{date_after(midnight, surveyed)}"
    result = run_on("number\n7\n", "tag,location\n", loans: loans, on: on)

    is_settled = out <= surveyed and surveyed <= due and surveyed < (back else 9)
    expect result.exit_code == if (back else 0) > 0 { 2 } else if is_settled { 0 } else { 1 }
  })
}
