// Ranges, renumberings, and numbers that are refused or match no piece.
import server/scenarios { CommandResult }
import ../main { loan_book, run_on, with_tool }

with scenarios

const needs_own_letter = "has a digit after a part's letter; give each part a letter of its own"

test "a long range is expanded when it's asked for" {
  with_tool(() => {
    expect run_on("number\n1-3\n", "tag,location\n", options: "--longest-range 2").exit_code == 2
    expect run_on("number\n1-3\n", "tag,location\n", options: "--longest-range 3").exit_code == 1
    expect run_on("number\n1-10000\n", "tag,location\n").exit_code == 1
  })
}

test "a renumbered piece is shown under its current and its registered number" {
  with_tool(() => {
    result = run_on("number\n1-2\n", "tag,location\nT8,A\n", renumberings: "old,new\n1-2,T-08-09\n")
    expect result.stdout.contains("MISSING (1)\n  T-09 (registered as 2): missing\n")
  })
}

test "two entries that were given one new number are in doubt, whatever the tag says" {
  with_tool(() => {
    result = run_on(
      "number,fiber\n7,lana\n8,seda\n",
      "tag,location,fiber\n7,Drawer 1,lana\n",
      renumberings: "old,new\n7,T-9\n8,T-9\n",
    )
    expect result.exit_code == 1 and result.stderr == ""
    expect result.stdout == """
      Registered pieces: 2 (0 found, 0 on loan, 2 in doubt, 0 missing)
      Surveyed pieces: 1 (0 matched, 0 untagged, 1 with unmatched tags)
      Outfits: 0 (0 complete, 0 incomplete)

      IN DOUBT: ENTRIES THAT SHARE A NUMBER (2)
        T-9 (registered as 7): in doubt
          register row 2: lana
        T-9 (registered as 8): in doubt
          register row 3: seda

      UNMATCHED TAGS (1)
        Drawer 1: tag "7" leads to a number that several entries share
          survey row 2: lana
          suggestion only: T-9 (registered as 7)? fiber agrees, technique not recorded, size not recorded
            register row 2: lana

      """
  })
}

test "a number that's changed back to what it was is refused as a circle" {
  with_tool(() => {
    result =
      run_on("number\n7\n", "tag,location\n7,Drawer 1\n", renumberings: "old,new\n7,T-7\nT-7,7\n")
    expect result == CommandResult {
      exit_code: 2,
      stderr: "reconcile: renumberings.csv, row 2: following 7 goes round in a circle through 7\n",
    }
  })
}

test "a registered outfit's old number is said to lack a letter, and matches nothing" {
  with_tool(() => {
    changes = "old,new\n{each("45,T-45", "45a-b,T-45a-b")}\nT-45a-b,1998.1a-b\n46a,T-46a\n"
    register = "number\n45a-b\n"
    survey = "tag,location\n45,Drawer 1\nT-45,Drawer 2\n46,Drawer 3\n"
    loans = loan_book("45,Museo A,2020-01-01,,\n")
    result = run_on(register, survey, renumberings: changes, loans: loans)
    expect result.exit_code == 1
    expect result.stdout.starts_with(
      "Registered pieces: 2 (0 found, 0 on loan, 0 in doubt, 2 missing)\n"
    )
    expect result.stdout.ends_with("""
      UNMATCHED TAGS (3)
        Drawer 1: tag "45" is an outfit's number, with no part letter
          survey row 2
          no candidates
        Drawer 2: tag "T-45" is an outfit's number, with no part letter
          survey row 3
          no candidates
        Drawer 3: tag "46" isn't in the register
          survey row 4
          no candidates

      UNMATCHED LOANS (1)
        45 is an outfit's number, with no part letter
          loans row 2: on loan to Museo A since 2020-01-01

      """)
    expect run_on(register, survey, renumberings: changes, deaccessions: "number,reason\n45,gift\n")
      == CommandResult {
        exit_code: 2,
        stderr: "reconcile: deaccessions.csv, row 2: number \"45\" is an outfit's number, with no part letter\n",
      }
  })
}

test "a number that became an outfit's needs a letter, though its own parts went elsewhere" {
  with_tool(() => {
    result = run_on(
      "number\n45a-b\n",
      "tag,location\n45a,Drawer 1\n45b,Drawer 1\n9,Drawer 2\n",
      renumberings: "old,new\n9,45\n9a-b,70-71\n",
    )
    expect result.exit_code == 1 and result.stderr == ""
    expect result.stdout == """
      Registered pieces: 2 (2 found, 0 on loan, 0 in doubt, 0 missing)
      Surveyed pieces: 3 (2 matched, 0 untagged, 1 with unmatched tags)
      Outfits: 1 (1 complete, 0 incomplete)

      UNMATCHED TAGS (1)
        Drawer 2: tag "9" is an outfit's number, with no part letter
          survey row 4
          no candidates

      """
  })
}

test "an outfit isn't called complete for want of reading some of its parts" {
  (entries, tag, row, number) = each([
    ("45a,huipil\n45b.1-2,huarache\n", "45a", 3, "45b.1-2"),
    ("45a/45b,huipil y enredo\n45c,faja\n", "45c", 2, "45a/45b"),
  ])
  with_tool(() => {
    expect run_on("number,object\n{entries}", "tag,location\n{tag},Drawer 1\n") == CommandResult {
      exit_code: 2,
      stderr: "reconcile: register.csv, row {row}: number \"{number}\" {needs_own_letter}\n",
    }
  })
}

test "a digit after a part's letter is refused in the renumberings and the loans" {
  (changes, loans, complaint) = each([
    ("45b,46b1\n", "", `renumberings.csv, row 2: new "46b1"`),
    ("44b.1,45b\n", "", `renumberings.csv, row 2: old "44b.1"`),
    ("", "45a/45b,M,2026-01-05,,\n", `loans.csv, row 2: number "45a/45b"`),
  ])
  with_tool(() => {
    survey = "tag,location\n45a,Drawer 1\n45b,Drawer 1\n"
    expect run_on(
      "number\n45a-b\n",
      survey,
      renumberings: "old,new\n{changes}",
      loans: loan_book(loans),
    ) == CommandResult { exit_code: 2, stderr: "reconcile: {complaint} {needs_own_letter}\n" }
  })
}

test "a tag with a digit after its part's letter is unmatched, and refuses nothing" {
  with_tool(() => {
    result = run_on("number\n1998.T.45\n", "tag,location\n1998/t/045,Drawer 1\n45b.1,Drawer 2\n")
    expect result.exit_code == 1 and result.stderr == ""
    expect result.stdout == """
      Registered pieces: 1 (1 found, 0 on loan, 0 in doubt, 0 missing)
      Surveyed pieces: 2 (1 matched, 0 untagged, 1 with unmatched tags)
      Outfits: 0 (0 complete, 0 incomplete)

      UNMATCHED TAGS (1)
        Drawer 2: tag "45b.1" isn't a single number
          survey row 3
          no candidates

      """
  })
}
