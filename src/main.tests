// These tests run the real main on a simulated machine.
import server/scenarios { CommandResult, run_command, write_file }

fn with_tool(scene: fn()) { scenarios.run(main, autostart: false, scene) }

fn reconcile(register: Str, survey: Str, options: Str = "") -> CommandResult {
  write_file("register.csv", register)
  write_file("survey.csv", survey)
  run_command("register.csv survey.csv {options}".trim())
}

test "a collection with nothing amiss exits with 0" with scenarios {
  with_tool(() => {
    result = reconcile("number\n1-2\n", "tag,location\n2,A\n1,B\n")
    expect result.exit_code == 0 and result.stderr == ""
    expect result.stdout == """
      Registered pieces: 2 (2 found, 0 in doubt, 0 missing)
      Surveyed pieces: 2 (2 matched, 0 untagged, 0 with unmatched tags)

      """
  })
}

test "the report lists what needs attention, in each source's words" with scenarios {
  with_tool(() => {
    result = reconcile(
      "number,community,length_cm\n1-2,Yalalag,80.50\n3,,\n3,,\n",
      "tag,location,community,term\n1,A,Yalálag,\n1,B,,\n ,C,,lhall xha\n9,D,,\n",
    )
    expect result.exit_code == 1
    expect result.stdout == """
      Registered pieces: 4 (1 found, 2 in doubt, 1 missing)
      Surveyed pieces: 4 (2 matched, 1 untagged, 1 with unmatched tags)

      MISSING (1)
        2: missing
          register row 2: community "Yalalag" | 80.5 x ? cm

      IN DOUBT: ENTRIES THAT SHARE A NUMBER (2)
        3: in doubt
          register row 3
        3: in doubt
          register row 4

      RECORDS THAT DISAGREE (1)
        1: found in A; also found in B
          register row 2: community "Yalalag" | 80.5 x ? cm
          survey row 2: community "Yalálag"
          survey row 3

      UNTAGGED PIECES (1)
        C: no tag
          survey row 4: term "lhall xha"

      UNMATCHED TAGS (1)
        D: tag "9" isn't in the register
          survey row 5

      """
  })
}

test "mistakes in every file are reported, and nothing is reconciled" with scenarios {
  with_tool(() => {
    expect reconcile("number\n3-1\n", "tag,location\n1,\n") == CommandResult {
      exit_code: 2,
      stderr: """
        reconcile: register.csv, row 2: number "3-1" runs backward
        reconcile: survey.csv, row 2: location is blank

        """,
    }
  })
}

test "a file that's absent or in another encoding is refused" with scenarios {
  with_tool(() => {
    write_file("latin.csv", concat(["number,fiber\n1,algod", [u8(0xf3)], "n\n"]))
    expect run_command("latin.csv absent.csv") == CommandResult {
      exit_code: 2,
      stderr: """
        reconcile: latin.csv: it isn't UTF-8 text; save it as "CSV UTF-8"
        reconcile: absent.csv: no such file or folder

        """,
    }
  })
}

test "a misspelled column is pointed out" with scenarios {
  with_tool(() => {
    expect reconcile("number,fibre\n", "tag,location\n").stderr
      == "reconcile: register.csv: ignoring the column \"fibre\"\n"
  })
}

test "a long range is expanded when it's asked for" with scenarios {
  with_tool(() => {
    expect reconcile("number\n1-3\n", "tag,location\n", "--longest-range 2").exit_code == 2
    expect reconcile("number\n1-3\n", "tag,location\n", "--longest-range 3").exit_code == 1
  })
}

test "a renumbered piece is shown under its current and its registered number" with scenarios {
  with_tool(() => {
    write_file("changes.csv", "old,new\n1-2,T-08-09\n")
    result = reconcile("number\n1-2\n", "tag,location\nT8,A\n", "--renumberings changes.csv")
    expect result.stdout.contains("MISSING (1)\n  T-09 (registered as 2): missing\n")
  })
}
