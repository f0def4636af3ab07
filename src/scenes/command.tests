// The command as a whole: its report, its spreadsheet, its exit codes and its options.
import csv
import server/scenarios { start_command, write_file }
import ../main { loan_book, run_on, with_tool }

with scenarios

test "a collection with nothing amiss exits with 0" {
  with_tool(() => {
    result = run_on("number\n1-2\n", "tag,location\n2,A\n1,B\n")
    expect result.exit_code == 0 and result.stderr == ""
    expect result.stdout == """
      Registered pieces: 2 (2 found, 0 on loan, 0 in doubt, 0 missing)
      Surveyed pieces: 2 (2 matched, 0 untagged, 0 with unmatched tags)
      Outfits: 0 (0 complete, 0 incomplete)

      """
  })
}

test "the report lists what needs attention, in each source's words" {
  with_tool(() => {
    result = run_on(
      "number,community,length_cm\n1-2,Yalalag,80.50\n3,,\n3,,\n",
      "tag,location,community,term\n1,A,Yalálag,\n1,B,,\n ,C,,lhall xha\n9,D,,\n",
    )
    expect result.exit_code == 1
    expect result.stdout == """
      Registered pieces: 4 (1 found, 0 on loan, 2 in doubt, 1 missing)
      Surveyed pieces: 4 (2 matched, 1 untagged, 1 with unmatched tags)
      Outfits: 0 (0 complete, 0 incomplete)

      MISSING (1)
        2: missing
          register row 2: community "Yalalag" | 80.5 x ? cm

      IN DOUBT: ENTRIES THAT SHARE A NUMBER (2)
        3: in doubt
          register row 3
        3: in doubt
          register row 4

      RECORDS THAT DISAGREE (1)
        1: found in A; also found in B
          register row 2: community "Yalalag" | 80.5 x ? cm
          survey row 2: community "Yalálag"
          survey row 3

      UNTAGGED PIECES (1)
        C: no tag
          survey row 4: term "lhall xha"
          no candidates

      UNMATCHED TAGS (1)
        D: tag "9" isn't in the register
          survey row 5
          no candidates

      """
  })
}

test "any one thing that needs attention gives exit code 1, and is listed" {
  (entries, tags, loans, heading) = each([
    ("2\n", "", "", "MISSING (1)"),
    ("2\n2\n", "", "", "IN DOUBT: ENTRIES THAT SHARE A NUMBER (2)"),
    ("", "1,B\n", "", "RECORDS THAT DISAGREE (1)"),
    ("", "", "1,M,2026-01-05,,\n", "RECORDS THAT DISAGREE (1)"),
    ("2\n", "", "2,M,2026-01-05,,\n2,N,2026-01-06,,\n", "RECORDS THAT DISAGREE (1)"),
    ("", ",B\n", "", "UNTAGGED PIECES (1)"),
    ("", "9,B\n", "", "UNMATCHED TAGS (1)"),
    ("", "", "9,M,2026-01-05,,\n", "UNMATCHED LOANS (1)"),
    ("2\n", "", "2,M,2026-01-05,2026-11-29,\n", "ON LOAN (1)"),
  ])
  with_tool(() => {
    register = "number\n1\n{entries}"
    survey = "tag,location\n1,A\n{tags}"
    result = run_on(register, survey, loans: loan_book(loans))
    expect result.exit_code == 1 and result.stdout.lines().has(heading)
    expect run_on(register, survey, loans: loan_book(loans), options: "--csv").exit_code == 1
  })
}

test "the spreadsheet has a row for every piece, with the two sources side by side" {
  with_tool(() => {
    result = run_on(
      "number,community,fiber\n4a-c,Yalalag,lana\n",
      "tag,location,community,fiber,width_cm\n4A,A,Yalálag,,\n4a,B,,,\n,C,,lana,9.50\n7,D,,,\n",
      loans: loan_book("4c,Museo,2026-01-05,,\n8,Museo,2026-01-05,,\n"),
      options: "--csv",
    )
    expect result.exit_code == 1
    expect result.stdout.lines()[1..] == [
      "found,4a,4a,4,incomplete,,records disagree,,2,,Yalalag,,lana,,,,2,4A,A,,Yalálag,,,,,",
      "found,4a,4a,4,incomplete,,records disagree,,2,,Yalalag,,lana,,,,3,4a,B,,,,,,,",
      "missing,4b,4b,4,incomplete,,,,2,,Yalalag,,lana,,,,,,,,,,,,,",
      "on loan,4c,4c,4,incomplete,on loan to Museo since 2026-01-05,,,2,,Yalalag,,lana,,,,,,,,,,,,,",
      "untagged,,,,,,,4b?,,,,,,,,,4,,C,,,,lana,,,9.5",
      "unmatched tag,,,,,,the tag isn't in the register,,,,,,,,,,5,7,D,,,,,,,",
      "unmatched loan,,,,,on loan to Museo since 2026-01-05,8 isn't in the register,,,,,,,,,,,,,,,,,,,",
    ]
  })
}

test "each value is under its own column of the spreadsheet" {
  with_tool(() => {
    columns = "object,community,term,fiber,technique,length_cm,width_cm"
    result = run_on(
      "number,{columns}\n\n4a,huipil,Yalalag,xha,lana,sarga,110,90.5\n",
      "tag,location,{columns}\nt9A,Box 1,blusa,Yalálag,lhall,seda,gasa,108,89\n",
      renumberings: "old,new\n4,T-9\n",
      options: "--csv",
    )
    expect result.exit_code == 0 and result.stdout.starts_with("\u{feff}")
    [names, cells] = csv.rows(result.stdout, ',') else panic("one piece has one row")
    expect List.filled_by(names.size, at => "{names[at]}={cells[at]}") == [
      "status=found", "number=T-9a", "registered_as=4a", "outfit=T-9", "outfit_status=complete",
      "loan=", "note=", "suggestions=", "register_row=3", "register_object=huipil",
      "register_community=Yalalag", "register_term=xha", "register_fiber=lana",
      "register_technique=sarga", "register_length_cm=110", "register_width_cm=90.5",
      "survey_row=2", "tag=t9A", "location=Box 1", "survey_object=blusa",
      "survey_community=Yalálag", "survey_term=lhall", "survey_fiber=seda", "survey_technique=gasa",
      "survey_length_cm=108", "survey_width_cm=89",
    ]
  })
}

test "a second loan book or table doesn't take the place of the first" {
  (option, first, second) = each([
    (
      "--loans",
      "number,borrower,out,returned\n1,M,2026-01-05,\n",
      "number,borrower,out,returned\n",
    ),
    ("--deaccessions", "number,reason\n1,sold\n", "number,reason\n"),
    ("--garments", "word,garment\nfaja,faja\n", "word,garment\n"),
    ("--renumberings", "old,new\n1,T-1\n", "old,new\nT-1,1998.1\n"),
  ])
  with_tool(() => {
    write_file("first.csv", first)
    write_file("second.csv", second)
    options = "{option} first.csv {option} second.csv --on 2026-11-30"
    result = run_on("number\n1\n", "tag,location\n1,A\n", options: options)
    expect result.exit_code == 2 and result.stdout == ""
    expect result.stderr.contains("{option} was given twice")
  })
}

test "a reader that goes away, as `head` does, ends the command quietly" {
  with_tool(() => {
    _ = run_on("number\n1\n", "tag,location\n")
    process = start_command("register.csv survey.csv")
    process.close_output()
    expect process.wait_for_exit(1m) == 141
  })
}
