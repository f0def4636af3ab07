// The list of incomplete outfits, and where it says to look for their parts.
import server/scenarios
import ../main { loan_book, run_on, section, with_tool }

with scenarios

test "an incomplete outfit is listed with the places of its surviving parts" {
  with_tool(() => {
    register = "number\n4a-c\n5a-b\n"
    survey = "tag,location\n4a,Drawer 7\n5a,Drawer 8\n"
    result =
      run_on(register, survey, loans: loan_book("4c,Museo,2026-01-05,,\n5b,Museo,2026-01-05,,\n"))
    expect result.stdout.contains("""
      Outfits: 2 (1 complete, 1 incomplete)

      INCOMPLETE OUTFITS (1)
        4: 2 of 3 parts accounted for
          4a: found in Drawer 7
            register row 2
            survey row 2
          4b: missing
            register row 2
          4c: on loan to Museo since 2026-01-05
            register row 2

      MISSING (1)
      """)
  })
}

test "a part that's in doubt isn't counted as accounted for" {
  with_tool(() => {
    result = run_on("number\n4a-b\n4b\n", "tag,location\n4a,A\n4b,A\n")
    expect result.stdout.contains("INCOMPLETE OUTFITS (1)\n  4: 1 of 3 parts accounted for\n")
  })
}

test "two outfits are judged as one if a part has moved between them" {
  with_tool(() => {
    result = run_on(
      "number\n45a-b\n46a-b\n",
      "tag,location\n45a,Drawer 1\n46a,Drawer 2\n46b,Drawer 2\n",
      renumberings: "old,new\n45b,46c\n",
    )
    expect result.exit_code == 1 and result.stderr == ""
    expect result.stdout == """
      Registered pieces: 4 (3 found, 0 on loan, 0 in doubt, 1 missing)
      Surveyed pieces: 3 (3 matched, 0 untagged, 0 with unmatched tags)
      Outfits: 1 (0 complete, 1 incomplete)

      INCOMPLETE OUTFITS (1)
        45: 3 of 4 parts accounted for
          45a: found in Drawer 1
            register row 2
            survey row 2
          46c (registered as 45b): missing
            register row 2
          46a: found in Drawer 2
            register row 3
            survey row 3
          46b: found in Drawer 2
            register row 3
            survey row 4

      MISSING (1)
        46c (registered as 45b): missing
          register row 2

      """
  })
}

test "an incomplete outfit says where to look for each part that's a shown candidate" {
  with_tool(() => {
    result = run_on(
      "number,fiber\n4a-b,lana\n4c,seda\n",
      "tag,location,fiber\n99,Box 2,lana\n,Box 3,seda\n,\"Box\n1\",lana\n",
      options: "--suggestions 1",
    )
    expect section(result.stdout, "INCOMPLETE OUTFITS") == [
      "  4: 0 of 3 parts accounted for",
      "    4a: missing",
      "      register row 2: lana",
      "      suggestion only: survey row 2 in Box 2?",
      "      suggestion only: survey row 4 in Box<U+000A>1?",
      "    4b: missing",
      "      register row 2: lana",
      "    4c: missing",
      "      register row 3: seda",
      "      suggestion only: survey row 3 in Box 3?",
    ]
    expect result.stdout.count("suggestion only: survey row") == 3
  })
}

test "parts that share a number don't share the places to look for them" {
  with_tool(() => {
    result = run_on(
      "number,fiber\n4a-b,lana\n4a,seda\n",
      "tag,location,fiber\n,Box 2,lana\n,Box 3,seda\n",
      renumberings: "old,new\n4a,4c\n4b,4c\n",
      options: "--suggestions 1",
    )
    expect section(result.stdout, "INCOMPLETE OUTFITS") == [
      "  4: 0 of 3 parts accounted for",
      "    4c (registered as 4a): in doubt",
      "      register row 2: lana",
      "      suggestion only: survey row 2 in Box 2?",
      "    4c (registered as 4b): in doubt",
      "      register row 2: lana",
      "    4c (registered as 4a): in doubt",
      "      register row 3: seda",
      "      suggestion only: survey row 3 in Box 3?",
    ]
    expect result.stdout.count("suggestion only: survey row") == 2
  })
}
