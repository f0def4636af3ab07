// What's suggested for an unidentified piece, and in what order.
import server/scenarios
import ../main { run_on, with_tool }

with scenarios

test "a perfect likeness is still only a suggestion, and completes no outfit" {
  with_tool(() => {
    result = run_on(
      "number,fiber,technique,length_cm,width_cm\n4a-b,lana,sarga,90,60\n5,lana,,,\n",
      "tag,location,fiber,technique,length_cm,width_cm\n4a,A,,,,\n,B,lana,sarga,90,60\n",
      options: "--suggestions 1",
    )
    expect result.stdout.contains("(0 complete, 1 incomplete)")
    expect result.stdout.contains("  4b: missing\n")
    expect result.stdout.ends_with("""
      UNTAGGED PIECES (1)
        B: no tag
          survey row 3: lana | sarga | 90 x 60 cm
          suggestion only: 4b? fiber agrees, technique agrees, size agrees
            register row 2: lana | sarga | 90 x 60 cm
          1 candidate not shown; raise --suggestions for more

      """)
  })
}

test "three candidates are shown unless more are asked for, each with its reasons" {
  with_tool(() => {
    result = run_on(
      "number,fiber,technique\n1-4,lana,sarga y gasa\n",
      "tag,location,fiber,technique\n,A,lana,sarga\n",
    )
    expect result.stdout.count("? fiber agrees, technique partly agrees, size not recorded\n") == 3
  })
}

test "a tie goes to the nearer size, and a size that's over a tenth out differs" {
  with_tool(() => {
    result = run_on(
      "number,fiber,length_cm,width_cm\n6,lana,89.99,50\n7,lana y seda,95,\n8,lana,45,90\n9,lana,98,50\n",
      "tag,location,fiber,length_cm,width_cm\n,Box 9,lana,100,50\n",
    )
    expect result.exit_code == 1 and result.stderr == ""
    expect result.stdout == """
      Registered pieces: 4 (0 found, 0 on loan, 0 in doubt, 4 missing)
      Surveyed pieces: 1 (0 matched, 1 untagged, 0 with unmatched tags)
      Outfits: 0 (0 complete, 0 incomplete)

      MISSING (4)
        6: missing
          register row 2: lana | 89.99 x 50 cm
        7: missing
          register row 3: lana y seda | 95 x ? cm
        8: missing
          register row 4: lana | 45 x 90 cm
        9: missing
          register row 5: lana | 98 x 50 cm

      UNTAGGED PIECES (1)
        Box 9: no tag
          survey row 2: lana | 100 x 50 cm
          suggestion only: 9? fiber agrees, technique not recorded, size agrees
            register row 5: lana | 98 x 50 cm
          suggestion only: 8? fiber agrees, technique not recorded, size agrees
            register row 4: lana | 45 x 90 cm
          suggestion only: 7? fiber partly agrees, technique not recorded, size partly agrees
            register row 3: lana y seda | 95 x ? cm

      """
  })
}

test "a part that lies beside its outfit comes before a piece that happens to fit" {
  with_tool(() => {
    result = run_on(
      """
        number,object,fiber,technique,length_cm,width_cm
        7,rebozo,algodón,brocado,180,90
        45a-b,traje,algodón,brocado,,
        """,
      """
        tag,location,object,fiber,technique,length_cm,width_cm
        45a,Cajón 4,huipil,,,,
        ,CAJON 4,enredo,algodón,brocado,180,90
        """,
    )
    expect result.exit_code == 1 and result.stderr == ""
    expect result.stdout == """
      Registered pieces: 3 (1 found, 0 on loan, 0 in doubt, 2 missing)
      Surveyed pieces: 2 (1 matched, 1 untagged, 0 with unmatched tags)
      Outfits: 1 (0 complete, 1 incomplete)

      INCOMPLETE OUTFITS (1)
        45: 1 of 2 parts accounted for
          45a: found in Cajón 4
            register row 3: traje | algodón | brocado
            survey row 2: huipil
          45b: missing
            register row 3: traje | algodón | brocado
            suggestion only: survey row 3 in CAJON 4?

      MISSING (2)
        7: missing
          register row 2: rebozo | algodón | brocado | 180 x 90 cm
        45b: missing
          register row 3: traje | algodón | brocado

      UNTAGGED PIECES (1)
        CAJON 4: no tag
          survey row 3: enredo | algodón | brocado | 180 x 90 cm
          suggestion only: 45b? fiber agrees, technique agrees, size not recorded, beside 45a
            register row 3: traje | algodón | brocado
          suggestion only: 7? fiber agrees, technique agrees, size agrees
            register row 2: rebozo | algodón | brocado | 180 x 90 cm

      """
  })
}

test "lying beside its outfit is one agreement, and names the first part by its current number" {
  with_tool(() => {
    result = run_on(
      "number,object,fiber\n45a-c,traje,algodón\n",
      """
        tag,location,fiber
        T-9c,Drawer 1,
        45a,Drawer 1,
        99,Drawer 1,
        ,Drawer 1,
        ,Drawer 1,lana
        ,Drawer 2,
        """,
      renumberings: "old,new\n45,T-9\n",
    )
    expect result.exit_code == 1 and result.stderr == ""
    expect result.stdout == """
      Registered pieces: 3 (2 found, 0 on loan, 0 in doubt, 1 missing)
      Surveyed pieces: 6 (2 matched, 3 untagged, 1 with unmatched tags)
      Outfits: 1 (0 complete, 1 incomplete)

      INCOMPLETE OUTFITS (1)
        T-9: 2 of 3 parts accounted for
          T-9a (registered as 45a): found in Drawer 1
            register row 2: traje | algodón
            survey row 3
          T-9b (registered as 45b): missing
            register row 2: traje | algodón
            suggestion only: survey row 4 in Drawer 1?
            suggestion only: survey row 5 in Drawer 1?
          T-9c (registered as 45c): found in Drawer 1
            register row 2: traje | algodón
            survey row 2

      MISSING (1)
        T-9b (registered as 45b): missing
          register row 2: traje | algodón

      UNTAGGED PIECES (3)
        Drawer 1: no tag
          survey row 5
          suggestion only: T-9b (registered as 45b)? fiber not recorded, technique not recorded, size not recorded, beside T-9a
            register row 2: traje | algodón
        Drawer 1: no tag
          survey row 6: lana
          no candidates
        Drawer 2: no tag
          survey row 7
          no candidates

      UNMATCHED TAGS (1)
        Drawer 1: tag "99" isn't in the register
          survey row 4
          suggestion only: T-9b (registered as 45b)? fiber not recorded, technique not recorded, size not recorded, beside T-9a
            register row 2: traje | algodón

      """
  })
}
