// Garments rule candidates out and show up swapped tags, and do nothing else.
import csv
import server/scenarios { CommandResult }
import ../main { run_on, with_tool }

with scenarios

const garment_words = """
  word,garment
  huipil,huipil
  pozahuanco,enredo
  falda de enredo,enredo
  falda,enagua
  ceñidor,faja
  """

table Object | cell: Str {
  unlisted   | "traje"
  tunic      | "huipil"
  sash       | "ceñidor"
  both       | "huipil y faja"
}

table Fiber | cell: Str {
  blank     | ""
  wool      | "lana"
  silk      | "seda"
}

type Drawer = Int where 1 <= it <= 2
type Tag = Size where it <= 5
data Textile { object: Object, fiber: Fiber }
data Seen { tag: Tag, drawer: Drawer, textile: Textile }
type Survey = List<Seen> where it.size <= 8

// Reconciles the outfits 1a-b and 2a-b and the piece 3, and gives each row's cells by column.
fn spreadsheet_of(entries: [Textile; 3], seen: [Seen], garments: Str?) -> List<Map<Text, Text>> {
  var register = "number,object,fiber\n", survey = "tag,location,object,fiber\n"
  for at, entry in entries {
    register.add("{["1a-b", "2a-b", "3"][at]},{entry.object.cell},{entry.fiber.cell}\n")
  }

  for each in seen {
    tag = ["", "1a", "1b", "2a", "3", "99"][each.tag]
    survey.add("{tag},{each.drawer},{each.textile.object.cell},{each.textile.fiber.cell}\n")
  }

  result = run_on(register, survey, garments: garments, options: "--csv --suggestions 9")
  rows = csv.rows(result.stdout, ',')
  rows[1..].map(row => Map.of_pairs(List.filled_by(row.size, at => (rows[0][at], row[at]))))
}

test "a different garment is no candidate, even beside its outfit, and isn't counted" {
  with_tool(() => {
    result = run_on(
      """
        number,object,fiber
        45a-c,"traje: huipil, Falda de enredo y CEÑIDOR",algodón
        8,falda,algodón
        9,textil,algodón
        """,
      """
        tag,location,object,fiber
        45a,Drawer 1,huipil,
        ,Drawer 1,faja,algodón
        ,Box 9,enagua,algodón
        """,
      garments: garment_words,
      options: "--suggestions 1",
    )
    expect result.exit_code == 1 and result.stderr == ""
    expect result.stdout == """
      Registered pieces: 5 (1 found, 0 on loan, 0 in doubt, 4 missing)
      Surveyed pieces: 3 (1 matched, 2 untagged, 0 with unmatched tags)
      Outfits: 1 (0 complete, 1 incomplete)

      INCOMPLETE OUTFITS (1)
        45: 1 of 3 parts accounted for
          45a: found in Drawer 1
            register row 2: traje: huipil, Falda de enredo y CEÑIDOR | algodón
            survey row 2: huipil
          45b: missing
            register row 2: traje: huipil, Falda de enredo y CEÑIDOR | algodón
          45c: missing
            register row 2: traje: huipil, Falda de enredo y CEÑIDOR | algodón
            suggestion only: survey row 3 in Drawer 1?

      MISSING (4)
        45b: missing
          register row 2: traje: huipil, Falda de enredo y CEÑIDOR | algodón
        45c: missing
          register row 2: traje: huipil, Falda de enredo y CEÑIDOR | algodón
        8: missing
          register row 3: falda | algodón
        9: missing
          register row 4: textil | algodón

      UNTAGGED PIECES (2)
        Drawer 1: no tag
          survey row 3: faja | algodón
          suggestion only: 45c? fiber agrees, technique not recorded, size not recorded, beside 45a
            register row 2: traje: huipil, Falda de enredo y CEÑIDOR | algodón
          1 candidate not shown; raise --suggestions for more
        Box 9: no tag
          survey row 4: enagua | algodón
          suggestion only: 8? fiber agrees, technique not recorded, size not recorded
            register row 3: falda | algodón
          1 candidate not shown; raise --suggestions for more

      """
  })
}

test "garments only rule candidates out, and leave the rest in their order" (
  entries: [Textile; 3],
  seen: Survey,
) {
  with_tool(() => {
    without = spreadsheet_of(entries, seen, garments: none)
    for at, row in spreadsheet_of(entries, seen, garment_words) {
      kept = row["suggestions"].words().list()
      expect kept == without[at]["suggestions"].words().filter(each => kept.has(each))
    }
  })
}

test "swapped tags still find their pieces, but need attention" {
  with_tool(() => {
    result = run_on(
      "number,object\n45a-b,huipil y enredo\n",
      "tag,location,object\n45a,Drawer 1,pozahuanco\n45b,Drawer 2,huipil\n",
      garments: garment_words,
    )
    expect result.exit_code == 1 and result.stderr == ""
    expect result.stdout == """
      Registered pieces: 2 (2 found, 0 on loan, 0 in doubt, 0 missing)
      Surveyed pieces: 2 (2 matched, 0 untagged, 0 with unmatched tags)
      Outfits: 1 (1 complete, 0 incomplete)

      RECORDS THAT DISAGREE (2)
        45a: found in Drawer 1 (garment differs)
          register row 2: huipil y enredo
          survey row 2: pozahuanco
        45b: found in Drawer 2 (garment differs)
          register row 2: huipil y enredo
          survey row 3: huipil

      """
  })
}

test "only the find that's a different garment is marked, and its piece is listed once" {
  with_tool(() => {
    result = run_on(
      "number,object\n45a-b,huipil y enredo\n",
      "tag,location,object\n45a,Drawer 1,faja\n45a,Drawer 2,huipil\n",
      garments: garment_words,
    )
    expect result.exit_code == 1 and result.stderr == ""
    expect result.stdout == """
      Registered pieces: 2 (1 found, 0 on loan, 0 in doubt, 1 missing)
      Surveyed pieces: 2 (2 matched, 0 untagged, 0 with unmatched tags)
      Outfits: 1 (0 complete, 1 incomplete)

      INCOMPLETE OUTFITS (1)
        45: 1 of 2 parts accounted for
          45a: found in Drawer 1 (garment differs); also found in Drawer 2
            register row 2: huipil y enredo
            survey row 2: faja
            survey row 3: huipil
          45b: missing
            register row 2: huipil y enredo

      MISSING (1)
        45b: missing
          register row 2: huipil y enredo

      RECORDS THAT DISAGREE (1)
        45a: found in Drawer 1 (garment differs); also found in Drawer 2
          register row 2: huipil y enredo
          survey row 2: faja
          survey row 3: huipil

      """
  })
}

test "pieces that share a garment, or of which one has none, need no attention" {
  with_tool(() => {
    result = run_on(
      """
        number,object,term
        1-2,huipil y faja,
        3,refajado,huipil
        45a-b,traje con huipil,
        46a-c,huipil/faja/faja,
        """,
      """
        tag,location,object
        1,Drawer 1,cenidor
        2,Drawer 1,huipil con falda
        3,Drawer 1,enredo
        45a,Drawer 2,enredo
        45b,Drawer 2,faja
        46a,Drawer 3,huipil
        46b,Drawer 3,faja
        46c,Drawer 3,faja
        """,
      garments: garment_words,
    )
    expect result.exit_code == 0 and result.stderr == ""
    expect result.stdout == """
      Registered pieces: 8 (8 found, 0 on loan, 0 in doubt, 0 missing)
      Surveyed pieces: 8 (8 matched, 0 untagged, 0 with unmatched tags)
      Outfits: 2 (2 complete, 0 incomplete)

      """
  })
}

test "the spreadsheet notes a different garment, and a renumbered part keeps its own" {
  with_tool(() => {
    result = run_on(
      "number,object,fiber\n7,huipil,\n45a-b,huipil y enredo,lana\n",
      "tag,location,object,fiber\n7,Drawer 1,faja,\n,Box 9,pozahuanco,lana\n",
      renumberings: "old,new\n45a,46b\n45b,46a\n",
      garments: garment_words,
      options: "--csv",
    )
    expect result.exit_code == 1 and result.stderr == ""
    expect result.stdout.lines()[1..] == [
      "found,7,7,,,,records disagree,,2,huipil,,,,,,,2,7,Drawer 1,faja,,,,,,",
      "missing,46b,45a,46,incomplete,,,,3,huipil y enredo,,,lana,,,,,,,,,,,,,",
      "missing,46a,45b,46,incomplete,,,,3,huipil y enredo,,,lana,,,,,,,,,,,,,",
      "untagged,,,,,,,46a?,,,,,,,,,3,,Box 9,pozahuanco,,,lana,,,",
    ]
  })
}

test "a part whose tag is on a different garment still has its outfit beside it" {
  with_tool(() => {
    result = run_on(
      "number,object\n45a-b,huipil y enredo\n",
      "tag,location,object\n45a,Drawer 1,faja\n,Drawer 1,enredo\n",
      garments: garment_words,
    )
    expect result.stdout.contains(
      "45b? fiber not recorded, technique not recorded, size not recorded, beside 45a\n"
    )
  })
}

test "a tag on a different garment is all that it takes to exit with 1" {
  (registered, surveyed) = (each(Object.all), each(Object.all))
  with_tool(() => {
    result = run_on(
      "number,object\n7,{registered.cell}\n",
      "tag,location,object\n7,A,{surveyed.cell}\n",
      garments: garment_words,
      options: each("", "--csv"),
    )
    expect result.exit_code
      == if (registered, surveyed) is (:tunic, :sash) | (:sash, :tunic) { 1 } else { 0 }
  })
}

test "no garment or location gives a number, changes a status or completes an outfit" (
  entries: [Textile; 3],
  seen: Survey,
) {
  columns = ["status", "number", "registered_as", "outfit", "outfit_status", "survey_row"]
  with_tool(() => {
    together = spreadsheet_of(entries, seen.map(each => Seen { ..each, drawer: 1 }), garments: none)
    apart = spreadsheet_of(entries, seen, garment_words)
    expect apart.map(row => columns.map(name => row[name]))
      == together.map(row => columns.map(name => row[name]))
  })
}

test "a mistake in the garments stops the reconciliation, and hides no other" {
  with_tool(() => {
    garments = "word,garment\npozahuanco,enredo\nenredo,enagua\n"
    complaint =
      "reconcile: garments.csv, row 3: word \"enredo\" already names \"enredo\" in row 2\n"
    expect run_on("number\n7\n", "tag,location\n7,Drawer 1\n", garments: garments)
      == CommandResult { exit_code: 2, stderr: complaint }
    expect run_on("number\n7\n", "tag,location\n7,\n", garments: garments).stderr
      == "{complaint}reconcile: survey.csv, row 2: location is blank\n"
    expect run_on("number\n7\n", "tag,location\n7,Drawer 1\n", options: "--garments absent.csv")
      == CommandResult { exit_code: 2, stderr: "reconcile: absent.csv: no such file or folder\n" }
  })
}
