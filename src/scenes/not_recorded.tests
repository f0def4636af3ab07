// A fiber, technique, size or location such as "s/d" or "?" counts for nothing.
import server/scenarios
import ../helpers { quoted }
import ../main { run_on, with_tool }

with scenarios

const ways_to_say_not_recorded: List<Text> = [
  "s/d", "n/d", "n/a", "sin datos", "desconocido", "desconocida", "unknown",
  "?", "-", "¿?", "—", "...", ",", "™", "",
]

type Way = Size where it < ways_to_say_not_recorded.size
type Casing = lower | upper | capitalized
data Unrecorded { way: Way, casing: Casing, is_padded: Bool }

fn Unrecorded.text(self) -> Text {
  words = ways_to_say_not_recorded[@way]
  initial = words.first_bytes(1)
  cased: Text = match @casing {
    :lower => words
    :upper => words.upper_ascii()
    :capitalized => initial.upper_ascii() + words.trim_prefix(initial)
  }

  if @is_padded { " {cased}\u{a0}" } else { cased }
}

type Value = recorded(is_usual: Bool) | unrecorded(Unrecorded)
data ExtraItem { item: Unrecorded, is_first: Bool, has_semicolon: Bool }
data Cell { value: Value, extras: List<ExtraItem> }

// The cells are a fiber, a technique, a length and a width. Only the first two may be lists.
fn description(cells: [Cell; 4], is_left_blank: Bool) -> Text {
  values = [("lana", "seda"), ("sarga", "gasa"), ("100", "95"), ("80", "40")]
  List
    .filled_by(4, at => {
      var text: Text = match cells[at].value {
        :recorded(is_usual) => if is_usual { values[at].0 } else { values[at].1 }
        :unrecorded(words) => if is_left_blank { "" } else { words.text() }
      }

      if is_left_blank or at >= 2 { return quoted(text) }
      for extra in cells[at].extras {
        mark = if extra.has_semicolon { ";" } else { "," }
        item = extra.item.text()
        text = if extra.is_first { "{item}{mark}{text}" } else { "{text}{mark}{item}" }
      }

      quoted(text)
    })
    .join(",")
}

fn candidates_for(pieces: [[Cell; 4]], strays: [[Cell; 4]], is_left_blank: Bool) -> List<Text> {
  columns = "fiber,technique,length_cm,width_cm"
  var register = "number,{columns}\n", survey = "tag,location,{columns}\n"
  for at, cells in pieces { register.add("{at},{description(cells, is_left_blank)}\n") }
  for cells in strays { survey.add(",A,{description(cells, is_left_blank)}\n") }

  result = run_on(register, survey, options: "--suggestions 1000")
  expect result.stderr == ""
  result.stdout.lines().filter(line => not line.contains(" row ")).map(line => "{line}")
}

test "s/d isn't taken for a fiber or a technique, and is printed as written" {
  with_tool(() => {
    columns = "object,fiber,technique,length_cm,width_cm"
    result = run_on(
      "number,{columns}\n7,huipil,s/d,s/d,100,80\n",
      "tag,location,{columns}\n,Box 9,huipil,algodón,brocado,100,80\n,Box 9,sarape,s/d,s/d,220,140\n",
    )
    expect result.exit_code == 1
    expect result.stdout == """
      Registered pieces: 1 (0 found, 0 on loan, 0 in doubt, 1 missing)
      Surveyed pieces: 2 (0 matched, 2 untagged, 0 with unmatched tags)
      Outfits: 0 (0 complete, 0 incomplete)

      MISSING (1)
        7: missing
          register row 2: huipil | s/d | s/d | 100 x 80 cm

      UNTAGGED PIECES (2)
        Box 9: no tag
          survey row 2: huipil | algodón | brocado | 100 x 80 cm
          suggestion only: 7? fiber not recorded, technique not recorded, size agrees
            register row 2: huipil | s/d | s/d | 100 x 80 cm
        Box 9: no tag
          survey row 3: sarape | s/d | s/d | 220 x 140 cm
          no candidates

      """
  })
}

test "s/d in a list of fibers or techniques is no likeness, and is printed as written" {
  with_tool(() => {
    result = run_on(
      "number,fiber,technique\n7,\"lana, s/d\",brocado\n",
      "tag,location,fiber,technique\n,Box 9,\"seda, s/d\",\n,Box 9,lana,N/D; desconocida\n",
    )
    expect result.exit_code == 1
    expect result.stdout == """
      Registered pieces: 1 (0 found, 0 on loan, 0 in doubt, 1 missing)
      Surveyed pieces: 2 (0 matched, 2 untagged, 0 with unmatched tags)
      Outfits: 0 (0 complete, 0 incomplete)

      MISSING (1)
        7: missing
          register row 2: lana, s/d | brocado

      UNTAGGED PIECES (2)
        Box 9: no tag
          survey row 2: seda, s/d
          no candidates
        Box 9: no tag
          survey row 3: lana | N/D; desconocida
          suggestion only: 7? fiber agrees, technique not recorded, size not recorded
            register row 2: lana, s/d | brocado

      """
  })
}

test "a size that wasn't recorded refuses nothing, and is printed as a blank one" {
  with_tool(() => {
    result = run_on(
      """
        number,object,community,term,fiber,technique,length_cm,width_cm
        7,huipil,s/d,n/a,algodón,Desconocida,S/D,?
        """,
      """
        tag,location,object,fiber,technique,length_cm,width_cm
        ,Box 9,huipil,algodón,brocado,100,sin datos
        """,
      options: "--csv",
    )
    expect result.exit_code == 1 and result.stderr == ""
    expect result.stdout.lines()[1..] == [
      "missing,7,7,,,,,,2,huipil,s/d,n/a,algodón,Desconocida,,,,,,,,,,,,",
      "untagged,,,,,,,7?,,,,,,,,,2,,Box 9,huipil,,,algodón,brocado,100,",
    ]
  })
}

test "any way of saying not recorded gives the candidates that a blank would" (
  pieces: List<[Cell; 4]>,
  strays: List<[Cell; 4]>,
) {
  with_tool(() => {
    expect candidates_for(pieces, strays, is_left_blank: false)
      == candidates_for(pieces, strays, is_left_blank: true)
  })
}

test "a location that wasn't recorded is beside nothing, but its piece is found" {
  with_tool(() => {
    result = run_on("number\n45a-c\n", "tag,location\n45a,?\n45b,Sin datos\n,?\n,sin datos\n")
    expect result.exit_code == 1
    expect result.stdout == """
      Registered pieces: 3 (2 found, 0 on loan, 0 in doubt, 1 missing)
      Surveyed pieces: 4 (2 matched, 2 untagged, 0 with unmatched tags)
      Outfits: 1 (0 complete, 1 incomplete)

      INCOMPLETE OUTFITS (1)
        45: 2 of 3 parts accounted for
          45a: found in ?
            register row 2
            survey row 2
          45b: found in Sin datos
            register row 2
            survey row 3
          45c: missing
            register row 2

      MISSING (1)
        45c: missing
          register row 2

      UNTAGGED PIECES (2)
        ?: no tag
          survey row 4
          no candidates
        sin datos: no tag
          survey row 5
          no candidates

      """
  })
}

test "any way of saying not recorded gives the candidates that a place of its own would" {
  way = each(0..ways_to_say_not_recorded.size)
  with_tool(() => {
    for (casing, is_padded) in [(Casing.lower, false), (Casing.upper, true)] {
      location = Unrecorded { way, casing, is_padded }.text()
      register = "number,fiber\n7,lana\n45a-b,lana\n"
      result =
        run_on(register, "tag,location,fiber\n45a,{quoted(location)},\n,{quoted(location)},lana\n")
      if ways_to_say_not_recorded[way].is_empty() {
        expect result.exit_code == 2 and result.stderr.count("location is blank") == 2
      } else {
        apart = run_on(register, "tag,location,fiber\n45a,Box 1,\n,Box 2,lana\n").stdout
        expect result.stdout == apart.replace("Box 1", location).replace("Box 2", location)
      }
    }
  })
}
