import ./register

fn likeness(columns: Str, one: Str, other: Str) -> Likeness {
  pieces = register.read("number|{columns}\n1|{one}\n2|{other}\n", 1).contents
  Traits.new(pieces[0].entry.description).likeness(Traits.new(pieces[1].entry.description))
}

fn fibers(one: Str, other: Str) -> Agreement { likeness("fiber", one, other).fiber }
fn sizes(one: Str, other: Str) -> Agreement { likeness("length_cm|width_cm", one, other).size }

test "case, accents and the order of a list don't matter" {
  expect fibers("Algodón y seda", each("seda, ALGODON", "seda/algodo\u{301}n?", "seda con algodón"))
    == :agrees
}

test "fibers are folded further than locations and garments are" {
  expect fibers("ɨxtle", "ixtle") == :agrees
  expect fibers("ndaʼ", "nda") == :agrees
  expect fibers("lana\u{ff0c}seda", "seda y lana") == :agrees  // That's a full-width comma.
}

test "a list may be joined by any of its usual marks and words" {
  joint = each(",", ";", "/", "+", "&", " y ", " e ", " con ", " and ", " with ")
  expect fibers("seda{joint}ixtle", "ixtle y seda") == :agrees
}

test "a shared item or a more exact phrase partly agrees" {
  expect fibers("algodón", each("lana y algodón", "algodón coyuchi")) == :partly
}

test "a shared word or a part of one isn't enough" {
  expect fibers("lana", "avellana") == :differs
  expect likeness("technique", "telar de cintura", "telar de pedal").technique == :differs
}

test "blanks don't agree with each other" {
  expect fibers(each("", "?", " - "), each("", "?", "lana")) == :unknown
  expect sizes("|", each("|", "80|60")) == :unknown and sizes("80|", "|80") == :unknown
}

test "only a whole cell, or an item between commas or semicolons, can say that nothing was recorded" {
  expect fibers(each("fibra desconocida", "seda (s/d)", "s d", "sd", "ñ", "7"), "lana") == :differs
  expect fibers(each("lana, s/d", "N/A;lana", "?, lana ; Sin datos"), "lana") == :agrees
  expect fibers(each("lana y s/d", "lana/unknown", "lana, s/d?"), "lana") == :partly
}

test "sizes agree within a tenth, either way round" {
  expect sizes("100|50", each("90|45", "45|90", "111|55.5")) == :agrees
  expect sizes("100|50", each("89.99|50", "100|44.99", "111.12|50", "100|100")) == :differs
  expect sizes("100|50", each("95|", "|50")) == :partly and sizes("100|50", "50|") == :differs
  expect sizes("92233720368547758.07|1", "0.01|1") == :differs
}

test "a likeness is plausible when more agrees than differs" {
  columns = "fiber|technique|length_cm"
  expect likeness(columns, "lana|sarga|80", each("lana||", "seda|sarga|80")).is_plausible()
  expect not likeness(columns, "lana|sarga|80", each("||", "lana|gasa|", "lana|gasa|9"))
    .is_plausible()
}
