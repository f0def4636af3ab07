import ./sheets { Mistakes }

fn tagged(tag: Str) -> Find { read("tag,location\n\"{tag}\",D1\n").rows[0] }

test "a tag gives a number only if it has exactly one" {
  expect tagged("t 045 B").number() == Number { base: "T.45", part: 'b' }
  expect tagged(each("", " ", "s/n", "T-4?", "45a-c", "45a,b", "45-46")).number() is none
}

test "a surveyed piece needs a location" {
  expect read("tag,location\n45, \n") fails Mistakes { .. }
}
