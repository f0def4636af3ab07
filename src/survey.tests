import ./numbers { Number }
import ./sheets { Mistakes }

fn tagged(tag: Str) -> Find { read("tag,location\n\"{tag}\",D1\n").contents[0] }

test "a tag gives a number only if it has exactly one" {
  expect tagged("t 045 B").label()?.number == Number { base: "T.45", part: 'b' }
  expect tagged(each("", " ", "s/n", "T-4?", "45a-c", "45a,b", "45-46")).label() is none
}

test "a surveyed piece needs a location" {
  expect read("tag,location\n45, \n") fails Mistakes { .. }
}
