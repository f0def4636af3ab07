import ./helpers { catalog_of, mistakes }

// 1 has become T-1 and then 1998.1. Two entries say 6, and both 7 and 8 have become 9.
fn sample_catalog() -> Catalog {
  catalog_of("1-3 4a-b 6 6 7-8", "1,T-1 T-1,1998.1 7,9 8,9 20,2")
}

fn listed(rows: Str) -> List<Text> {
  read("number,reason\n{rows}", 100, sample_catalog()).contents
    .map(each => "{each.label.text()}:{each.reason}")
}

test "a row may name several pieces, and its reason is kept as written" {
  expect listed("2-3, Donación\n4a-b,s/d\n") == ["2: Donación", "3: Donación", "4a:s/d", "4b:s/d"]
}

test "a piece may be named by any number that it has had" {
  number = each("1", "T-1", "1998.1", "20")
  expect listed("{number},sold\n") == ["{number}:sold"]
}

test "each row whose reason is blank, or whose number isn't one piece's, is refused" {
  rows = "2,sold\n2, \n,sold\n5,sold\n2-5,sold\n4,sold\n4a-c,sold\n6,sold\n7,sold\n9,sold\n"
  expect mistakes(() => read("number,reason\n{rows}", 100, sample_catalog())) == [
    "3: reason is blank",
    "4: number is blank",
    `5: number "5" isn't in the register`,
    `6: number "2-5" covers 4, which is an outfit's number, with no part letter`,
    `7: number "4" is an outfit's number, with no part letter`,
    `8: number "4a-c" covers 4c, which isn't in the register`,
    `9: number "6" leads to a number that several entries share`,
    `10: number "7" leads to a number that several entries share`,
    `11: number "9" leads to a number that several entries share`,
  ]
}

test "both columns are required" {
  expect mistakes(() => read("number,motivo\n2,sold\n", 100, sample_catalog()))
    == ["1: there's no column named reason"]
}

test "with no catalog, only the mistakes that don't depend on it are shown" {
  expect mistakes(() => read("number,reason\n5,sold\n2,\n3-1,sold\n1-101,sold\n", 100, none)) == [
    "3: reason is blank",
    `4: number "3-1" runs backward`,
    `5: number "1-101" covers 101 numbers; if that's right, raise --longest-range`,
  ]
}
