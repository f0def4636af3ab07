import ./register
import ./renumberings
import ./sheets { Mistakes }

// 1 has become T-1 and then 1998.1. Two entries say 6, and both 7 and 8 have become 9.
fn sample_catalog() -> Catalog {
  Catalog.new(
    register.read("number\n1-3\n4a-b\n6\n6\n7-8\n", 100).contents,
    renumberings.read("old,new\n1,T-1\nT-1,1998.1\n7,9\n8,9\n20,2\n", 100).contents,
  )
}

fn listed(rows: Str) -> List<Text> {
  read("number,reason\n{rows}", 100, sample_catalog()).contents
    .map(each => "{each.label.text()}:{each.reason}")
}

fn mistakes(text: Str, catalog: Catalog?) -> List<Text> {
  _ = read(text, 100, catalog) catch Mistakes(e) {
    return e.list.map(each => "{each.row}: {each.message}")
  }

  []
}

test "a row may name several pieces, and its reason is kept as written" {
  expect listed("2-3, Donación\n4a-b,s/d\n") == ["2: Donación", "3: Donación", "4a:s/d", "4b:s/d"]
}

test "a piece may be named by any number that it has had" {
  number = each("1", "T-1", "1998.1", "20")
  expect listed("{number},sold\n") == ["{number}:sold"]
}

test "each row whose reason is blank, or whose number isn't one piece's, is refused" {
  rows = "2,sold\n2, \n,sold\n5,sold\n2-5,sold\n4,sold\n4a-c,sold\n6,sold\n7,sold\n9,sold\n"
  expect mistakes("number,reason\n{rows}", sample_catalog()) == [
    "3: reason is blank",
    "4: number is blank",
    `5: number "5" isn't in the register`,
    `6: number "2-5" covers 4, which is an outfit's number, with no part letter`,
    `7: number "4" is an outfit's number, with no part letter`,
    `8: number "4a-c" covers 4c, which isn't in the register`,
    `9: number "6" leads to a number that several entries share`,
    `10: number "7" leads to a number that several entries share`,
    `11: number "9" leads to a number that several entries share`,
  ]
}

test "both columns are required" {
  expect mistakes("number,motivo\n2,sold\n", sample_catalog())
    == ["1: there's no column named reason"]
}

test "with no catalog, only the mistakes that don't depend on it are shown" {
  expect mistakes("number,reason\n5,sold\n2,\n3-1,sold\n1-101,sold\n", none) == [
    "3: reason is blank",
    `4: number "3-1" runs backward`,
    `5: number "1-101" covers 101 numbers; if that's right, raise --longest-range`,
  ]
}
