import ./catalog { Catalog }
import ./register
import ./renumberings { Renumberings }
import ./survey

const entries = """
  number,fiber,technique,length_cm,width_cm
  1,seda,sarga,100,50
  2,lana,sarga,,
  3,lana,sarga,108,50
  4-5,lana,sarga,101,50
  6,seda,gasa,100,50
  7,lana y seda,sarga,100,50
  8,lana,sarga,100,50
  """

fn suggested(rows: Str, most: Size) -> List<Text> {
  catalog = Catalog.new(register.read(entries, 100).contents, Renumberings.empty())
  finds = survey.read("tag,location,fiber,technique,length_cm,width_cm\n8,A,,,,\n{rows}").contents
  for_strays(accounts.draw_up(catalog, finds, []), most).map(lead => {
    "{lead.candidates.map(each => each.account.current.text()).join(" ")} +{lead.left_out}"
  })
}

test "the closest come first, and a piece that was found is never suggested" {
  expect suggested(",B,lana,sarga,100,50", 9) == ["4 5 3 7 2 1 +0"]
}

test "a short list keeps the best, and says how many more there are" {
  expect suggested(",B,lana,sarga,100,50", 1) == ["4 +5"]
  expect suggested(",B,lana,sarga,100,50", 4) == ["4 5 3 7 +2"]
}

test "a suggestion doesn't use a candidate up" {
  expect suggested(",B,seda,gasa,,\n6?,C,seda,gasa,,", 9) == ["6 +0", "6 +0"]
}

test "a piece with no description gets no suggestions" { expect suggested(",B,,,,", 9) == [" +0"] }
