import ./bakery { bakery }

expect read_comparison(write_comparison(bakery())) == bakery()

test "other text isn't taken for an empty comparison" {
  expect read_comparison(each("", "\{}", "[]", `{"name":"page"}`)) is none
}

test "a negative limit or a repeated id is refused" {
  text = write_comparison(bakery())
  expect read_comparison(text.replace("3300000", "-1")) is none
  expect read_comparison(text.replace(`"id":54`, `"id":30`)) is none
}

// In turn, these are an item, an expiring term and endorsement, a renewal's term, and an option.
test "an id can't be repeated in any kind of row" {
  (id, repeated) = each((2, 1), (21, 10), (24, 20), (41, 30), (53, 40))
  text = write_comparison(bakery())
  expect read_comparison(text.replace(`"id":` + "{id},", `"id":` + "{repeated},")) is none
  expect read_comparison(text.replace(`"id":` + "{id},", `"id":99,`)) is not none
}
