import ./bakery { bakery }

expect read_comparison(write_comparison(bakery())) == bakery()

test "other text isn't taken for an empty comparison" {
  expect read_comparison(each("", "\{}", "[]", `{"name":"page"}`)) is none
}

test "a negative limit or a repeated id is refused" {
  text = write_comparison(bakery())
  expect read_comparison(text.replace("3300000", "-1")) is none
  expect read_comparison(text.replace(`"id":54`, `"id":30`)) is none
}
