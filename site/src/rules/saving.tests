import ./bakery { bakery }
import ./own_loss { Amount, OwnLoss }

expect read_comparison(write_comparison(bakery())) == bakery()

test "other text isn't taken for an empty comparison" {
  expect read_comparison(each("", "\{}", "[]", `{"name":"page"}`)) is none
}

test "a negative limit or a repeated id is refused" {
  text = write_comparison(bakery())
  expect read_comparison(text.replace("3300000", "-1")) is none
  expect read_comparison(text.replace(`"id":54`, `"id":30`)) is none
}

// In turn, these are an item, an expiring term and endorsement, a renewal's term, and an option.
test "an id can't be repeated in any kind of row" {
  (id, repeated) = each((2, 1), (21, 10), (24, 20), (41, 30), (53, 40))
  text = write_comparison(bakery())
  expect read_comparison(text.replace(`"id":` + "{id},", `"id":` + "{repeated},")) is none
  expect read_comparison(text.replace(`"id":` + "{id},", `"id":99,`)) is not none
}

test "a scope that repeats a peril or an item is refused" {
  var comparison = bakery()
  comparison.options[0].endorsement.adds[0].scope =
    each(Scope { items: [1, 2, 1] }, Scope { perils: [:flood, :flood] })
  expect read_comparison(write_comparison(comparison)) is none
}

test "two options that replace the same term can't both be chosen in a file" {
  var comparison = bakery()
  for at in [0, 2] { comparison.options[at].is_chosen = true }
  expect read_comparison(write_comparison(comparison)) == comparison
  comparison.options[3].is_chosen = true
  expect read_comparison(write_comparison(comparison)) is none
}

test "a loss of the broker's own can't be repeated" {
  var comparison = bakery()
  own = OwnLoss { peril: :fire, amounts: [Amount { item: 1, amount: 5 }] }
  comparison.own_losses.push(own)
  expect read_comparison(write_comparison(comparison)) == comparison
  comparison.own_losses.push(own)
  expect read_comparison(write_comparison(comparison)) is none
}
