import unicode
import ./bakery { bakery }
import ./comparison { PricedOption }
import ./fixtures { Choice, Crowded, coinsurance, crowded, option }
import ./helpers { summary }
import ./own_loss { Amount, OwnLoss }
import ./policy { Policy }

expect read_comparison(write_comparison(bakery())) == bakery()

test "other text isn't taken for an empty comparison" {
  expect read_comparison(each("", "\{}", "[]", `{"name":"page"}`)) is none
}

test "a negative limit or a repeated id is refused" {
  text = write_comparison(bakery())
  expect read_comparison(text.replace("3300000", "-1")) is none
  expect read_comparison(text.replace(`"id":54`, `"id":30`)) is none
}

test "a depreciation is a whole percentage, and an earlier file has none" {
  text = write_comparison(bakery())
  field = `,"depreciation":`
  expect text.contains(field + "0") and read_comparison(text.replace(field + "0", "")) == bakery()
  expect read_comparison(text.replace(field + "0", field + "100")) is not none
  expect read_comparison(text.replace(field + "0", field + each("101", "-1", "12.5"))) is none
}

test "a coinsurance clause needs a whole percentage from 1 to 100" {
  var comparison = bakery()
  comparison.options[0].endorsement.adds.push(coinsurance(99, 77))
  text = write_comparison(comparison)
  expect read_comparison(text) == comparison
  expect read_comparison(text.replace("77", each("0", "101", "80.5"))) is none
}

// This is written out, so that a change to the types can't change it too.
const with_acceptances = `{"items":[{"id":1,"name":"Shop","value":1000000}],"expiring":{"terms":[`
  + `{"id":10,"name":"Building","rule":{"coverage":1000000},"scope":{"items":[1]}},`
  + `{"id":11,"name":"Debris","rule":{"coverage":25000},"scope":{"items":[1]}}]},`
  + `"renewal":{"terms":[`
  + `{"id":10,"name":"Building","rule":{"coverage":1000000},"scope":{"items":[1]}},`
  + `{"id":11,"name":"Debris","rule":{"coverage":1000},"scope":{"items":[1]}},`
  + `{"id":12,"name":"Coinsurance","rule":{"coinsurance":80},"scope":{"perils":["fire"]}}]},`
  + `"accepted":[{"cause":"limit","term":11,"perils":[],"items":[],"shortfall":0,`
  + `"fall":{"to":1000,"by":24000},"percent":0},`
  + `{"cause":"coinsurance","term":12,"perils":[],"items":[],"shortfall":0,`
  + `"percent":80,"reach":{"perils":["fire"],"items":[1]}}]}`

test "a saved comparison opens with its acceptances of a twin's lower limit and a stricter clause" {
  opened = read_comparison(with_acceptances) else panic("it was saved by the page")
  expect summary(opened) == [("Debris", 0, :accepted), ("Coinsurance", 0, :accepted)]
}

// In turn, these are an item, an expiring term and endorsement, a renewal's term, and an option.
test "an id can't be repeated in any kind of row" {
  (id, repeated) = each((2, 1), (21, 10), (24, 20), (41, 30), (53, 40))
  text = write_comparison(bakery())
  expect read_comparison(text.replace(`"id":` + "{id},", `"id":` + "{repeated},")) is none
  expect read_comparison(text.replace(`"id":` + "{id},", `"id":99,`)) is not none
}

test "a scope that repeats a peril or an item is refused" {
  var comparison = bakery()
  comparison.options[0].endorsement.adds[0].scope =
    each(Scope { items: [1, 2, 1] }, Scope { perils: [:flood, :flood] })
  expect read_comparison(write_comparison(comparison)) is none
}

test "two options that replace the same term can't both be chosen in a file" {
  var comparison = bakery()
  for at in [0, 2] { comparison.options[at].is_chosen = true }
  expect read_comparison(write_comparison(comparison)) == comparison
  comparison.options[3].is_chosen = true
  expect read_comparison(write_comparison(comparison)) is none
}

test "two chosen options that replace the same term are refused even if they add the same coverage" {
  var comparison = bakery()
  var again = copy comparison.options[1]
  (again.endorsement.id, again.endorsement.adds[0].id) = (98, 99)
  comparison.options.push(again)
  for at in [1, 6] { comparison.options[at].is_chosen = true }
  expect read_comparison(write_comparison(comparison)) is none
}

test "a loss of the broker's own can't be repeated" {
  var comparison = bakery()
  own = OwnLoss { peril: :fire, amounts: [Amount { item: 1, amount: 5 }] }
  comparison.own_losses.push(own)
  expect read_comparison(write_comparison(comparison)) == comparison
  comparison.own_losses.push(own)
  expect read_comparison(write_comparison(comparison)) is none
}

data Offer { price: Choice, adds: (Crowded, Crowded), is_chosen: Bool }

// The drawn scopes list their items in one order, so those that list the same are equal.
fn clash(a: PricedOption, b: PricedOption) -> Bool {
  a.id() != b.id()
    and a.endorsement.adds.any(
      term => b.endorsement.adds.any(
        it => it.scope == term.scope and unicode.lower(it.name) == unicode.lower(term.name)
      )
    )
}

test "whatever was saved and is then chosen, no coverage is paid for twice" (
  offers: List<Offer>,
  picks: List<Choice>,
) {
  options = List.filled_by(min(offers.size, 6), at => {
    Offer { price, adds, is_chosen } = offers[at]
    option(at, crowded([adds.0, adds.1], first_id: 10 + 2 * at), price: price, is_chosen: is_chosen)
  })

  saved = Comparison { expiring: Policy {}, renewal: Policy {}, options }
  var opened = read_comparison(write_comparison(saved)) else panic("such a comparison still opens")

  // An option is only dropped for one that stays, and is dearer or as dear and entered earlier.
  for at, was in options {
    is_outbid =
      opened.chosen_options().any(it => clash(it, was) and (it.price, -it.id()) > (was.price, -at))
    expect opened.options[at] == PricedOption { ..was, is_chosen: was.is_chosen and not is_outbid }
  }

  for pick in picks {
    opened.choose(pick, true)
    chosen = opened.chosen_options()
    expect not chosen.any(a => chosen.any(b => clash(a, b)))
  }
}
