import ./fixtures { items }

test "a loss is shared among the items by their values" {
  expect Event(:fire, items).of_size(100_001).damages.map(it => it.amount) == [80_000, 20_001]
  expect Event(:wind, items).of_size(126_000).damages.map(it => it.amount)
    == [100_000, 25_000, 1000]
}

test "an item that the peril can't damage adds nothing to the worst loss" {
  expect Event(:fire, items).worst() == 1_250_000
  expect Event(:wind, items).worst() == 1_260_000
  expect Event(:fire, items[2..]).of_size(0).damages.is_empty()
}

test "the largest values don't overflow" {
  huge = [1, 2, 3].map(id => Item { id, name: "Tower", value: 10_000_000_000 })
  expect Event(:fire, huge).of_size(29_999_999_999).total() == 29_999_999_999
}

test "a loss to some of the items still knows them all" {
  loss = Event(:wind, items).only(item => item == items[1].id).of_size(500)
  expect loss.damages == [Damage.to(items[1], 500)] and loss.items == items
}
