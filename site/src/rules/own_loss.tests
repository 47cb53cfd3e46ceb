import ./fixtures { building, items, stock }

test "a saved loss is cut down to what its items are worth now" {
  own = OwnLoss {
    peril: :fire,
    amounts: [Amount { item: building, amount: 7 }, Amount { item: stock, amount: 900_000 }],
  }

  expect own.to_loss(items[1..]).damages
    == [Damage { item: stock, value: 250_000, amount: 250_000 }]
}
