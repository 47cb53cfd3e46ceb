import ./fixtures { building, cash_value, coinsurance, coverage, flat, items, shared, shop, stock }

fn table_of(sides: Sides, event: Event) -> List<(Int, Int, Int)> {
  samples(sides, event)
    .map(it => (it.trial.loss.total(), it.trial.expiring_pays(), it.trial.renewal_pays()))
}

test "losses are built at and around each deductible and limit" {
  sides = Sides {
    expiring: [coverage(10, 500_000, [building]), flat(11, 5000)],
    renewal: [coverage(10, 200_000, [building]), flat(11, 25_000)],
  }

  expect table_of(sides, Event(:fire, items[..1])) == [
    (2500, 0, 0),
    (5000, 0, 0),
    (15_000, 10_000, 0),
    (25_000, 20_000, 0),
    (130_000, 125_000, 105_000),
    (225_000, 220_000, 200_000),
    (370_000, 365_000, 200_000),
    (505_000, 500_000, 200_000),
    (760_000, 500_000, 200_000),
    (1_000_000, 500_000, 200_000),
  ]
}

test "a shared limit turns the payout though no coverage has reached its own" {
  separate: List<Term> = [coverage(10, 900_000, [building]), coverage(11, 900_000, [stock])]
  sides = Sides { expiring: separate, renewal: separate + [shared(12, 950_000)] }
  turns = turns_of(sides, Event(:fire, items))
  expect turns.map(turn => (turn.size, turn.side, turn.term.id))
    == [(950_000, Side.renewal, 12), (1_125_000, Side.expiring, 10)]
}

test "an event that can damage nothing has no samples" {
  expect samples(Sides { expiring: [], renewal: [] }, Event(:fire, [])).is_empty()
}

test "with coinsurance the payouts part until one limit runs out, and meet when the other does" {
  kept: List<Term> = [coverage(10, 600_000, [building])]
  table = table_of(Sides { expiring: kept, renewal: kept + [coinsurance(11, 80)] }, Event(:fire, [
    shop(),
  ]))
  expect table.has((600_000, 600_000, 450_000)) and table.has((799_999, 600_000, 600_000))
}

test "a clause can make the payouts cross between turning points, and that's a sample too" {
  sides = Sides {
    expiring: [coverage(10, 500_000, [building]), flat(11, 10_000)],
    renewal: [coverage(10, 900_000, [building]), cash_value(12)],
  }

  meetings = table_of(sides, Event(:fire, [shop(depreciation: 20)])).filter(it => it.1 == it.2)
  expect meetings == [(50_000, 40_000, 40_000), (624_999, 500_000, 500_000)]
}
