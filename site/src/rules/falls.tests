import ./cuts { find_cuts }
import ./fixtures {
  building, cash_value, coinsurance, coverage, flat, items, named, shared, shop, stock,
}
import ./helpers { found, with_draft }
import ./terms { Term }

// Only the limit of the first term differs.
fn lowering(terms: List<Term>, to: Dollars) -> Sides {
  Sides { expiring: terms, renewal: [Term { ..terms[0], rule: :coverage(to) }] + terms[1..].list() }
}

test "a limit that still covers all that was paid is a cut if it brings a penalty" {
  sides =
    lowering([named(1, "Building", 1_000_000), coinsurance(2, 80), shared(3, 300_000)], 600_000)
  expect found(sides) == [("Building", "Lower limit", 300_000, 75_000)]
  expect with_draft(sides).renewal.last()?.rule == :coverage(800_000)
  expect found(with_draft(sides)).is_empty()
}

test "a lower limit's example has the penalty on the deductible's share too" {
  sides = lowering([named(1, "Building", 800_000), coinsurance(2, 80), flat(3, 20_000)], 600_000)
  expect found(sides) == [("Building", "Lower limit", 820_000, 205_000)]
}

test "a blanket's lower limit answers for the penalty on what a sublimit pays" {
  terms: List<Term> = [
    named(1, "Blanket", 1_000_000, on: [building, stock]),
    coverage(2, 50_000, [stock], perils: [:outage]),
    coinsurance(3, 80, on: [stock], perils: [:outage]),
    shared(4, 500_000),
  ]
  sides = lowering(terms, 750_000)
  expect found(sides) == [("Blanket", "Lower limit", 50_000, 12_500)]
  expect find_cuts(sides, items)[0].perils == [:outage] and found(with_draft(sides)).is_empty()
}

test "a limit that falls no further than the required one brings no penalty" {
  expect found(
    lowering([named(1, "Building", 1_000_000), coinsurance(2, 80), shared(3, 300_000)], 800_000)
  ).is_empty()
}

test "a penalty that the old limit wouldn't have prevented is the clause's cut too" {
  clause = coinsurance(3, 80, on: [building])
  sides = Sides {
    expiring: [named(1, "Building", 800_000), clause],
    renewal: [named(1, "Building", 700_000, on: [building, stock]), clause],
  }

  expect found(sides).map(it => it.1).sorted() == ["Larger penalty", "Lower limit"]
}

test "a penalty can grow because cash value is dropped from another item" {
  kept: List<Term> = [named(1, "Blanket", 750_000, on: [building, stock]), coinsurance(2, 100)]
  sides = Sides { expiring: kept + [cash_value(3)], renewal: kept }
  expect found(sides, owned: [shop(depreciation: 50), items[1]])
    == [("Coinsurance", "Larger penalty", 250_000, 100_000)]
}

test "a clause that's stricter for one item and takes more from another is one cut" {
  sides = Sides {
    expiring: [
      named(1, "Building", 800_000),
      named(2, "Stock", 100_000, on: [stock]),
      coinsurance(3, 80, on: [building]),
    ],
    renewal: [named(4, "Blanket", 900_000, on: [building, stock]), coinsurance(3, 80)],
  }

  expect found(sides).map(it => it.1) == ["Stricter coinsurance"]
  expect find_cuts(sides, items)[0].items == [building, stock]
}

test "a clause that's stricter for one item isn't blamed for another's lower limit" {
  kept = named(2, "Stock", 250_000, on: [stock])
  sides = Sides {
    expiring: [named(1, "Building", 800_000), kept, coinsurance(3, 80, on: [building])],
    renewal: [named(1, "Building", 600_000), kept, coinsurance(3, 80)],
  }

  expect found(sides) == [
    ("Building", "Lower limit", 800_000, 200_000),
    ("Coinsurance", "Stricter coinsurance", 0, 0),
  ]
}

test "a twin that falls below another is still one cut, under the one that now pays" {
  sides = lowering(
    [named(1, "Building", 1_000_000), named(2, "Debris", 25_000), coinsurance(3, 80)],
    10_000,
  )
  expect found(sides) == [("Debris", "Lower limit", 1_000_000, 975_000)]
  expect found(with_draft(sides)).is_empty()
}
