import ./comparison { Comparison }
import ./fixtures {
  Clause, Sketch, building, business, business_with, cash_value, coinsurance, drawn_comparison,
  exclusion, flat, income, insured, named, option, shared, stock, three_lower_limits,
  uneven_renewal,
}
import ./helpers { changes_in, total_in }
import ./loss { Event }
import ./own_loss { Amount, OwnLoss }
import ./survey { survey }
import ./terms { Id, Term }

data Told { peril: Peril, damages: List<(Id, Int)>, pays: (Int, Int) }

fn told(comparison: Comparison) -> Told? {
  trial = try total_in(comparison)
  Told {
    peril: trial.loss.peril,
    damages: trial.loss.damages.map(it => (it.item, Int(it.amount))),
    pays: (trial.expiring_pays(), trial.renewal_pays()),
  }
}

const all_lost: List<(Id, Int)> = [(building, 1_000_000), (stock, 400_000), (income, 700_000)]

test "three lower limits come to their sum, in the first of equal perils" {
  expect told(three_lower_limits())
    == Told { peril: :fire, damages: all_lost, pays: (2_100_000, 1_520_000) }
}

test "a partly restored cut counts for what's left, and a restored one doesn't count" {
  var comparison = three_lower_limits()
  comparison.options = [
    option(30, [named(20, "Earnings", 600_000, on: [income])], deletes: [12], is_chosen: true),
  ]
  expect told(comparison) == Told { peril: :fire, damages: all_lost, pays: (2_100_000, 1_650_000) }

  comparison.options = [
    option(30, [named(20, "Earnings", 700_000, on: [income])], deletes: [12], is_chosen: true),
  ]
  expect told(comparison)
    == Told { peril: :fire, damages: all_lost[..2], pays: (1_400_000, 1_050_000) }

  comparison.options.push(
    option(31, [named(21, "Contents", 400_000, on: [stock])], deletes: [11], is_chosen: true)
  )
  expect told(comparison) is none
}

test "an improvement on an item that's in no example doesn't shrink the total" {
  comparison =
    business_with(insured(on_income: 400_000), insured(on_shop: 800_000, on_stock: 250_000))
  expect told(comparison)
    == Told { peril: :fire, damages: all_lost[..2], pays: (1_400_000, 1_050_000) }
}

test "cuts only add up on a peril that they share" {
  excluded: List<Term> = [
    exclusion(20, on: [stock], perils: [:flood]),
    exclusion(21, on: [income], perils: [:earthquake]),
  ]
  apart = business_with(insured(), insured() + excluded)
  expect headline(changes_in(apart)).figure() == 700_000 and told(apart) is none
  expect told(business_with(insured(), insured(on_shop: 800_000) + excluded)) == Told {
    peril: :earthquake,
    damages: [(building, 1_000_000), (income, 700_000)],
    pays: (1_700_000, 800_000),
  }
}

test "a penalty is counted at its example, since a total loss would hide it" {
  comparison = business_with(
    insured(on_shop: 600_000),
    insured(on_shop: 600_000, on_stock: 300_000) + [coinsurance(20, 80, on: [building])],
  )
  expect told(comparison) == Told {
    peril: :fire,
    damages: [(building, 600_000), (stock, 400_000)],
    pays: (1_000_000, 750_000),
  }
}

test "two higher deductibles come to their sum in a small loss" {
  comparison = business_with(
    insured() + [flat(20, 5000, on: [building]), flat(21, 1000, on: [stock])],
    insured() + [flat(20, 25_000, on: [building]), flat(21, 10_000, on: [stock])],
  )
  expect told(comparison)
    == Told { peril: :fire, damages: [(building, 25_000), (stock, 10_000)], pays: (29_000, 0) }
}

test "a cut counts for a peril that its example doesn't name" {
  var comparison = three_lower_limits()
  comparison.items[1].perils = [:flood, :theft]
  expect told(comparison) == Told { peril: :flood, damages: all_lost, pays: (2_100_000, 1_520_000) }
}

test "there's no total for a copy, or for clauses that cost nothing" {
  expect told(business_with(insured(), insured())) is none
  stricter = business_with(insured(), insured() + [cash_value(20), coinsurance(21, 80)])
  expect changes_in(stricter).size == 2 and told(stricter) is none
}

// The examples are losses of $25,000 and $605,000 to the shop, and $10,000 to the stock.
test "an item that's in several examples has the largest of their damages" {
  before = insured(on_shop: 600_000) + [flat(20, 5000, on: [building])]
  after =
    insured(on_shop: 500_000) + [flat(20, 25_000, on: [building]), flat(21, 10_000, on: [stock])]
  expect told(business_with(before, after)) == Told {
    peril: :fire,
    damages: [(building, 605_000), (stock, 10_000)],
    pays: (610_000, 500_000),
  }
}

// The example of the shared limit is a fire that destroys the shop and the stock.
test "an item in an example is spared by a peril that can't damage it" {
  var comparison = business_with(
    insured(),
    insured() + [
      shared(20, 900_000, on: [building, stock]),
      exclusion(21, on: [income], perils: [:earthquake]),
    ],
  )
  comparison.items[1].perils = [:fire]
  expect told(comparison) == Told {
    peril: :earthquake,
    damages: [(building, 1_000_000), (income, 700_000)],
    pays: (1_700_000, 900_000),
  }
}

test "a cut that only the broker's own loss shows counts toward the total, for that loss's peril" {
  var comparison = uneven_renewal()
  comparison.items.push(business[2])
  earnings = named(20, "Earnings", 700_000, on: [income])
  comparison.expiring.terms.extend([earnings, flat(21, 0, on: [income])])
  comparison.renewal.terms.extend([earnings, flat(21, 7000, on: [income])])
  expect told(comparison) is none

  amounts: List<Amount> = [
    Amount { item: building, amount: 1000 },
    Amount { item: stock, amount: 60_000 },
  ]
  comparison.own_losses.push(OwnLoss { peril: :flood, amounts })
  expect told(comparison) == Told {
    peril: :flood,
    damages: [(building, 1000), (stock, 60_000), (income, 7000)],
    pays: (62_000, 36_000),
  }
}

// In the cut's example the stock bears the deductible, so its lower limit costs only $100,000. The
// column's loss is the smallest that shows it all, and the stock's share is whole a dollar early.
test "a loss to everything is given if it falls shorter still, in the first of equal perils" {
  (perils, first) =
    each((List<Peril>(), Peril.fire), ([Peril.flood, :theft][..].list(), Peril.flood))
  var comparison =
    business_with(insured() + [flat(20, 50_000)], insured(on_stock: 250_000) + [flat(20, 50_000)])
  comparison.items[1].perils = perils
  expect headline(changes_in(comparison)).figure() == 100_000
  expect told(comparison) == Told {
    peril: first,
    damages: [(building, 999_999), (stock, 400_000), (income, 700_000)],
    pays: (2_049_999, 1_899_999),
  }
}

test "the cuts' total is for a loss that can happen, and no loss to everything falls shorter than is said" (
  limits: (u8, u8),
  sketches: (List<Sketch>, List<Sketch>),
  added: (List<Clause>, List<Clause>),
  restores: Bool,
) {
  var comparison = drawn_comparison(limits, sketches, added, restores)

  // Where any peril can damage the items, most are treated alike, and only the first is sampled.
  if each(true, false) {
    for edit item in comparison.items { item.perils = [] }
  }

  news = headline(changes_in(comparison))
  var most_said = news.figure()
  if total_in(comparison) is some(trial) {
    expect trial.shortfall() > most_said and not news.is_good_news()
    most_said = trial.shortfall()
    struck = comparison.items.filter(item => trial.loss.damages.any(it => it.item == item.id))
    expect trial.loss.damages.map(it => it.item) == struck.map(item => item.id)
    expect struck.all(item => item.is_at_risk_from(trial.loss.peril))
    expect trial.loss.damages.all(it => it.amount > 0)
  }

  for peril in Peril.all {
    if survey(comparison.as_chosen(), Event(peril, comparison.items))?.outcome
        is some(:less(amount)) {
      expect amount <= most_said
    }
  }
}

// The renewal has its old limit back and at most one more term and clause, so cuts are scarce.
test "there's no total under good news" (
  limits: (u8, u8),
  kept: (List<Sketch>, List<Clause>),
  added: (Sketch?, Clause?),
) {
  (terms, common) = (kept.0[..min(kept.0.size, 7)].list(), kept.1[..min(kept.1.size, 3)].list())
  comparison = drawn_comparison(
    limits,
    (terms, terms + [added.0].filter_map(it => it)),
    (common, common + [added.1].filter_map(it => it)),
    true,
  )
  expect not headline(changes_in(comparison)).is_good_news() or total_in(comparison) is none
}
