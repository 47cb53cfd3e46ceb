import ./cuts { find_cuts, find_improvements }
import ./fixtures {
  between, building, cash_value, coinsurance, exclusion, flat, items, named, shop, signs, stock,
}
import ./helpers { found }

const insured: List<Term> = [named(1, "Blanket", 1_260_000, on: [building, stock, signs])]

fn reach(expiring: List<Term>, renewal: List<Term>) -> Reach? {
  stricter_reach(
    Sides { expiring: insured + expiring, renewal: insured + renewal },
    items,
    renewal[0],
  )
}

test "cash value is only stricter for damage that can happen, is covered by both, and didn't have it" {
  clause = cash_value(2, on: [stock, signs], perils: [:fire, :wind])
  expect reach([], [clause]) == Reach { perils: [:fire, :wind], items: [stock, signs] }
  expect reach([cash_value(3, on: [stock])], [clause]) == Reach { perils: [:wind], items: [signs] }
  expect reach([exclusion(3, perils: [:wind])], [clause])
    == Reach { perils: [:fire], items: [stock] }
  expect reach([exclusion(3, perils: [:wind])], [clause, exclusion(3, perils: [:fire])]) is none
  expect reach([], [cash_value(2, on: [signs], perils: [:fire])]) is none
}

test "coinsurance is only stricter where it applies, in place of a lower percentage or of none" {
  clause = coinsurance(2, 90, perils: [:fire])
  expect reach([coinsurance(3, each(90, 100))], [clause]) is none
  expect reach([coinsurance(3, 89)], [clause])
    == Reach { perils: [:fire], items: [building, stock] }
  expect reach([], [clause, coinsurance(3, 50, on: [stock], perils: [:fire])])
    == Reach { perils: [:fire], items: [building] }
  expect reach([coinsurance(3, 90), coinsurance(4, 80, on: [stock])], [clause])
    == Reach { perils: [:fire], items: [stock] }
}

const full: List<Term> = [named(1, "Building", 1_000_000)]

test "a clause's example leaves out the items that it costs nothing, and stops where it costs most" {
  owned = [shop(depreciation: 30), items[1]]
  blanket: List<Term> = [named(1, "Blanket", 800_000, on: [building, stock])]
  expect found(between(blanket, blanket + [cash_value(2)]), owned: owned)
    == [("Cash value", "Now at cash value", 800_000, 240_000)]
}

test "each of two cash value clauses on the same damage is a cut" {
  sides = between(full, full + [cash_value(2), cash_value(3, on: [building])])
  expect found(sides, owned: [shop()]).size == 2
}

test "a higher deductible is shown in full, whichever policy takes depreciation off first" {
  (low, high) = (full + [flat(2, 5000)], full + [flat(2, 25_000)])
  owned = [shop(depreciation: 30)]
  expect found(between(low + [cash_value(3)], high + [cash_value(3)]), owned: owned)
    == [("Deductible 2", "Higher deductible", 36_000, 20_000)]
  expect found(between(low + [cash_value(3)], high), owned: owned)
    == [("Deductible 2", "Higher deductible", 25_000, 12_500)]
  expect found(between(low, high + [cash_value(3)]), owned: owned) == [
    ("Cash value", "Now at cash value", 1_000_000, 320_000),
    ("Deductible 2", "Higher deductible", 25_000, 20_000),
  ]
}

test "a clause that costs nothing doesn't hide a cut that only several items show" {
  kept: List<Term> = [named(1, "Building", 900_000), named(2, "Stock", 250_000, on: [stock])]
  split: List<Term> = [flat(4, 5000, on: [building]), flat(5, 5000, on: [stock]), cash_value(6)]
  expect found(between(kept + [flat(3, 10_000)], kept + split)).map(it => (it.1, it.3))
    == [("Less when several items are hit", 5000), ("Now at cash value", 0)]
}

test "an exact copy of a policy with clauses has no cuts and no improvements" {
  percent = Term { id: 4, name: "2%", rule: :deductible(:percent(200, 0)) }
  terms: List<Term> = [named(1, "Building", 450_000), cash_value(2), coinsurance(3, 80), percent]
  sides = Sides { expiring: terms, renewal: terms }
  expect find_cuts(sides, [shop(depreciation: 25)]).is_empty()
  expect find_improvements(sides, [shop(depreciation: 25)]).is_empty()
}
