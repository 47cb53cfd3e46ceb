import ./fixtures { Crowded, building, coverage, crowded, exclusion, flat, items, signs, stock }

test "the narrowest coverage answers, wherever it's listed" {
  listed = [coverage(10, 900, [building, stock]), coverage(11, 5, [stock], perils: [:outage])]
  for policy in [listed[..], listed.reversed()] {
    expect cover_for(policy, :outage, stock) == :under(11)
    expect cover_for(policy, :fire, stock) == :under(10)
    expect cover_for(policy, :fire, signs) == :missing
  }
}

test "of two coverages with the same scope, the larger answers" {
  expect cover_for([coverage(10, 5, [signs]), coverage(11, 9, [signs])], :wind, signs) == :under(11)
}

test "a twin is idle just when it doesn't answer, even with no other scope in the way" (
  drawn: List<Crowded>,
) {
  terms = crowded(drawn)
  for term in terms {
    alike = terms.filter(it => it.scope == term.scope)
    answers = cover_for(alike, :flood, term.scope.items[0]) == :under(term.id)
    expect is_idle_twin(terms, term) == not answers
  }
}

test "an exclusion beats even a coverage that names the peril" {
  policy = [coverage(10, 900, [stock], perils: [:flood]), exclusion(11, perils: [:flood])]
  expect cover_for(policy, :flood, stock) == :excluded(11)
}

test "a deductible for a peril beats one for an item, even if it's smaller" {
  policy = [flat(10, 5000), flat(11, 250, on: [signs]), flat(12, 100, perils: [:wind])]
  expect narrowest_deductibles(policy, :fire, stock) == [10]
  expect narrowest_deductibles(policy, :fire, signs) == [11]
  expect narrowest_deductibles(policy, :wind, signs) == [12]
}

test "a deductible may be a share of the value, or hours of a year's income" {
  expect Deductible.percent(250, 10_000).amount(2_000_000) == 50_000
  expect Deductible.percent(250, 10_000).amount(100_000) == 10_000
  expect Deductible.waiting(72).amount(365_000) == 3000
}

test "a coverage names the largest that it pays in place of, for damage that can happen" {
  small = coverage(10, 5, [signs], perils: [:wind])
  broad: List<Term> = [coverage(11, 50, [signs]), coverage(12, 90, [signs, stock])]
  expect displaced_by(broad + [small], items, small)?.id == 12
  expect displaced_by(broad + [small], items, broad[1]) is none
  expect displaced_by(broad + [small, exclusion(13, perils: [:wind])], items, small) is none

  as_large = coverage(10, 90, [signs], perils: [:wind])
  for_fire = coverage(10, 5, [signs], perils: [:fire])
  for term in [as_large, for_fire] { expect displaced_by(broad + [term], items, term) is none }
}

// The signs can only be lost to wind.
test "a coverage is canceled by the exclusion that reaches the most of it, if they reach it all" {
  flood = coverage(10, 900, [building, stock, signs], perils: [:flood])
  (on_stock, on_building) = (exclusion(11, on: [stock]), exclusion(12, on: [building]))
  expect canceled_by([flood, on_stock], items, flood) is none
  expect canceled_by([flood, exclusion(13, on: [signs]), on_stock, on_building], items, flood)?.id
    == 11
  expect canceled_by([flood, on_stock, exclusion(13, perils: [:flood])], items, flood)?.id == 13
  expect canceled_by([on_stock, on_building], items, flood) is none
}

test "no exclusion is blamed for a coverage that lists nothing that can happen" {
  flood = coverage(10, 900, [signs], perils: [:flood])
  expect canceled_by([flood, exclusion(11)], items, flood) is none
}
