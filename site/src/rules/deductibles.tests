import ./fixtures { building, coverage, flat, items, of_value, signs, stock }
import ./loss { Event }
import ./settlement { settle }

test "a deductible for a peril beats one for an item, even if it's smaller" {
  policy = [flat(10, 5000), flat(11, 250, on: [signs]), flat(12, 100, perils: [:wind])]
  expect narrowest_deductibles(policy, :fire, stock) == [10]
  expect narrowest_deductibles(policy, :fire, signs) == [11]
  expect narrowest_deductibles(policy, :wind, signs) == [12]
}

// The stock is under both. The first is sized on $1,250,000 and the second on $260,000.
test "of deductibles that only share some items, each is taken on the items that bear it" {
  terms = [
    coverage(10, 2_000_000, [building, stock, signs]),
    of_value(11, 200, on: [building, stock]),
    of_value(12, 500, on: [stock, signs]),
  ]
  lines = settle(terms, Event(:wind, items).of_size(1_260_000))
  expect lines.map(line => (line.deductible, Int(line.deducted)))
    == [(some(11), 25_000), (some(11), 0), (some(12), 500)]
}
