test "a deductible may be a share of the value, or hours of a year's income" {
  expect Deductible.percent(250, 10_000).amount(2_000_000) == 50_000
  expect Deductible.percent(250, 10_000).amount(100_000) == 10_000
  expect Deductible.waiting(72).amount(365_000) == 3000
}
