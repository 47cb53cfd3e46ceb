import ./fixtures { building, items, signs, stock }

test "a scope is named as briefly as it can be" {
  expect scope_text(Scope {}, items) == "Any peril · Everything"
  wet = Scope { perils: [:flood, :sewer], items: [building, stock, signs] }
  expect scope_text(wet, items) == "Flood, sewer backup · Building, Stock and Signs"
  expect peril_names(Peril.all) == "Any peril"
  expect peril_names(Peril.all[1..]) == "Any peril but fire"
}

test "each kind of deductible is spelled out" {
  expect rule_text(:deductible(:percent(250, 0))) == "2.5% of value"
  expect rule_text(:deductible(:percent(300, 25_000))) == "3% of value, at least $25,000"
  expect rule_text(:deductible(:waiting(72))) == "72 hours of income"
}

expect [-5, 0, 1200].map(more_or_less) == ["$5 less", "the same", "$1,200 more"]
