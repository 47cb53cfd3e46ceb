import ./fixtures { building, cash_value, coinsurance, exclusion, items, named, signs }

test "a cash value clause names the items that it can reach and that have no depreciation" {
  (clause, warning) = each<(Term, Text?)>(
    (cash_value(1), "Building, Stock and Signs have no depreciation"),
    (cash_value(1, perils: [:fire]), "Building and Stock have no depreciation"),
    (cash_value(1, on: [signs]), "Signs has no depreciation"),
    (cash_value(1, on: [signs], perils: [:fire]), none),
  )
  expect clause_warning([clause], items, clause).map(it => it.cut_text(", so").0) == warning
  expect clause_warning([clause], items.map(it => Item { ..it, depreciation: 1 }), clause) is none
  expect clause_warning([], items, clause) is none
}

test "only the coinsurance clause that applies to covered damage is said to bring a penalty" {
  (short, clause) = (named(1, "Building", 799_999), coinsurance(2, 80))
  expect clause_warning([short, clause], items, clause)
    == "This brings a penalty, as Building has $799,999 against a required $800,000."

  other = each(
    named(3, "Enough", 800_000),
    coinsurance(3, 50, on: [building]),
    exclusion(3, on: [building]),
  )
  expect clause_warning([short, clause, other], items, clause) is none
}
