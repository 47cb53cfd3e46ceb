import ./bakery { bakery }
import ./cuts { find_cuts, find_improvements }

test "each of the bakery's cuts is told by the terms on both sides" {
  sides = bakery().as_quoted()
  told = find_cuts(sides, bakery().items).map(cut => {
    behind = terms_behind(cut, sides)
    (
      cut_kind(cut, sides),
      behind.expiring.map(term => term.id),
      behind.renewal.map(term => term.id),
    )
  })

  expect told == [
    ("Limit now shared", [21, 22], [41]),
    ("Limit now shared", [10, 11], [30]),
    ("Higher deductible", [23], [42]),
    ("Now excluded", [15], [34]),
    ("Coverage removed", [25], [37]),
    ("Coverage removed", [13], []),
  ]
}

test "a limit that's only higher because it's shared is said to be" {
  sides = bakery().as_quoted()
  expect find_improvements(sides, bakery().items).map(gain => improvement_kind(gain, sides))
    == ["Higher limit, but shared", "Coverage added", "Lower deductible"]
}
