import ./bakery { bakery }
import ./counterparts { counterparts }
import ./cuts { find_cuts, find_improvements }
import ./fixtures {
  Amount, Sketch, building, coverage, flat, items, shared, signs, sketched, small_items, stock,
}

test "each of the bakery's cuts is told by the terms on both sides" {
  sides = bakery().as_quoted()
  told = find_cuts(sides, bakery().items).map(cut => {
    behind = terms_behind(cut, sides)
    (
      cut_kind(cut, sides),
      behind.expiring.map(term => term.id),
      behind.renewal.map(term => term.id),
    )
  })

  expect told == [
    ("Limit now shared", [21, 22], [41]),
    ("Limit now shared", [10, 11], [30]),
    ("Higher deductible", [23], [42]),
    ("Now excluded", [15], [34]),
    ("Coverage removed", [25], [37]),
    ("Coverage removed", [13], []),
  ]
}

test "a limit that's only higher because it's shared is said to be" {
  sides = bakery().as_quoted()
  expect find_improvements(sides, bakery().items).map(gain => improvement_kind(gain, sides))
    == ["Higher limit, but shared", "Coverage added", "Lower deductible"]
}

test "a blanket limit that's lowered beside a sublimit isn't said to be newly shared" {
  (before, after) =
    (coverage(1, 1_250_000, [building, stock]), coverage(1, 600_000, [building, stock]))
  sublimit = shared(2, 50_000, on: [stock])
  sides = Sides { expiring: [before, sublimit], renewal: [after, sublimit] }
  cuts = find_cuts(sides, items)
  expect cuts.map(cut => cut_kind(cut, sides)) == ["Lower limit"]
  expect terms_behind(cuts[0], sides) == Sides { expiring: [before], renewal: [after] }
}

// The example is a fire in which the building, under its own coverage, bears the deductible.
test "a lower blanket limit isn't said to be newly shared where another coverage pays for one peril" {
  kept: List<Term> = [flat(2, 30), coverage(3, 0, [building], perils: [:fire])]
  sides = Sides {
    expiring: kept + [coverage(1, 45, [building, stock])],
    renewal: kept + [coverage(1, 30, [building, stock])],
  }

  expect find_cuts(sides, small_items).map(cut => cut_kind(cut, sides)) == ["Lower limit"]
}

test "if all that changes is one limit, its cut or improvement is told by that limit" (
  drawn: List<Sketch>,
  limits: (Amount, Amount),
) {
  (high, low) = (max(limits.0, limits.1) * 15, min(limits.0, limits.1) * 15)
  (before, after) = each(
    (coverage(1, high, [building, stock]), coverage(1, low, [building, stock])),
    (shared(1, high, perils: [:fire]), shared(1, low, perils: [:fire])),
  )
  kept = sketched(drawn)
  sides = Sides { expiring: kept + [before], renewal: kept + [after] }
  for cut in find_cuts(sides, small_items).filter(cut => cut.term == after) {
    expect cut_kind(cut, sides) == "Lower limit"
    expect improvement_kind(cut, sides.swapped()) == "Higher limit"
    expect terms_behind(cut, sides) == Sides { expiring: [before], renewal: [after] }
  }
}

// The building is listed first, and now uses up both the limits that the others are paid from.
test "a higher limit that crowds out other items is told by that limit" {
  kept: List<Term> = [
    coverage(1, 260_000, [stock, signs]),
    shared(2, 10_000, on: [building, stock]),
    shared(3, 10_000, on: [building, signs]),
  ]
  (before, after) = (coverage(4, 1000, [building]), coverage(5, 10_000, [building]))
  sides = Sides { expiring: kept + [before], renewal: kept + [after] }
  cuts = find_cuts(sides, items)
  expect cuts.map(cut => (cut.cause(), cut.perils, cut.shortfall)) == [(:combined, [:wind], 9000)]
  expect terms_behind(cuts[0], sides) == Sides { expiring: [before], renewal: [after] }
}

test "a narrowed or widened coverage is shown against all its counterparts, and no other coverage" (
  before: List<Sketch>,
  after: List<Sketch>,
) {
  blanket = coverage(1, 100, [building, stock, signs])
  sides = Sides { expiring: sketched(before) + [blanket], renewal: sketched(after) }
  links = counterparts(sides, small_items)
  for cut in find_cuts(sides, small_items).filter(it => it.cause() == :narrowed) {
    shown = cut_terms(cut, sides, links)
    kept = links.filter(link => link.before == cut.term).map(link => link.after)
    expect shown.expiring == [cut.term] and not kept.is_empty()
    expect shown.renewal.filter(term => term.is_coverage()) == kept

    back = sides.swapped()
    expect improvement_terms(cut, back, counterparts(back, small_items)) == shown.swapped()
  }
}
