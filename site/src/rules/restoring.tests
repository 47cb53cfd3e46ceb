import ./bakery { bakery }
import ./comparison { PricedOption }
import ./cuts { find_cuts }
import ./fixtures {
  Amount, building, coverage, exclusion, flat, items, shared, signs, small_items, stock,
}
import ./loss { Damage, Loss }
import ./policy { Policy }
import ./trial { Trial }

test "the draft for each of the bakery's cuts undoes just that one" {
  comparison = bakery()
  cuts = find_cuts(comparison.as_quoted(), comparison.items)
  cut = cuts[each(0..6)]
  endorsement = restoring(cut, comparison.as_quoted(), comparison.items, 1000)
  amended = comparison.with_options([PricedOption { endorsement, price: 0 }])
  left = find_cuts(amended, comparison.items)
  expect left.map(it => it.term.id) == cuts.filter(it => it != cut).map(it => it.term.id)
}

const both: List<Term> = [coverage(1, 1_250_000, [building, stock]), flat(2, 5000)]

fn restored(expiring: List<Term>, renewal: List<Term>) -> Sides {
  sides = Sides { expiring, renewal }
  endorsement = restoring(find_cuts(sides, items)[0], sides, items, 1000)
  Sides { expiring, renewal: Policy { terms: renewal, endorsements: [endorsement] }.in_force() }
}

test "a widened exclusion is only rolled back as far as it was" {
  before = both + [exclusion(3, perils: [:flood]), exclusion(4, on: [stock], perils: [:sewer])]
  sides = restored(before, both + [exclusion(3, perils: [:flood, :sewer])])
  expect find_cuts(sides, items).is_empty() and find_cuts(sides.swapped(), items).is_empty()
}

test "narrowed coverages and extra deductibles are restored" {
  narrowed: List<Term> = [coverage(1, 1_250_000, [building]), flat(2, 5000)]
  expect find_cuts(restored(both, narrowed), items).is_empty()
  expect find_cuts(restored(both, both + [flat(3, 5000, on: [stock])]), items).is_empty()
}

// When the building burns too, it bears the deductible, and the stock is paid in full.
test "a lowered limit is drafted at all that it used to pay, with no deductible taken off" {
  kept: List<Term> = [coverage(1, 1_000_000, [building]), flat(2, 5000)]
  before = kept + [coverage(3, 250_000, [stock])]
  sides = restored(before, kept + [coverage(3, 100_000, [stock])])
  expect sides.renewal.last()?.rule == :coverage(250_000)
  expect find_cuts(sides, items).is_empty()
}

test "once a lowered limit's draft is attached, no loss pays less" (
  limits: (Amount, Amount, Amount),
  deductible: Amount,
  twelfths: (Amount, Amount, Amount),
) {
  (high, low) = (max(limits.0, limits.1) * 5, min(limits.0, limits.1) * 5)
  kept: List<Term> = [
    coverage(1, limits.2 * 10, [building]),
    coverage(2, 80, [stock, signs]),
    flat(3, deductible),
  ]
  (before, after) = each(
    (coverage(4, high, [stock]), coverage(4, low, [stock])),
    (shared(4, high, on: [stock, signs]), shared(4, low, on: [stock, signs])),
  )
  sides = Sides { expiring: kept + [before], renewal: kept + [after] }
  cut = find_cuts(sides, small_items).first() else return
  draft = restoring(cut, sides, small_items, 1000)
  amended = Sides {
    ..sides,
    renewal: Policy { terms: sides.renewal, endorsements: [draft] }.in_force(),
  }

  shares = [twelfths.0, twelfths.1, twelfths.2]
  damages = List.filled_by(3, at => {
    Item { id, value, .. } = small_items[at]
    Damage { item: id, value, amount: value * shares[at] / 12 }
  })

  expect Trial(amended, Loss { peril: :fire, damages, items: small_items }).shortfall() <= 0
}
