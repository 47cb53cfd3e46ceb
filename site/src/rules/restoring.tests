import ./bakery { bakery }
import ./comparison { PricedOption }
import ./cuts { find_cuts }
import ./fixtures {
  Amount, between, building, cash_value, coinsurance, coverage, exclusion, flat, items, shared,
  signs, small_items, stock, with_clauses,
}
import ./helpers { changes_in, found, with_draft }
import ./loss { Damage, Loss }
import ./trial { Trial }

test "the draft for each of the bakery's cuts undoes just that one" {
  comparison = bakery()
  cuts = find_cuts(comparison.as_quoted(), comparison.items)
  cut = cuts[each(0..6)]
  endorsement = restoring(cut, comparison.as_quoted(), comparison.items, 1000)
  amended = comparison.with_options([PricedOption { endorsement, price: 0 }])
  left = find_cuts(amended, comparison.items)
  expect left.map(it => it.term.id) == cuts.filter(it => it != cut).map(it => it.term.id)
}

const both: List<Term> = [coverage(1, 1_250_000, [building, stock]), flat(2, 5000)]

test "a widened exclusion is only rolled back as far as it was" {
  before = both + [exclusion(3, perils: [:flood]), exclusion(4, on: [stock], perils: [:sewer])]
  sides = with_draft(between(before, both + [exclusion(3, perils: [:flood, :sewer])]))
  expect find_cuts(sides, items).is_empty() and find_cuts(sides.swapped(), items).is_empty()
}

test "narrowed coverages and extra deductibles are restored" {
  narrowed: List<Term> = [coverage(1, 1_250_000, [building]), flat(2, 5000)]
  expect found(with_draft(between(both, narrowed))).is_empty()
  expect found(with_draft(between(both, both + [flat(3, 5000, on: [stock])]))).is_empty()
}

// When the building burns too, it bears the deductible, and the stock is paid in full.
test "a lowered limit is drafted at all that the expiring one paid, with no deductible taken off" {
  kept: List<Term> = [coverage(1, 1_000_000, [building]), flat(2, 5000)]
  before = kept + [coverage(3, 250_000, [stock])]
  sides = with_draft(between(before, kept + [coverage(3, 100_000, [stock])]))
  expect sides.renewal.last()?.rule == :coverage(250_000)
  expect find_cuts(sides, items).is_empty()
}

test "once a lowered limit's draft is attached, no loss pays less" (
  limits: (Amount, Amount, Amount),
  deductible: Amount,
  twelfths: (Amount, Amount, Amount),
) {
  (high, low) = (max(limits.0, limits.1) * 5, min(limits.0, limits.1) * 5)
  kept: List<Term> = [
    coverage(1, limits.2 * 10, [building]),
    coverage(2, 80, [stock, signs]),
    flat(3, deductible),
  ]
  (before, after) = each(
    (coverage(4, high, [stock]), coverage(4, low, [stock])),
    (shared(4, high, on: [stock, signs]), shared(4, low, on: [stock, signs])),
  )
  sides = Sides { expiring: kept + [before], renewal: kept + [after] }
  cut = find_cuts(sides, small_items).first() else return
  amended = with_draft(sides, owned: small_items, cut: cut)
  shares = [twelfths.0, twelfths.1, twelfths.2]
  damages = List.filled_by(3, at => {
    Item { id, value, .. } = small_items[at]
    Damage { item: id, value, amount: value * shares[at] / 12 }
  })

  expect Trial(amended, Loss { peril: :fire, damages, items: small_items }).shortfall() <= 0
}

test "a clause's draft puts back the expiring ones of its kind that the renewal lacks" {
  (lacking, kept) = (coinsurance(2, 80, on: [building]), coinsurance(3, 90, on: [stock]))
  comparison = with_clauses([lacking, kept, cash_value(4)], [kept, coinsurance(5, 100)])
  draft = restoring(changes_in(comparison)[0].cut, comparison.as_quoted(), items, 90)
  expect draft.deletes == [5] and draft.adds == [Term { ..lacking, id: 91 }]
}
