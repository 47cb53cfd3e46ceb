import ./comparison { PricedOption }
import ./cuts { find_improvements }
import ./fixtures {
  Amount, Clause, Sketch, aged_items, bakery_choosing, building, coverage, drawn_comparison, flat,
  named, option, shared, signs, sketched, small_items, stock, uneven_renewal,
}
import ./headline { headline }
import ./helpers { changes_in, summary, total_in }
import ./ids { are_distinct }
import ./money { Dollars }
import ./own_loss { OwnLoss }
import ./policy { Policy }
import ./restoring { restoring }
import ./terms { Item, Term }

data DrawnLoss { is_flood: Bool, twelfths: (Amount, Amount, Amount) }

fn DrawnLoss.own(self) -> OwnLoss {
  twelfths = [@twelfths.0, @twelfths.1, @twelfths.2]
  amounts = List.filled_by(3, at => own_loss.Amount {
    item: small_items[at].id,
    amount: small_items[at].value * twelfths[at] / 12,
  })

  OwnLoss { peril: if @is_flood { :flood } else { :fire }, amounts }
}

// The renewal splits a deductible and covers one more item, whose payout hides the harm from the
// samples. It may be quoted with another term, which an option takes off again.
test "the headline is never good news above a loss in the report that pays less" (
  limits: (Amount, Amount),
  parts: (Amount, Amount),
  quirk: Sketch,
  drawn: List<DrawnLoss>,
) {
  kept: List<Term> = [coverage(1, limits.0 * 10, [building]), coverage(2, limits.1 * 10, [stock])]
  split: List<Term> = [flat(5, parts.0, on: [building]), flat(6, parts.1, on: [stock, signs])]
  extra = each(sketched([quirk])[0], shared(10, quirk.amount * 10, on: [building, stock]))
  comparison = Comparison {
    items: small_items,
    expiring: Policy { terms: kept + [flat(4, parts.0 + parts.1)] },
    renewal: Policy { terms: kept + split + [coverage(3, 20, [signs]), extra] },
    options: [option(20, [], deletes: [10], is_chosen: each(true, false))],
    own_losses: drawn[..min(drawn.size, each(0, 4))].map(it => it.own()),
  }

  changes = changes_in(comparison)
  examples = changes.filter_map(it => it.cut.example).map(it => it.loss())
  for loss in examples + comparison.own_losses.map(own => own.to_loss(small_items)) {
    pays_less = Trial(comparison.as_chosen(), loss).shortfall() > 0
    expect not (pays_less and headline(changes).is_good_news())
  }

  expect are_distinct(changes, change => (change.cut.cause(), change.cut.term.id))
}

// The shared limit's example strikes just two of the items, and no sample does once it's gone.
test "a cut isn't restored while its own example pays less for no cut that's listed" {
  kept: List<Term> = [coverage(1, 80, [building]), coverage(2, 60, [stock])]
  split: List<Term> = [flat(5, 5, on: [building]), flat(6, 5, on: [stock, signs])]
  comparison = Comparison {
    items: small_items.map(item => Item { ..item, perils: [:fire] }),
    expiring: Policy { terms: kept + [flat(4, 10)] },
    renewal: Policy { terms: kept + split + [shared(7, 90, on: [building, stock])] },
    options: [option(10, [coverage(11, 20, [signs])], deletes: [7], is_chosen: true)],
  }

  expect summary(comparison) == [("Limit 7", 5, :reduced)]
}

fn own(peril: Peril, to_building: Dollars, to_stock: Dollars) -> OwnLoss {
  amounts: List<own_loss.Amount> = [
    own_loss.Amount { item: building, amount: to_building },
    own_loss.Amount { item: stock, amount: to_stock },
  ]
  OwnLoss { peril, amounts }
}

test "the broker's loss is only a cut of its own once the samples' cut for it is restored" {
  var comparison = uneven_renewal()
  comparison.own_losses = [own(:fire, 1000, 60_000)]
  comparison.renewal.terms[0].rule = :coverage(500_000)
  comparison.options = [option(20, [named(21, "Building", 1_000_000)], deletes: [10])]
  expect summary(comparison) == [("Building", 480_000, :open)]

  comparison.choose(20, true)
  expect summary(comparison) == [("Building", 0, :restored), ("Stock", 19_000, :open)]
  expect changes_in(comparison).all(change => change.is_quoted)
}

test "a loss that's restored along with the samples' cut never gets a row" {
  var comparison = bakery_choosing([53])
  comparison.own_losses = [own(:fire, 2_400_000, 900_000)]
  comparison.own_losses[0].amounts.push(own_loss.Amount { item: 3, amount: 300_000 })
  expect summary(comparison) == summary(bakery_choosing([53]))
}

test "a cut for another peril doesn't hide the broker's loss" {
  var comparison = uneven_renewal()
  comparison.own_losses = [own(:fire, 1000, 60_000)]
  comparison.renewal.terms.push(shared(14, 1_200_000, perils: [:flood]))
  expect summary(comparison) == [("Limit 14", 25_000, :open), ("Stock", 19_000, :open)]
}

test "an acceptance of the broker's loss lapses when another is for a new peril" {
  var comparison = uneven_renewal()
  comparison.own_losses = [own(:fire, 1000, 60_000)]
  comparison.accept(changes_in(comparison)[0].cut)
  comparison.own_losses.push(own(:wind, 10_000, 60_000))
  expect summary(comparison) == [("Stock", 19_000, :open)]
}

test "the draft for the broker's loss restores it" {
  var comparison = uneven_renewal()
  comparison.own_losses = [own(:fire, 1000, 60_000)]
  draft = restoring(changes_in(comparison)[0].cut, comparison.as_quoted(), comparison.items, 90)
  comparison.options.push(PricedOption { endorsement: draft, price: 1, is_chosen: true })
  expect summary(comparison) == [("Stock", 0, :restored)]
}

test "an item with no damage is no part of the broker's loss" {
  var comparison = uneven_renewal()
  comparison.own_losses = [own(:fire, 0, 60_000)]
  expect summary(comparison).is_empty()
}

// The broker's loss was entered for every item, whichever perils can damage them now.
test "no loss in the report damages an item that its peril can't damage" (
  limits: (u8, u8),
  sketches: (List<Sketch>, List<Sketch>),
  added: (List<Clause>, List<Clause>),
  restores: Bool,
  entered: [u8; 3],
) {
  var comparison = drawn_comparison(limits, sketches, added, restores)
  amounts =
    List.filled_by(3, at => own_loss.Amount { item: aged_items[at].id, amount: entered[at] })
  comparison.own_losses = [Peril.fire, :flood, :theft].map(peril => OwnLoss { peril, amounts })

  cuts = changes_in(comparison).flat_map(change => [change.cut] + change.left)
    + find_improvements(comparison.as_chosen(), aged_items)
  losses = cuts.filter_map(cut => cut.example?.loss())
    + [total_in(comparison)].filter_map(line => line?.loss)
    + comparison.own_losses.map(own => own.to_loss(aged_items))
  for loss in losses {
    at_risk = aged_items.filter(item => item.perils.has(loss.peril))
    expect loss.damages.all(damage => at_risk.any(item => item.id == damage.item))
  }
}
