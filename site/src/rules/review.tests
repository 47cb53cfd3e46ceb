import ./bakery { bakery }
import ./fixtures {
  bakery_choosing, building, cash_value, coinsurance, comparing, exclusion, flat, items, named,
  option, stock, with_clauses,
}
import ./headline { headline }
import ./helpers { changes_in, summary }
import ./money { Dollars }
import ./wording { what_is_left }

test "the bakery's quote has six cuts" {
  expect summary(bakery()) == [
    ("Flood limit", 500_000, :open),
    ("Blanket property", 295_000, :open),
    ("Flood deductible", 125_000, :open),
    ("Sewer backup exclusion", 100_000, :open),
    ("Spoilage", 50_000, :open),
    ("Outdoor signs", 2500, :open),
  ]
}

test "options restore their own cuts, in full or in part, and add to the premium" {
  comparison = bakery_choosing([50, 57, 59, 61])
  expect summary(comparison) == [
    ("Flood limit", 0, :restored),
    ("Blanket property", 295_000, :open),
    ("Flood deductible", 50_000, :reduced),
    ("Sewer backup exclusion", 50_000, :reduced),
    ("Spoilage", 0, :restored),
    ("Outdoor signs", 2500, :open),
  ]
  expect comparison.renewal_premium() == 26_900 + 1900 + 600 + 380 + 260
}

test "choosing an option drops its alternative and no other" {
  expect bakery_choosing([50, 55, 57]).chosen_options().map(option => option.id()) == [50, 57]
}

test "a cut that an option brings needs a decision too" {
  var comparison = bakery_choosing([53])
  comparison.options[1].endorsement.adds.push(flat(99, 9000, perils: [:theft]))
  expect summary(comparison).last() == ("Deductible 99", 4000, :open)
}

test "an acceptance lapses when the cut gets deeper or wider, but not when it eases" {
  var comparison = bakery()
  for change in changes_in(bakery()) { comparison.accept(change.cut) }
  expect changes_in(comparison).all(change => change.status == :accepted)

  comparison.renewal.terms[0].rule = :coverage(3_400_000)
  expect summary(comparison)[1] == ("Blanket property", 195_000, :accepted)
  comparison.renewal.terms[0].rule = :coverage(3_299_999)
  expect summary(comparison)[1] == ("Blanket property", 295_001, :open)

  comparison.items[4].perils.push(:theft)
  expect summary(comparison)[5] == ("Outdoor signs", 2500, :open)
}

test "a cut is offered just the options that bear on it" {
  offered = changes_in(bakery())
    .map(change => remedies(bakery(), change.cut).map(it => (it.option.id(), it.gain)))
  expect offered == [
    [(50, 434_000)],  // The larger flood deductible keeps back the other 66,000.
    [(53, 297_500)],
    [(55, 125_000), (57, 75_000)],
    [(59, 50_000)],
    [(61, 50_000)],
    [],
  ]
}

test "a removed twin isn't offered the options that are for its twins" {
  kept = named(1, "Building", 1_000_000)
  comparison = comparing(
    items,
    [kept, named(2, "Debris", 25_000), named(3, "Ordinance", 9000)],
    [kept],
    options: [
      option(10, [named(11, "Building", 2_000_000)], deletes: [1]),
      option(12, [named(13, "DEBRIS", 25_000)]),
      option(14, [named(15, "Ordinance", 9000, on: [building, stock])]),
    ],
  )

  expect offers(comparison) == [[12], [14]]
}

test "a removed twin is offered a copy of itself, even if a larger namesake would pair with it first" {
  comparison = comparing(
    items,
    [named(1, "Debris", 25_000), named(2, "Debris", 9000)],
    [],
    options: [option(10, [named(11, "Debris", 9000)])],
  )

  expect offers(comparison).all(it => it == [10]) and offers(comparison).size == 2
}

test "a removed coverage is offered one of its scope under another name, if that would pair" {
  comparison =
    comparing(items, [named(1, "Debris", 0)], [], options: [option(10, [named(11, "Cleanup", 0)])])

  expect offers(comparison) == [[10]]
}

fn offers(comparison: Comparison) -> List<List<Int>> {
  changes_in(comparison).map(change => remedies(comparison, change.cut).map(it => it.option.id()))
}

test "a cut that only shows once another is restored is what's left of that one" {
  (premises, contents) = (named(1, "Building", 900_000), named(2, "Stock", 250_000, on: [stock]))
  split: List<Term> = [flat(4, 5000, on: [building]), flat(5, 5000, on: [stock])]
  comparison = comparing(
    items,
    [premises, contents, flat(3, 10_000)],
    split + [named(6, "Building", 800_000), contents],
    options: [option(10, [premises], deletes: [6], is_chosen: true)],
  )

  expect summary(comparison) == [("Building", 5000, :reduced)]
}

test "an option that deletes a low limit's whole coverage hasn't restored it" {
  var comparison = bakery_choosing([53])
  comparison.options[1].endorsement.adds.clear()
  expect summary(comparison)[1].2 == :open
}

test "an acceptance lapses when the cut reaches another item, though its example is no worse" {
  var comparison = bakery()
  comparison.items[1].perils.retain(peril => peril != :sewer)
  comparison.accept(changes_in(comparison)[3].cut)
  expect summary(comparison)[3] == ("Sewer backup exclusion", 100_000, :accepted)
  comparison.items[1].perils.push(:sewer)
  expect summary(comparison)[3] == ("Sewer backup exclusion", 100_000, :open)
}

// Debris removal was $25,000, as a twin of Building. The options are all chosen.
fn debris_renewed_at(limit: Dollars?, options: List<PricedOption> = []) -> Comparison {
  kept: List<Term> = [named(1, "Building", 1_000_000)]
  var renewal = copy kept
  if limit is some(lower) { renewal.push(named(2, "Debris", lower)) }
  comparing(
    items,
    kept + [named(2, "Debris", 25_000)],
    renewal,
    options: options.map(it => PricedOption { ..it, is_chosen: true }),
  )
}

test "an option that brings back only some of a twin's limit hasn't restored it" {
  comparison = debris_renewed_at(each(some(1000), none), options: [
    option(10, [named(11, "Debris", 10_000)], deletes: [2]),
  ])
  expect summary(comparison) == [("Debris", 0, :reduced)]
  expect changes_in(comparison)[0].left.map(what_is_left)
    == ["With “Debris” at $10,000, the limit is still lower than the expiring $25,000."]
}

test "an option that lowers a twin's limit further, or takes the twin away, hasn't restored it" {
  lower = debris_renewed_at(1000, options: [option(10, [named(11, "Debris", 500)], deletes: [2])])
  expect summary(lower) == [("Debris", 0, :open)] and headline(changes_in(lower)) == :lowers_limit

  gone = changes_in(debris_renewed_at(1000, options: [option(10, [flat(11, 0)], deletes: [2])]))
  expect gone.map(it => (it.cut.cause(), it.status)) == [(:limit, :open), (:removed, :open)]
  expect gone[0].left.map(what_is_left) == ["The expiring “Debris” now has no counterpart."]
  expect headline(gone) == :removes_coverage
}

test "a twin's lower limit is offered an option that only adds its namesake" {
  comparison = debris_renewed_at(1000, options: [option(10, [named(11, "DEBRIS", 25_000)])])
  expect offers(comparison) == [[10]] and summary(comparison) == [("Debris", 0, :restored)]
}

test "the headline tells of a removed coverage before a lower limit" {
  var comparison = debris_renewed_at(1000)
  comparison.expiring.terms.push(named(3, "Ordinance", 9000))
  expect headline(changes_in(comparison)) == :removes_coverage
}

test "a twin's acceptance lapses when its limit ends lower, or falls by more" {
  var comparison = debris_renewed_at(1000)
  comparison.accept(changes_in(comparison)[0].cut)
  (was, now, status) = each(
    (25_000, 1000, Status.accepted),
    (30_000, 6000, Status.accepted),
    (25_001, 1000, Status.open),
    (10_000, 999, Status.open),
  )
  comparison.expiring.terms[1].rule = :coverage(was)
  comparison.renewal.terms[1].rule = :coverage(now)
  expect summary(comparison) == [("Debris", 0, status)]
}

test "an acceptance that was saved with no fall only holds for a cut that has an example" {
  var comparison = debris_renewed_at(1000)
  comparison.renewal.terms[1].scope.perils = [:flood]
  comparison.accept(changes_in(comparison)[0].cut)
  comparison.accepted[0].fall = none
  expect summary(comparison) == [("Debris", 999_000, :accepted)]
  comparison.renewal.terms[1].scope.perils = []
  expect summary(comparison) == [("Debris", 0, :open)]
}

test "an acceptance of a clause that costs nothing lapses when it reaches further, or starts to cost" {
  var comparison = with_clauses([], [cash_value(2, on: [building, stock], perils: [:fire, :wind])])
  comparison.accept(changes_in(comparison)[0].cut)
  (clause, status) = each(
    (cash_value(2, on: [stock], perils: [:wind]), Status.accepted),
    (cash_value(2, on: [building, stock]), Status.open),
    (cash_value(2, perils: [:wind]), Status.open),
  )
  comparison.renewal.terms[1] = clause
  expect summary(comparison) == [("Cash value", 0, status)]
  comparison.items[1].depreciation = 1
  expect summary(comparison) == [("Cash value", 2500, :open)]
}

test "an option with other coinsurance only restores a cut of $0 if that's no stricter than before" {
  (percent, status) = each((80, Status.restored), (85, Status.reduced), (90, Status.open))
  comparison = with_clauses([coinsurance(2, 80)], [coinsurance(2, 90)], options: [
    option(10, [coinsurance(11, percent)], deletes: [2]),
  ])
  expect summary(comparison) == [("Coinsurance", 0, status)] and offers(comparison) == [[10]]
}

test "a stricter clause that comes with cover that's bought back has a row of its own" {
  comparison = with_clauses([], [exclusion(2, perils: [:flood])], options: [
    option(10, [cash_value(11, perils: [:flood])], deletes: [2]),
  ])
  expect summary(comparison) == [("Exclusion 2", 0, :restored), ("Cash value", 0, :open)]
  expect headline(changes_in(comparison)) == :tightens_clause
}
