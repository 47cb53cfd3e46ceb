import ./fixtures {
  Amount, Choice, Clause, Crowded, Rival, Sketch, aged_items, between, building, coverage, crowded,
  drawn_clauses, exclusion, flat, items, named, of_value, rivals, shared, signs, sketched,
  small_items, stock,
}
import ./helpers { found, with_draft }
import ./pairing { pair }
import ./precedence { cover_for }
import ./restoring { restoring }
import ./story { cut_kind, terms_behind }
import ./survey { survey }
import ./twins { has_twin }

const apart: List<Term> = [coverage(1, 1_000_000, [building]), coverage(2, 250_000, [stock])]

test "regrouping is no cut unless the new limit is short of what was paid" {
  expect found(between(apart, [coverage(3, 1_250_000, [building, stock])])).is_empty()
  expect found(between(apart, [coverage(3, 1_100_000, [building, stock])]))
    == [("Coverage 3", "Limit now shared", 1_250_000, 150_000)]
}

test "a limit that keeps its amount is a cut once more has to share it" {
  before = apart + [shared(3, 100_000, on: [building], perils: [:flood])]
  after = apart + [shared(3, 100_000, perils: [:flood])]
  expect found(between(before, after)) == [("Limit 3", "Limit now shared", 1_250_000, 250_000)]
  expect find_cuts(Sides { expiring: before, renewal: after }, items)[0].perils == [:flood]
}

test "a percentage deductible is shown at its size in dollars" {
  percent = Term { id: 4, name: "2%", rule: :deductible(:percent(200, 0)) }
  expect found(between(apart + [flat(3, 5000)], apart + [percent]))
    == [("2%", "Higher deductible", 25_000, 20_000)]
}

test "two deductibles in place of one are a cut, though neither is larger" {
  after = apart + [flat(3, 5000), flat(4, 5000, on: [stock])]
  expect found(between(apart + [flat(3, 5000)], after))
    == [("Deductible 3", "Extra deductible", 25_000, 5000)]
}

test "an exclusion is blamed, and not the deductible that now falls on another item" {
  before = apart + [flat(3, 5000)]
  after = before + [exclusion(4, on: [building], perils: [:sewer])]
  expect found(between(before, after)) == [("Exclusion 4", "Now excluded", 1_000_000, 995_000)]
}

test "a coverage that lists fewer perils is narrowed" {
  after: List<Term> = [apart[0], coverage(2, 250_000, [stock], perils: [:fire])]
  expect found(between(apart, after)) == [("Coverage 2", "Coverage narrowed", 250_000, 250_000)]
}

test "a removed coverage is a cut even if it could never have paid" {
  expect found(between(apart + [coverage(3, 1, [signs])], apart))
    == [("Coverage 3", "Coverage removed", 1, 1)]
  expect found(between(apart + [coverage(3, 0, [signs])], apart))
    == [("Coverage 3", "Coverage removed", 0, 0)]
}

test "a removed twin isn't blamed for a deductible when one as large takes its place" {
  (papers, accounts) = (named(1, "Papers", 1_000_000), named(2, "Accounts", 1_000_000))
  before: List<Term> = if each(true, false) { [papers, accounts] } else { [accounts, papers] }
  expect found(between(before, [accounts, flat(3, 5000)]))
    == [("Deductible 3", "Higher deductible", 5000, 5000), ("Papers", "Coverage removed", 0, 0)]
}

test "removing the twin that pays costs what the smaller one can't" {
  debris = named(2, "Debris", 25_000)
  expect found(between([named(1, "Building", 1_000_000), debris], [debris]))
    == [("Building", "Coverage removed", 1_000_000, 975_000)]
}

// The blanket is larger than what's removed, so it only runs out when both items are lost.
test "a removal answers for using up an unchanged limit that pays in its place" {
  kept: List<Term> = [
    named(1, "Blanket", 1_000_000, on: [building, stock]),
    named(2, "Debris", 25_000, on: [building, stock]),
  ]
  expect found(between(kept + [named(3, "Stock", 250_000, on: [stock])], kept))
    == [("Stock", "Coverage removed", 1_250_000, 250_000)]
}

test "a lower limit is no cut while the item is worth less" {
  expect found(between([coverage(1, 900_000, [stock])], [coverage(1, 250_000, [stock])])).is_empty()
}

test "an unchanged policy has no cuts" (sketches: List<Sketch>) {
  terms = sketched(sketches)
  expect find_cuts(Sides { expiring: terms, renewal: terms }, small_items).is_empty()
}

test "every example really pays less" (before: List<Sketch>, after: List<Sketch>) {
  sides = Sides { expiring: sketched(before), renewal: sketched(after) }
  for cut in find_cuts(sides, small_items) {
    example = cut.example else continue
    expect example.run(sides).shortfall() == cut.shortfall and cut.shortfall > 0
  }
}

test "excluding an item that's worth less than the deductible is still a cut" {
  before = apart + [coverage(3, 10_000, [signs]), flat(4, 20_000)]
  expect found(between(before, before + [exclusion(5, on: [signs])]))
    == [("Exclusion 5", "Now excluded", 1_260_000, 10_000)]
}

test "covering one more item is a cut if its value swells a percentage deductible" {
  percent = Term { id: 4, name: "10%", rule: :deductible(:percent(1000, 0)) }
  expect found(between([apart[0], percent], apart + [percent])).map(it => (it.0, it.1))
    == [("10%", "Higher deductible")]
}

// The renewal keeps all the expiring terms but one, so that cuts are scarce and one can't stand in
// for another that was missed.
test "no loss to one item pays less without a cut that names it" (
  kept: List<Sketch>,
  dropped: Sketch,
  added: Sketch,
) {
  common = kept[..min(kept.size, 7)]
  sides = Sides { expiring: sketched(common + [dropped]), renewal: sketched(common + [added]) }
  cuts = find_cuts(sides, small_items)
  for peril in [Peril.fire, :flood] {
    for item in small_items {
      event = Event(peril, [item])
      for size in 1..=event.worst() {
        if Trial(sides, event.of_size(size)).shortfall() <= 0 { continue }
        expect cuts.any(cut => cut.perils.has(peril) and cut.items.has(item.id))
      }
    }
  }
}

// The renewal splits a deductible without raising it, which no loss to one item shows as a cut.
test "no sample in the grid pays less without a cut for its peril" (
  limits: (Amount, Amount, Amount),
  parts: (Amount, Amount),
  added: List<Sketch>,
) {
  kept: List<Term> = [
    coverage(1, limits.0 * 10, [building]),
    coverage(2, limits.1 * 10, [stock]),
    coverage(3, limits.2 * 10, [signs]),
  ]
  split: List<Term> = [flat(5, parts.0, on: [building]), flat(6, parts.1, on: [stock, signs])]
  sides = Sides {
    expiring: kept + [flat(4, parts.0 + parts.1)],
    renewal: kept + split + sketched(added[..min(added.size, each(0, 1))]),
  }

  expect_no_sample_is_missed(sides)
  expect_no_sample_is_missed(sides.swapped())
}

test "no sample in the grid pays less without a cut when any one term is replaced" (
  kept: List<Sketch>,
  dropped: Sketch,
  added: Sketch,
) {
  common = kept[..min(kept.size, 7)]
  expect_no_sample_is_missed(Sides {
    expiring: sketched(common + [dropped]),
    renewal: sketched(common + [added]),
  })
}

fn expect_no_sample_is_missed(sides: Sides) {
  cuts = find_cuts(sides, small_items)
  for peril in [Peril.fire, :flood] {
    for struck in [small_items] + small_items.map(item => [item][..].list()) {
      pays_less = survey(sides, Event(peril, struck))?.outcome is some(:less(_))
      expect not pays_less or cuts.any(cut => cut.perils.has(peril))
    }
  }
}

test "a coverage that's left out from beside one of the same scope is removed, and is a cut" (
  first: Crowded,
  others: List<Crowded>,
  limit: Choice,
) {
  kept = crowded([first] + others)
  dropped = Term { ..kept[0], id: 99, name: "Dropped", rule: :coverage(limit * 40) }
  expiring = if each(true, false) { kept + [dropped] } else { [dropped] + kept }
  sides = Sides { expiring, renewal: kept }
  expect removed_in(sides) == [dropped]
  expect pair(sides, small_items).any(it => it.expiring == [dropped] and it.pairing() == :removed)
  expect pair(sides.swapped(), small_items)
    .any(it => it.renewal == [dropped] and it.pairing() == :added)
}

test "the pairs remove and add the same coverages as the list of changes" (
  before: List<Crowded>,
  after: List<Crowded>,
) {
  sides = Sides { expiring: crowded(before), renewal: crowded(after) }
  groups = pair(sides, small_items)
  expect groups.filter(it => it.pairing() == :removed).flat_map(it => it.expiring)
    == removed_in(sides)
  expect groups.filter(it => it.pairing() == :added).flat_map(it => it.renewal)
    == removed_in(sides.swapped())
}

test "what's an improvement one way round is a cut the other" (
  before: List<Crowded>,
  after: List<Crowded>,
) {
  sides = Sides { expiring: crowded(before), renewal: crowded(after) }
  expect find_improvements(sides, small_items) == find_cuts(sides.swapped(), small_items)
}

fn removed_in(sides: Sides) -> List<Term> {
  cuts = find_cuts(sides, small_items).filter(cut => cut.cause() == :removed)
  cuts.map(cut => cut.term).sorted_by(term => term.id)
}

test "a twin that doesn't pay and whose limit falls is one cut, told and drafted by its old limit" (
  before: List<Crowded>,
  after: List<Crowded>,
) {
  sides = Sides { expiring: crowded(before), renewal: crowded(after) }
  cuts = find_cuts(sides, small_items)
  for link in counterparts(sides, small_items) {
    if not is_idle_twin(sides.expiring, link.before) or link.after.is_as_large_as(link.before) {
      continue
    }

    listed = cuts.filter(cut => cut.cause() == :limit and cut.term == link.after)
    expect listed.map(cut => cut_kind(cut, sides)) == ["Lower limit"]
    expect terms_behind(listed[0], sides)
      == Sides { expiring: [link.before], renewal: [link.after] }
    draft = restoring(listed[0], sides, small_items, 100)
    expect draft.deletes == [link.after.id] and draft.adds.map(it => it.rule) == [link.before.rule]
  }
}

// The exclusions may cancel it singly or between them, and the signs can't be flooded.
test "a lower limit on a coverage whose every loss is excluded is one cut, which its draft restores" (
  listed: Sketch,
  others: List<Sketch>,
  fall: Amount,
) {
  kept = sketched(others) + each<List<Term>>(
    [exclusion(2, perils: [:flood])],
    [exclusion(2, on: [building]), exclusion(3, on: [stock])],
    [exclusion(2, perils: [:fire]), exclusion(3, on: [building, stock])],
  )
  after = Term { ..sketched([listed])[0], id: 1, name: "Lowered", rule: :coverage(listed.amount) }
  before = Term { ..after, rule: :coverage(listed.amount + fall + 1) }
  sides = Sides { expiring: kept + [before], renewal: kept + [after] }
  covers = Peril.all.flat_map(
    peril => Event(peril, small_items).ceilings
      .filter(damage => before.scope.has(peril, damage.item))
      .map(damage => cover_for(sides.expiring, peril, damage.item))
  )
  if covers.is_empty() or not covers.all(cover => cover is :excluded(_)) { return }

  cuts = find_cuts(sides, small_items)
  expect cuts.map(cut => (cut.term, cut_kind(cut, sides), cut.shortfall))
    == [(after, "Lower limit", 0)]
  expect find_improvements(sides.swapped(), small_items) == cuts
  expect find_cuts(with_draft(sides, owned: small_items), small_items).is_empty()
}

test "if all that changes is that one coverage is removed, that's the one cut for all that's lost" (
  drawn: List<Crowded>,
  extra: Crowded,
) {
  kept = crowded(drawn)
  dropped = Term { ..crowded([extra], first_id: 99)[0], name: "Dropped" }
  sides = Sides { expiring: kept + [dropped], renewal: kept }
  if removed_in(sides) != [dropped] { return }

  cuts = find_cuts(sides, small_items)
  expect cuts.map(cut => cut.term) == [dropped]
  for peril in [Peril.fire, :flood] {
    if survey(sides, Event(peril, small_items))?.outcome is some(:less(shortfall)) {
      expect cuts[0].perils.has(peril) and cuts[0].shortfall >= shortfall
    }
  }
}

test "a twin whose limit has fallen is still one cut when it pays in place of a removed one" {
  expiring: List<Term> = [named(1, "Building", 1_000_000), named(2, "Debris", 25_000)]
  expect found(between(expiring, [named(2, "Debris", 1000)])).map(it => (it.0, it.1))
    == [("Building", "Coverage removed"), ("Debris", "Lower limit")]
}

test "each removal answers for its own part of an unchanged limit" {
  all: List<Id> = [building, stock, signs]
  kept: List<Term> = [named(1, "Blanket", 1_000_000, on: all), named(2, "Debris", 9, on: all)]
  expect found(between(kept + [coverage(3, 250_000, [stock]), coverage(4, 10_000, [signs])], kept))
    == [
      ("Coverage 3", "Coverage removed", 1_250_000, 250_000),
      ("Coverage 4", "Coverage removed", 1_010_000, 10_000),
    ]
}

// Every item is covered, by a blanket that's often short of what coinsurance requires.
fn drawn_policy(limit: Amount, sketches: [Sketch], drawn: [Clause]) -> List<Term> {
  [coverage(1, limit * 15, [building, stock, signs])]
    + sketched(sketches[..min(sketches.size, 4)])
    + drawn_clauses(drawn)
}

test "an unchanged policy with clauses has no cuts" (
  limit: Amount,
  sketches: List<Sketch>,
  drawn: List<Clause>,
) {
  terms = drawn_policy(limit, sketches, drawn)
  expect find_cuts(Sides { expiring: terms, renewal: terms }, aged_items).is_empty()
}

test "with clauses, every example pays less, and a loss to one item that pays less has a cut" (
  limits: (Amount, Amount),
  sketches: (List<Sketch>, List<Sketch>),
  drawn: (List<Clause>, List<Clause>),
) {
  sides = Sides {
    expiring: drawn_policy(limits.0, sketches.0, drawn.0),
    renewal: drawn_policy(limits.1, each(sketches.0, sketches.1), drawn.1),
  }

  cuts = find_cuts(sides, aged_items)
  for cut in cuts {
    expect cut.shortfall == (cut.example.map(it => it.run(sides).shortfall()) else 0)
    expect (cut.shortfall > 0) == (cut.example is not none)
  }

  for peril in [Peril.fire, :flood] {
    for item in aged_items {
      // Dropping parts of a dollar can leave one payout $1 short between samples that pay the same.
      if most_short(sides, peril, item.id) <= 1 { continue }
      expect cuts.any(cut => cut.perils.has(peril) and cut.items.has(item.id))
    }
  }
}

// The largest shortfall on any loss to one item.
fn most_short(sides: Sides, peril: Peril, item: Id) -> Int {
  event = Event(peril, aged_items).only(it => it == item)
  List.filled_by(event.worst() + 1, size => Trial(sides, event.of_size(size)).shortfall()).max()
    else 0
}

test "if all that changes is that a limit falls, no clause is blamed, and the draft restores it" (
  limits: (Amount, Amount),
  sketches: List<Sketch>,
  drawn: List<Clause>,
) {
  sides = Sides {
    expiring: drawn_policy(max(limits.0, limits.1), sketches, drawn),
    renewal: drawn_policy(min(limits.0, limits.1), sketches, drawn),
  }

  // A twin that falls below another is listed under that one.
  if has_twin(sides.expiring, sides.expiring[0]) { return }

  // With or without clauses, the sweep may list more: an item that's only paid for along with
  // others, or what a draft leaves where shared limits overlap.
  for cut in find_cuts(sides, aged_items).filter(it => it.cause() != :combined) {
    expect cut.term.id == 1 and cut_kind(cut, sides) == "Lower limit"
    expect find_cuts(with_draft(sides, owned: aged_items, cut: cut), aged_items)
      .all(it => it.cause() == :combined)
  }
}

test "if all that changes is a new clause, no other term is blamed, and its example shows it all" (
  limit: Amount,
  sketches: List<Sketch>,
  added: Clause,
) {
  expiring = drawn_policy(limit, sketches, [])
  sides = Sides { expiring, renewal: expiring + drawn_clauses([added]) }
  cuts = find_cuts(sides, aged_items)
  expect cuts.size <= 1 and cuts.all(cut => cut.reason.is_stricter_clause())
  for peril in [Peril.fire, :flood] {
    for item in aged_items {
      expect most_short(sides, peril, item.id) <= (cuts.first()?.shortfall else 0)
    }
  }

  for cut in cuts {
    expect find_cuts(with_draft(sides, owned: aged_items, cut: cut), aged_items).is_empty()
  }
}

const in_full: List<Term> = [coverage(1, 180, [building, stock, signs])]

test "a deductible that's added beside others of its scope is the one cut, if it's ever the larger" (
  first: Rival,
  others: List<Rival>,
  added: Rival,
) {
  expiring = in_full + rivals(([first] + others).map(it => Rival { ..it, scope: added.scope }))
  sides = Sides { expiring, renewal: expiring + rivals([added], first_id: 50) }
  var pays_less = false
  for chosen in 1..8 {
    event = Event(:fire, small_items).only(item => ((chosen >> (item - 1)) & 1) == 1)
    for size in 1..=event.worst() {
      if Trial(sides, event.of_size(size)).shortfall() > 0 { pays_less = true }
    }
  }

  cuts = find_cuts(sides, small_items)
  expect cuts.map(cut => (cut.cause(), cut.term.id))
    == if pays_less { [(Cause.deductible, 50)][..].list() } else { [] }
  expect find_improvements(sides, small_items).is_empty()
  for cut in cuts {
    expect find_cuts(with_draft(sides, owned: small_items, cut: cut), small_items).is_empty()
  }
}

test "among equally narrow deductibles, no sample is missed, and only one that's borne is blamed" (
  before: List<Rival>,
  after: List<Rival>,
) {
  sides = Sides { expiring: in_full + rivals(before), renewal: in_full + rivals(after) }
  expect_no_sample_is_missed(sides)
  for cut in find_cuts(sides, small_items).filter(it => it.cause() is :deductible | :stacked) {
    event = cut.example?.event else panic("a deductible's cut has an example")
    total = Trial(sides, event.of_size(event.worst()))
    lines = if cut.cause() == :stacked { total.expiring } else { total.renewal }
    expect lines.all(line => line.deductible == cut.term.id)
  }
}

// The building's 2% is $20,000, so the new deductible is only the larger without it.
test "a flat deductible is shown on all the items that together stay under a percentage" {
  small: List<Item> = [items[0], Item { ..items[1], value: 5000 }, Item { ..items[2], value: 5000 }]
  kept = apart + [coverage(3, 5000, [signs]), of_value(4, 200)]
  cuts = find_cuts(Sides { expiring: kept, renewal: kept + [flat(5, 15_000)] }, small)
  expect cuts.map(cut => (cut.term.id, cut.items, cut.shortfall)) == [(5, [stock, signs], 9800)]
}

test "deductibles that are split are set against the one that applied to the whole loss" {
  split: List<Term> = [flat(5, 22_000, on: [building]), flat(6, 22_000, on: [stock])]
  expect found(between(apart + [flat(3, 22_000), of_value(4, 200)], apart + split))
      .map(it => (it.0, it.1, it.3))
    == [("Deductible 4", "Extra deductible", 19_000)]
}
