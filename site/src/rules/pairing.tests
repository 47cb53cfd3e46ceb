import ./fixtures {
  Choice, Crowded, Sketch, building, coverage, crowded, exclusion, items, named, signs, sketched,
  small_items, stock,
}
import ./terms { Id }

fn pairs(expiring: List<Term>, renewal: List<Term>) -> List<Text> {
  pair(Sides { expiring, renewal }, items).map(group => {
    before = group.expiring.map(term => "{term.id}").join("+")
    after = group.renewal.map(term => "{term.id}").join("+")
    "{before}>{after} {group.pairing().name}"
  })
}

const apart: List<Term> = [coverage(1, 900, [building]), coverage(2, 200, [stock])]
const blanket: List<Term> = [coverage(3, 1000, [building, stock])]

test "coverages are paired when they're merged, split or regrouped" {
  expect pairs(apart, blanket) == ["1+2>3 merged"]
  expect pairs(blanket, apart) == ["3>1+2 split"]
  before = blanket + [coverage(4, 5, [signs])]
  after: List<Term> = [coverage(5, 900, [building]), coverage(6, 100, [stock, signs])]
  expect pairs(before, after) == ["3+4>5+6 regrouped"]
}

test "a coverage of a dollar, or of nothing, is still removed or added" {
  tiny = coverage(4, each(0, 1), [signs])
  expect pairs(apart + [tiny], apart) == ["4> removed", "1>1 unchanged", "2>2 unchanged"]
  expect pairs(blanket, blanket + [tiny]) == [">4 added", "3>3 unchanged"]
}

test "a name doesn't make a pair" {
  expect pairs([coverage(1, 9, [building])], [coverage(1, 9, [stock])])
    == ["1> removed", ">1 added"]
}

test "a small coverage isn't taken to be inside a broad one that excludes its peril" {
  spoilage = coverage(4, 10, [stock], perils: [:outage])
  expect pairs(blanket + [spoilage], blanket) == ["3+4>3 merged"]
  expect pairs(blanket + [spoilage], blanket + [exclusion(5, perils: [:outage])])[0] == "4> removed"
}

test "a single pair says what changed" {
  before: List<Term> = [coverage(1, 900, [building])]
  expect pairs(before, [coverage(2, 900, [building])]) == ["1>2 renamed"]
  expect pairs(before, [coverage(1, 899, [building])]) == ["1>1 lowered"]
  expect pairs(before, [coverage(1, 901, [building])]) == ["1>1 raised"]
  expect pairs(before, [coverage(1, 900, [building], perils: [:fire])]) == ["1>1 rescoped"]
}

const debris_twins: List<Term> = [named(1, "Building", 900), named(2, "Débris", 25)]

test "a twin pairs by name, in any case, with a coverage that has an item in common" {
  expect pairs(debris_twins, [named(3, "DÉBRIS", 25)]) == ["1> removed", "2>3 renamed"]
  expect pairs(debris_twins, [debris_twins[0], named(3, "Débris", 25, on: [building, stock])])
    == ["1>1 unchanged", "2>3 rescoped"]
  expect pairs(debris_twins, [debris_twins[0], named(3, "Débris", 25, on: [stock])])
    == ["2> removed", ">3 added", "1>1 unchanged"]
}

test "where a name repeats, the largest pair first" {
  small_first: List<Term> = [named(1, "Debris", 10), named(2, "Debris", 25)]
  expect pairs(small_first, [named(3, "Debris", 10)]) == ["1> removed", "2>3 lowered"]
  expect pairs(small_first, [named(3, "Debris", 30), named(4, "Debris", 20)])
    == ["1>4 raised", "2>3 raised"]
}

test "a removed twin isn't merged into a larger namesake that has its own counterpart" {
  for_flood = Term { ..coverage(3, 50, [building], perils: [:flood]), name: "Débris" }
  expect pairs(debris_twins + [for_flood], [debris_twins[0], for_flood])[0] == "2> removed"
}

test "a namesake that has no twin, and wouldn't pair, doesn't keep a twin from pairing" {
  for_flood = Term { ..coverage(3, 50, [building], perils: [:flood]), name: "Débris" }
  for_fire = Term { ..coverage(4, 25, [building], perils: [:fire]), name: "Débris" }
  expect pairs(debris_twins + [for_flood], [debris_twins[0], for_fire]).has("2>4 rescoped")
}

test "the twin that pays may merge or split, unless it has a namesake that lists the same" {
  contents = named(3, "Contents", 200, on: [stock])
  expect pairs(debris_twins + [contents], [named(4, "Blanket", 1100, on: [building, stock])])
    == ["2> removed", "1+3>4 merged"]

  wide = debris_twins.map(term => Term { ..term, scope: blanket[0].scope })
  expect pairs(wide, [named(4, "Premises", 700), contents]) == ["2> removed", "1>4+3 split"]
  expect pairs(wide, [named(4, "Building", 700), contents]) == ["2> removed", "1>4+3 split"]
  expect pairs(wide, [named(4, "Building", 700, on: [stock, building]), contents])
    == ["2> removed", ">3 added", "1>4 rescoped"]
}

test "a twin's namesake can still take in a coverage that has no twin" {
  contents = named(3, "Contents", 200, on: [stock])
  expect pairs(debris_twins + [contents], [named(4, "Building", 1100, on: [building, stock])])
    == ["2> removed", "1+3>4 merged"]
}

test "a twin that doesn't pay isn't paired by scope, even once the one that pays has a namesake" {
  expect pairs(debris_twins, [debris_twins[0], named(3, "Cleanup", 25)])
    == ["2> removed", ">3 added", "1>1 unchanged"]
}

test "twins may list their items in any order" {
  listed: List<Term> = [blanket[0], coverage(4, 25, [stock, building])]
  expect pairs(listed, [coverage(5, 1000, [stock, building])]) == ["4> removed", "3>5 rescoped"]
}

test "coverages that never answer still pair if they list the same, in whatever order" {
  banned = exclusion(9, on: [building, stock])
  expect pairs(blanket + [banned], [coverage(4, 1000, [stock, building]), banned]).size == 1
}

test "names play no part where neither policy has twins" (a: List<Crowded>, b: List<Crowded>) {
  sides = Sides { expiring: without_twins(crowded(a)), renewal: without_twins(crowded(b)) }
  renamed = Sides { ..sides, renewal: sides.renewal.map(term => Term { ..term, name: "Other" }) }
  expect linked_ids(sides) == linked_ids(renamed)
}

fn without_twins(terms: [Term]) -> List<Term> {
  terms.filter(term => not terms.any(it => it.id < term.id and it.scope == term.scope))
}

fn linked_ids(sides: Sides) -> List<(Id, Id)> {
  counterparts(sides, small_items).map(link => (link.before.id, link.after.id))
}

test "every coverage is in just one group, with all its counterparts" (
  a: List<Sketch>,
  b: List<Sketch>,
) {
  sides = Sides { expiring: sketched(a), renewal: sketched(b) }
  groups = pair(sides, small_items)
  expect groups.flat_map(it => it.expiring).sorted_by(it => it.id)
    == sides.expiring.filter(it => it.is_coverage())
  expect groups.flat_map(it => it.renewal).sorted_by(it => it.id)
    == sides.renewal.filter(it => it.is_coverage())
  for link in counterparts(sides, small_items) {
    expect groups.any(group => group.expiring.has(link.before) and group.renewal.has(link.after))
  }
}

test "every coverage of an exact copy is unchanged, in whatever order it's entered" (
  drawn: List<Crowded>,
) {
  expiring = crowded(drawn)
  renewal = crowded(drawn, first_id: 50)
  sides = Sides { expiring, renewal: if each(true, false) { renewal } else { renewal.reversed() } }
  expect pair(sides, small_items).map(group => group.pairing())
    == expiring.map(_ => Pairing.unchanged)
}

test "when twins take in another coverage's item, nothing is removed, or added the other way" (
  first: Crowded,
  others: List<Crowded>,
  limit: Choice,
) {
  narrow = crowded([first] + others).map(term => Term { ..term, scope: apart[0].scope })
  wide = narrow.map(term => Term { ..term, scope: blanket[0].scope })
  sides = Sides { expiring: narrow + [named(1, "Stock", limit * 40, on: [stock])], renewal: wide }
  for compared in [sides, sides.swapped()] {
    expect pair(compared, small_items).all(group => group.pairing() is not :removed | :added)
    expect pair(compared, small_items).size == wide.size
  }
}
