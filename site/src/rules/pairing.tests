import ./fixtures {
  Crowded, Sketch, building, coverage, crowded, exclusion, items, signs, sketched, small_items,
  stock,
}

fn pairs(expiring: List<Term>, renewal: List<Term>) -> List<Text> {
  pair(Sides { expiring, renewal }, items).map(group => {
    before = group.expiring.map(term => "{term.id}").join("+")
    after = group.renewal.map(term => "{term.id}").join("+")
    "{before}>{after} {group.pairing().name}"
  })
}

const apart: List<Term> = [coverage(1, 900, [building]), coverage(2, 200, [stock])]
const blanket: List<Term> = [coverage(3, 1000, [building, stock])]

test "coverages are paired when they're merged, split or regrouped" {
  expect pairs(apart, blanket) == ["1+2>3 merged"]
  expect pairs(blanket, apart) == ["3>1+2 split"]
  before = blanket + [coverage(4, 5, [signs])]
  after: List<Term> = [coverage(5, 900, [building]), coverage(6, 100, [stock, signs])]
  expect pairs(before, after) == ["3+4>5+6 regrouped"]
}

test "a coverage of a dollar, or of nothing, is still removed or added" {
  tiny = coverage(4, each(0, 1), [signs])
  expect pairs(apart + [tiny], apart) == ["4> removed", "1>1 unchanged", "2>2 unchanged"]
  expect pairs(blanket, blanket + [tiny]) == [">4 added", "3>3 unchanged"]
}

test "a name doesn't make a pair" {
  expect pairs([coverage(1, 9, [building])], [coverage(1, 9, [stock])])
    == ["1> removed", ">1 added"]
}

test "a small coverage isn't taken to be inside a broad one that excludes its peril" {
  spoilage = coverage(4, 10, [stock], perils: [:outage])
  expect pairs(blanket + [spoilage], blanket) == ["3+4>3 merged"]
  expect pairs(blanket + [spoilage], blanket + [exclusion(5, perils: [:outage])])[0] == "4> removed"
}

test "a single pair says what changed" {
  before: List<Term> = [coverage(1, 900, [building])]
  expect pairs(before, [coverage(2, 900, [building])]) == ["1>2 renamed"]
  expect pairs(before, [coverage(1, 899, [building])]) == ["1>1 lowered"]
  expect pairs(before, [coverage(1, 901, [building])]) == ["1>1 raised"]
  expect pairs(before, [coverage(1, 900, [building], perils: [:fire])]) == ["1>1 rescoped"]
}

test "every coverage is in just one group, with all its counterparts" (
  a: List<Sketch>,
  b: List<Sketch>,
) {
  sides = Sides { expiring: sketched(a), renewal: sketched(b) }
  groups = pair(sides, small_items)
  expect groups.flat_map(it => it.expiring).sorted_by(it => it.id)
    == sides.expiring.filter(it => it.is_coverage())
  expect groups.flat_map(it => it.renewal).sorted_by(it => it.id)
    == sides.renewal.filter(it => it.is_coverage())
  for link in counterparts(sides, small_items) {
    expect groups.any(group => group.expiring.has(link.before) and group.renewal.has(link.after))
  }
}

test "every coverage of an exact copy is unchanged, in whatever order it's entered" (
  drawn: List<Crowded>,
) {
  expiring = crowded(drawn)
  renewal = crowded(drawn, first_id: 50)
  sides = Sides { expiring, renewal: if each(true, false) { renewal } else { renewal.reversed() } }
  expect pair(sides, small_items).map(group => group.pairing())
    == expiring.map(_ => Pairing.unchanged)
}
