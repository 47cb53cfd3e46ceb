test "a term that's opened and saved is unchanged" (rule: Rule) {
  term = Term { id: 1, name: "Flood", rule, scope: Scope { perils: [:flood], items: [2] } }
  expect TermEntry.of(term).read() == term
}

fn percentage(percent: Str) -> TermEntry {
  TermEntry { id: 1, kind: :deductible, name: "Wind", basis: :percent, percent }
}

test "a percentage needs no minimum, and can't pass 100" {
  expect percentage("2.5 %").read().rule == :deductible(:percent(250, 0))
  expect percentage(each("", "100.01", "2.555", "-1")).read() fails Mistake { .. }
}

test "a coverage or an exclusion isn't taken to mean everything by default" {
  expect TermEntry {
    id: 1,
    kind: each(Kind.coverage, Kind.exclusion),
    name: "A",
    amount: "5",
  }.read() fails Mistake { .. }
}

test "ticking every peril is the same as ticking none" {
  entry = TermEntry { ..percentage("1"), scope: Scope { perils: Peril.all } }
  expect entry.read().scope == Scope {}
}
