import ./fixtures {
  Clause, Sketch, aged_items, building, coverage, drawn_clauses, exclusion, flat, items, shared,
  sketched, stock,
}
import ./loss { Event }
import ./settlement { settle }

test "each step has its amount and the terms behind it" {
  terms = [
    coverage(1, 400_000, [building]),
    exclusion(2, on: [stock]),
    flat(3, 5000),
    shared(4, 300_000),
  ]
  lines = settle(terms, Event(:wind, items).of_size(630_000))
  expect Step.all.map(step => step.amount(lines))
    == [630_000, 130_000, 0, 0, 5000, 195_000, 300_000, 330_000]
  expect Step.all.flat_map(step => step.reasons(lines, terms))
    == ["Exclusion 2", "No coverage applies", "Deductible 3", "Limit 4"]
}

test "the steps add up, and each subtraction has a reason" (
  sketches: List<Sketch>,
  drawn: List<Clause>,
  size: u8,
) {
  terms = sketched(sketches) + drawn_clauses(drawn)
  lines = settle(terms, Event(:fire, aged_items).of_size(Int(size) % 181))
  subtractions = Step.all.filter(step => step.is_subtracted())
  expect Step.loss.amount(lines) - subtractions.sum(step => step.amount(lines))
    == Step.paid.amount(lines)
  for step in subtractions {
    expect step.amount(lines) >= 0
    expect step.reasons(lines, terms).is_empty() == (step.amount(lines) == 0)
  }
}
