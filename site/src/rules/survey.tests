import ./fixtures { building, coverage, flat, items, shared }
import ./terms { Item, Term }

data Figures { limit: u8, sublimit: u8, deductible: u8 }

fn Figures.terms(self) -> List<Term> {
  [coverage(10, @limit, [building]), shared(11, @sublimit), flat(12, @deductible)]
}

test "for one item, the finding is what trying every size would give" (
  before: Figures,
  after: Figures,
) {
  sides = Sides { expiring: before.terms(), renewal: after.terms() }
  event = Event(:fire, [Item { id: building, name: "Shed", value: 400 }])
  shortfalls = List.filled_by(401, size => Example { event, size }.run(sides).shortfall())
  (worst, best) = (shortfalls.max() else 0, shortfalls.min() else 0)
  finding = survey(sides, event) else panic("the shed can burn")
  match finding.outcome {
    :less(amount) => expect amount == worst and amount == shortfalls[finding.example.size]
    :more(amount) =>
      expect worst == 0 and amount == -best and best == shortfalls[finding.example.size]
    :same | :never_paid => expect worst == 0 and best == 0
  }
}

test "paying the same isn't confused with paying nothing" {
  terms: List<Term> = [coverage(10, 500, [building])]
  sides = Sides { expiring: terms, renewal: terms }
  expect survey(sides, Event(:fire, items[..1]))?.outcome == :same
  expect survey(sides, Event(:fire, items[1..]))?.outcome == :never_paid
  expect survey(sides, Event(:fire, items[2..])) is none
}
