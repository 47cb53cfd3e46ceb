import ./clauses { Requirement }
import ./fixtures {
  Clause, Rival, Sketch, aged_items, building, cash_value, coinsurance, coverage, drawn_clauses,
  exclusion, flat, items, rivals, shared, shop, signs, sketched, small_items, stock,
}
import ./loss { Damage, Event }
import ./terms { Item, Scope }

fn flood(to_building: Dollars, to_stock: Dollars) -> Loss {
  damages: List<Damage> = [
    Damage { item: building, value: 1_000_000, amount: to_building },
    Damage { item: stock, value: 250_000, amount: to_stock },
  ]
  Loss { peril: :flood, damages: damages.filter(damage => damage.amount > 0), items }
}

fn payouts(terms: [Term], loss: Loss) -> List<Int> {
  settle(terms, loss).map(line => Int(line.paid))
}

const separate: List<Term> = [coverage(10, 60_000, [building]), coverage(11, 80_000, [stock])]

// These are the two examples that the standard commercial property form gives.
test "a deductible is taken once, and before the limit" {
  terms = separate + [flat(12, 250)]
  expect payouts(terms, flood(60_100, 90_000)) == [59_850, 80_000]
  expect payouts(terms, flood(70_000, 90_000)) == [60_000, 80_000]
}

test "what one item can't meet of a deductible comes off the next" {
  expect payouts(separate + [flat(12, 5000)], flood(2000, 10_000)) == [0, 7000]
}

test "separate deductibles are each taken" {
  terms = separate + [flat(12, 5000), flat(13, 1000, on: [stock])]
  expect payouts(terms, flood(20_000, 10_000)) == [15_000, 9000]
}

test "a percentage is of the value of just the items that are damaged and covered" {
  percent = Term { id: 12, name: "2%", rule: :deductible(:percent(200, 0)) }
  expect payouts(separate + [percent], flood(50_000, 10_000)) == [25_000, 10_000]
  expect payouts(separate + [percent], flood(0, 10_000)) == [5000]
  expect payouts(separate + [percent, exclusion(13, on: [building])], flood(1, 10_000)) == [0, 5000]
}

test "a shared limit is used up across coverages, for its own perils alone" {
  terms = separate + [shared(12, 70_000, perils: [:flood]), shared(13, 5, perils: [:fire])]
  lines = settle(terms, flood(65_000, 30_000))
  expect lines.map(line => (Int(line.paid), line.over_limit()))
    == [(60_000, 5000), (10_000, 20_000)]
  expect lines.map(line => line.capped_by) == [some(10), some(12)]
}

test "damage that isn't covered uses up no deductible" {
  terms = [coverage(11, 80_000, [stock]), flat(12, 5000)]
  lines = settle(terms, flood(50_000, 10_000))
  expect lines.map(line => (line.assessed.uncovered(), Int(line.paid))) == [(50_000, 0), (0, 5000)]
}

test "a policy with no terms pays nothing" { expect payouts([], flood(1, 1)) == [0, 0] }

test "depreciation comes off once, before the deductible, and only where a clause reaches" {
  terms = [coverage(10, 1_000_000, [building]), flat(11, 5000), cash_value(12, perils: [:fire])]
  fire = Event(:fire, [shop(depreciation: 30)]).of_size(200_003)
  expect payouts(terms, fire) == [135_003]
  expect payouts(terms + [cash_value(13)], fire) == [135_003]
  expect payouts(terms, Loss { ..fire, peril: :wind }) == [195_003]
}

test "depreciation, the penalty and the deductible come off in turn, each in whole dollars" {
  percent = Term { id: 13, name: "2%", rule: :deductible(:percent(200, 0)) }
  rest = [cash_value(11), coinsurance(12, 80), percent][..].list() + [cash_value(14)][..each(0, 1)]
  fire = Event(:fire, [shop(depreciation: 25)]).of_size(100_003)
  line = settle(rest + [coverage(10, 450_000, [building])], fire)[0]
  expect line.assessed.requirement
    == Requirement { coverage: 10, limit: 450_000, required: 600_000 }
  expect [line.assessed.depreciated, line.assessed.penalty, line.deducted, line.paid]
    == [25_000, 18_750, 20_000, 36_253]
  expect payouts(rest + [coverage(10, 600_000, [building])], fire) == [55_003]
}

test "undamaged items count toward the required limit, and a sublimit isn't penalized for its size" {
  (blanket, paid) =
    each((780_000, [75_000, 30_000, 50_000]), (1_040_000, [100_000, 40_000, 50_000]))
  owned = [shop(), Item { id: stock, name: "Stock", value: 300_000 }]
  terms = [
    coverage(10, blanket, [building, stock]),
    coverage(11, 50_000, [stock], perils: [:outage]),
    coinsurance(12, 80),
  ]
  losses = [(Peril.fire, 100_000), (Peril.outage, 40_000), (Peril.outage, 100_000)]
  expect losses.flat_map(
    ((peril, size)) => payouts(terms, Event(peril, owned).only(item => item == stock).of_size(size))
  ) == paid
}

test "the narrower coinsurance clause applies, and of equally narrow ones the higher" {
  terms = [coverage(10, 500_000, [building]), coinsurance(11, 80), coinsurance(12, 100)]
  fire = Event(:fire, [shop()]).of_size(1000)
  expect payouts(terms, fire) == [500]
  expect payouts(terms + [coinsurance(13, 50, perils: [:fire])], fire) == [1000]
}

test "a penalty on the largest values is exact" {
  towers = [1, 2, 3].map(id => Item { id, name: "Tower", value: 10_000_000_000 })
  terms = [
    coverage(10, 10_000_000_000, [1, 2, 3]),
    coverage(11, 3_333_333_333, [1]),
    coinsurance(12, 100),
  ]
  fire = Event(:fire, towers).only(item => item == 1).of_size(9_999_999_998)
  expect settle(terms, fire)[0].assessed.penalty == 6_666_666_665
}

// A slow model, which takes the loss a dollar at a time and keeps a tally for each term.
fn dollar_by_dollar(terms: [Term], loss: Loss) -> List<Int> {
  var used = Map<Id, Int>()
  var payouts_so_far = List<Int>()
  for damage in loss.damages {
    var paid = 0
    if cover_for(terms, loss.peril, damage.item) is :under(coverage_id) {
      own = deductible_on(terms, loss, damage.item)
      owed = owed_under(terms, loss, own)
      limits = terms.filter(
        term => term.id == coverage_id
          or (term.rule is :shared_limit(_) and term.scope.has(loss.peril, damage.item))
      )
      for _ in 0..after_clauses(terms, loss, damage) {
        if own is some(id) and (used.get(id) else 0) < owed {
          used.get_or_insert(id, 0) += 1
        } else if limits.all(term => (used.get(term.id) else 0) < (term.limit() else 0)) {
          for term in limits { used.get_or_insert(term.id, 0) += 1 }
          paid += 1
        }
      }
    }

    payouts_so_far.push(paid)
  }

  payouts_so_far
}

fn after_clauses(terms: [Term], loss: Loss, damage: Damage) -> Int {
  left = less_depreciation(terms, loss, damage.item, damage.amount)
  reaching = terms.filter(term => term.scope.has(loss.peril, damage.item))

  // Written as a deductible, a clause is chosen by the rule for those.
  as_deductibles = reaching.filter_map(term => {
    :coinsurance(percent) = term.rule else return none
    Term { ..term, rule: :deductible(:flat(percent)) }
  })

  chosen = deductible_on(as_deductibles, loss, damage.item) else return left
  percent = find_term(as_deductibles, chosen)?.deducts(0) else panic("it's one of them")
  penalties = reaching.filter_map(term => {
    :coverage(limit) = term.rule else return none
    own = loss.items.filter(item => term.scope.has_item(item.id))
    required = own.sum(item => less_depreciation(terms, loss, item.id, item.value)) * percent / 100
    if limit < required { left * (required - limit) / required } else { 0 }
  })

  left - (penalties.min() else panic("the damage is covered"))
}

fn less_depreciation(terms: [Term], loss: Loss, id: Id, amount: Int) -> Int {
  if not terms.any(term => term.rule == :cash_value and term.scope.has(loss.peril, id)) {
    return amount
  }

  item = loss.items.first_where(it => it.id == id) else panic("it's one of the client's")
  amount - amount * item.depreciation / 100
}

fn narrowest_on(terms: [Term], peril: Peril, item: Id) -> List<Term> {
  reaching = terms.filter(term => term.is_deductible() and term.scope.has(peril, item))
  reaching.filter(term => reaching.all(other => width(term.scope) <= width(other.scope)))
}

fn width(scope: Scope) -> (Int, Bool, Int) {
  (Peril.all.count(peril => scope.has_peril(peril)), scope.items.is_empty(), scope.items.size)
}

fn deductible_on(terms: [Term], loss: Loss, item: Id) -> Id? {
  covered = loss.damages.filter(it => cover_for(terms, loss.peril, it.item) is :under(_))
  var chosen: Id? = none, largest = -1
  for term in narrowest_on(terms, loss.peril, item) {
    reached = covered.filter(it => narrowest_on(terms, loss.peril, it.item).has(term))
    size = term.deducts(reached.sum(damage => damage.value))
    if size > largest { (chosen, largest) = (term.id, size) }
  }

  chosen
}

fn owed_under(terms: [Term], loss: Loss, deductible: Id?) -> Int {
  term = terms.first_where(it => it.id == deductible) else return 0
  governed = loss.damages.filter(
    damage => cover_for(terms, loss.peril, damage.item) is :under(_)
      and deductible_on(terms, loss, damage.item) == deductible
  )
  term.deducts(governed.sum(damage => damage.value))
}

test "a settlement matches paying a dollar at a time" (sketches: List<Sketch>, amounts: [u8; 3]) {
  terms = sketched(sketches) + [coverage(9, 150, [building, stock, signs])]
  var damages = List<Damage>()
  for at, item in small_items {
    damages.push(Damage {
      item: item.id,
      value: item.value,
      amount: min(Int(amounts[at]), item.value),
    })
  }

  loss = Loss { peril: :fire, damages, items: small_items }
  expect payouts(terms, loss) == dollar_by_dollar(terms, loss)
}

test "a settlement with clauses matches paying a dollar at a time" (
  sketches: List<Sketch>,
  drawn: List<Clause>,
  amounts: [u8; 3],
) {
  terms = sketched(sketches) + drawn_clauses(drawn) + [coverage(9, 110, [building, stock, signs])]
  damages = List.filled_by(3, at => Damage.to(aged_items[at], amounts[at]))
  loss = Loss { peril: :fire, damages: damages.filter(it => it.amount > 0), items: aged_items }
  expect payouts(terms, loss) == dollar_by_dollar(terms, loss)
}

test "a settlement with equally narrow deductibles matches paying a dollar at a time" (
  drawn: List<Rival>,
  excluded: (Bool, Bool),
  amounts: [u8; 3],
) {
  var terms = rivals(drawn) + [coverage(9, 180, [building, stock, signs])]
  if excluded == (true, true) { terms.push(exclusion(8, on: [stock])) }
  damages = List.filled_by(3, at => Damage.to(small_items[at], amounts[at]))
  loss = Loss { peril: :fire, damages: damages.filter(it => it.amount > 0), items: small_items }
  expect payouts(terms, loss) == dollar_by_dollar(terms, loss)
}
