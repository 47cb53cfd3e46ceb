// Works out what one policy pays for one loss. Each item's damage is assessed (assessment.stet),
// then given the deductible that it bears (deductibles.stet), and then paid here.
import ./assessment {
  Assessment, is_depreciated_rightly, is_penalized_rightly, is_spared_if_insured, net_of,
}
import ./deductibles {
  Bearer, bearers_of, bears_the_right_deductible, deductible_owed, owed_on, value_bearing,
}
import ./loss { Loss }
import ./money { Dollars }
import ./precedence { cover_for, is_covered }
import ./terms { Id, Peril, Scope, Term, amount_of, find_term, list_the_same }

// What became of the damage to one item, once the whole loss is settled.
pub data Line {
  assessed: Assessment,
  deductible: Id?,
  deducted: Dollars,
  paid: Dollars,
  // The limit that ran out, if one kept this line from being paid in full.
  capped_by: Id?,
}

pub fn Line.over_limit(self) -> Int { @assessed.net() - @assessed.uncovered() - @deducted - @paid }

pub fn total_paid(lines: [Line]) -> Int { lines.sum(line => line.paid) }

pub fn paid_from(lines: [Line], term: Term, peril: Peril) -> Int {
  claim result == used_of(term, lines, peril)

  lines.sum(line => if line.assessed.draws_on(term, peril) { line.paid } else { 0 })
}

pub fn deducted_by(lines: [Line], deductible: Id) -> Int {
  lines.sum(line => if line.deductible == deductible { line.deducted } else { 0 })
}

// The whole of a deductible for this loss, which may depend on the value of all that it governs.
pub fn full_deductible(term: Term, lines: [Line]) -> Int {
  value = lines.sum(it => if it.deductible == term.id { it.assessed.damage.value } else { 0 })
  term.deducts(value)
}

// The clauses come first. Then a deductible is taken once for the whole loss, and before any limit.
// Deductibles and limits are both used up in the order of the damages.
pub fn settle(terms: [Term], loss: Loss) -> List<Line> {
  proved require terms.all_distinct(term => term.id)
  claim result.map(line => line.assessed.damage) == loss.damages

  // The payout never exceeds the loss, for any item or in all.
  claim every line in result {
    line.paid
      <= line.assessed.damage.amount
        - line.assessed.depreciated
        - line.assessed.penalty
        - line.deducted
  }

  claim result.sum(line => line.paid) <= loss.damages.sum(damage => damage.amount)

  // Nothing is paid unless a coverage answers for it, and no exclusion applies.
  claim every line in result {
    line.assessed.cover == cover_for(terms, loss.peril, line.assessed.damage.item)
      and (line.paid == 0 or is_covered(terms, loss.peril, line.assessed.damage.item))
  }

  // Depreciation comes off first, and then the smallest penalty that any coverage would bring.
  claim every line in result { is_depreciated_rightly(line.assessed, terms, loss.peril) }
  claim every line in result {
    is_penalized_rightly(line.assessed, terms, loss.items, loss.peril)
  }

  // There's no penalty where a coverage has its required limit.
  claim every line in result {
    is_spared_if_insured(line.assessed, terms, loss.items, loss.peril)
  }

  // No coverage pays more than its limit, and nor does all that's within a shared limit.
  claim is_within_limits(result, terms, loss.peril)

  // Only covered damage bears a deductible, and then just the one that governs it.
  claim every line in result {
    bears_the_right_deductible(line.assessed, line.deductible, terms, loss)
  }

  claim every line in result {
    if line.deductible is none { line.deducted == 0 }
  }

  // A deductible is taken once for the whole loss: all of it, or all that the clauses leave.
  claim every term in terms {
    taken_by(term, result) == min(owed_to(term, result), damage_under(term, result))
  }

  // Each item bears what the damage to those before it couldn't, whatever the limits are.
  claim every at, line in result {
    every term in terms {
      bears_its_part(line, result[..at], term, owed_to(term, result))
    }
  }

  // Covered damage is paid in full after its clauses and deductible, unless it or an earlier item
  // has used up a limit.
  claim every at, line in result {
    is_paid_all_it_can_be(line, result[..at + 1], terms, loss.peril)
  }

  bearers = bearers_of(terms, loss)
  var lines = List<Line>()
  for done, bearer in bearers {
    // Each line takes only the room that earlier ones left, so a limit that's used up stays so.
    invariant is_within_limits(lines, terms, loss.peril)
    invariant every at, line in lines {
      is_paid_all_it_can_be(line, lines[..at + 1], terms, loss.peril)
    }

    // A line keeps its bearer's value and deductible, and so what's owed stays the same.
    invariant every term in terms {
      value_under(term, lines) == value_bearing(term, bearers[..done])
    }

    invariant every term in terms {
      taken_by(term, lines) == min(owed_on(term, bearers), damage_under(term, lines))
    }

    invariant every at, line in lines {
      every term in terms {
        bears_its_part(line, lines[..at], term, owed_on(term, bearers))
      }
    }

    Bearer { assessed, deductible } = bearer
    var deducted: Dollars = 0, paid: Dollars = 0, capped_by: Id? = none
    if assessed.is_covered() {
      deducted = min(assessed.net(), deductible_left(terms, deductible, bearers, lines))
      (paid, capped_by) = payable(assessed, deducted, terms, loss.peril, lines)
    }

    lines.push(Line { assessed, deductible, deducted, paid, capped_by })
  }

  lines
}

// How much of a deductible the lines that are already settled haven't met.
fn deductible_left(terms: [Term], deductible: Id?, bearers: [Bearer], settled: [Line]) -> Int {
  proved require terms.all_distinct(term => term.id)
  claim if deductible is none { result == 0 }
  claim every term in terms {
    if deductible == term.id {
      result == max(0, owed_on(term, bearers) - taken_by(term, settled))
    }
  }

  id = deductible else return 0
  term = find_term(terms, id) else panic("a line's deductible is one of the terms")
  max(0, deductible_owed(term, bearers) - deducted_by(settled, id))
}

// How much of some damage can be paid, and the limit that stops it from being more.
fn payable(
  assessed: Assessment,
  deducted: Dollars,
  terms: [Term],
  peril: Peril,
  settled: [Line],
) -> (Dollars, Id?) {
  claim result.0 <= net_of(assessed) - deducted
  claim every term in terms {
    if counts_toward(term, assessed, peril) and term.limit() is some(limit) {
      used_of(term, settled, peril) + result.0 <= limit
    }
  }

  claim result.0 == net_of(assessed) - deducted or any term in terms {
    counts_toward(term, assessed, peril)
      and term.limit() is some(limit)
      and used_of(term, settled, peril) + result.0 == limit
  }

  var paid: Dollars = assessed.net() - deducted, capped_by: Id? = none
  for term in terms {
    limit = term.limit() else continue
    if not assessed.draws_on(term, peril) { continue }
    left = limit - paid_from(settled, term, peril)
    if left < paid { (paid, capped_by) = (left, term.id) }
  }

  (paid, capped_by)
}

// No loss bears two deductibles that list the same perils and items. Forms and files refuse a term
// that repeats a peril or an item.
pub proof fn like_deductibles_never_stack(terms: [Term], loss: Loss, one: Term, other: Term) {
  require terms.all_distinct(term => term.id), terms.has(one), terms.has(other)
  require repeats_nothing(one.scope), repeats_nothing(other.scope)

  claim if list_the_same(one.scope, other.scope)
      and settle(terms, loss) returns lines
      and lines.any(line => line.deductible == one.id)
      and lines.any(line => line.deductible == other.id) {
    one == other
  }
}

spec fn repeats_nothing(scope: Scope) -> Bool {
  scope.perils.all_distinct(peril => peril) and scope.items.all_distinct(item => item)
}

pub spec fn is_within_limits(lines: [Line], terms: [Term], peril: Peril) -> Bool {
  every term in terms {
    if term.rule is :coverage(limit) | :shared_limit(limit) { used_of(term, lines, peril) <= limit }
  }
}

spec fn is_paid_all_it_can_be(line: Line, lines: [Line], terms: [Term], peril: Peril) -> Bool {
  line.assessed.cover is not :under(_)
    or line.paid + line.deducted == net_of(line.assessed)
    or any term in terms {
      counts_toward(term, line.assessed, peril)
        and term.limit() is some(limit)
        and used_of(term, lines, peril) == limit
    }
}

spec fn used_of(term: Term, lines: [Line], peril: Peril) -> Int {
  lines.sum(line => if counts_toward(term, line.assessed, peril) { line.paid } else { 0 })
}

spec fn counts_toward(term: Term, assessed: Assessment, peril: Peril) -> Bool {
  (term.rule is :coverage(_) and assessed.cover == :under(term.id))
    or (term.rule is :shared_limit(_) and term.scope.has(peril, assessed.damage.item))
}

// `owed` is the whole of the deductible for this loss.
spec fn bears_its_part(line: Line, earlier: [Line], term: Term, owed: Int) -> Bool {
  if line.deductible == term.id {
    line.deducted == min(net_of(line.assessed), max(0, owed - damage_under(term, earlier)))
  } else {
    true
  }
}

// A percentage or a waiting period is of the full value of the items that the deductible governs.
spec fn owed_to(term: Term, lines: [Line]) -> Int {
  if term.rule is :deductible(kind) { amount_of(kind, value_under(term, lines)) } else { 0 }
}

spec fn value_under(term: Term, lines: [Line]) -> Int {
  lines.sum(line => if line.deductible == term.id { line.assessed.damage.value } else { 0 })
}

spec fn damage_under(term: Term, lines: [Line]) -> Int {
  lines.sum(line => if line.deductible == term.id { net_of(line.assessed) } else { 0 })
}

spec fn taken_by(term: Term, lines: [Line]) -> Int {
  lines.sum(line => if line.deductible == term.id { line.deducted } else { 0 })
}
