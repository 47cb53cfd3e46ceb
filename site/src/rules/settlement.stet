// Works out what one policy pays for one loss.
import ./clauses {
  Requirement, cash_value_for, depreciation_of, is_at_cash_value, is_coverage_for,
  mildest_takes_least, penalty_under, percent_required, required_of, requirement_for,
}
import ./loss { Damage, Loss }
import ./money { Dollars }
import ./precedence {
  Cover, coinsurance_for, cover_for, is_covered, is_narrowest_deductible, narrowest_deductibles,
}
import ./terms { Id, Item, Peril, Scope, Term, amount_of, find_term, list_the_same }

// What became of the damage to one item.
pub data Line {
  damage: Damage,
  cover: Cover,
  cash_value: Id? = none,
  depreciated: Dollars = 0,
  coinsurance: Id? = none,
  requirement: Requirement? = none,
  penalty: Dollars = 0,
  // The narrowest deductibles that reach it. The whole loss decides which of them it bears.
  contenders: List<Id> = [],
  deductible: Id? = none,
  deducted: Dollars = 0,
  paid: Dollars = 0,
  // The limit that ran out, if one kept this line from being paid in full.
  capped_by: Id? = none,
}

pub fn Line.is_covered(self) -> Bool { @cover is :under(_) }

pub fn Line.uncovered(self) -> Int {
  if @is_covered() { 0 } else { @damage.amount }
}

// What the clauses leave of the damage, for a deductible and the limits to work on.
pub fn Line.net(self) -> Int {
  claim result == net_of(self)

  @damage.amount - @depreciated - @penalty
}

// The penalty that this line's coinsurance takes, or would take, off some amount.
pub fn Line.penalty_on(self, left: Dollars) -> Dollars { @requirement?.penalty(left) else 0 }

pub fn Line.is_penalized_more_than(self, other: Line) -> Bool {
  own = @requirement else return false
  if other.requirement is some(rival) { own.is_harsher_than(rival) } else { not own.is_met() }
}

spec fn net_of(line: Line) -> Int { line.damage.amount - line.depreciated - line.penalty }

pub fn Line.over_limit(self) -> Int { @net() - @uncovered() - @deducted - @paid }

// Whether what's paid for this line uses up the term's limit.
pub fn Line.draws_on(self, term: Term, peril: Peril) -> Bool {
  match term.rule {
    :coverage(_) => @cover == :under(term.id)
    :shared_limit(_) => term.scope.has(peril, @damage.item)
    else => false
  }
}

pub fn total_paid(lines: [Line]) -> Int { lines.sum(line => line.paid) }

pub fn paid_from(lines: [Line], term: Term, peril: Peril) -> Int {
  claim result == used_of(term, lines, peril)

  lines.sum(line => if line.draws_on(term, peril) { line.paid } else { 0 })
}

pub fn deducted_by(lines: [Line], deductible: Id) -> Int {
  lines.sum(line => if line.deductible == deductible { line.deducted } else { 0 })
}

// The clauses come first. Then a deductible is taken once for the whole loss, and before any limit.
// Deductibles and limits are both used up in the order of the damages.
pub fn settle(terms: [Term], loss: Loss) -> List<Line> {
  proved require terms.all_distinct(term => term.id)
  claim result.map(line => line.damage) == loss.damages

  // The payout never exceeds the loss, for any item or in all.
  claim every line in result {
    line.paid <= line.damage.amount - line.depreciated - line.penalty - line.deducted
  }

  claim result.sum(line => line.paid) <= loss.damages.sum(damage => damage.amount)

  // Nothing is paid unless a coverage answers for it, and no exclusion applies.
  claim every line in result {
    line.cover == cover_for(terms, loss.peril, line.damage.item)
      and (line.paid == 0 or is_covered(terms, loss.peril, line.damage.item))
  }

  // Depreciation comes off first, and then the smallest penalty that any coverage would bring.
  claim every line in result { is_depreciated_rightly(line, terms, loss.peril) }
  claim every line in result { is_penalized_rightly(line, terms, loss.items, loss.peril) }

  // There's no penalty where a coverage has its required limit.
  claim every line in result { is_spared_if_insured(line, terms, loss.items, loss.peril) }

  // No coverage pays more than its limit, and nor does all that's within a shared limit.
  claim is_within_limits(result, terms, loss.peril)

  // Covered damage is paid in full after its clauses and deductible, unless a limit is used up.
  claim every line in result { is_paid_all_it_can_be(line, result, terms, loss.peril) }

  // Only covered damage bears a deductible, and then just the one that governs it.
  claim every line in result { bears_the_right_deductible(line, terms, loss) }

  claim every line in result {
    if line.deductible is none { line.deducted == 0 }
  }

  // A deductible is taken once for the whole loss: all of it, or all that the clauses leave.
  claim every term in terms {
    taken_by(term, result) == min(owed_to(term, result), damage_under(term, result))
  }

  // Each item bears what the damage to those before it couldn't, whatever the limits are.
  claim every at, line in result { bears_its_part(line, result[..at], result, terms) }

  // Nor is an item paid less to leave some of a limit for a later one.
  claim every at, line in result {
    is_paid_all_it_can_be(line, result[..at + 1], terms, loss.peril)
  }

  unpaid = unpaid_lines(terms, loss)
  var lines = List<Line>()
  for done, blank in unpaid {
    // Each line takes only the room that earlier ones left, so a limit that's used up stays so.
    invariant is_within_limits(lines, terms, loss.peril)
    invariant every line in lines { is_paid_all_it_can_be(line, lines, terms, loss.peril) }
    invariant every at, line in lines {
      is_paid_all_it_can_be(line, lines[..at + 1], terms, loss.peril)
    }

    // Settling a line leaves its value and its deductible as they were, and so what's owed.
    invariant every term in terms {
      value_under(term, lines) == value_under(term, unpaid[..done])
    }

    invariant every term in terms {
      taken_by(term, lines) == min(owed_to(term, unpaid), damage_under(term, lines))
    }

    invariant every at, line in lines { bears_its_part(line, lines[..at], unpaid, terms) }

    var line = blank
    if line.cover is :under(_) {
      line.deducted = min(line.net(), deductible_left(terms, line, unpaid, lines))
      (line.paid, line.capped_by) = payable(line, terms, loss.peril, lines)
    }

    lines.push(line)
  }

  lines
}

// No loss bears two deductibles that list the same perils and items. Forms and files refuse a term
// that repeats a peril or an item.
pub proof fn like_deductibles_never_stack(terms: [Term], loss: Loss, one: Term, other: Term) {
  require terms.all_distinct(term => term.id), terms.has(one), terms.has(other)
  require repeats_nothing(one.scope), repeats_nothing(other.scope)

  claim if list_the_same(one.scope, other.scope)
      and settle(terms, loss) returns lines
      and lines.any(line => line.deductible == one.id)
      and lines.any(line => line.deductible == other.id) {
    one == other
  }
}

spec fn repeats_nothing(scope: Scope) -> Bool {
  scope.perils.all_distinct(peril => peril) and scope.items.all_distinct(item => item)
}

spec fn bears_the_right_deductible(line: Line, terms: [Term], loss: Loss) -> Bool {
  item = line.damage.item
  if line.cover is :under(_)
      and terms.any(term => term.rule is :deductible(_) and term.scope.has(loss.peril, item)) {
    any at, term in terms {
      line.deductible == term.id and is_deducter(terms, at, loss, item)
    }
  } else {
    line.deductible is none
  }
}

// Of the narrowest deductibles it's the largest for the whole loss, or the first entered of equals.
spec fn is_deducter(terms: [Term], at: Int, loss: Loss, item: Id) -> Bool {
  0 <= at < terms.size
    and is_narrowest_deductible(terms, terms[at], loss.peril, item)
    and every other, rival in terms {
      if is_narrowest_deductible(terms, rival, loss.peril, item) {
        (own, rivals) = (whole_size(terms, terms[at], loss), whole_size(terms, rival, loss))
        own > rivals or (own == rivals and at <= other)
      }
    }
}

spec fn whole_size(terms: [Term], term: Term, loss: Loss) -> Int {
  value = loss.damages.sum(
    damage => if is_covered(terms, loss.peril, damage.item)
        and is_narrowest_deductible(terms, term, loss.peril, damage.item) {
      damage.value
    } else {
      0
    }
  )

  if term.rule is :deductible(kind) { amount_of(kind, value) } else { 0 }
}

// Covered damage loses its item's depreciation once, however many cash value clauses reach it.
spec fn is_depreciated_rightly(line: Line, terms: [Term], peril: Peril) -> Bool {
  line.depreciated
    == if line.cover is :under(_) and is_at_cash_value(terms, peril, line.damage.item) {
      line.damage.amount * line.damage.depreciation / 100
    } else {
      0
    }
}

spec fn is_penalized_rightly(line: Line, terms: [Term], items: [Item], peril: Peril) -> Bool {
  item = line.damage.item
  if line.cover is :under(_)
      and coinsurance_for(terms, peril, item)?.rule is some(:coinsurance(percent)) {
    left = line.damage.amount - line.depreciated
    coverages = terms.filter(term => is_coverage_for(term, peril, item))
    coverages.any(it => line.penalty == penalty_under(terms, items, peril, it, percent, left))
      and coverages.all(it => line.penalty <= penalty_under(terms, items, peril, it, percent, left))
  } else {
    line.penalty == 0
  }
}

spec fn is_spared_if_insured(line: Line, terms: [Term], items: [Item], peril: Peril) -> Bool {
  every term in terms {
    if term.rule is :coverage(limit)
        and term.scope.has(peril, line.damage.item)
        and limit >= required_of(
          terms,
          items,
          peril,
          term,
          percent_required(terms, peril, line.damage.item),
        ) {
      line.penalty == 0
    }
  }
}

pub spec fn is_within_limits(lines: [Line], terms: [Term], peril: Peril) -> Bool {
  every term in terms {
    if term.rule is :coverage(limit) | :shared_limit(limit) { used_of(term, lines, peril) <= limit }
  }
}

spec fn is_paid_all_it_can_be(line: Line, lines: [Line], terms: [Term], peril: Peril) -> Bool {
  line.cover is not :under(_) or line.paid + line.deducted == net_of(line) or any term in terms {
    counts_toward(term, line, peril)
      and term.limit() is some(limit)
      and used_of(term, lines, peril) == limit
  }
}

spec fn used_of(term: Term, lines: [Line], peril: Peril) -> Int {
  lines.sum(line => if counts_toward(term, line, peril) { line.paid } else { 0 })
}

spec fn counts_toward(term: Term, line: Line, peril: Peril) -> Bool {
  (term.rule is :coverage(_) and line.cover == :under(term.id))
    or (term.rule is :shared_limit(_) and term.scope.has(peril, line.damage.item))
}

spec fn bears_its_part(line: Line, earlier: [Line], all_lines: [Line], terms: [Term]) -> Bool {
  every term in terms {
    if line.deductible == term.id {
      unmet = max(0, owed_to(term, all_lines) - damage_under(term, earlier))
      line.deducted == min(net_of(line), unmet)
    }
  }
}

// A percentage or a waiting period is of the full value of the items that the deductible governs.
spec fn owed_to(term: Term, lines: [Line]) -> Int {
  if term.rule is :deductible(kind) { amount_of(kind, value_under(term, lines)) } else { 0 }
}

spec fn value_under(term: Term, lines: [Line]) -> Int {
  lines.sum(line => if line.deductible == term.id { line.damage.value } else { 0 })
}

spec fn damage_under(term: Term, lines: [Line]) -> Int {
  lines.sum(line => if line.deductible == term.id { net_of(line) } else { 0 })
}

spec fn taken_by(term: Term, lines: [Line]) -> Int {
  lines.sum(line => if line.deductible == term.id { line.deducted } else { 0 })
}

// The lines of a loss, each with the deductible that it bears, before any is taken.
pub fn unpaid_lines(terms: [Term], loss: Loss) -> List<Line> {
  proved require terms.all_distinct(term => term.id)
  claim every line in result { bears_the_right_deductible(line, terms, loss) }

  // All that `classify` claims of each line still holds.
  claim result.map(line => line.damage) == loss.damages
  claim every line in result {
    line.cover == cover_for(terms, loss.peril, line.damage.item)
      and line.deducted == 0
      and line.paid == 0
      and net_of(line) >= 0
      and is_depreciated_rightly(line, terms, loss.peril)
      and is_penalized_rightly(line, terms, loss.items, loss.peril)
      and is_spared_if_insured(line, terms, loss.items, loss.peril)
  }

  classified = loss.damages.map(damage => classify(terms, loss.items, loss.peril, damage))

  // A line's contenders are the deductibles that the rule sizes for it, and they're sized alike.
  prove every line in classified {
    every term in terms {
      line.contenders.has(term.id)
        == (line.cover is :under(_)
          and is_narrowest_deductible(terms, term, loss.peril, line.damage.item))
    }
  }

  prove every term in terms { size_in(classified, term) == whole_size(terms, term, loss) }
  classified.map(line => Line { ..line, deductible: largest_contender(terms, line, classified) })
}

// Each is sized on the value of all the lines that it contends for. The first of equals is taken.
fn largest_contender(terms: [Term], line: Line, lines: [Line]) -> Id? {
  proved require terms.all_distinct(term => term.id)
  proved require every id in line.contenders { terms.any(term => term.id == id) }
  claim (result is none) == line.contenders.is_empty()
  claim if result is some(id) {
    any at, term in terms { term.id == id and leads(terms, at, line, lines) }
  }

  if line.contenders.size <= 1 { return line.contenders.first() }
  contending = terms.filter(term => line.contenders.has(term.id))
  contending.max_by(term => term.deducts(value_contended(term, lines)))?.id
}

fn value_contended(term: Term, lines: [Line]) -> Int {
  lines.sum(line => if line.contenders.has(term.id) { line.damage.value } else { 0 })
}

spec fn leads(terms: [Term], at: Int, line: Line, lines: [Line]) -> Bool {
  0 <= at < terms.size and line.contenders.has(terms[at].id) and every other, rival in terms {
    (own, rivals) = (size_in(lines, terms[at]), size_in(lines, rival))
    if line.contenders.has(rival.id) { own > rivals or (own == rivals and at <= other) }
  }
}

spec fn size_in(lines: [Line], term: Term) -> Int {
  value = lines.sum(line => if line.contenders.has(term.id) { line.damage.value } else { 0 })
  if term.rule is :deductible(kind) { amount_of(kind, value) } else { 0 }
}

// Finds the terms that govern some damage and what the clauses take, but pays nothing yet.
pub fn classify(terms: [Term], items: [Item], peril: Peril, damage: Damage) -> Line {
  claim result.damage == damage and result.cover == cover_for(terms, peril, damage.item)
  claim result.deducted == 0 and result.paid == 0 and net_of(result) >= 0
  claim result.cover is :under(_) or result.contenders.is_empty()
  claim if result.cover is :under(_) {
    result.contenders == narrowest_deductibles(terms, peril, damage.item)
  }

  claim is_depreciated_rightly(result, terms, peril)
  claim is_penalized_rightly(result, terms, items, peril)
  claim is_spared_if_insured(result, terms, items, peril)

  var line = Line { damage, cover: cover_for(terms, peril, damage.item) }
  if not line.is_covered() { return line }

  line.contenders = narrowest_deductibles(terms, peril, damage.item)

  // The search settles many thousands of lines, and most policies have no clause to look for.
  if not terms.any(term => term.is_clause()) { return line }

  line.cash_value = cash_value_for(terms, peril, damage.item)
  if line.cash_value is not none {
    line.depreciated = depreciation_of(damage.amount, damage.depreciation)
  }

  if coinsurance_for(terms, peril, damage.item) is some(clause) {
    requirement = requirement_for(terms, items, peril, damage.item, clause.requires())
      else panic("covered damage has a coverage")
    line.coinsurance = clause.id
    line.requirement = requirement
    line.penalty = requirement.penalty(damage.amount - line.depreciated)
    proof mildest_takes_least(
      terms,
      items,
      peril,
      damage.item,
      clause.requires(),
      damage.amount - line.depreciated,
    )
  }

  line
}

// The whole of a deductible for this loss, which may depend on the value of all that it governs.
pub fn full_deductible(term: Term, lines: [Line]) -> Int {
  term.deducts(lines.sum(line => if line.deductible == term.id { line.damage.value } else { 0 }))
}

fn deductible_left(terms: [Term], line: Line, all_lines: [Line], settled: [Line]) -> Int {
  proved require terms.all_distinct(term => term.id)
  claim if line.deductible is none { result == 0 }
  claim every term in terms {
    if line.deductible == term.id {
      result == max(0, owed_to(term, all_lines) - taken_by(term, settled))
    }
  }

  id = line.deductible else return 0
  term = find_term(terms, id) else panic("a line's deductible is one of the terms")
  max(0, full_deductible(term, all_lines) - deducted_by(settled, id))
}

// How much of a line can be paid, and the limit that stops it from being more.
fn payable(line: Line, terms: [Term], peril: Peril, settled: [Line]) -> (Dollars, Id?) {
  claim result.0 <= net_of(line) - line.deducted
  claim every term in terms {
    if counts_toward(term, line, peril) and term.limit() is some(limit) {
      used_of(term, settled, peril) + result.0 <= limit
    }
  }

  claim result.0 == net_of(line) - line.deducted or any term in terms {
    counts_toward(term, line, peril)
      and term.limit() is some(limit)
      and used_of(term, settled, peril) + result.0 == limit
  }

  var paid: Dollars = line.net() - line.deducted, capped_by: Id? = none
  for term in terms {
    limit = term.limit() else continue
    if not line.draws_on(term, peril) { continue }
    left = limit - paid_from(settled, term, peril)
    if left < paid { (paid, capped_by) = (left, term.id) }
  }

  (paid, capped_by)
}
