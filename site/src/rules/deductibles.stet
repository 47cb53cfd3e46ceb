// The second stage of a settlement: which deductible the damage to each item bears. The narrowest
// that reach it contend for it, and it bears the one that's the largest for the whole loss.
import ./assessment {
  Assessment, assess, is_depreciated_rightly, is_penalized_rightly, is_spared_if_insured, net_of,
}
import ./loss { Loss }
import ./precedence { breadth, cover_for, is_covered, is_narrower }
import ./terms { Id, Peril, Term, amount_of }

pub data Bearer { assessed: Assessment, deductible: Id? }

data Contest { assessed: Assessment, contenders: List<Id> }

pub fn bearers_of(terms: [Term], loss: Loss) -> List<Bearer> {
  proved require terms.all_distinct(term => term.id)
  claim every it in result {
    bears_the_right_deductible(it.assessed, it.deductible, terms, loss)
  }

  // All that `assess` claims of each one still holds.
  claim result.map(it => it.assessed.damage) == loss.damages
  claim every it in result {
    it.assessed.cover == cover_for(terms, loss.peril, it.assessed.damage.item)
      and net_of(it.assessed) >= 0
      and is_depreciated_rightly(it.assessed, terms, loss.peril)
      and is_penalized_rightly(it.assessed, terms, loss.items, loss.peril)
      and is_spared_if_insured(it.assessed, terms, loss.items, loss.peril)
  }

  contests = loss.damages.map(damage => {
    assessed = assess(terms, loss.items, loss.peril, damage)
    Contest { assessed, contenders: contenders_for(assessed, terms, loss.peril) }
  })

  // The contenders are the deductibles that the rule sizes for each item, and they're sized alike.
  prove every contest in contests {
    every term in terms {
      contest.contenders.has(term.id)
        == (contest.assessed.cover is :under(_)
          and is_narrowest_deductible(terms, term, loss.peril, contest.assessed.damage.item))
    }
  }

  prove every term in terms { size_in(contests, term) == whole_size(terms, term, loss) }
  contests.map(contest => Bearer {
    assessed: contest.assessed,
    deductible: largest_contender(terms, contest, contests),
  })
}

// The whole of a deductible, which is taken on the full value of the damaged items that bear it.
pub fn deductible_owed(term: Term, bearers: [Bearer]) -> Int {
  claim result == owed_on(term, bearers)

  value = bearers.sum(it => if it.deductible == term.id { it.assessed.damage.value } else { 0 })
  term.deducts(value)
}

pub fn contenders_for(assessed: Assessment, terms: [Term], peril: Peril) -> List<Id> {
  claim assessed.cover is :under(_) or result.is_empty()
  claim if assessed.cover is :under(_) {
    result == narrowest_deductibles(terms, peril, assessed.damage.item)
  }

  if assessed.is_covered() { narrowest_deductibles(terms, peril, assessed.damage.item) } else { [] }
}

fn narrowest_deductibles(terms: [Term], peril: Peril, item: Id) -> List<Id> {
  claim result.is_empty() == every term in terms {
    not (term.rule is :deductible(_) and term.scope.has(peril, item))
  }

  claim every id: Id {
    result.has(id) == any term in terms {
      term.id == id and is_narrowest_deductible(terms, term, peril, item)
    }
  }

  // The search asks this of many thousands of lines, so it's done in one pass.
  var found = List<Id>(), least = (0, 0)
  for at, term in terms {
    spec seen = terms[..at].filter(it => it.is_deductible() and it.scope.has(peril, item))

    invariant found.is_empty() == seen.is_empty()
    invariant seen.all(it => least <= breadth(it.scope))
    invariant every id: Id {
      found.has(id) == seen.any(it => it.id == id and breadth(it.scope) == least)
    }

    if not term.is_deductible() or not term.scope.has(peril, item) { continue }
    own = breadth(term.scope)
    if found.is_empty() or own < least {
      (found, least) = ([term.id], own)
    } else if own == least {
      found.push(term.id)
    }
  }

  found
}

// Each is sized on the value of all the items that it contends for. The first of equals is taken.
fn largest_contender(terms: [Term], contest: Contest, contests: [Contest]) -> Id? {
  proved require terms.all_distinct(term => term.id)
  proved require every id in contest.contenders { terms.any(term => term.id == id) }
  claim (result is none) == contest.contenders.is_empty()
  claim if result is some(id) {
    any at, term in terms { term.id == id and leads(terms, at, contest, contests) }
  }

  if contest.contenders.size <= 1 { return contest.contenders.first() }
  contending = terms.filter(term => contest.contenders.has(term.id))
  contending.max_by(term => term.deducts(value_contended(term, contests)))?.id
}

fn value_contended(term: Term, contests: [Contest]) -> Int {
  contests.sum(it => if it.contenders.has(term.id) { it.assessed.damage.value } else { 0 })
}

// Only covered damage bears a deductible, and then just the one that governs it.
pub spec fn bears_the_right_deductible(
  assessed: Assessment,
  deductible: Id?,
  terms: [Term],
  loss: Loss,
) -> Bool {
  item = assessed.damage.item
  if assessed.cover is :under(_)
      and terms.any(term => term.rule is :deductible(_) and term.scope.has(loss.peril, item)) {
    any at, term in terms { deductible == term.id and is_deducter(terms, at, loss, item) }
  } else {
    deductible is none
  }
}

// Of the narrowest deductibles it's the largest for the whole loss, or the first entered of equals.
spec fn is_deducter(terms: [Term], at: Int, loss: Loss, item: Id) -> Bool {
  0 <= at < terms.size
    and is_narrowest_deductible(terms, terms[at], loss.peril, item)
    and every other, rival in terms {
      if is_narrowest_deductible(terms, rival, loss.peril, item) {
        (own, rivals) = (whole_size(terms, terms[at], loss), whole_size(terms, rival, loss))
        own > rivals or (own == rivals and at <= other)
      }
    }
}

spec fn whole_size(terms: [Term], term: Term, loss: Loss) -> Int {
  value = loss.damages.sum(
    damage => if is_covered(terms, loss.peril, damage.item)
        and is_narrowest_deductible(terms, term, loss.peril, damage.item) {
      damage.value
    } else {
      0
    }
  )

  if term.rule is :deductible(kind) { amount_of(kind, value) } else { 0 }
}

// Whether a deductible reaches some damage, and no narrower one does.
spec fn is_narrowest_deductible(terms: [Term], term: Term, peril: Peril, item: Id) -> Bool {
  term.rule is :deductible(_) and term.scope.has(peril, item) and every rival in terms {
    if rival.rule is :deductible(_) and rival.scope.has(peril, item) {
      not is_narrower(rival.scope, term.scope)
    }
  }
}

spec fn leads(terms: [Term], at: Int, contest: Contest, contests: [Contest]) -> Bool {
  0 <= at < terms.size and contest.contenders.has(terms[at].id) and every other, rival in terms {
    (own, rivals) = (size_in(contests, terms[at]), size_in(contests, rival))
    if contest.contenders.has(rival.id) { own > rivals or (own == rivals and at <= other) }
  }
}

spec fn size_in(contests: [Contest], term: Term) -> Int {
  value = contests.sum(it => if it.contenders.has(term.id) { it.assessed.damage.value } else { 0 })
  if term.rule is :deductible(kind) { amount_of(kind, value) } else { 0 }
}

pub spec fn owed_on(term: Term, bearers: [Bearer]) -> Int {
  if term.rule is :deductible(kind) { amount_of(kind, value_bearing(term, bearers)) } else { 0 }
}

pub spec fn value_bearing(term: Term, bearers: [Bearer]) -> Int {
  bearers.sum(it => if it.deductible == term.id { it.assessed.damage.value } else { 0 })
}
