// Which term comes first, where several of one kind reach the same damage.
import ./terms { Id, Peril, Rule, Scope, Term }

// How a policy answers for one peril's damage to one item.
pub type Cover = under(coverage: Id) | excluded(by: Id) | missing

// An exclusion beats every coverage. Of several coverages the narrowest answers, and of equally
// narrow ones the largest.
pub fn cover_for(terms: [Term], peril: Peril, item: Id) -> Cover {
  claim (result is :under(_)) == is_covered(terms, peril, item)
  claim if result is :under(id) {
    any at, term in terms { term.id == id and is_payer(terms, at, peril, item) }
  }

  claim (result is :excluded(_)) == terms.any(term => excludes(term, peril, item))
  claim if result is :excluded(id) {
    any term in terms { term.id == id and excludes(term, peril, item) }
  }

  if terms.first_where(term => term.rule is :exclusion and term.scope.has(peril, item))
      is some(ban) {
    return :excluded(ban.id)
  }

  found = narrowest(terms, term => term.is_coverage() and term.scope.has(peril, item))
  if found is some(at) { :under(terms[at].id) } else { :missing }
}

// Of several coinsurance clauses the narrowest applies, and of equally narrow ones the highest.
pub fn coinsurance_for(terms: [Term], peril: Peril, item: Id) -> read Term? {
  claim (result is none) == every term in terms {
    not (term.rule is :coinsurance(_) and term.scope.has(peril, item))
  }

  claim if result is some(clause) {
    any at, term in terms { term == clause and is_coinsurer(terms, at, peril, item) }
  }

  terms[try narrowest(terms, term => term.is_coinsurance() and term.scope.has(peril, item))]
}

fn narrowest(terms: [Term], applies: fn(Term) -> Bool) -> Size? {
  claim (result is none) == every term in terms { not applies(term) }
  claim if result is some(at) {
    at < terms.size and applies(terms[at]) and every other, rival in terms {
      if applies(rival) { comes_first(terms, at, other) }
    }
  }

  var best: Size? = none
  for at, term in terms {
    if not applies(term) { continue }
    if best is some(rival) and rank(terms[rival]) <= rank(term) { continue }
    best = at
  }

  best
}

// The term with the lowest rank comes first.
pub fn rank(term: Term) -> ((Int, Int), Int) {
  amount: Int = term.limit() else term.requires()
  (breadth(term.scope), -amount)
}

// Perils count before items, so a flood deductible on everything is narrower than an all-peril
// deductible on signs.
pub fn breadth(scope: Scope) -> (Int, Int) {
  perils = if scope.perils.is_empty() { Peril.all.size } else { scope.perils.size }
  items = if scope.items.is_empty() { Int.max_value() } else { scope.items.size }
  (perils, items)
}

pub spec fn is_covered(terms: [Term], peril: Peril, item: Id) -> Bool {
  terms.any(term => term.rule is :coverage(_) and term.scope.has(peril, item))
    and not terms.any(term => term.rule is :exclusion and term.scope.has(peril, item))
}

pub spec fn excludes(term: Term, peril: Peril, item: Id) -> Bool {
  term.rule is :exclusion and term.scope.has(peril, item)
}

// Whether the term at this position is the coverage that comes first for some damage.
pub spec fn is_payer(terms: [Term], at: Int, peril: Peril, item: Id) -> Bool {
  0 <= at < terms.size
    and terms[at].rule is :coverage(_)
    and terms[at].scope.has(peril, item)
    and every other, rival in terms {
      if rival.rule is :coverage(_) and rival.scope.has(peril, item) {
        comes_first(terms, at, other)
      }
    }
}

// The same for a coinsurance clause, whose size is its percentage.
pub spec fn is_coinsurer(terms: [Term], at: Int, peril: Peril, item: Id) -> Bool {
  0 <= at < terms.size
    and terms[at].rule is :coinsurance(_)
    and terms[at].scope.has(peril, item)
    and every other, rival in terms {
      if rival.rule is :coinsurance(_) and rival.scope.has(peril, item) {
        comes_first(terms, at, other)
      }
    }
}

// Fewer perils come first, then fewer items, then the larger amount, and then the first entered.
pub spec fn comes_first(terms: [Term], at: Int, other: Int) -> Bool {
  require 0 <= at < terms.size, 0 <= other < terms.size

  (a, b) = (terms[at], terms[other])
  if is_narrower(a.scope, b.scope) or is_narrower(b.scope, a.scope) {
    is_narrower(a.scope, b.scope)
  } else if size_of(a.rule) != size_of(b.rule) {
    size_of(a.rule) > size_of(b.rule)
  } else {
    at <= other
  }
}

pub spec fn is_narrower(a: Scope, b: Scope) -> Bool {
  if peril_count(a) != peril_count(b) {
    peril_count(a) < peril_count(b)
  } else {
    a.items.size > 0 and (b.items.size == 0 or a.items.size < b.items.size)
  }
}

spec fn peril_count(scope: Scope) -> Int {
  if scope.perils.size == 0 { Peril.all.size } else { scope.perils.size }
}

pub spec fn size_of(rule: Rule) -> Int {
  match rule {
    :coverage(limit) | :shared_limit(limit) => limit
    :coinsurance(percent) => percent
    :deductible(_) | :exclusion | :cash_value => 0
  }
}
