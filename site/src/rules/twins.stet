// Two coverages of one policy are twins if they list the very same perils and items. One of them
// pays, and the others are idle.
import ./precedence { comes_first, cover_for, rank }
import ./terms { Id, Peril, Term, list_the_same }

pub fn are_twins(a: Term, b: Term) -> Bool {
  claim result
    == (a != b
      and a.rule is :coverage(_)
      and b.rule is :coverage(_)
      and list_the_same(a.scope, b.scope))

  a != b and a.is_coverage() and b.is_coverage() and a.scope.lists_same_as(b.scope)
}

pub fn has_twin(terms: [Term], term: Term) -> Bool {
  claim result == any other in terms { are_twins(other, term) }

  terms.any(other => are_twins(other, term))
}

// Only the largest of some twins ever pays, or the first of those that are equally large.
pub fn is_idle_twin(terms: [Term], term: Term) -> Bool {
  claim if terms.find(term) is some(own) {
    result == any other, twin in terms { are_twins(twin, term) and comes_first(terms, other, own) }
  }

  claim if result { has_twin(terms, term) }

  at = terms.find(term) else return false
  terms[..at].any(earlier => are_twins(earlier, term) and rank(earlier) <= rank(term))
    or terms[at..].any(later => are_twins(later, term) and rank(later) < rank(term))
}

// The Policies tab says so beside it.
pub proof fn idle_twin_never_pays(terms: [Term], term: Term, peril: Peril, item: Id) {
  require terms.all_distinct(it => it.id)

  claim if is_idle_twin(terms, term) { cover_for(terms, peril, item) != :under(term.id) }
}
