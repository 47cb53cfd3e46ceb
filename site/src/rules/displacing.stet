// A narrow coverage pays in place of a broad one, and not on top of it, even if it's the smaller.
import ./precedence { cover_for, size_of }
import ./terms { Item, Peril, Term }

// The largest of the larger coverages that this one pays in place of. The Policies tab names it.
pub fn displaced_by(terms: [Term], items: [Item], term: Term) -> Term? {
  proved require terms.all_distinct(it => it.id)
  claim (result is none) == every other in terms { not displaces(terms, items, term, other) }
  claim if result is some(largest) {
    terms.has(largest) and displaces(terms, items, term, largest) and every other in terms {
      if displaces(terms, items, term, other) { size_of(other.rule) <= size_of(largest.rule) }
    }
  }

  if not term.is_coverage() or not terms.has(term) { return none }
  terms
    .filter(other => other.is_coverage() and not term.is_as_large_as(other))
    .filter(other => items.any(item => pays_instead(terms, item, term, other)))
    .max_by(other => other.limit() else 0)
}

fn pays_instead(terms: [Term], item: Item, term: Term, other: Term) -> Bool {
  Peril.all.any(
    peril => item.is_at_risk_from(peril)
      and term.scope.has(peril, item.id)
      and other.scope.has(peril, item.id)
      and cover_for(terms, peril, item.id) == :under(term.id)
  )
}

spec fn displaces(terms: [Term], items: [Item], term: Term, other: Term) -> Bool {
  terms.has(term)
    and other.rule is :coverage(limit)
    and limit > size_of(term.rule)
    and any item in items {
      any peril: Peril {
        item.is_at_risk_from(peril)
          and other.scope.has(peril, item.id)
          and cover_for(terms, peril, item.id) == :under(term.id)
      }
    }
}
