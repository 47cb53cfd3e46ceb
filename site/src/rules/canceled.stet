// A coverage is canceled if it lists some damage that can happen, and exclusions reach all of that.
import ./precedence { cover_for, excludes }
import ./terms { Item, Peril, Term }

pub fn is_canceled(terms: [Term], items: [Item], term: Term) -> Bool {
  claim result
    == (terms.has(term)
      and term.rule is :coverage(_)
      and (any item in items {
        any peril: Peril { is_exposed(term, peril, item) }
      })
      and every item in items {
        every peril: Peril {
          if is_exposed(term, peril, item) { terms.any(it => excludes(it, peril, item.id)) }
        }
      })

  term.is_coverage()
    and terms.has(term)
    and items.any(item => Peril.all.any(peril => is_exposed(term, peril, item)))
    and items.all(
      item => Peril.all.all(
        peril => not is_exposed(term, peril, item)
          or cover_for(terms, peril, item.id) is :excluded(_)
      )
    )
}

// The Policies tab names this exclusion. Several may cancel a coverage between them, so it's the
// one that reaches the most of its damage.
pub fn canceled_by(terms: [Term], items: [Item], term: Term) -> Term? {
  claim (result is not none) == is_canceled(terms, items, term)
  claim if result is some(ban) {
    terms.has(ban) and any item in items {
      any peril: Peril {
        is_exposed(term, peril, item) and excludes(ban, peril, item.id)
      }
    }
  }

  if not is_canceled(terms, items, term) { return none }
  terms
    .filter(
      ban => ban.rule is :exclusion
        and items.any(item => Peril.all.any(peril => both_reach(ban, term, peril, item)))
    )
    .max_by(ban => items.sum(item => Peril.all.count(peril => both_reach(ban, term, peril, item))))
}

fn both_reach(ban: Term, term: Term, peril: Peril, item: Item) -> Bool {
  ban.scope.has(peril, item.id) and is_exposed(term, peril, item)
}

// Whether a term lists this damage, and the item can suffer it.
fn is_exposed(term: Term, peril: Peril, item: Item) -> Bool {
  claim result == (item.is_at_risk_from(peril) and term.scope.has(peril, item.id))

  term.scope.has(peril, item.id) and item.is_at_risk_from(peril)
}
