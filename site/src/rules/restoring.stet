// Drafts the endorsement that would undo a cut, for the broker to take to the insurer.
import ./assessment { assess }
import ./cuts { Cut, find_cuts }
import ./loss { Event, Loss }
import ./policy { Endorsement }
import ./review { continues }
import ./story { terms_behind }
import ./terms { Id, Item, Peril, Rule, Scope, Term }
import ./money { Dollars, max_dollars }
import ./trial { Sides, Trial }

// The endorsement takes the id `first_id`, and its terms take those that follow.
pub fn restoring(cut: Cut, sides: Sides, items: [Item], first_id: Id) -> Endorsement {
  behind = terms_behind(cut, sides)
  var adds: List<Term> = match cut.reason {
    :removed => [cut.term]
    :narrowed => [Term { ..cut.term, scope: Scope { perils: cut.perils, items: cut.items } }]
    :stacked => [cut.term]
    :combined => behind.expiring
    :cash_value(_) | :coinsurance(_) | :penalty =>
      return replacing_clause(cut, sides, items, first_id)
    :excluded =>
      behind.expiring.filter(term => term.rule is :shared_limit(_) and not is_kept(term, sides))
    :deductible => [Term { ..cut.term, rule: lowest_deductible(behind.expiring, items) }]
    :limit => [raised_limit(cut, sides, items)]
    :penalized_limit(_, enough) => [raised_limit(cut, sides, items, at_least: enough)]
    :unused_limit(was) => [Term { ..cut.term, rule: was.rule }]
  }

  for term in behind.renewal {
    if term.rule is :exclusion { adds.append(rest_of(term, cut, items)) }
  }

  for at, edit term in adds { term.id = first_id + 1 + at }
  name = "Restore {behind.expiring.first()?.name else cut.term.name}"
  Endorsement { id: first_id, name, deletes: behind.renewal.map(term => term.id), adds }
}

// The expiring policy's clauses of that kind go in its place, but for those that the renewal has
// too. If they wouldn't restore the cut, it's only deleted.
fn replacing_clause(cut: Cut, sides: Sides, items: [Item], first_id: Id) -> Endorsement {
  without = Sides { ..sides, renewal: sides.renewal.filter(term => term.id != cut.term.id) }
  var adds = sides.expiring.filter(
    term => term.is_same_kind_of_clause(cut.term) and not is_kept(term, without)
  )
  for at, edit term in adds { term.id = first_id + 1 + at }

  deletion = Endorsement { id: first_id, name: "Delete {cut.term.name}", deletes: [cut.term.id] }
  if adds.is_empty() { return deletion }

  quoted = find_cuts(sides, items)
  left = find_cuts(Sides { ..without, renewal: without.renewal + adds }, items)
  if left.any(it => continues(it, cut) and not quoted.any(was => was.is_same_as(it))) {
    return deletion
  }

  Endorsement { ..deletion, name: "Restore {adds[0].name}", adds }
}

fn is_kept(term: Term, sides: Sides) -> Bool {
  sides.renewal.any(it => it.rule == term.rule and it.scope == term.scope)
}

fn lowest_deductible(terms: [Term], items: [Item]) -> Rule {
  value = items.sum(item => item.value)
  terms.min_by(term => term.deducts(value))?.rule else :deductible(:flat(0))
}

// No deductible is taken off what the expiring policy paid, since another item could have borne it.
fn raised_limit(cut: Cut, sides: Sides, items: [Item], at_least: Dollars = 0) -> Term {
  undeducted = Sides { ..sides, expiring: sides.expiring.filter(term => not term.is_deductible()) }
  payouts = cut.perils.map(peril => {
    event = Event(peril, items)
    damages = event.ceilings.filter(damage => {
      assessed = assess(sides.renewal, items, peril, damage)
      assessed.is_covered() and assessed.draws_on(cut.term, peril)
    })

    Trial(undeducted, Loss { peril, damages, items: event.items }).expiring_pays()
  })

  paid: Dollars = min(payouts.max() else panic("a lower limit has a peril"), max_dollars)
  limit = max(paid, at_least)
  Term {
    ..cut.term,
    rule: if cut.term.is_coverage() { :coverage(limit) } else { :shared_limit(limit) },
  }
}

// Deleting an exclusion could buy more than was lost, so this puts back the parts that weren't a
// cut: its other perils, and its other items that the cut's perils can damage.
fn rest_of(exclusion: Term, cut: Cut, items: [Item]) -> List<Term> {
  excluded = Peril.all.filter(peril => exclusion.scope.has_peril(peril))
  other_perils = excluded.filter(peril => not cut.perils.has(peril))
  freed = excluded.filter(peril => cut.perils.has(peril))
  other_items =
    items.filter(item => exclusion.scope.has_item(item.id) and not cut.items.has(item.id))
  still_out =
    other_items.filter(item => freed.any(peril => item.is_at_risk_from(peril))).map(item => item.id)

  var rest = List<Term>()
  if not other_perils.is_empty() {
    rest.push(Term { ..exclusion, scope: Scope { ..exclusion.scope, perils: other_perils } })
  }

  if not still_out.is_empty() {
    rest.push(Term { ..exclusion, scope: Scope { perils: freed, items: still_out } })
  }

  rest
}
