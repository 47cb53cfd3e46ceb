// A limit falls when a coverage's counterpart has a lower one. Besides paying less, that can make a
// coinsurance penalty larger, and then the cut is the limit's.
import ./assessment { Assessment }
import ./clauses { Requirement, percent_required, required_limit, requirement_for }
import ./counterparts { Link }
import ./money { Dollars }
import ./terms { Item, Peril, Term }
import ./trial { Sides }
import ./twins { are_twins, is_idle_twin }

// The new limit, and how much lower it is.
pub data Fall { to: Dollars, by: Int }

// With a limit of `enough`, the penalty would be no larger than it was.
pub data PenalizingFall { link: Link, enough: Dollars }

// Of the counterparts whose limits have fallen, those whose old limit would have kept the penalty
// on some damage from growing. A higher percentage is a cut of its own, so that's left out here.
pub fn penalizing_falls(
  sides: Sides,
  items: [Item],
  fallen: [Link],
  peril: Peril,
  before: Assessment,
  after: Assessment,
) -> List<PenalizingFall> {
  if not after.is_penalized_more_than(before) { return [] }
  was = before.requirement else return []
  item = before.damage.item
  percent =
    min(percent_required(sides.expiring, peril, item), percent_required(sides.renewal, peril, item))
  now = requirement_for(sides.renewal, items, peril, item, percent) else return []
  if not now.is_harsher_than(was) { return [] }

  fallen.filter(link => link.after.scope.has(peril, item)).filter_map(link => {
    unfallen = Requirement {
      coverage: link.after.id,
      limit: try link.before.limit(),
      required: required_limit(sides.renewal, items, peril, link.after, percent),
    }

    if unfallen.is_harsher_than(was) { return none }
    PenalizingFall {
      link: Link { ..link, after: paying_twin(sides.renewal, link.after) },
      enough: min(unfallen.limit, unfallen.required),
    }
  })
}

// If a twin falls below another, the cut is listed under the one that now pays.
fn paying_twin(terms: [Term], term: Term) -> Term {
  terms.first_where(it => are_twins(it, term) and not is_idle_twin(terms, it)) else term
}
