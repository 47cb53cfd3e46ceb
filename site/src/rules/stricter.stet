// Decides which of the renewal's clauses are stricter. That goes by the terms alone, and not by
// what they cost, since values change.
import ./clauses { cash_value_for, is_at_cash_value, percent_required }
import ./precedence { coinsurance_for, cover_for, is_covered }
import ./terms { Id, Item, Peril, Term }
import ./trial { Sides }

// The perils and the items for which a clause is stricter.
pub data Reach { perils: List<Peril>, items: List<Id> }

pub fn stricter_reach(sides: Sides, items: [Item], clause: Term) -> Reach? {
  claim (result is not none) == is_stricter(sides, items, clause)

  reached =
    items.filter(item => Peril.all.any(peril => is_stricter_for(sides, clause, peril, item)))
  if reached.is_empty() { return none }
  Reach {
    perils: Peril.all.filter(
      peril => reached.any(item => is_stricter_for(sides, clause, peril, item))
    ),
    items: reached.map(item => item.id),
  }
}

// It brings cash value, or a higher percentage of coinsurance, to damage that an item can suffer
// and both policies cover.
pub spec fn is_stricter(sides: Sides, items: [Item], clause: Term) -> Bool {
  any item in items {
    any peril: Peril { tightens(sides, clause, peril, item) }
  }
}

spec fn tightens(sides: Sides, clause: Term, peril: Peril, item: Item) -> Bool {
  item.is_at_risk_from(peril)
    and is_covered(sides.expiring, peril, item.id)
    and is_covered(sides.renewal, peril, item.id)
    and clause.scope.has(peril, item.id)
    and match clause.rule {
      :cash_value => not is_at_cash_value(sides.expiring, peril, item.id)
      :coinsurance(percent) => coinsurance_for(sides.renewal, peril, item.id) == clause
        and not (coinsurance_for(sides.expiring, peril, item.id)?.rule is some(:coinsurance(was))
          and was >= percent)
      else => false
    }
}

fn is_stricter_for(sides: Sides, clause: Term, peril: Peril, item: Item) -> Bool {
  claim result == tightens(sides, clause, peril, item)

  if not clause.is_clause() or not clause.scope.has(peril, item.id) { return false }
  brings_more = if clause.is_cash_value() {
    cash_value_for(sides.expiring, peril, item.id) is none
  } else {
    coinsurance_for(sides.renewal, peril, item.id) == clause
      and clause.requires() > percent_required(sides.expiring, peril, item.id)
  }

  brings_more
    and item.is_at_risk_from(peril)
    and cover_for(sides.expiring, peril, item.id) is :under(_)
    and cover_for(sides.renewal, peril, item.id) is :under(_)
}
