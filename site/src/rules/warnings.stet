// What the Policies tab says beside a clause that's in force.
import ./loss { Event }
import ./settlement { classify }
import ./terms { Item, Peril, Term }
import ./wording { listed }
import ./working { requirement_text }

pub fn clause_warning(terms: [Term], items: [Item], term: Term) -> Text? {
  if not terms.has(term) { return none }
  match term.rule {
    :cash_value => depreciation_warning(items, term)
    :coinsurance(_) => penalty_warning(terms, items, term)
    else => none
  }
}

fn depreciation_warning(items: [Item], clause: Term) -> Text? {
  names = items
    .filter(item => item.depreciation == 0)
    .filter(
      item => Peril.all.any(
        peril => item.is_at_risk_from(peril) and clause.scope.has(peril, item.id)
      )
    )
    .map(item => item.name)
  if names.is_empty() { return none }
  (has, them) = if names.size == 1 { ("has", "it") } else { ("have", "them") }
  "{listed(names)} {has} no depreciation, so this takes nothing off {them} in the examples."
}

// Of several coverages that are short, it names the one behind the largest penalty.
fn penalty_warning(terms: [Term], items: [Item], clause: Term) -> Text? {
  lines = Peril.all.flat_map(
    peril => Event(peril, items).ceilings
      .filter(damage => clause.scope.has(peril, damage.item))
      .map(damage => classify(terms, items, peril, damage))
  )
  worst = try lines
    .filter(line => line.coinsurance == clause.id and line.penalty > 0)
    .max_by(line => line.penalty)
  "This brings a penalty, as {try requirement_text(try worst.requirement, terms)}."
}
