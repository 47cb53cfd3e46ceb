// What the Policies tab says beside a term that may not work as the broker expects.
import ./assessment { assess }
import ./canceled { canceled_by }
import ./displacing { displaced_by }
import ./loss { Event }
import ./terms { Item, Peril, Term }
import ./twins { is_idle_twin }
import ./wording { listed }
import ./working { requirement_text }

pub type Topic = idle_twin | canceled | in_place | clause

pub data Note { key topic: Topic, text: Text }

// `terms` are those in force. The notes are in the order of their topics.
pub fn notes_beside(terms: [Term], items: [Item], term: Term) -> List<Note> {
  proved require terms.all_distinct(it => it.id)

  Topic.all.filter_map(topic => Note { topic, text: try text_on(topic, terms, items, term) })
}

fn text_on(topic: Topic, terms: [Term], items: [Item], term: Term) -> Text? {
  proved require terms.all_distinct(it => it.id)

  match topic {
    :idle_twin => {
      if not is_idle_twin(terms, term) { return none }
      "Another coverage pays for the same perils and items, so this one pays nothing in the examples until it has an item of its own."
    }
    :canceled => {
      ban = try canceled_by(terms, items, term)
      "This pays nothing in the examples, as all that it covers is excluded. See “{ban.name}”."
    }
    :in_place => {
      larger = try displaced_by(terms, items, term)
      "Where both apply, this pays in place of {larger.name}, and not on top of it."
    }
    :clause => clause_warning(terms, items, term)
  }
}

fn clause_warning(terms: [Term], items: [Item], term: Term) -> Text? {
  if not terms.has(term) { return none }
  match term.rule {
    :cash_value => depreciation_warning(items, term)
    :coinsurance(_) => penalty_warning(terms, items, term)
    else => none
  }
}

fn depreciation_warning(items: [Item], clause: Term) -> Text? {
  names = items
    .filter(item => item.depreciation == 0)
    .filter(
      item => Peril.all.any(
        peril => item.is_at_risk_from(peril) and clause.scope.has(peril, item.id)
      )
    )
    .map(item => item.name)
  if names.is_empty() { return none }
  (has, them) = if names.size == 1 { ("has", "it") } else { ("have", "them") }
  "{listed(names)} {has} no depreciation, so this takes nothing off {them} in the examples."
}

// Of several coverages that are short, it names the one behind the largest penalty.
fn penalty_warning(terms: [Term], items: [Item], clause: Term) -> Text? {
  assessments = Peril.all.flat_map(
    peril => Event(peril, items).ceilings
      .filter(damage => clause.scope.has(peril, damage.item))
      .map(damage => assess(terms, items, peril, damage))
  )
  worst = try assessments
    .filter(it => it.coinsurance == clause.id and it.penalty > 0)
    .max_by(it => it.penalty)
  "This brings a penalty, as {try requirement_text(try worst.requirement, terms)}."
}
