// Puts terms and figures into a client's words.
import ./cuts { Cut, Example }
import ./headline { Headline }
import ./loss { Loss }
import ./money { brief, dollars, from_hundredths }
import ./samples { Turn }
import ./terms { Id, Item, Peril, Rule, Scope }
import ./trial { Trial }

// Joins names as "A, B and C".
pub fn listed(names: [Text]) -> Text {
  last = names.last() else return ""
  if names.size == 1 { last } else { "{names[..names.size - 1].join(", ")} and {last}" }
}

pub fn item_name(items: [Item], id: Id) -> Text {
  items.first_where(item => item.id == id)?.name else "A deleted item"
}

pub fn item_names(items: [Item], ids: [Id]) -> Text {
  if ids.is_empty() { "Everything" } else { listed(ids.map(id => item_name(items, id))) }
}

pub fn damages_text(loss: Loss, items: [Item]) -> Text {
  loss.damages.map(it => "{item_name(items, it.item)} {dollars(it.amount)}").join(" · ")
}

pub fn peril_names(perils: [Peril]) -> Text {
  others = Peril.all.filter(peril => not perils.has(peril))
  if perils.is_empty() or others.is_empty() { return "Any peril" }
  if others.size <= 3 { return "Any peril but {lower_names(others).join(", ")}" }
  capitalized(lower_names(perils).join(", "))
}

fn lower_names(perils: [Peril]) -> List<Text> { perils.map(peril => peril.label.lower_ascii()) }

fn capitalized(words: Str) -> Text { words[..1].upper_ascii() + words[1..] }

pub fn scope_text(scope: Scope, items: [Item]) -> Text {
  "{peril_names(scope.perils)} · {item_names(items, scope.items)}"
}

pub fn rule_text(rule: Rule) -> Text {
  match rule {
    :coverage(limit) | :shared_limit(limit) => dollars(limit)
    :deductible(:flat(amount)) => dollars(amount)
    :deductible(:percent(rate, 0)) => "{from_hundredths(rate)}% of value"
    :deductible(:percent(rate, minimum)) =>
      "{from_hundredths(rate)}% of value, at least {dollars(minimum)}"
    :deductible(:waiting(hours)) => "{hours.with_noun("hour", "hours")} of income"
    :exclusion => "Not covered"
    :cash_value => "Less depreciation"
    :coinsurance(percent) => "{percent}% coinsurance"
  }
}

// Says how a figure compares with the expiring policy's, as in "$500 less".
pub fn more_or_less(difference: Int) -> Text {
  if difference == 0 { return "the same" }
  "{dollars(difference.abs())} {if difference < 0 { "less" } else { "more" }}"
}

pub fn brief_difference(difference: Int) -> Text {
  if difference == 0 {
    "same"
  } else if difference > 0 {
    "+{brief(difference)}"
  } else {
    brief(difference)
  }
}

pub fn turn_text(turn: Turn) -> Text {
  whose = if turn.side == :expiring { "expiring policy's" } else { "renewal's" }
  what = if turn.term.is_deductible() { "is met" } else { "runs out" }
  "At {dollars(turn.size)}, the {whose} “{turn.term.name}” {what}."
}

pub fn headline_text(headline: Headline) -> Text {
  match headline {
    :pays_less(Example { event, size }, shortfall) =>
      "After {event.peril.event} that costs {dollars(size)}, it pays {more_or_less(-shortfall)}."
    :removes_coverage => "It drops a coverage, though none of the sample losses pays less."
    :lowers_limit => "It lowers a limit, though none of the sample losses pays less."
    :tightens_clause => "It has a stricter clause, though none of the sample losses pays less."
    :no_cuts => "No cuts were found."
    :all_restored => "Every cut that was found is restored."
  }
}

pub fn together_text(trial: Trial) -> Text {
  loss = "{trial.loss.peril.event} that costs {dollars(trial.loss.total())}"
  (before, after) = (dollars(trial.expiring_pays()), dollars(trial.renewal_pays()))
  "Together, the cuts come to {dollars(trial.shortfall())} in {loss}. "
    + "The expiring policy pays {before}, and the renewal pays {after}."
}

// Describes a cut that remains once an option has replaced the one that was quoted.
pub fn what_is_left(cut: Cut) -> Text {
  opening = naming(cut)
  match cut.reason {
    _ if cut.example is not none =>
      "{opening}, the renewal can still pay {dollars(cut.shortfall)} less."
    :unused_limit(was) =>
      "{opening}, the limit is still lower than the expiring {rule_text(was.rule)}."
    :cash_value(_) | :coinsurance(_) =>
      "{opening}, the renewal is still stricter than the expiring policy."
    else => "The expiring “{cut.term.name}” now has no counterpart."
  }
}

fn naming(cut: Cut) -> Text {
  match cut.cause() {
    :removed | :narrowed | :stacked | :combined => "Against the expiring “{cut.term.name}”"
    :excluded | :cash_value => "With “{cut.term.name}”"
    :deductible | :limit | :coinsurance | :penalty =>
      "With “{cut.term.name}” at {rule_text(cut.term.rule)}"
  }
}
