// A term as it's being typed.
import ./entry { Mistake, read_name, read_percent, read_sum }
import ./money { dollars, from_hundredths, read_scaled }
import ./terms {
  Deductible, Hours, Id, Peril, Rate, RequiredPercent, Rule, Scope, Term, hours_in_year,
}

pub table Kind | label: Str                 | plural: Str         | hint: Str {
  coverage     | "coverage"                 | "Coverages"         | "Where two coverages reach the same damage, only the narrower one pays."
  shared_limit | "shared limit"             | "Shared limits"     | "The most that's paid for one loss to these items together, whichever coverages pay."
  deductible   | "deductible"               | "Deductibles"       | "It's taken once for each loss. Where two reach the same damage, the narrower one applies."
  exclusion    | "exclusion"                | "Exclusions"        | "Nothing is paid for this, whatever the coverages say."
  cash_value   | "actual cash value clause" | "Actual cash value" | "Each item's depreciation comes off its damage, before any deductible."
  coinsurance  | "coinsurance clause"       | "Coinsurance"       | "A limit that's below this share of its items' value takes a penalty off every loss, in proportion."
}

pub fn Kind.of(rule: Rule) -> Kind {
  match rule {
    :coverage(_) => :coverage
    :shared_limit(_) => :shared_limit
    :deductible(_) => :deductible
    :exclusion => :exclusion
    :cash_value => :cash_value
    :coinsurance(_) => :coinsurance
  }
}

pub table Basis | label: Str {
  flat          | "A flat amount"
  percent       | "A percentage of value"
  waiting       | "A waiting period"
}

// `amount` is a limit, a flat deductible, or the least that a percentage comes to.
pub data TermEntry {
  key id: Id,
  kind: Kind,
  name: Text = "",
  basis: Basis = :flat,
  amount: Text = "",
  percent: Text = "",
  hours: Text = "",
  scope: Scope = Scope {},
}

pub fn TermEntry.of(term: Term) -> TermEntry {
  blank = TermEntry { id: term.id, kind: Kind.of(term.rule), name: term.name, scope: term.scope }
  match term.rule {
    :coverage(sum) | :shared_limit(sum) | :deductible(:flat(sum)) => TermEntry {
      ..blank,
      amount: dollars(sum),
    }
    :deductible(:percent(rate, minimum)) => TermEntry {
      ..blank,
      basis: :percent,
      amount: dollars(minimum),
      percent: from_hundredths(rate),
    }
    :deductible(:waiting(hours)) => TermEntry { ..blank, basis: :waiting, hours: "{hours}" }
    :coinsurance(percent) => TermEntry { ..blank, percent: "{percent}" }
    :exclusion | :cash_value => blank
  }
}

pub fn TermEntry.read(self) -> Term {
  name = read_name(@name, @kind.label)
  rule: Rule = match @kind {
    :coverage => :coverage(read_sum(@amount, "limit"))
    :shared_limit => :shared_limit(read_sum(@amount, "limit"))
    :deductible => :deductible(@read_deductible())
    :exclusion => :exclusion
    :cash_value => :cash_value
    :coinsurance => :coinsurance(read_required(@percent) else fail Mistake {
      message: "Enter the coinsurance as a whole percentage from 1 to 100, such as 80.",
    })
  }

  if @kind == :coverage and @scope.items.is_empty() {
    fail Mistake { message: "Choose the items that “{name}” covers." }
  }

  if @kind == :exclusion and @scope == Scope {} {
    fail Mistake { message: "Choose the perils or the items that “{name}” excludes." }
  }

  // Ticking every peril means the same as ticking none, and the two have to compare as equal.
  perils: List<Peril> = if @scope.perils.size == Peril.all.size { [] } else { @scope.perils }
  Term { id: @id, name, rule, scope: Scope { perils, items: @scope.items } }
}

fn TermEntry.read_deductible(self) -> Deductible {
  match @basis {
    :flat => :flat(read_sum(@amount, "deductible"))
    :percent => {
      rate = read_rate(@percent)
        else fail Mistake { message: "Enter a percentage from 0 to 100, such as 2.5." }
      :percent(rate, if @amount.is_blank() { 0 } else { read_sum(@amount, "minimum") })
    }
    :waiting => :waiting(read_hours(@hours) else fail Mistake {
      message: "Enter the waiting period in whole hours, up to {hours_in_year.with_commas()}.",
    })
  }
}

fn read_rate(typed: Str) -> Rate? { Rate.of(try read_percent(typed, places: 2)) }

fn read_required(typed: Str) -> RequiredPercent? { RequiredPercent.of(try read_percent(typed)) }

fn read_hours(typed: Str) -> Hours? { Hours.of(try read_scaled(typed, 0)) }
