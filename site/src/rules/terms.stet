// The perils, the client's items, and the terms that a policy is made of.
import json { Json }
import ./money { Dollars }

pub type Id = Int

pub table Peril | label: Str            | event: Str {
  fire          | "Fire"                | "a fire"
  wind          | "Wind and hail"       | "a windstorm"
  flood         | "Flood"               | "a flood"
  sewer         | "Sewer backup"        | "a sewer backup"
  pipe          | "Burst pipe"          | "a burst pipe"
  earthquake    | "Earthquake"          | "an earthquake"
  theft         | "Theft"               | "a theft"
  vandalism     | "Vandalism"           | "an act of vandalism"
  breakdown     | "Equipment breakdown" | "an equipment breakdown"
  outage        | "Power outage"        | "a power outage"
}

pub type Percent = Int where 0 <= it <= 100

// Something that the client could lose, such as a building or a year's income. Both policies name
// the same items, which is how they can be compared whatever their coverages are called. With no
// perils listed, any peril can damage it.
pub data Item {
  key id: Id,
  name: Text,
  value: Dollars,
  perils: List<Peril> = [],
  depreciation: Percent = 0,
}

pub Item is Json

pub fn Item.is_at_risk_from(self, peril: Peril) -> Bool {
  claim result == (@value != 0 and (@perils == [] or @perils.has(peril)))

  @value > 0 and (@perils.is_empty() or @perils.has(peril))
}

// What a term applies to. An empty list stands for every peril, or for every item.
pub data Scope { perils: List<Peril> = [], items: List<Id> = [] }

pub fn Scope.has_peril(self, peril: Peril) -> Bool { @perils.is_empty() or @perils.has(peril) }

pub fn Scope.has_item(self, item: Id) -> Bool { @items.is_empty() or @items.has(item) }

pub fn Scope.has(self, peril: Peril, item: Id) -> Bool {
  claim result == ((@perils == [] or @perils.has(peril)) and (@items == [] or @items.has(item)))

  @has_peril(peril) and @has_item(item)
}

pub fn Scope.lists_same_as(self, other: Scope) -> Bool {
  claim result == list_the_same(self, other)

  @items.all(item => other.items.has(item))
    and other.items.all(item => @items.has(item))
    and Peril.all.all(peril => @has_peril(peril) == other.has_peril(peril))
}

pub spec fn list_the_same(a: Scope, b: Scope) -> Bool {
  (every peril: Peril { a.has_peril(peril) == b.has_peril(peril) })
    and (every item: Id { a.items.has(item) == b.items.has(item) })
}

pub const hours_in_year = 8760

// Hundredths of a percent.
pub type Rate = Int where 0 <= it <= 10_000
pub type Hours = Int where 0 <= it <= hours_in_year

pub type Deductible = flat(Dollars) | percent(rate: Rate, minimum: Dollars) | waiting(Hours)

// `value` is the full value of the damaged items, and not the damage. That's why a percentage can
// be far more than it sounds. A waiting period takes the value to be a year's income.
pub fn Deductible.amount(self, value: Int) -> Int {
  claim if value >= 0 { result >= 0 }
  claim result == amount_of(self, value)

  match self {
    :flat(amount) => amount
    :percent(rate, minimum) => max(minimum, value * rate / 10_000)
    :waiting(hours) => value * hours / hours_in_year
  }
}

// Any part of a dollar is dropped.
pub spec fn amount_of(deductible: Deductible, value: Int) -> Int {
  match deductible {
    :flat(amount) => amount
    :percent(hundredths, minimum) => max(value * hundredths / (100 * 100), minimum)
    :waiting(hours) => value * hours / (365 * 24)
  }
}

// How much of the items' value a coinsurance clause requires a limit to be.
pub type RequiredPercent = Int where 1 <= it <= 100

pub type Rule =
  | coverage(limit: Dollars)
  | shared_limit(Dollars)
  | deductible(Deductible)
  | exclusion
  | cash_value
  | coinsurance(RequiredPercent)

pub data Term { key id: Id, name: Text, rule: Rule, scope: Scope = Scope {} }
pub Term is Json

pub fn Term.limit(self) -> Dollars? {
  match @rule {
    :coverage(limit) | :shared_limit(limit) => limit
    else => none
  }
}

pub spec fn limit_of(term: Term) -> Int {
  if term.rule is :coverage(limit) | :shared_limit(limit) { limit } else { 0 }
}

pub fn Term.is_as_large_as(self, other: Term) -> Bool {
  (@limit() else 0) >= (other.limit() else 0)
}

pub fn Term.is_coverage(self) -> Bool { @rule is :coverage(_) }

pub fn Term.is_deductible(self) -> Bool { @rule is :deductible(_) }

pub fn Term.is_cash_value(self) -> Bool { @rule is :cash_value }

pub fn Term.is_coinsurance(self) -> Bool { @rule is :coinsurance(_) }

pub fn Term.is_clause(self) -> Bool { @is_cash_value() or @is_coinsurance() }

pub fn Term.is_same_kind_of_clause(self, other: Term) -> Bool {
  (@is_cash_value() and other.is_cash_value()) or (@is_coinsurance() and other.is_coinsurance())
}

// A coinsurance clause's percentage. Any other term requires nothing.
pub fn Term.requires(self) -> Percent {
  if @rule is :coinsurance(percent) { percent } else { 0 }
}

// A deductible's amount for damage to items of this value. Any other term takes nothing.
pub fn Term.deducts(self, value: Int) -> Int {
  if @rule is :deductible(deductible) { deductible.amount(value) } else { 0 }
}

pub fn find_term(terms: [Term], id: Id) -> read Term? { terms.first_where(term => term.id == id) }
