// The terms that a policy is made of, and which of them governs a given kind of damage.
import json { Json }
import ./money { Dollars }

pub type Id = Int

pub table Peril | label: Str            | event: Str {
  fire          | "Fire"                | "a fire"
  wind          | "Wind and hail"       | "a windstorm"
  flood         | "Flood"               | "a flood"
  sewer         | "Sewer backup"        | "a sewer backup"
  pipe          | "Burst pipe"          | "a burst pipe"
  earthquake    | "Earthquake"          | "an earthquake"
  theft         | "Theft"               | "a theft"
  vandalism     | "Vandalism"           | "an act of vandalism"
  breakdown     | "Equipment breakdown" | "an equipment breakdown"
  outage        | "Power outage"        | "a power outage"
}

pub type Percent = Int where 0 <= it <= 100

// Something that the client could lose, such as a building or a year's income. Both policies name
// the same items, which is how they can be compared whatever their coverages are called. With no
// perils listed, any peril can damage it.
pub data Item {
  key id: Id,
  name: Text,
  value: Dollars,
  perils: List<Peril> = [],
  depreciation: Percent = 0,
}

pub Item is Json

pub fn Item.is_at_risk_from(self, peril: Peril) -> Bool {
  claim result == (@value != 0 and (@perils == [] or @perils.has(peril)))

  @value > 0 and (@perils.is_empty() or @perils.has(peril))
}

// What a term applies to. An empty list stands for every peril, or for every item.
pub data Scope { perils: List<Peril> = [], items: List<Id> = [] }

pub fn Scope.has_peril(self, peril: Peril) -> Bool { @perils.is_empty() or @perils.has(peril) }

pub fn Scope.has_item(self, item: Id) -> Bool { @items.is_empty() or @items.has(item) }

pub fn Scope.has(self, peril: Peril, item: Id) -> Bool {
  claim result == ((@perils == [] or @perils.has(peril)) and (@items == [] or @items.has(item)))

  @has_peril(peril) and @has_item(item)
}

pub fn Scope.lists_same_as(self, other: Scope) -> Bool {
  claim result == list_the_same(self, other)

  @items.all(item => other.items.has(item))
    and other.items.all(item => @items.has(item))
    and Peril.all.all(peril => @has_peril(peril) == other.has_peril(peril))
}

pub spec fn list_the_same(a: Scope, b: Scope) -> Bool {
  (every peril: Peril { a.has_peril(peril) == b.has_peril(peril) })
    and (every item: Id { a.items.has(item) == b.items.has(item) })
}

// Perils count before items, so a flood deductible on everything is narrower than an all-peril
// deductible on signs.
fn Scope.breadth(self) -> (Int, Int) {
  perils = if @perils.is_empty() { Peril.all.size } else { @perils.size }
  items = if @items.is_empty() { Int.max_value() } else { @items.size }
  (perils, items)
}

pub const hours_in_year = 8760

// Hundredths of a percent.
pub type Rate = Int where 0 <= it <= 10_000
pub type Hours = Int where 0 <= it <= hours_in_year

pub type Deductible = flat(Dollars) | percent(rate: Rate, minimum: Dollars) | waiting(Hours)

// `value` is the full value of the damaged items, and not the damage. That's why a percentage can
// be far more than it sounds. A waiting period takes the value to be a year's income.
pub fn Deductible.amount(self, value: Int) -> Int {
  claim if value >= 0 { result >= 0 }
  claim result == amount_of(self, value)

  match self {
    :flat(amount) => amount
    :percent(rate, minimum) => max(minimum, value * rate / 10_000)
    :waiting(hours) => value * hours / hours_in_year
  }
}

// Any part of a dollar is dropped.
pub spec fn amount_of(deductible: Deductible, value: Int) -> Int {
  match deductible {
    :flat(amount) => amount
    :percent(hundredths, minimum) => max(value * hundredths / (100 * 100), minimum)
    :waiting(hours) => value * hours / (365 * 24)
  }
}

// How much of the items' value a coinsurance clause requires a limit to be.
pub type RequiredPercent = Int where 1 <= it <= 100

pub type Rule =
  | coverage(limit: Dollars)
  | shared_limit(Dollars)
  | deductible(Deductible)
  | exclusion
  | cash_value
  | coinsurance(RequiredPercent)

pub data Term { key id: Id, name: Text, rule: Rule, scope: Scope = Scope {} }
pub Term is Json

pub fn Term.limit(self) -> Dollars? {
  match @rule {
    :coverage(limit) | :shared_limit(limit) => limit
    else => none
  }
}

pub fn Term.is_as_large_as(self, other: Term) -> Bool {
  (@limit() else 0) >= (other.limit() else 0)
}

pub fn Term.is_coverage(self) -> Bool { @rule is :coverage(_) }

pub fn Term.is_deductible(self) -> Bool { @rule is :deductible(_) }

pub fn Term.is_cash_value(self) -> Bool { @rule is :cash_value }

pub fn Term.is_coinsurance(self) -> Bool { @rule is :coinsurance(_) }

pub fn Term.is_clause(self) -> Bool { @is_cash_value() or @is_coinsurance() }

pub fn Term.is_same_kind_of_clause(self, other: Term) -> Bool {
  (@is_cash_value() and other.is_cash_value()) or (@is_coinsurance() and other.is_coinsurance())
}

// A coinsurance clause's percentage. Any other term requires nothing.
pub fn Term.requires(self) -> Percent {
  if @rule is :coinsurance(percent) { percent } else { 0 }
}

// A deductible's amount for damage to items of this value. Any other term takes nothing.
pub fn Term.deducts(self, value: Int) -> Int {
  if @rule is :deductible(deductible) { deductible.amount(value) } else { 0 }
}

pub fn find(terms: [Term], id: Id) -> read Term? { terms.first_where(term => term.id == id) }

// How a policy answers for one peril's damage to one item.
pub type Cover = under(coverage: Id) | excluded(by: Id) | missing

// An exclusion beats every coverage. Of several coverages the narrowest answers, and of equally
// narrow ones the largest.
pub fn cover_for(terms: [Term], peril: Peril, item: Id) -> Cover {
  claim (result is :under(_)) == is_covered(terms, peril, item)
  claim if result is :under(id) {
    any at, term in terms { term.id == id and is_payer(terms, at, peril, item) }
  }

  claim (result is :excluded(_)) == terms.any(term => excludes(term, peril, item))
  claim if result is :excluded(id) {
    any term in terms { term.id == id and excludes(term, peril, item) }
  }

  if terms.first_where(term => term.rule is :exclusion and term.scope.has(peril, item))
      is some(ban) {
    return :excluded(ban.id)
  }

  found = narrowest(terms, term => term.is_coverage() and term.scope.has(peril, item))
  if found is some(at) { :under(terms[at].id) } else { :missing }
}

pub spec fn is_covered(terms: [Term], peril: Peril, item: Id) -> Bool {
  terms.any(term => term.rule is :coverage(_) and term.scope.has(peril, item))
    and not terms.any(term => term.rule is :exclusion and term.scope.has(peril, item))
}

spec fn excludes(term: Term, peril: Peril, item: Id) -> Bool {
  term.rule is :exclusion and term.scope.has(peril, item)
}

// Whether the term at this position is the coverage that comes first for some damage.
pub spec fn is_payer(terms: [Term], at: Int, peril: Peril, item: Id) -> Bool {
  0 <= at < terms.size
    and terms[at].rule is :coverage(_)
    and terms[at].scope.has(peril, item)
    and every other, rival in terms {
      if rival.rule is :coverage(_) and rival.scope.has(peril, item) {
        comes_first(terms, at, other)
      }
    }
}

// The same for a coinsurance clause, whose size is its percentage.
pub spec fn is_coinsurer(terms: [Term], at: Int, peril: Peril, item: Id) -> Bool {
  0 <= at < terms.size
    and terms[at].rule is :coinsurance(_)
    and terms[at].scope.has(peril, item)
    and every other, rival in terms {
      if rival.rule is :coinsurance(_) and rival.scope.has(peril, item) {
        comes_first(terms, at, other)
      }
    }
}

// Fewer perils come first, then fewer items, then the larger amount, and then the first entered.
spec fn comes_first(terms: [Term], at: Int, other: Int) -> Bool {
  require 0 <= at < terms.size, 0 <= other < terms.size

  (a, b) = (terms[at], terms[other])
  if is_narrower(a.scope, b.scope) or is_narrower(b.scope, a.scope) {
    is_narrower(a.scope, b.scope)
  } else if size_of(a.rule) != size_of(b.rule) {
    size_of(a.rule) > size_of(b.rule)
  } else {
    at <= other
  }
}

spec fn peril_count(scope: Scope) -> Int {
  if scope.perils.size == 0 { Peril.all.size } else { scope.perils.size }
}

spec fn size_of(rule: Rule) -> Int {
  match rule {
    :coverage(limit) | :shared_limit(limit) => limit
    :coinsurance(percent) => percent
    :deductible(_) | :exclusion | :cash_value => 0
  }
}

// Two coverages of one policy are twins if they list the very same perils and items.
pub fn are_twins(a: Term, b: Term) -> Bool {
  claim result
    == (a != b
      and a.rule is :coverage(_)
      and b.rule is :coverage(_)
      and list_the_same(a.scope, b.scope))

  a != b and a.is_coverage() and b.is_coverage() and a.scope.lists_same_as(b.scope)
}

pub fn has_twin(terms: [Term], term: Term) -> Bool {
  claim result == any other in terms { are_twins(other, term) }

  terms.any(other => are_twins(other, term))
}

// Only the largest of some twins ever pays, or the first of those that are equally large.
pub fn is_idle_twin(terms: [Term], term: Term) -> Bool {
  claim if terms.find(term) is some(own) {
    result == any other, twin in terms { are_twins(twin, term) and comes_first(terms, other, own) }
  }

  claim if result { has_twin(terms, term) }

  at = terms.find(term) else return false
  terms[..at].any(earlier => are_twins(earlier, term) and rank(earlier) <= rank(term))
    or terms[at..].any(later => are_twins(later, term) and rank(later) < rank(term))
}

// The Policies tab says so beside it.
pub proof fn idle_twin_never_pays(terms: [Term], term: Term, peril: Peril, item: Id) {
  require terms.all_distinct(it => it.id)

  claim if is_idle_twin(terms, term) { cover_for(terms, peril, item) != :under(term.id) }
}

// A coverage is canceled if it lists some damage that can happen, and exclusions reach all of that.
pub fn is_canceled(terms: [Term], items: [Item], term: Term) -> Bool {
  claim result
    == (terms.has(term)
      and term.rule is :coverage(_)
      and (any item in items {
        any peril: Peril { term.is_exposed_to(peril, item) }
      })
      and every item in items {
        every peril: Peril {
          if term.is_exposed_to(peril, item) { terms.any(it => excludes(it, peril, item.id)) }
        }
      })

  term.is_coverage()
    and terms.has(term)
    and items.any(item => Peril.all.any(peril => term.is_exposed_to(peril, item)))
    and items.all(
      item => Peril.all.all(
        peril => not term.is_exposed_to(peril, item)
          or cover_for(terms, peril, item.id) is :excluded(_)
      )
    )
}

// The Policies tab names this exclusion. Several may cancel a coverage between them, so it's the
// one that reaches the most of its damage.
pub fn canceled_by(terms: [Term], items: [Item], term: Term) -> Term? {
  claim (result is not none) == is_canceled(terms, items, term)
  claim if result is some(ban) {
    terms.has(ban) and any item in items {
      any peril: Peril {
        term.is_exposed_to(peril, item) and excludes(ban, peril, item.id)
      }
    }
  }

  if not is_canceled(terms, items, term) { return none }
  terms
    .filter(
      ban => ban.rule is :exclusion
        and items.any(item => Peril.all.any(peril => both_reach(ban, term, peril, item)))
    )
    .max_by(ban => items.sum(item => Peril.all.count(peril => both_reach(ban, term, peril, item))))
}

fn both_reach(ban: Term, term: Term, peril: Peril, item: Item) -> Bool {
  ban.scope.has(peril, item.id) and term.is_exposed_to(peril, item)
}

// Whether it lists this damage, and the item can suffer it.
fn Term.is_exposed_to(self, peril: Peril, item: Item) -> Bool {
  claim result == (item.is_at_risk_from(peril) and @scope.has(peril, item.id))

  @scope.has(peril, item.id) and item.is_at_risk_from(peril)
}

// The largest of the larger coverages that this one pays in place of. The Policies tab names it.
pub fn displaced_by(terms: [Term], items: [Item], term: Term) -> Term? {
  proved require terms.all_distinct(it => it.id)
  claim (result is none) == every other in terms { not displaces(terms, items, term, other) }
  claim if result is some(largest) {
    terms.has(largest) and displaces(terms, items, term, largest) and every other in terms {
      if displaces(terms, items, term, other) { size_of(other.rule) <= size_of(largest.rule) }
    }
  }

  if not term.is_coverage() or not terms.has(term) { return none }
  terms
    .filter(other => other.is_coverage() and not term.is_as_large_as(other))
    .filter(other => items.any(item => pays_instead(terms, item, term, other)))
    .max_by(other => other.limit() else 0)
}

fn pays_instead(terms: [Term], item: Item, term: Term, other: Term) -> Bool {
  Peril.all.any(
    peril => item.is_at_risk_from(peril)
      and term.scope.has(peril, item.id)
      and other.scope.has(peril, item.id)
      and cover_for(terms, peril, item.id) == :under(term.id)
  )
}

spec fn displaces(terms: [Term], items: [Item], term: Term, other: Term) -> Bool {
  terms.has(term)
    and other.rule is :coverage(limit)
    and limit > size_of(term.rule)
    and any item in items {
      any peril: Peril {
        item.is_at_risk_from(peril)
          and other.scope.has(peril, item.id)
          and cover_for(terms, peril, item.id) == :under(term.id)
      }
    }
}

// Damage bears one of these. Which of them is the largest depends on the rest of the loss.
pub fn narrowest_deductibles(terms: [Term], peril: Peril, item: Id) -> List<Id> {
  claim result.is_empty() == every term in terms {
    not (term.rule is :deductible(_) and term.scope.has(peril, item))
  }

  claim every id: Id {
    result.has(id) == any term in terms {
      term.id == id and is_narrowest_deductible(terms, term, peril, item)
    }
  }

  // The search asks this of many thousands of lines, so it's done in one pass.
  var found = List<Id>(), least = (0, 0)
  for at, term in terms {
    spec seen = terms[..at].filter(it => it.is_deductible() and it.scope.has(peril, item))

    invariant found.is_empty() == seen.is_empty()
    invariant seen.all(it => least <= it.scope.breadth())
    invariant every id: Id {
      found.has(id) == seen.any(it => it.id == id and it.scope.breadth() == least)
    }

    if not term.is_deductible() or not term.scope.has(peril, item) { continue }
    breadth = term.scope.breadth()
    if found.is_empty() or breadth < least {
      (found, least) = ([term.id], breadth)
    } else if breadth == least {
      found.push(term.id)
    }
  }

  found
}

// Whether a deductible reaches some damage, and no narrower one does.
pub spec fn is_narrowest_deductible(terms: [Term], term: Term, peril: Peril, item: Id) -> Bool {
  term.rule is :deductible(_) and term.scope.has(peril, item) and every rival in terms {
    if rival.rule is :deductible(_) and rival.scope.has(peril, item) {
      not is_narrower(rival.scope, term.scope)
    }
  }
}

spec fn is_narrower(a: Scope, b: Scope) -> Bool {
  if peril_count(a) != peril_count(b) {
    peril_count(a) < peril_count(b)
  } else {
    a.items.size > 0 and (b.items.size == 0 or a.items.size < b.items.size)
  }
}

// Of several coinsurance clauses the narrowest applies, and of equally narrow ones the highest.
pub fn coinsurance_for(terms: [Term], peril: Peril, item: Id) -> read Term? {
  claim (result is none) == every term in terms {
    not (term.rule is :coinsurance(_) and term.scope.has(peril, item))
  }

  claim if result is some(clause) {
    any at, term in terms { term == clause and is_coinsurer(terms, at, peril, item) }
  }

  terms[try narrowest(terms, term => term.is_coinsurance() and term.scope.has(peril, item))]
}

fn narrowest(terms: [Term], applies: fn(Term) -> Bool) -> Size? {
  claim (result is none) == every term in terms { not applies(term) }
  claim if result is some(at) {
    at < terms.size and applies(terms[at]) and every other, rival in terms {
      if applies(rival) { comes_first(terms, at, other) }
    }
  }

  var best: Size? = none
  for at, term in terms {
    if not applies(term) { continue }
    if best is some(rival) and rank(terms[rival]) <= rank(term) { continue }
    best = at
  }

  best
}

fn rank(term: Term) -> ((Int, Int), Int) {
  amount: Int = term.limit() else term.requires()
  (term.scope.breadth(), -amount)
}
