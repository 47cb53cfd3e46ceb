// Short ways to write terms in tests.
import ./bakery { bakery }
import ./comparison { Comparison, PricedOption }
import ./money { Dollars }
import ./policy { Endorsement, Policy }
import ./terms { Id, Item, Percent, Peril, Rate, RequiredPercent, Rule, Scope, Term }
import ./trial { Sides }

pub const building = 1
pub const stock = 2
pub const signs = 3

pub const items: List<Item> = [
  Item { id: building, name: "Building", value: 1_000_000 },
  Item { id: stock, name: "Stock", value: 250_000 },
  Item { id: signs, name: "Signs", value: 10_000, perils: [:wind] },
]

pub fn coverage(id: Id, limit: Dollars, on: List<Id>, perils: List<Peril> = []) -> Term {
  Term { id, name: "Coverage {id}", rule: :coverage(limit), scope: Scope { perils, items: on } }
}

pub fn named(id: Id, name: Str, limit: Dollars, on: List<Id> = [building]) -> Term {
  Term { ..coverage(id, limit, on), name }
}

pub fn shared(id: Id, limit: Dollars, on: List<Id> = [], perils: List<Peril> = []) -> Term {
  Term { id, name: "Limit {id}", rule: :shared_limit(limit), scope: Scope { perils, items: on } }
}

pub fn flat(id: Id, amount: Dollars, on: List<Id> = [], perils: List<Peril> = []) -> Term {
  Term {
    id,
    name: "Deductible {id}",
    rule: :deductible(:flat(amount)),
    scope: Scope { perils, items: on },
  }
}

pub fn of_value(id: Id, rate: Rate, on: List<Id> = []) -> Term {
  Term { ..flat(id, 0, on: on), rule: :deductible(:percent(rate, 0)) }
}

pub fn exclusion(id: Id, on: List<Id> = [], perils: List<Peril> = []) -> Term {
  Term { id, name: "Exclusion {id}", rule: :exclusion, scope: Scope { perils, items: on } }
}

pub fn cash_value(id: Id, on: List<Id> = [], perils: List<Peril> = []) -> Term {
  Term { id, name: "Cash value", rule: :cash_value, scope: Scope { perils, items: on } }
}

pub fn coinsurance(
  id: Id,
  percent: RequiredPercent,
  on: List<Id> = [],
  perils: List<Peril> = [],
) -> Term {
  Term { id, name: "Coinsurance", rule: :coinsurance(percent), scope: Scope { perils, items: on } }
}

// The shop takes the building's id.
pub fn shop(depreciation: Percent = 0) -> Item {
  Item { id: building, name: "Shop", value: 1_000_000, depreciation }
}

pub fn between(expiring: List<Term>, renewal: List<Term>) -> Sides { Sides { expiring, renewal } }

// With no name given, it's called "Option" and its id.
pub fn option(
  id: Id,
  adds: List<Term>,
  deletes: List<Id> = [],
  price: Dollars = 0,
  name: Text? = none,
  is_chosen: Bool = false,
) -> PricedOption {
  endorsement = Endorsement { id, name: name else "Option {id}", deletes, adds }
  PricedOption { endorsement, price, is_chosen }
}

// The premiums are equal.
pub fn comparing(
  owned: List<Item>,
  expiring: List<Term>,
  renewal: List<Term>,
  options: List<PricedOption> = [],
) -> Comparison {
  Comparison {
    items: owned,
    expiring: Policy { premium: 5000, terms: expiring },
    renewal: Policy { premium: 5000, terms: renewal },
    options,
  }
}

pub fn swapped(comparison: Comparison) -> Comparison {
  Comparison { ..comparison, expiring: comparison.renewal, renewal: comparison.expiring }
}

pub fn bakery_choosing(ids: [Int]) -> Comparison {
  var comparison = bakery()
  for id in ids { comparison.choose(id, true) }
  comparison
}

pub const income = 4

pub const business: List<Item> = [
  Item { id: building, name: "Shop", value: 1_000_000 },
  Item { id: stock, name: "Stock", value: 400_000 },
  Item { id: income, name: "Income", value: 700_000 },
]

// A coverage for each of the business's items, at its full value unless it's given a limit.
pub fn insured(
  on_shop: Dollars = 1_000_000,
  on_stock: Dollars = 400_000,
  on_income: Dollars = 700_000,
) -> List<Term> {
  [
    named(10, "Building", on_shop),
    named(11, "Contents", on_stock, on: [stock]),
    named(12, "Earnings", on_income, on: [income]),
  ]
}

pub fn business_with(expiring: List<Term>, renewal: List<Term>) -> Comparison {
  comparing(business, expiring, renewal)
}

pub fn three_lower_limits() -> Comparison {
  business_with(insured(), insured(on_shop: 800_000, on_stock: 250_000, on_income: 470_000))
}

// Both policies have a coverage for flood, and exclude flood on these items.
pub fn flood_limits(was: Dollars, now: Dollars, excluded: List<Id> = []) -> Comparison {
  kept = insured() + [exclusion(20, on: excluded, perils: [:flood])]
  flood = Term { ..coverage(21, was, [building, stock], perils: [:flood]), name: "Flood" }
  business_with(kept + [flood], kept + [Term { ..flood, rule: :coverage(now) }])
}

pub const main_cover = named(10, "Building", 1_000_000)
pub const debris = named(11, "Debris removal", 25_000)
pub const less_debris = named(11, "Debris removal", 1000)

// In the expiring policy, Debris removal is a twin of Building, and so doesn't pay.
pub fn twins_renewed_as(renewal: List<Term>) -> Comparison {
  comparing([shop()], [main_cover, debris], renewal)
}

// The renewal drops the building's own deductible, which only costs the client anything when the
// building is damaged far more lightly than the stock. No sample is that uneven.
pub fn uneven_renewal() -> Comparison {
  kept: List<Term> = [
    named(10, "Building", 1_000_000),
    named(11, "Stock", 250_000, on: [stock]),
    of_value(12, 200),
  ]

  comparing(items[..2], kept + [flat(13, 20_000, on: [building])], kept)
}

// Everything is insured in full and has no depreciation, so no clause costs anything. The options
// are all chosen.
pub fn with_clauses(
  expiring: List<Term>,
  renewal: List<Term>,
  options: List<PricedOption> = [],
) -> Comparison {
  kept: List<Term> = [named(1, "Blanket", 1_260_000, on: [building, stock, signs])]
  comparing(items, kept + expiring, kept + renewal, options: options.map(it => PricedOption {
    ..it,
    is_chosen: true,
  }))
}

// Generated terms have few items, perils and amounts to choose from, so that they often overlap.
pub type Amount = Int where 0 <= it <= 12
pub type Kind = coverage | also_coverage | shared_limit | flat | percent | exclusion
pub data Sketch { kind: Kind, amount: Amount, on: (Bool, Bool, Bool), perils: (Bool, Bool) }

pub const small_items: List<Item> = [
  Item { id: building, name: "Building", value: 100, perils: [:fire, :flood] },
  Item { id: stock, name: "Stock", value: 60, perils: [:fire, :flood] },
  Item { id: signs, name: "Signs", value: 20, perils: [:fire] },
]

pub fn sketched(sketches: [Sketch]) -> List<Term> {
  var terms = List<Term>()
  for at, sketch in sketches[..min(sketches.size, 8)] {
    rule: Rule = match sketch.kind {
      :coverage | :also_coverage => :coverage(sketch.amount * 15)
      :shared_limit => :shared_limit(sketch.amount * 15)
      :flat => :deductible(:flat(sketch.amount * 3))
      :percent => :deductible(:percent(sketch.amount * 200, 2))
      :exclusion => :exclusion
    }

    terms.push(Term {
      id: 10 + at,
      name: "Term {at}",
      rule,
      scope: drawn_scope(sketch.on, sketch.perils),
    })
  }

  terms
}

// The small items again, for generated clauses. One of them has no depreciation.
pub const aged_items: List<Item> = [
  Item { ..small_items[0], depreciation: 35 },
  small_items[1],
  Item { ..small_items[2], depreciation: 50 },
]

// Generated clauses, to go with sketched terms. With no percentage, it's for cash value.
pub data Clause { percent: Choice, on: (Bool, Bool, Bool), perils: (Bool, Bool) }

pub fn drawn_clauses(drawn: [Clause], first_id: Id = 30) -> List<Term> {
  List.filled_by(min(drawn.size, 4), at => {
    Clause { percent, on, perils } = drawn[at]
    rule: Rule = if percent == 0 { :cash_value } else { :coinsurance(25 + 25 * percent) }
    Term { id: first_id + at, name: "Clause {at}", rule, scope: drawn_scope(on, perils) }
  })
}

fn drawn_scope(on: (Bool, Bool, Bool), perils: (Bool, Bool)) -> Scope {
  Scope {
    perils: chosen([(perils.0, Peril.fire), (perils.1, Peril.flood)]),
    items: chosen([(on.0, building), (on.1, stock), (on.2, signs)]),
  }
}

// Generated coverages with so few names, limits and scopes that many are twins, and many tie.
pub type Choice = Int where 0 <= it <= 3
pub data Crowded { name: Choice, limit: Choice, scope: Choice }

const crowded_names: List<Text> = ["Débris", "DÉBRIS", "Papers", "Building"]

const crowded_scopes: List<Scope> = [
  Scope { items: [building] },
  Scope { items: [building, stock] },
  Scope { items: [building], perils: [:flood] },
  Scope { items: [stock] },
]

pub fn crowded(drawn: [Crowded], first_id: Id = 10) -> List<Term> {
  List.filled_by(min(drawn.size, 8), at => Term {
    id: first_id + at,
    name: crowded_names[drawn[at].name],
    rule: :coverage(drawn[at].limit * 40),
    scope: crowded_scopes[drawn[at].scope],
  })
}

// Generated deductibles with so few scopes that most are as narrow as another. Which of a flat one
// and a percentage is the larger depends on the items that are damaged.
pub data Rival { is_flat: Bool, amount: Amount, scope: Choice }

const rival_scopes: List<List<Id>> = [[], [], [building, stock], [stock, signs]]

pub fn rivals(drawn: [Rival], first_id: Id = 40) -> List<Term> {
  List.filled_by(min(drawn.size, 4), at => {
    Rival { is_flat, amount, scope } = drawn[at]
    if is_flat {
      flat(first_id + at, amount * 2, on: rival_scopes[scope])
    } else {
      of_value(first_id + at, amount * 200, on: rival_scopes[scope])
    }
  })
}

// Every item is covered, and the renewal may have a chosen option in place of its first term.
pub fn drawn_comparison(
  limits: (u8, u8),
  sketches: (List<Sketch>, List<Sketch>),
  added: (List<Clause>, List<Clause>),
  restores: Bool,
) -> Comparison {
  all: List<Id> = [building, stock, signs]
  Comparison {
    items: aged_items,
    expiring: Policy {
      terms: [coverage(1, limits.0, all)] + sketched(sketches.0) + drawn_clauses(added.0),
    },
    renewal: Policy {
      terms: [coverage(1, limits.1, all)] + sketched(sketches.1) + drawn_clauses(added.1),
    },
    options: [option(50, [coverage(2, limits.0, all)], deletes: [1], is_chosen: restores)],
  }
}

fn chosen<T: Copy + Owned>(choices: [(Bool, T)]) -> List<T> {
  choices.filter(choice => choice.0).map(choice => choice.1)
}
