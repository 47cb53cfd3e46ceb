// Short ways to write terms in tests.
import ./money { Dollars }
import ./terms { Id, Item, Peril, Scope, Term }

pub const building = 1
pub const stock = 2
pub const signs = 3

pub const items: List<Item> = [
  Item { id: building, name: "Building", value: 1_000_000 },
  Item { id: stock, name: "Stock", value: 250_000 },
  Item { id: signs, name: "Signs", value: 10_000, perils: [:wind] },
]

pub fn coverage(id: Id, limit: Dollars, on: List<Id>, perils: List<Peril> = []) -> Term {
  Term { id, name: "Coverage {id}", rule: :coverage(limit), scope: Scope { perils, items: on } }
}

pub fn shared(id: Id, limit: Dollars, on: List<Id> = [], perils: List<Peril> = []) -> Term {
  Term { id, name: "Limit {id}", rule: :shared_limit(limit), scope: Scope { perils, items: on } }
}

pub fn flat(id: Id, amount: Dollars, on: List<Id> = [], perils: List<Peril> = []) -> Term {
  Term {
    id,
    name: "Deductible {id}",
    rule: :deductible(:flat(amount)),
    scope: Scope { perils, items: on },
  }
}

pub fn exclusion(id: Id, on: List<Id> = [], perils: List<Peril> = []) -> Term {
  Term { id, name: "Exclusion {id}", rule: :exclusion, scope: Scope { perils, items: on } }
}
