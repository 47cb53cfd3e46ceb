// What cash value and coinsurance clauses take off a loss, before any deductible or limit.
import ./money { Dollars }
import ./terms { Id, Percent, Peril, Term }

// One clause takes as much as several, so an example names the first.
pub fn cash_value_for(terms: [Term], peril: Peril, item: Id) -> Id? {
  claim (result is not none) == is_at_cash_value(terms, peril, item)
  claim if result is some(id) {
    any term in terms {
      term.id == id and term.rule is :cash_value and term.scope.has(peril, item)
    }
  }

  terms.first_where(term => term.is_cash_value() and term.scope.has(peril, item))?.id
}

pub spec fn is_at_cash_value(terms: [Term], peril: Peril, item: Id) -> Bool {
  any term in terms { term.rule is :cash_value and term.scope.has(peril, item) }
}

// Any part of a dollar is dropped.
pub fn depreciation_of(amount: Dollars, depreciation: Percent) -> Dollars {
  claim result == amount * depreciation / 100 and result <= amount

  amount * depreciation / 100
}
