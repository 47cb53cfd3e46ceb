// What cash value and coinsurance clauses take off a loss, before any deductible or limit.
import ./money { Dollars }
import ./precedence { coinsurance_for }
import ./terms { Id, Item, Percent, Peril, Term, limit_of }

// One clause takes as much as several, so an example names the first.
pub fn cash_value_for(terms: [Term], peril: Peril, item: Id) -> Id? {
  claim (result is not none) == is_at_cash_value(terms, peril, item)
  claim if result is some(id) {
    any term in terms {
      term.id == id and term.rule is :cash_value and term.scope.has(peril, item)
    }
  }

  terms.first_where(term => term.is_cash_value() and term.scope.has(peril, item))?.id
}

pub spec fn is_at_cash_value(terms: [Term], peril: Peril, item: Id) -> Bool {
  any term in terms { term.rule is :cash_value and term.scope.has(peril, item) }
}

// Any part of a dollar is dropped.
pub fn depreciation_of(amount: Dollars, depreciation: Percent) -> Dollars {
  claim result == amount * depreciation / 100 and result <= amount

  amount * depreciation / 100
}

// This is 0 where there's no coinsurance.
pub fn percent_required(terms: [Term], peril: Peril, item: Id) -> Percent {
  coinsurance_for(terms, peril, item)?.requires() else 0
}

// A coverage's limit, against the one that a coinsurance clause requires of it.
pub data Requirement { coverage: Id, limit: Dollars, required: Int }

pub fn Requirement.is_met(self) -> Bool { @limit >= @required }

pub fn Requirement.penalty(self, left: Dollars) -> Dollars {
  claim result == penalty_of(left, @limit, @required) and result <= left

  if @is_met() { 0 } else { Int(i128(left) * (@required - @limit) / @required) }
}

// A limit that's a quarter short takes a quarter off what's left. Any part of a dollar is dropped.
spec fn penalty_of(left: Int, limit: Int, required: Int) -> Int {
  if limit >= required { 0 } else { left * (required - limit) / required }
}

// Whether it takes a larger share of a loss.
pub fn Requirement.is_harsher_than(self, other: Requirement) -> Bool {
  not @is_met()
    and (other.is_met() or i128(@limit) * other.required < i128(other.limit) * @required)
}

// Of all the coverages for some damage, the one that's short by the smallest share is used. So a
// sublimit isn't penalized for being small.
pub fn requirement_for(
  terms: [Term],
  items: [Item],
  peril: Peril,
  item: Id,
  percent: Percent,
) -> Requirement? {
  claim (result is none) == every term in terms { not is_coverage_for(term, peril, item) }
  claim if result is some(mildest) {
    any term in terms {
      is_coverage_for(term, peril, item)
        and term.id == mildest.coverage
        and term.rule == :coverage(mildest.limit)
        and mildest.required == required_of(terms, items, peril, term, percent)
    }
  }

  claim if result is some(mildest) {
    every term in terms {
      if term.rule is :coverage(limit) and term.scope.has(peril, item) {
        is_no_shorter(
          mildest.limit,
          mildest.required,
          limit,
          required_of(terms, items, peril, term, percent),
        )
      }
    }
  }

  var mildest: Requirement? = none
  for term in terms {
    :coverage(limit) = term.rule else continue
    if not term.scope.has(peril, item) { continue }
    own = Requirement {
      coverage: term.id,
      limit,
      required: required_limit(terms, items, peril, term, percent),
    }

    if mildest is some(rival) and not rival.is_harsher_than(own) { continue }
    mildest = own
  }

  mildest
}

pub spec fn is_coverage_for(term: Term, peril: Peril, item: Id) -> Bool {
  term.rule is :coverage(_) and term.scope.has(peril, item)
}

// The penalty on what's left of some damage, if this is the coverage that's used.
pub spec fn penalty_under(
  terms: [Term],
  items: [Item],
  peril: Peril,
  coverage: Term,
  percent: Int,
  left: Int,
) -> Int {
  penalty_of(left, limit_of(coverage), required_of(terms, items, peril, coverage, percent))
}

// Whether one limit is short by no larger a share than another.
spec fn is_no_shorter(limit: Int, required: Int, other_limit: Int, other_required: Int) -> Bool {
  limit >= required
    or (other_limit < other_required and limit * other_required >= other_limit * required)
}

// The smallest share is the smallest penalty on any loss, even once parts of a dollar are dropped.
pub proof fn mildest_takes_least(
  terms: [Term],
  items: [Item],
  peril: Peril,
  item: Id,
  percent: Percent,
  left: Dollars,
) {
  claim if requirement_for(terms, items, peril, item, percent) is some(mildest) {
    every term in terms {
      if is_coverage_for(term, peril, item) {
        mildest.penalty(left) <= penalty_under(terms, items, peril, term, percent, left)
      }
    }
  }

  mildest = requirement_for(terms, items, peril, item, percent) else return
  prove every term in terms {
    if is_coverage_for(term, peril, item) {
      mildest.penalty(left) <= penalty_under(terms, items, peril, term, percent, left)
    }
  } by {
    if term.rule is :coverage(limit) and term.scope.has(peril, item) {
      penalty_is_no_larger(left, mildest, limit, required_of(terms, items, peril, term, percent))
    }
  }
}

proof fn penalty_is_no_larger(left: Dollars, mildest: Requirement, limit: Dollars, required: Int) {
  require is_no_shorter(mildest.limit, mildest.required, limit, required)

  claim penalty_of(left, mildest.limit, mildest.required) <= penalty_of(left, limit, required)

  if mildest.is_met() { return }
  (own_gap, gap) = (mildest.required - mildest.limit, required - limit)
  penalty = left * own_gap / mildest.required

  // One share is no larger than the other, and rounding only takes the penalty below its share.
  prove own_gap * required <= gap * mildest.required
  prove penalty * mildest.required <= left * own_gap
}

pub fn required_limit(
  terms: [Term],
  items: [Item],
  peril: Peril,
  coverage: Term,
  percent: Percent,
) -> Int {
  claim result == required_of(terms, items, peril, coverage, percent)

  items.sum(item => if coverage.scope.has_item(item.id) {
    insurable_value(terms, peril, item)
  } else {
    0
  }) * percent / 100
}

fn insurable_value(terms: [Term], peril: Peril, item: Item) -> Dollars {
  if item.depreciation == 0 or cash_value_for(terms, peril, item.id) is none { return item.value }
  item.value - depreciation_of(item.value, item.depreciation)
}

// All of the coverage's items count, damaged or not.
pub spec fn required_of(
  terms: [Term],
  items: [Item],
  peril: Peril,
  coverage: Term,
  percent: Int,
) -> Int {
  value = items.sum(item => if not coverage.scope.has_item(item.id) {
    0
  } else if is_at_cash_value(terms, peril, item.id) {
    item.value - item.value * item.depreciation / 100
  } else {
    item.value
  })

  value * percent / 100
}
