// The first stage of a settlement: all that can be told from the damage to one item by itself.
import ./clauses {
  Requirement, cash_value_for, depreciation_of, is_at_cash_value, is_coverage_for,
  mildest_takes_least, penalty_under, percent_required, required_of, requirement_for,
}
import ./loss { Damage }
import ./money { Dollars }
import ./precedence { Cover, coinsurance_for, cover_for }
import ./terms { Id, Item, Peril, Term }

// The cover for some damage, and what the clauses take off it.
pub data Assessment {
  damage: Damage,
  cover: Cover,
  cash_value: Id? = none,
  depreciated: Dollars = 0,
  coinsurance: Id? = none,
  requirement: Requirement? = none,
  penalty: Dollars = 0,
}

pub fn Assessment.is_covered(self) -> Bool { @cover is :under(_) }

pub fn Assessment.uncovered(self) -> Int {
  if @is_covered() { 0 } else { @damage.amount }
}

// What the clauses leave of the damage, for a deductible and the limits to work on.
pub fn Assessment.net(self) -> Int {
  claim result == net_of(self)

  @damage.amount - @depreciated - @penalty
}

// The penalty that its coinsurance takes, or would take, off some amount.
pub fn Assessment.penalty_on(self, left: Dollars) -> Dollars { @requirement?.penalty(left) else 0 }

pub fn Assessment.is_penalized_more_than(self, other: Assessment) -> Bool {
  own = @requirement else return false
  if other.requirement is some(rival) { own.is_harsher_than(rival) } else { not own.is_met() }
}

// Whether what's paid for this damage uses up the term's limit.
pub fn Assessment.draws_on(self, term: Term, peril: Peril) -> Bool {
  match term.rule {
    :coverage(_) => @cover == :under(term.id)
    :shared_limit(_) => term.scope.has(peril, @damage.item)
    else => false
  }
}

pub fn assess(terms: [Term], items: [Item], peril: Peril, damage: Damage) -> Assessment {
  claim result.damage == damage and result.cover == cover_for(terms, peril, damage.item)
  claim net_of(result) >= 0
  claim is_depreciated_rightly(result, terms, peril)
  claim is_penalized_rightly(result, terms, items, peril)
  claim is_spared_if_insured(result, terms, items, peril)

  var assessed = Assessment { damage, cover: cover_for(terms, peril, damage.item) }
  if not assessed.is_covered() { return assessed }

  // The search settles many thousands of lines, and most policies have no clause to look for.
  if not terms.any(term => term.is_clause()) { return assessed }

  assessed.cash_value = cash_value_for(terms, peril, damage.item)
  if assessed.cash_value is not none {
    assessed.depreciated = depreciation_of(damage.amount, damage.depreciation)
  }

  if coinsurance_for(terms, peril, damage.item) is some(clause) {
    requirement = requirement_for(terms, items, peril, damage.item, clause.requires())
      else panic("covered damage has a coverage")
    assessed.coinsurance = clause.id
    assessed.requirement = requirement
    assessed.penalty = requirement.penalty(damage.amount - assessed.depreciated)
    proof mildest_takes_least(
      terms,
      items,
      peril,
      damage.item,
      clause.requires(),
      damage.amount - assessed.depreciated,
    )
  }

  assessed
}

pub spec fn net_of(assessed: Assessment) -> Int {
  assessed.damage.amount - assessed.depreciated - assessed.penalty
}

// Covered damage loses its item's depreciation once, however many cash value clauses reach it.
pub spec fn is_depreciated_rightly(assessed: Assessment, terms: [Term], peril: Peril) -> Bool {
  assessed.depreciated
    == if assessed.cover is :under(_) and is_at_cash_value(terms, peril, assessed.damage.item) {
      assessed.damage.amount * assessed.damage.depreciation / 100
    } else {
      0
    }
}

pub spec fn is_penalized_rightly(
  assessed: Assessment,
  terms: [Term],
  items: [Item],
  peril: Peril,
) -> Bool {
  item = assessed.damage.item
  if assessed.cover is :under(_)
      and coinsurance_for(terms, peril, item)?.rule is some(:coinsurance(percent)) {
    left = assessed.damage.amount - assessed.depreciated
    coverages = terms.filter(term => is_coverage_for(term, peril, item))
    coverages.any(it => assessed.penalty == penalty_under(terms, items, peril, it, percent, left))
      and coverages.all(
        it => assessed.penalty <= penalty_under(terms, items, peril, it, percent, left)
      )
  } else {
    assessed.penalty == 0
  }
}

pub spec fn is_spared_if_insured(
  assessed: Assessment,
  terms: [Term],
  items: [Item],
  peril: Peril,
) -> Bool {
  every term in terms {
    if term.rule is :coverage(limit)
        and term.scope.has(peril, assessed.damage.item)
        and limit >= required_of(
          terms,
          items,
          peril,
          term,
          percent_required(terms, peril, assessed.damage.item),
        ) {
      assessed.penalty == 0
    }
  }
}
