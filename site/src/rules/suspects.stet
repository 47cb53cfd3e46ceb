// Lists the terms that may make the renewal pay less, and says what each has to answer for.
import ./canceled { is_canceled }
import ./causes { Cause, Reason }
import ./counterparts { Link }
import ./probes { Bite, Charge, Harm }
import ./stakes { Exposure, Stake }
import ./stricter { is_stricter, stricter_reach }
import ./terms { Item, Term }
import ./trial { Sides }
import ./twins { is_idle_twin }

pub data Suspect { reason: Reason, term: Term }

pub fn suspects(
  sides: Sides,
  items: [Item],
  removed: [Term],
  links: [Link],
  exposures: [Exposure],
) -> List<Suspect> {
  claim every term in sides.expiring {
    result.has(Suspect { reason: :removed, term }) == (term.is_coverage() and removed.has(term))
  }

  claim every term in sides.renewal {
    if term.is_coverage() {
      result.any(it => it.reason.cause() == :limit and it.term == term)
    }
  }

  claim every link in links {
    if sides.renewal.has(link.after)
        and link.after.is_coverage()
        and is_unused_and_fallen(link, sides, items) {
      result.any(it => it.reason is :unused_limit(_) and it.term == link.after)
    }
  }

  claim every term in sides.renewal {
    result.any(it => it.reason.is_stricter_clause() and it.term == term)
      == is_stricter(sides, items, term)
  }

  var found = List<Suspect>()
  for term in sides.expiring {
    if term.is_deductible() { found.push(Suspect { reason: :stacked, term }) }
    if term.is_coverage() {
      found.push(Suspect { reason: if removed.has(term) { :removed } else { :narrowed }, term })
    }
  }

  for term in sides.renewal {
    reason: Reason = match term.rule {
      :exclusion => :excluded
      :deductible(_) => :deductible
      :coverage(_) | :shared_limit(_) => limit_reason(term, sides, items, links, exposures)
      :cash_value if stricter_reach(sides, items, term) is some(reach) => :cash_value(reach)
      :cash_value => continue
      :coinsurance(_) if stricter_reach(sides, items, term) is some(reach) => :coinsurance(reach)
      :coinsurance(_) => :penalty
    }

    found.push(Suspect { reason, term })
  }

  found
}

// An unused limit that also brings a penalty counts as unused. Of several penalties, the one that
// takes the highest limit to undo is kept.
fn limit_reason(
  limit: Term,
  sides: Sides,
  items: [Item],
  links: [Link],
  exposures: [Exposure],
) -> Reason {
  claim result.cause() == :limit
  claim (result is :unused_limit(_))
    == links.any(link => link.after == limit and is_unused_and_fallen(link, sides, items))

  if links.first_where(link => link.after == limit and is_unused_and_fallen(link, sides, items))
      is some(unused) {
    return :unused_limit(unused.before)
  }

  falls = exposures.flat_map(
    exposure => exposure.stakes.flat_map(
      stake => stake.falls.filter(fall => fall.link.after == limit)
    )
  )
  worst = falls.max_by(fall => fall.enough) else return :limit
  :penalized_limit(worst.link.before, worst.enough)
}

pub fn is_unused_and_fallen(link: Link, sides: Sides, items: [Item]) -> Bool {
  not link.after.is_as_large_as(link.before)
    and (is_idle_twin(sides.expiring, link.before)
      or is_canceled(sides.expiring, items, link.before))
}

// The losses on which it costs the client money.
pub fn Suspect.bites(self, sides: Sides, exposures: [Exposure]) -> List<Bite> {
  own = exposures.flat_map(exposure => @own_bites(exposure, sides))
  if @reason.cause() != :limit { return own }
  own + exposures.flat_map(exposure => penalty_bites(@term, exposure, sides))
}

fn Suspect.own_bites(self, exposure: Exposure, sides: Sides) -> List<Bite> {
  charge = Charge { term: @term, harm: harm_of(@reason.cause()) }
  found = charge.bites(exposure, sides, stake => @governs(stake))
  if @reason == :removed { found + crowding(@term, exposure, sides) } else { found }
}

table harm_of(cause: Cause) -> Harm {
  :removed or :narrowed or :combined or :excluded => :lost_payout
  :stacked                 => :stacking
  :deductible              => :deductible
  :limit                   => :limit
  :cash_value              => :depreciation
  :coinsurance or :penalty => :penalty
}

// Where a coverage has been removed, the cut is put down to that, and not to an exclusion too, or
// to the coverage that inherits its items.
fn Suspect.governs(self, stake: Stake) -> Bool {
  (before, after) = (stake.before, stake.after)
  before.is_covered() and match @reason.cause() {
    :removed => before.cover == :under(@term.id) and stake.is_orphaned
    :narrowed => before.cover == :under(@term.id) and after.cover == :missing
    :stacked => stake.contenders_before.has(@term.id) and after.is_covered()
    :combined => panic("only the sweep suspects this")
    :excluded => after.cover == :excluded(@term.id) and not stake.is_orphaned
    :deductible => stake.contenders_after.has(@term.id)
    :limit => is_limited_by(@term, stake)
    :cash_value =>
      @term.scope.has(stake.peril, after.damage.item) and after.depreciated > before.depreciated
    :coinsurance | :penalty => after.coinsurance == @term.id and stake.is_penalized
  }
}

fn is_limited_by(limit: Term, stake: Stake) -> Bool {
  stake.before.is_covered()
    and stake.after.is_covered()
    and stake.after.draws_on(limit, stake.peril)
    and not (limit.is_coverage() and stake.is_inherited)
}

// A lower limit also answers for the penalty that it brings, even where another coverage pays.
fn penalty_bites(limit: Term, exposure: Exposure, sides: Sides) -> List<Bite> {
  charge = Charge { term: limit, harm: :penalty }
  charge.bites(exposure, sides, stake => stake.falls.any(fall => fall.link.after == limit))
}

// A removed coverage's items can use up an heir's limit that's enough for the heir's own items.
fn crowding(removed: Term, exposure: Exposure, sides: Sides) -> List<Bite> {
  left =
    exposure.stakes.filter(stake => stake.is_inherited and stake.before.cover == :under(removed.id))
  sides.renewal.filter_map(heir => {
    inherited = left.filter(stake => stake.after.cover == :under(heir.id))
    if inherited.is_empty() { return none }

    charge = Charge { term: heir, harm: :limit }
    own = exposure.damages(stake => is_limited_by(heir, stake))
    if charge.probe(exposure, own, own).bite(sides) is not none { return none }

    all = exposure.damages(stake => is_limited_by(heir, stake) or inherited.has(stake))
    charge.probe(exposure, all, all).bite(sides)
  })
}
