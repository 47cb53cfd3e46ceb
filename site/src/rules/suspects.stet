// Lists the terms that may make the renewal pay less, and says what each has to answer for.
import ./causes { Cause }
import ./drops { Drop }
import ./probes { Bite, Charge, Harm }
import ./stakes { Exposure, Stake }
import ./stricter { is_stricter, stricter_reach }
import ./terms { Item, Term }
import ./trial { Sides }

pub data Suspect { cause: Cause, term: Term }

pub fn suspects(sides: Sides, items: [Item], removed: [Term]) -> List<Suspect> {
  claim every term in sides.expiring {
    result.has(Suspect { cause: :removed, term }) == (term.is_coverage() and removed.has(term))
  }

  claim every term in sides.renewal {
    if term.is_coverage() { result.has(Suspect { cause: :limit, term }) }
  }

  claim every term in sides.renewal {
    result.any(it => it.cause.is_stricter_clause() and it.term == term)
      == is_stricter(sides, items, term)
  }

  var found = List<Suspect>()
  for term in sides.expiring {
    if term.is_deductible() { found.push(Suspect { cause: :stacked, term }) }
    if term.is_coverage() {
      found.push(Suspect { cause: if removed.has(term) { :removed } else { :narrowed }, term })
    }
  }

  for term in sides.renewal {
    cause: Cause = match term.rule {
      :exclusion => :excluded
      :deductible(_) => :deductible
      :coverage(_) | :shared_limit(_) => :limit
      :cash_value if stricter_reach(sides, items, term) is none => continue
      :cash_value => :cash_value
      :coinsurance(_) if stricter_reach(sides, items, term) is none => :penalty
      :coinsurance(_) => :coinsurance
    }

    found.push(Suspect { cause, term })
  }

  found
}

// The losses on which it costs the client money.
pub fn Suspect.bites(self, sides: Sides, exposures: [Exposure]) -> List<Bite> {
  own = exposures.flat_map(exposure => @own_bites(exposure, sides))
  if @cause != :limit { return own }
  own + exposures.flat_map(exposure => penalty_bites(@term, exposure, sides))
}

pub fn Suspect.largest_drop(self, exposures: [Exposure]) -> Drop? {
  if @cause != :limit { return none }
  exposures
    .flat_map(
      exposure => exposure.stakes.flat_map(
        stake => stake.drops.filter(it => it.link.after == @term)
      )
    )
    .max_by(drop => drop.enough)
}

fn Suspect.own_bites(self, exposure: Exposure, sides: Sides) -> List<Bite> {
  charge = Charge { term: @term, harm: harm_of(@cause) }
  found = charge.bites(exposure, sides, stake => @governs(stake))
  if @cause == :removed { found + crowding(@term, exposure, sides) } else { found }
}

table harm_of(cause: Cause) -> Harm {
  :removed or :narrowed or :combined or :excluded => :lost_payout
  :stacked                 => :stacking
  :deductible              => :deductible
  :limit                   => :limit
  :cash_value              => :depreciation
  :coinsurance or :penalty => :penalty
}

// Where a coverage has been removed, the cut is put down to that, and not to an exclusion too, or
// to the coverage that inherits its items.
fn Suspect.governs(self, stake: Stake) -> Bool {
  (before, after) = (stake.before, stake.after)
  before.is_covered() and match @cause {
    :removed => before.cover == :under(@term.id) and stake.is_orphaned
    :narrowed => before.cover == :under(@term.id) and after.cover == :missing
    :stacked => stake.contenders_before.has(@term.id) and after.is_covered()
    :combined => panic("only the sweep suspects this")
    :excluded => after.cover == :excluded(@term.id) and not stake.is_orphaned
    :deductible => stake.contenders_after.has(@term.id)
    :limit => is_limited_by(@term, stake)
    :cash_value =>
      @term.scope.has(stake.peril, after.damage.item) and after.depreciated > before.depreciated
    :coinsurance | :penalty => after.coinsurance == @term.id and stake.is_penalized
  }
}

fn is_limited_by(limit: Term, stake: Stake) -> Bool {
  stake.before.is_covered()
    and stake.after.is_covered()
    and stake.after.draws_on(limit, stake.peril)
    and not (limit.is_coverage() and stake.is_inherited)
}

// A lower limit also answers for the penalty that it brings, even where another coverage pays.
fn penalty_bites(limit: Term, exposure: Exposure, sides: Sides) -> List<Bite> {
  charge = Charge { term: limit, harm: :penalty }
  charge.bites(exposure, sides, stake => stake.drops.any(drop => drop.link.after == limit))
}

// A removed coverage's items can use up an heir's limit that's enough for the heir's own items.
fn crowding(removed: Term, exposure: Exposure, sides: Sides) -> List<Bite> {
  left =
    exposure.stakes.filter(stake => stake.is_inherited and stake.before.cover == :under(removed.id))
  sides.renewal.filter_map(heir => {
    inherited = left.filter(stake => stake.after.cover == :under(heir.id))
    if inherited.is_empty() { return none }

    charge = Charge { term: heir, harm: :limit }
    own = exposure.damages(stake => is_limited_by(heir, stake))
    if charge.probe(exposure, own, own).bite(sides) is not none { return none }

    all = exposure.damages(stake => is_limited_by(heir, stake) or inherited.has(stake))
    charge.probe(exposure, all, all).bite(sides)
  })
}
