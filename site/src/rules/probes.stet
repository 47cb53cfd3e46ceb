// Tests one term for one kind of harm, with losses to just the items that it governs. A loss to
// anything else would bring in other terms, and the wrong one might be blamed.
import ./deductibles { bearers_of }
import ./loss { Damage, Event }
import ./samples { first_size, samples }
import ./settlement { Line, deducted_by, full_deductible, total_paid }
import ./stakes { Exposure, Stake }
import ./terms { Id, Peril, Term }
import ./trial { Sides, Trial }

// The way in which a term may cost the client money. It decides which losses are tried, and how
// much of a shortfall the term is blamed for.
pub type Harm =
  | lost_payout  // Any of what was paid may be lost.
  | limit
  | deductible
  | stacking  // Several deductibles are taken in place of this one.
  | depreciation
  | penalty

pub fn Harm.is_from_a_clause(self) -> Bool { self is :depreciation | :penalty }

pub data Charge { term: Term, harm: Harm }

// An event to try a charge on, and those of its items that the term governs. The event stands for
// all of `perils`, which are settled alike.
pub data Probe { charge: Charge, event: Event, perils: List<Peril>, governed: List<Id> }

// A loss that bears out a charge, and how much of the shortfall is the term's doing.
pub data Bite { probe: Probe, trial: Trial, amount: Int }

// Strikes all the items that the term governs, and each of them alone. If that shows nothing, it
// strikes others along with them.
pub fn Charge.bites(
  self,
  exposure: Exposure,
  sides: Sides,
  governs: fn(Stake) -> Bool,
) -> List<Bite> {
  governed = exposure.damages(stake => governs(stake))
  if governed.is_empty() { return [] }

  var found = @direct_probes(exposure, governed).filter_map(probe => probe.bite(sides))
  if found.is_empty() and @wide_probe(exposure, governed)?.bite(sides) is some(bite) {
    found.push(bite)
  }

  found
}

fn Charge.direct_probes(self, exposure: Exposure, governed: [Damage]) -> List<Probe> {
  together = @probe(exposure, governed, governed)
  if governed.size == 1 { return [together] }
  [together] + governed.map(damage => @probe(exposure, [damage], [damage]))
}

// Two kinds of cut only show when other items are struck too. An item that's worth less than the
// deductible was only ever paid for along with others. And a percentage deductible grows with the
// value of a newly covered item, however lightly that's damaged.
fn Charge.wide_probe(self, exposure: Exposure, governed: [Damage]) -> Probe? {
  if @harm == :stacking { return none }
  struck = exposure.stakes.filter_map(stake => {
    damage = stake.after.damage
    if governed.has(damage) or @harm != :deductible { return damage }
    if stake.contenders_after.has(@term.id) { lightly(damage) } else { none }
  })

  if struck.size > governed.size { @probe(exposure, struck, governed) } else { none }
}

// A deductible is tried on a loss of about its own size, which is shared out by these ceilings. A
// newly covered item has to get some of it for its value to count, but only the rest can show what
// the expiring policy paid. A twentieth is a rough balance: with much less, the item's share of a
// small loss could round to nothing.
fn lightly(ceiling: Damage) -> Damage { Damage { ..ceiling, amount: ceiling.value.ceil_div(20) } }

pub fn Charge.probe(self, exposure: Exposure, struck: [Damage], governed: [Damage]) -> Probe {
  Probe {
    charge: self,
    event: Event { ..exposure.whole, ceilings: struck },
    perils: exposure.perils,
    governed: governed.map(it => it.item),
  }
}

// The loss on which the term is most to blame, if it's to blame on any.
pub fn Probe.bite(self, sides: Sides) -> Bite? {
  probe = try @without_rivals(sides)
  trial = try probe.trials(sides).max_by(trial => probe.blame(trial))
  amount = probe.blame(trial)
  if amount > 0 { Bite { probe, trial, amount } } else { none }
}

// A deductible mustn't be blamed for what a larger one takes, so this spares items until all that
// are left bear it. The most valuable go first, since a percentage may then cease to be the larger.
fn Probe.without_rivals(self, sides: Sides) -> Probe? {
  if @charge.harm is not (:deductible | :stacking) { return self }
  terms = sides.of(if @charge.harm == :stacking { :expiring } else { :renewal })
  var event = @event
  loop {
    bearers = bearers_of(terms, event.of_size(event.worst()))
    under_rivals = bearers.filter(it => it.deductible != @charge.term.id)
    spared = under_rivals.max_by(it => it.assessed.damage.value) else break
    event.ceilings.retain(ceiling => ceiling.item != spared.assessed.damage.item)
  }

  governed = @governed.filter(item => event.strikes(item))
  if governed.is_empty() { none } else { Probe { ..self, event, governed } }
}

// The losses on which the term would do the most harm.
fn Probe.trials(self, sides: Sides) -> List<Trial> {
  total = Trial(sides, @event.of_size(@event.worst()))
  match @charge.harm {
    // The renewal pays nothing up to its deductible, and keeps pace from there.
    :deductible => [Trial(sides, @event.of_size(@size_at_deductible(sides, total)))]
    :stacking if total.renewal.all(line => line.deductible == total.renewal[0].deductible) => []
    // What a clause takes off a total loss may have been over the limit anyway.
    :stacking | :depreciation | :penalty => samples(sides, @event).map(sample => sample.trial)
    :lost_payout | :limit => [total]
  }
}

// The largest loss of which neither policy's clauses leave more than the term deducts. On a
// larger one, a clause could pass for a higher deductible.
fn Probe.size_at_deductible(self, sides: Sides, total: Trial) -> Int {
  deductible = full_deductible(@charge.term, total.renewal)
  if most_left(total) <= deductible { return @event.worst() }
  if most_left(total) == @event.worst() { return deductible }
  first_size(@event.worst(), size => most_left(Trial(sides, @event.of_size(size))) > deductible) - 1
}

fn most_left(trial: Trial) -> Int { max(covered_net(trial.expiring), covered_net(trial.renewal)) }

fn covered_net(lines: [Line]) -> Int {
  lines.sum(line => line.assessed.net() - line.assessed.uncovered())
}

// How much of a trial's shortfall the term would cause by itself.
pub fn Probe.blame(self, trial: Trial) -> Int {
  paid_before = total_paid(trial.expiring.filter(line => @governed.has(line.assessed.damage.item)))
  at_most = match @charge.harm {
    :limit => paid_before - (@charge.term.limit() else panic("only a limit is charged as one"))
    :stacking => cost_of_stacking(trial)
    :depreciation | :penalty => @cost_of_clause(trial)
    :lost_payout | :deductible => paid_before
  }

  min(at_most, trial.shortfall())
}

// What the term takes beyond the expiring policy's clauses, less what that never paid anyway.
fn Probe.cost_of_clause(self, trial: Trial) -> Int {
  var cost = 0
  for at, line in trial.expiring {
    (before, after) = (line.assessed, trial.renewal[at].assessed)
    if not @governed.has(after.damage.item) { continue }
    taken: Int = if @charge.harm == :depreciation {
      after.depreciated
    } else {
      after.penalty - before.penalty_on(after.damage.amount - after.depreciated)
    }

    // Depreciation lowers the required limit too, so a smaller penalty may make up for it.
    cost += max(0, min(taken, before.net() - after.net()) - line.over_limit())
  }

  cost
}

// What the renewal deducts beyond the old deductible and beyond the largest of its own.
fn cost_of_stacking(trial: Trial) -> Int {
  each_one =
    trial.renewal.filter_map(line => line.deductible).map(id => deducted_by(trial.renewal, id))
  before = trial.expiring.sum(line => line.deducted)
  trial.renewal.sum(line => line.deducted) - max(before, each_one.max() else 0)
}
