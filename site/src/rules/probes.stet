// Tests one term at a time for a cut, with losses to just the items that it governs. A loss to
// anything else would bring in other terms, and the wrong one might be blamed.
import json { Json }
import ./assessment { Assessment, assess }
import ./clauses { percent_required }
import ./counterparts { Link }
import ./deductibles { bearers_of, contenders_for }
import ./drops { Drop, drops }
import ./loss { Damage, Event, Loss }
import ./samples { first_size, samples }
import ./settlement { Line, deducted_by, full_deductible, total_paid }
import ./stricter { is_stricter, stricter_reach }
import ./sweep { settle_alike }
import ./terms { Id, Item, Peril, Term }
import ./trial { Sides, Trial }

// Why the renewal pays less. The first four are about a term of the expiring policy, and the rest
// about a term of the renewal.
pub type Cause =
  | removed  // A coverage has no counterpart.
  | narrowed  // A coverage's counterparts don't reach all that it did.
  | stacked  // Several deductibles apply where this one did.
  | combined  // No one term is to blame, but a loss to several items pays less under this coverage.
  | excluded  // An exclusion takes away what was covered.
  | deductible  // A deductible is larger.
  | limit  // A limit is less than what was paid.
  | cash_value  // A clause takes depreciation off where none did.
  | coinsurance  // A clause requires a higher percentage.
  | penalty  // A coinsurance clause that's no stricter takes more.

pub Cause is Json

pub fn Cause.is_stricter_clause(self) -> Bool { self is :cash_value | :coinsurance }

// Whether it's something that comes off the damage before any deductible.
pub fn Cause.is_clause(self) -> Bool { self is :cash_value | :coinsurance | :penalty }

pub data Suspect { cause: Cause, term: Term }

pub fn suspects(sides: Sides, items: [Item], removed: [Term]) -> List<Suspect> {
  claim every term in sides.expiring {
    result.has(Suspect { cause: :removed, term }) == (term.is_coverage() and removed.has(term))
  }

  claim every term in sides.renewal {
    if term.is_coverage() { result.has(Suspect { cause: :limit, term }) }
  }

  claim every term in sides.renewal {
    result.any(it => it.cause.is_stricter_clause() and it.term == term)
      == is_stricter(sides, items, term)
  }

  var found = List<Suspect>()
  for term in sides.expiring {
    if term.is_deductible() { found.push(Suspect { cause: :stacked, term }) }
    if term.is_coverage() {
      found.push(Suspect { cause: if removed.has(term) { :removed } else { :narrowed }, term })
    }
  }

  for term in sides.renewal {
    cause: Cause = match term.rule {
      :exclusion => :excluded
      :deductible(_) => :deductible
      :coverage(_) | :shared_limit(_) => :limit
      :cash_value if stricter_reach(sides, items, term) is none => continue
      :cash_value => :cash_value
      :coinsurance(_) if stricter_reach(sides, items, term) is none => :penalty
      :coinsurance(_) => :coinsurance
    }

    found.push(Suspect { cause, term })
  }

  found
}

// The destruction of one item by one peril, with the terms of each policy that govern it. It's
// orphaned if the coverage that paid for it is removed, and none as large pays in its place. It's
// inherited if that coverage is removed, and one whose limit hasn't fallen pays in its place. It's
// penalized if its coinsurance penalty has grown, and not just because of the `drops` in limits.
pub data Stake {
  peril: Peril,
  before: Assessment,
  after: Assessment,
  contenders_before: List<Id>,
  contenders_after: List<Id>,
  is_orphaned: Bool,
  is_inherited: Bool,
  is_penalized: Bool,
  drops: List<Drop>,
}

pub fn stakes(sides: Sides, items: [Item], removed: [Term], links: [Link]) -> List<Stake> {
  fallen = links.filter(link => not link.after.is_as_large_as(link.before))
  Peril.all.flat_map(peril => Event(peril, items).ceilings.map(damage => {
    before = assess(sides.expiring, items, peril, damage)
    after = assess(sides.renewal, items, peril, damage)
    is_orphaned = removed.any(
      term => before.cover == :under(term.id)
        and not sides.renewal.any(
          heir => after.cover == :under(heir.id) and heir.is_as_large_as(term)
        )
    )
    is_inherited = removed.any(term => before.cover == :under(term.id))
      and after.is_covered()
      and not fallen.any(link => after.cover == :under(link.after.id))
    dropped = drops(sides, items, fallen, peril, before, after)
    is_penalized = after.is_penalized_more_than(before)
      and (dropped.is_empty()
        or percent_required(sides.renewal, peril, damage.item)
          > percent_required(sides.expiring, peril, damage.item))
    Stake {
      peril,
      before,
      after,
      contenders_before: contenders_for(before, sides.expiring, peril),
      contenders_after: contenders_for(after, sides.renewal, peril),
      is_orphaned,
      is_inherited,
      is_penalized,
      drops: dropped,
    }
  }))
}

// Where a coverage has been removed, the cut is put down to that, and not to an exclusion too, or
// to the coverage that inherits its items.
fn Suspect.governs(self, stake: Stake) -> Bool {
  (before, after) = (stake.before, stake.after)
  before.is_covered() and match @cause {
    :removed => before.cover == :under(@term.id) and stake.is_orphaned
    :narrowed => before.cover == :under(@term.id) and after.cover == :missing
    :stacked => stake.contenders_before.has(@term.id) and after.is_covered()
    :combined => panic("only the sweep suspects this")
    :excluded => after.cover == :excluded(@term.id) and not stake.is_orphaned
    :deductible => stake.contenders_after.has(@term.id)
    :limit if @term.is_coverage() and stake.is_inherited => false
    :limit => after.is_covered() and after.draws_on(@term, stake.peril)
    :cash_value =>
      @term.scope.has(stake.peril, after.damage.item) and after.depreciated > before.depreciated
    :penalty if @term.is_coverage() => stake.drops.any(drop => drop.link.after == @term)
    :coinsurance | :penalty => after.coinsurance == @term.id and stake.is_penalized
  }
}

// An event to try a suspect on, and those of its items that the suspect governs.
pub data Probe { suspect: Suspect, event: Event, governed: List<Id> }

// A loss on which a suspect costs the client money, and how much of the shortfall is its doing.
pub data Bite { probe: Probe, trial: Trial, amount: Int }

// A lower limit also answers for the penalty that it brings, even where another coverage pays.
pub fn Suspect.bites(self, sides: Sides, items: [Item], at_stake: [Stake]) -> List<Bite> {
  own = @own_bites(sides, items, at_stake)
  if @largest_drop(at_stake) is none { return own }
  own + Suspect { cause: :penalty, term: @term }.own_bites(sides, items, at_stake)
}

pub fn Suspect.largest_drop(self, at_stake: [Stake]) -> Drop? {
  if @cause != :limit { return none }
  at_stake
    .flat_map(stake => stake.drops.filter(it => it.link.after == @term))
    .max_by(drop => drop.enough)
}

fn Suspect.own_bites(self, sides: Sides, items: [Item], at_stake: [Stake]) -> List<Bite> {
  var found = List<Bite>(), tried = List<(Event, List<Bite>)>()
  for peril in Peril.all {
    whole = Event(peril, items)

    // A clause is sampled, which is slow with many items, and most perils are treated like another.
    if tried.first_where(it => settle_alike(sides, it.0, whole)) is some((_, alike)) {
      found.append(alike.map(bite => bite.with_peril(peril, sides)))
    } else {
      bites = @bites_in(whole, sides, at_stake.filter(stake => stake.peril == peril))
      found.extend(bites)
      tried.push((whole, bites))
    }
  }

  found
}

// The same bite, by a peril that's settled alike.
fn Bite.with_peril(self, peril: Peril, sides: Sides) -> Bite {
  Bite {
    probe: Probe { ..@probe, event: Event { ..@probe.event, peril } },
    trial: Trial(sides, Loss { ..@trial.loss, peril }),
    amount: @amount,
  }
}

fn Suspect.bites_in(self, whole: Event, sides: Sides, exposed: [Stake]) -> List<Bite> {
  var found = List<Bite>()
  governed = exposed.filter(stake => @governs(stake)).map(stake => stake.after.damage)
  if not governed.is_empty() {
    found = @direct_probes(whole, governed).filter_map(probe => probe.bite(sides))
    if found.is_empty() and @wide_probe(whole, governed, exposed)?.bite(sides) is some(bite) {
      found.push(bite)
    }
  }

  if @cause == :removed { found.append(crowding(@term, sides, whole, exposed)) }
  found
}

// A removed coverage's items can use up an heir's limit that's enough for the heir's own items.
fn crowding(removed: Term, sides: Sides, whole: Event, exposed: [Stake]) -> List<Bite> {
  left = exposed.filter(stake => stake.is_inherited and stake.before.cover == :under(removed.id))
  sides.renewal.filter_map(term => {
    inherited = left.filter(stake => stake.after.cover == :under(term.id))
    if inherited.is_empty() { return none }

    heir = Suspect { cause: :limit, term }
    own = exposed.filter(stake => heir.governs(stake)).map(stake => stake.after.damage)
    if heir.probe(whole, own, own).bite(sides) is not none { return none }

    all = exposed.filter(it => heir.governs(it) or inherited.has(it)).map(it => it.after.damage)
    heir.probe(whole, all, all).bite(sides)
  })
}

// Strikes all the items that the suspect governs, and each of them alone.
fn Suspect.direct_probes(self, whole: Event, governed: [Damage]) -> List<Probe> {
  together = @probe(whole, governed, governed)
  if governed.size == 1 { return [together] }
  [together] + governed.map(damage => @probe(whole, [damage], [damage]))
}

// Two kinds of cut only show when other items are struck too. An item that's worth less than the
// deductible was only ever paid for along with others. And a percentage deductible grows with the
// value of a newly covered item, however lightly that's damaged.
fn Suspect.wide_probe(self, whole: Event, governed: [Damage], exposed: [Stake]) -> Probe? {
  if @cause == :stacked { return none }
  struck = exposed.filter_map(stake => {
    damage = stake.after.damage
    if governed.has(damage) or @cause != :deductible { return damage }
    if not stake.contenders_after.has(@term.id) { return none }
    Damage { ..damage, amount: damage.value.ceil_div(20) }
  })

  if struck.size > governed.size { @probe(whole, struck, governed) } else { none }
}

fn Suspect.probe(self, whole: Event, struck: [Damage], governed: [Damage]) -> Probe {
  Probe {
    suspect: self,
    event: Event { ..whole, ceilings: struck },
    governed: governed.map(it => it.item),
  }
}

fn Probe.bite(self, sides: Sides) -> Bite? {
  probe = try @without_rivals(sides)
  trial = try probe.trials(sides).max_by(trial => probe.blame(trial))
  amount = probe.blame(trial)
  if amount > 0 { Bite { probe, trial, amount } } else { none }
}

// A deductible mustn't be blamed for what a larger one takes, so this spares items until all that
// are left bear it. The most valuable go first, since a percentage may then cease to be the larger.
fn Probe.without_rivals(self, sides: Sides) -> Probe? {
  if @suspect.cause is not (:deductible | :stacked) { return self }
  terms = sides.of(if @suspect.cause == :stacked { :expiring } else { :renewal })
  var event = @event
  loop {
    bearers = bearers_of(terms, event.of_size(event.worst()))
    under_rivals = bearers.filter(it => it.deductible != @suspect.term.id)
    spared = under_rivals.max_by(it => it.assessed.damage.value) else break
    event.ceilings.retain(ceiling => ceiling.item != spared.assessed.damage.item)
  }

  governed = @governed.filter(item => event.strikes(item))
  if governed.is_empty() { none } else { Probe { ..self, event, governed } }
}

// The losses on which the suspect would do the most harm.
fn Probe.trials(self, sides: Sides) -> List<Trial> {
  total = Trial(sides, @event.of_size(@event.worst()))
  match @suspect.cause {
    // The renewal pays nothing up to its deductible, and keeps pace from there.
    :deductible => [Trial(sides, @event.of_size(@size_at_deductible(sides, total)))]
    :stacked if total.renewal.all(line => line.deductible == total.renewal[0].deductible) => []
    // What a clause takes off a total loss may have been over the limit anyway.
    :stacked | :cash_value | :coinsurance | :penalty =>
      samples(sides, @event).map(sample => sample.trial)
    else => [total]
  }
}

// The largest loss of which neither policy's clauses leave more than the suspect deducts. On a
// larger one, a clause could pass for a higher deductible.
fn Probe.size_at_deductible(self, sides: Sides, total: Trial) -> Int {
  deductible = full_deductible(@suspect.term, total.renewal)
  if most_left(total) <= deductible { return @event.worst() }
  if most_left(total) == @event.worst() { return deductible }
  first_size(@event.worst(), size => most_left(Trial(sides, @event.of_size(size))) > deductible) - 1
}

fn most_left(trial: Trial) -> Int { max(covered_net(trial.expiring), covered_net(trial.renewal)) }

fn covered_net(lines: [Line]) -> Int {
  lines.sum(line => line.assessed.net() - line.assessed.uncovered())
}

// How much of a trial's shortfall the suspect would cause by itself.
pub fn Probe.blame(self, trial: Trial) -> Int {
  paid_before = total_paid(trial.expiring.filter(line => @governed.has(line.assessed.damage.item)))
  at_most = match @suspect.cause {
    :limit => paid_before - (@suspect.term.limit() else panic("only a limit is suspected as one"))
    :stacked => cost_of_stacking(trial)
    :cash_value | :coinsurance | :penalty => @cost_of_clause(trial)
    else => paid_before
  }

  min(at_most, trial.shortfall())
}

// What the suspect takes beyond the expiring policy's clauses, less what that never paid anyway.
fn Probe.cost_of_clause(self, trial: Trial) -> Int {
  var cost = 0
  for at, line in trial.expiring {
    (before, after) = (line.assessed, trial.renewal[at].assessed)
    if not @governed.has(after.damage.item) { continue }
    taken: Int = if @suspect.cause == :cash_value {
      after.depreciated
    } else {
      after.penalty - before.penalty_on(after.damage.amount - after.depreciated)
    }

    // Depreciation lowers the required limit too, so a smaller penalty may make up for it.
    cost += max(0, min(taken, before.net() - after.net()) - line.over_limit())
  }

  cost
}

// What the renewal deducts beyond the old deductible and beyond the largest of its own.
fn cost_of_stacking(trial: Trial) -> Int {
  each_one =
    trial.renewal.filter_map(line => line.deductible).map(id => deducted_by(trial.renewal, id))
  before = trial.expiring.sum(line => line.deducted)
  trial.renewal.sum(line => line.deducted) - max(before, each_one.max() else 0)
}
