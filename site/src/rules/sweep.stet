// Terms that are each harmless can pay less together, as when a deductible that was lost in the
// damage over one item's limit now comes off another item's payout. No probe of one term shows
// that, so the search ends by striking at once all the items that no cut names.
import ./alike { Alike, group_alike }
import ./loss { Event }
import ./probes { Bite, Charge, Probe }
import ./samples { samples }
import ./terms { Id, Item, Peril, Term, find_term }
import ./trial { Sides, Trial }

// `is_named` says whether a cut that's already found is for this peril and item.
pub fn sweep(sides: Sides, items: [Item], is_named: fn(Peril, Id) -> Bool) -> List<Bite> {
  events = Peril.all.map(peril => Event(peril, items).only(item => not is_named(peril, item)))
  group_alike(sides, events).filter_map(group => worst_bite(sides, group))
}

fn worst_bite(sides: Sides, group: Alike) -> Bite? {
  Alike { event, perils } = group
  trial = try samples(sides, event).map(sample => sample.trial).max_by(it => it.shortfall())
  if trial.shortfall() <= 0 { return none }

  charge = Charge { term: hardest_hit(sides, trial), harm: :lost_payout }
  probe = Probe { charge, event, perils, governed: event.ceilings.map(it => it.item) }
  Bite { probe, trial, amount: trial.shortfall() }
}

// The expiring coverage that paid for the item whose payout falls the most.
pub fn hardest_hit(sides: Sides, trial: Trial) -> Term {
  falls = List.filled_by(trial.expiring.size, at => {
    (trial.expiring[at].paid - trial.renewal[at].paid, trial.expiring[at].assessed.cover)
  })

  some((_, :under(id))) = falls.max_by(it => it.0) else panic("a payout that falls was covered")
  find_term(sides.expiring, id) else panic("a line's coverage is one of the terms")
}
