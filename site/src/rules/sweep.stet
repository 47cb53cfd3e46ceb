// Terms that are each harmless can pay less together, as when a deductible that was lost in the
// damage over one item's limit now comes off another item's payout. No probe of one term shows
// that, so the search ends by striking at once all the items that no cut names.
import ./cuts { Cut }
import ./loss { Event }
import ./probes { Bite, Probe, Suspect }
import ./samples { samples }
import ./terms { Item, Peril, Term, find_term }
import ./trial { Sides, Trial }

pub fn sweep(sides: Sides, items: [Item], found: [Cut]) -> List<Bite> {
  var bites = List<Bite>(), harmless = List<Event>()
  for peril in Peril.all {
    event = Event(peril, items)
      .only(item => not found.any(cut => cut.perils.has(peril) and cut.items.has(item)))

    // Sampling is slow with many items, and most perils are treated just like another.
    if harmless.any(it => settle_alike(sides, it, event)) { continue }
    if worst_bite(sides, event) is some(bite) { bites.push(bite) } else { harmless.push(event) }
  }

  bites
}

pub fn settle_alike(sides: Sides, a: Event, b: Event) -> Bool {
  a.ceilings == b.ceilings
    and (sides.expiring + sides.renewal).all(
      term => term.scope.has_peril(a.peril) == term.scope.has_peril(b.peril)
    )
}

fn worst_bite(sides: Sides, event: Event) -> Bite? {
  trial = try samples(sides, event).map(sample => sample.trial).max_by(it => it.shortfall())
  if trial.shortfall() <= 0 { return none }

  suspect = Suspect { cause: :combined, term: hardest_hit(sides, trial) }
  probe = Probe { suspect, event, governed: event.ceilings.map(it => it.item) }
  Bite { probe, trial, amount: trial.shortfall() }
}

// The expiring coverage that paid for the item whose payout falls the most.
pub fn hardest_hit(sides: Sides, trial: Trial) -> Term {
  falls = List.filled_by(trial.expiring.size, at => {
    (trial.expiring[at].paid - trial.renewal[at].paid, trial.expiring[at].assessed.cover)
  })

  some((_, :under(id))) = falls.max_by(it => it.0) else panic("a payout that falls was covered")
  find_term(sides.expiring, id) else panic("a line's coverage is one of the terms")
}
