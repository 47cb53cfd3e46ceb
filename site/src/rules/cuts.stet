// Finds the terms that make the renewal pay less, each with a loss that shows it.
import ./loss { Event }
import ./money { round_up }
import ./probes { Bite, Cause, Suspect, stakes, suspects }
import ./samples { first_size }
import ./terms { Id, Item, Peril, Term }
import ./trial { Sides, Trial }

// One loss out of an event's range.
pub data Example { event: Event, size: Int }

pub fn Example.run(self, sides: Sides) -> Trial { Trial(sides, @event.of_size(@size)) }

pub data Cut {
  cause: Cause,
  term: Term,
  // The perils and the items of the losses on which it pays less.
  perils: List<Peril>,
  items: List<Id>,
  // Only a removed coverage can lack an example, since it's listed even if it never paid.
  example: Example?,
  // How much less the renewal pays in the example.
  shortfall: Int,
}

pub fn Cut.is_same_as(self, other: Cut) -> Bool {
  @cause == other.cause and @term.id == other.term.id
}

// The costliest come first. With the sides swapped, this finds where the renewal pays more.
pub fn find_cuts(sides: Sides, items: [Item]) -> List<Cut> {
  at_stake = stakes(sides, items)
  cuts = suspects(sides, items).filter_map(suspect => {
    cut_from(suspect, suspect.bites(sides, at_stake), sides, items)
  })

  cuts.sorted_by(cut => -cut.shortfall)
}

fn cut_from(suspect: Suspect, bites: [Bite], sides: Sides, items: [Item]) -> Cut? {
  if bites.is_empty() and suspect.cause != :removed { return none }

  // Of equal bites, the clearest is the one to which other terms add the least.
  var example: Example? = none
  if bites.min_by(bite => (-bite.amount, bite.trial.shortfall())) is some(clearest) {
    example = smallest_example(clearest, sides)
  }

  Cut {
    cause: suspect.cause,
    term: suspect.term,
    perils: Peril.all.filter(peril => bites.any(bite => bite.probe.event.peril == peril)),
    items: items
      .filter(item => bites.any(bite => bite.probe.governed.has(item.id)))
      .map(item => item.id),
    shortfall: example.map(it => it.run(sides).shortfall()) else 0,
    example,
  }
}

// A client is more easily persuaded by the smallest loss that shows the whole cut than by a total
// loss, and by a round figure than by an odd one.
fn smallest_example(bite: Bite, sides: Sides) -> Example {
  event = bite.probe.event
  smallest = first_size(bite.trial.loss.total(), size => shows_all(bite, sides, size))
  rounded = min(round_up(smallest), event.worst())
  is_better_rounded = smallest % 100 != 0 and shows_all(bite, sides, rounded)
  Example { event, size: if is_better_rounded { rounded } else { smallest } }
}

fn shows_all(bite: Bite, sides: Sides, size: Int) -> Bool {
  bite.probe.blame(Trial(sides, bite.probe.event.of_size(size))) >= bite.amount
}
