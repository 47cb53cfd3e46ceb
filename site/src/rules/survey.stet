// Sums up an event's sample losses in one finding, for the grid of every peril against every item.
import ./cuts { Example }
import ./loss { Event }
import ./samples { samples }
import ./sweep { settle_alike }
import ./terms { Item, Peril }
import ./trial { Sides }

// A renewal that pays less on one sample and more on another is reported as paying less.
pub type Outcome = less(by: Int) | more(by: Int) | same | never_paid

// `example` is the smallest sample with that outcome.
pub data Finding { outcome: Outcome, example: Example }

// The grid's "Everything" column. Sampling is slow with many items, so this leaves out a peril
// that's treated just like an earlier one, as most are.
pub fn survey_everything(sides: Sides, items: [Item]) -> List<Finding> {
  Peril.all
    .filter(peril => not is_like_earlier(sides, items, peril))
    .filter_map(peril => survey(sides, Event(peril, items)))
}

pub fn is_like_earlier(sides: Sides, items: [Item], peril: Peril) -> Bool {
  event = Event(peril, items)
  Peril.all[..Int(peril)].any(earlier => settle_alike(sides, Event(earlier, items), event))
}

// This is none if the event can damage nothing.
pub fn survey(sides: Sides, event: Event) -> Finding? {
  trials = samples(sides, event).map(sample => sample.trial)
  worst = try trials.min_by(trial => -trial.shortfall())
  best = try trials.min_by(trial => trial.shortfall())
  (outcome, size) = if worst.shortfall() > 0 {
    (Outcome.less(worst.shortfall()), worst.loss.total())
  } else if best.shortfall() < 0 {
    (Outcome.more(-best.shortfall()), best.loss.total())
  } else if trials.any(trial => trial.expiring_pays() > 0) {
    (Outcome.same, event.worst())
  } else {
    (Outcome.never_paid, event.worst())
  }

  Finding { outcome, example: Example { event, size } }
}
