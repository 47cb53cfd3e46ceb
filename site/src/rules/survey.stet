// Sums up an event's sample losses in one finding, for the grid of every peril against every item.
import ./alike { group_alike, settle_alike }
import ./cuts { Example }
import ./loss { Event }
import ./samples { samples }
import ./terms { Item, Peril }
import ./trial { Sides }

// A renewal that pays less on one sample and more on another is reported as paying less.
pub type Outcome = less(by: Int) | more(by: Int) | same | never_paid

// `example` is the smallest sample with that outcome.
pub data Finding { outcome: Outcome, example: Example }

// The grid's "Everything" column, but for the perils that are settled just like an earlier one.
pub fn survey_everything(sides: Sides, items: [Item]) -> List<Finding> {
  claim every peril in Peril.all {
    if not is_like_earlier(sides, items, peril)
        and survey(sides, Event(peril, items)) is some(finding) {
      result.has(finding)
    }
  }

  events = Peril.all.map(peril => Event(peril, items))
  group_alike(sides, events).filter_map(group => survey(sides, group.event))
}

pub spec fn is_like_earlier(sides: Sides, items: [Item], peril: Peril) -> Bool {
  any earlier: Peril {
    Int(earlier) < Int(peril) and settle_alike(sides, Event(earlier, items), Event(peril, items))
  }
}

// This is none if the event can damage nothing.
pub fn survey(sides: Sides, event: Event) -> Finding? {
  claim if result is some(Finding { outcome: :less(amount), example }) {
    example.run(sides).shortfall() == amount
  }

  trials = samples(sides, event).map(sample => sample.trial)
  worst = try trials.max_by(trial => trial.shortfall())
  best = try trials.min_by(trial => trial.shortfall())
  (outcome, size) = if worst.shortfall() > 0 {
    (Outcome.less(worst.shortfall()), worst.loss.total())
  } else if best.shortfall() < 0 {
    (Outcome.more(-best.shortfall()), best.loss.total())
  } else if trials.any(trial => trial.expiring_pays() > 0) {
    (Outcome.same, event.worst())
  } else {
    (Outcome.never_paid, event.worst())
  }

  Finding { outcome, example: Example { event, size } }
}
