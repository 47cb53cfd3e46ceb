// What the cuts come to when one loss brings them all, for the line under the headline.
import ./headline { headline }
import ./loss { Damage, Event, Loss }
import ./review { Change }
import ./survey { Finding, is_like_earlier, survey, survey_everything }
import ./terms { Item, Peril }
import ./trial { Sides, Trial }

// This is none unless it comes to more than the headline's figure. `everything` is that column of
// the Losses tab.
pub fn together(changes: [Change], everything: [Finding], sides: Sides, items: [Item]) -> Trial? {
  // Its figures are those of one loss under these two policies, and it's more than the headline's.
  claim if result is some(trial) {
    trial == Trial(sides, trial.loss)
      and trial.expiring_pays() - trial.renewal_pays() > headline_figure(changes)
  }

  // The client is never told less than the cuts come to in any peril, or than is in the column.
  claim every peril: Peril {
    Trial(sides, joint_loss(changes, peril, items)).shortfall() <= most_told(changes, result)
  }

  claim every finding in everything {
    finding.example.run(sides).shortfall() <= most_told(changes, result)
  }

  // Nor is the client told of any other loss.
  claim if result is some(trial) {
    (any peril: Peril { trial.loss == joint_loss(changes, peril, items) })
      or everything.any(finding => trial.loss == finding.example.loss())
  }

  joint = Peril.all.map(peril => Trial(sides, joint_loss(changes, peril, items)))

  // The first of equals is taken, so one of the column's losses has to fall shorter still.
  trials = joint + everything.map(finding => finding.example.run(sides))
  worst = try trials.max_by(trial => trial.shortfall())
  if worst.shortfall() > headline(changes).figure() { worst } else { none }
}

// The smallest loss that takes in the example of each cut that pays less on this peril. An example
// may be of another peril, and so have items that this one can't damage.
fn joint_loss(changes: [Change], peril: Peril, items: [Item]) -> Loss {
  spec in_examples = example_damages(changes, peril)
  claim result.peril == peril and result.items == items

  // Nothing is damaged unless the peril can damage it, and one example has that much damage to it.
  claim every damage in result.damages {
    items.any(item => item.id == damage.item and item.is_at_risk_from(peril))
      and in_examples.any(it => it.item == damage.item and it.amount >= damage.amount)
  }

  claim every item in items {
    every damage in in_examples {
      if item.id == damage.item and item.is_at_risk_from(peril) {
        result.damages.any(it => it.item == item.id and it.amount >= min(damage.amount, item.value))
      }
    }
  }

  shown = example_damages(changes, peril)
  damages = items.filter(item => item.is_at_risk_from(peril)).filter_map(item => {
    most = try shown.filter(it => it.item == item.id).max_by(it => it.amount)
    Damage.to(item, most.amount)
  })

  Loss { peril, damages, items }
}

fn example_damages(changes: [Change], peril: Peril) -> List<Damage> {
  // Every cut that's left counts, whatever its status, and nothing else does.
  claim every damage: Damage {
    result.has(damage) == any change in changes {
      any cut in change.left {
        cut.perils.has(peril)
          and cut.example is some(example)
          and example.loss().damages.has(damage)
      }
    }
  }

  changes
    .flat_map(change => change.left)
    .filter(cut => cut.perils.has(peril))
    .filter_map(cut => cut.example)
    .flat_map(example => example.loss().damages)
}

// The larger of the headline's figure and the line's.
spec fn most_told(changes: [Change], line: Trial?) -> Int {
  figure = headline_figure(changes)
  if line is some(trial) { max(figure, trial.shortfall()) } else { figure }
}

spec fn headline_figure(changes: [Change]) -> Int {
  match headline(changes) {
    :pays_less(_, shortfall) => shortfall
    else => 0
  }
}

// No cell of the "Everything" column has a larger shortfall than the client is told of, whatever
// cuts were found. That a peril which is like an earlier one has the same cell is only tested.
pub proof fn column_is_told(changes: [Change], sides: Sides, items: [Item], peril: Peril) {
  claim if survey_everything(sides, items) returns everything
      and together(changes, everything, sides, items) returns line
      and not is_like_earlier(sides, items, peril)
      and survey(sides, Event(peril, items)) returns some(Finding { outcome: :less(amount), .. }) {
    amount <= most_told(changes, line)
  }
}
