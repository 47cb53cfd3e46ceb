// What the cuts come to when one loss brings them all, for the line under the headline.
import ./cuts { Cut }
import ./headline { headline }
import ./loss { Damage, Loss }
import ./review { Change }
import ./survey { Finding }
import ./terms { Item, Peril }
import ./trial { Sides, Trial }

// This is none unless it comes to more than the headline's figure. `everything` is that column of
// the Losses tab.
pub fn together(changes: [Change], everything: [Finding], sides: Sides, items: [Item]) -> Trial? {
  left = changes.flat_map(change => change.left)
  joint = Peril.all.map(peril => Trial(sides, joint_loss(left, peril, items)))

  // The first of equals is taken, so one of the column's losses has to fall shorter still.
  trials = joint + everything.map(finding => finding.example.run(sides))
  worst = try trials.max_by(trial => trial.shortfall())
  if worst.shortfall() > headline(changes).figure() { worst } else { none }
}

// The smallest loss that takes in the example of each cut that pays less on this peril. An example
// may be of another peril, and so have items that this one can't damage.
fn joint_loss(cuts: [Cut], peril: Peril, items: [Item]) -> Loss {
  shown = cuts
    .filter(cut => cut.perils.has(peril))
    .filter_map(cut => cut.example)
    .flat_map(example => example.loss().damages)
  damages = items.filter(item => item.is_at_risk_from(peril)).filter_map(item => {
    most = try shown.filter(it => it.item == item.id).max_by(it => it.amount)
    Damage.to(item, most.amount)
  })

  Loss { peril, damages, items }
}
