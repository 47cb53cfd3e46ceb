// Runs one loss through both policies. Every pair of payouts that the page shows is from a Trial.
import ./loss { Loss }
import ./settlement { Line, is_within_limits, settle, total_paid }
import ./terms { Term }

pub table Side | label: Str {
  expiring     | "Expiring policy"
  renewal      | "Renewal"
}

// The terms that are in force in each policy.
pub data Sides { expiring: List<Term>, renewal: List<Term> }

pub fn Sides.of(self, side: Side) -> [Term] {
  if side == :expiring { @expiring } else { @renewal }
}

pub fn Sides.swapped(self) -> Sides { Sides { expiring: @renewal, renewal: @expiring } }

// Only this file can make or change a Trial, so no view can put together two different losses.
pub type Trial {
  pub readonly loss: Loss,
  pub readonly expiring: List<Line>,
  pub readonly renewal: List<Line>,
}
  claim @expiring.map(line => line.damage) == @loss.damages
  claim @renewal.map(line => line.damage) == @loss.damages

pub fn Trial.new(sides: Sides, loss: Loss) -> Trial {
  claim result.loss == loss
  claim is_within_limits(result.expiring, sides.expiring, loss.peril)
  claim is_within_limits(result.renewal, sides.renewal, loss.peril)

  Trial { loss, expiring: settle(sides.expiring, loss), renewal: settle(sides.renewal, loss) }
}

pub fn Trial.expiring_pays(self) -> Int { total_paid(@expiring) }

pub fn Trial.renewal_pays(self) -> Int { total_paid(@renewal) }

// How much less the renewal pays. It's negative if the renewal pays more.
pub fn Trial.shortfall(self) -> Int { @expiring_pays() - @renewal_pays() }
