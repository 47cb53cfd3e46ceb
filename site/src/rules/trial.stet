// Runs one loss through both policies. Every pair of payouts that the page shows is from a Trial.
import ./ids { are_distinct }
import ./loss { Loss }
import ./settlement { Line, is_within_limits, settle, total_paid }
import ./terms { Term }

pub table Side | label: Str {
  expiring     | "Expiring policy"
  renewal      | "Renewal"
}

// The terms that are in force in each policy. Within a policy, an id names one term.
pub data Sides { expiring: List<Term>, renewal: List<Term> }
  where are_distinct(expiring, term => term.id), are_distinct(renewal, term => term.id)

pub fn Sides.of(self, side: Side) -> [Term] {
  claim if side == :expiring { result == @expiring }
  claim if side == :renewal { result == @renewal }

  if side == :expiring { @expiring } else { @renewal }
}

pub fn Sides.swapped(self) -> Sides {
  claim result.expiring == @renewal and result.renewal == @expiring

  Sides { expiring: @renewal, renewal: @expiring }
}

// Only this file can make or change a Trial, so no view can put together two different losses.
pub type Trial {
  pub readonly loss: Loss,
  pub readonly expiring: List<Line>,
  pub readonly renewal: List<Line>,
}
  claim @expiring.map(line => line.assessed.damage) == @loss.damages
  claim @renewal.map(line => line.assessed.damage) == @loss.damages
  claim @expiring.sum(line => line.paid) <= @loss.damages.sum(damage => damage.amount)
  claim @renewal.sum(line => line.paid) <= @loss.damages.sum(damage => damage.amount)

pub fn Trial.new(sides: Sides, loss: Loss) -> Trial {
  claim result.loss == loss

  // Each side is the settlement of its own policy, so all that `settle` claims is true of it.
  claim result.expiring == settle(sides.expiring, loss)
  claim result.renewal == settle(sides.renewal, loss)
  claim is_within_limits(result.expiring, sides.expiring, loss.peril)
  claim is_within_limits(result.renewal, sides.renewal, loss.peril)

  Trial { loss, expiring: settle(sides.expiring, loss), renewal: settle(sides.renewal, loss) }
}

pub fn Trial.expiring_pays(self) -> Int {
  claim result == @expiring.sum(line => line.paid)
  claim 0 <= result <= @loss.total()

  total_paid(@expiring)
}

pub fn Trial.renewal_pays(self) -> Int {
  claim result == @renewal.sum(line => line.paid)
  claim 0 <= result <= @loss.total()

  total_paid(@renewal)
}

// How much less the renewal pays. It's negative if the renewal pays more.
pub fn Trial.shortfall(self) -> Int {
  claim result == @expiring.sum(line => line.paid) - @renewal.sum(line => line.paid)

  @expiring_pays() - @renewal_pays()
}
