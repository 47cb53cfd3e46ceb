// Why the renewal pays less.
import json { Json }
import ./money { Dollars }
import ./stricter { Reach }
import ./terms { Term }

// The first four are about a term of the expiring policy, and the rest about a term of the renewal.
pub type Reason =
  | removed  // A coverage has no counterpart.
  | narrowed  // A coverage's counterparts don't reach all that it did.
  | stacked  // Several deductibles apply where this one did.
  | combined  // No one term is to blame, but a loss to several items pays less under this coverage.
  | excluded  // An exclusion takes away what was covered.
  | deductible  // A deductible is larger.
  | limit  // A limit is less than what was paid.
  // A limit has fallen from that of `was`, which brings a penalty that `enough` would undo.
  | penalized_limit(was: Term, enough: Dollars)
  // A limit has fallen from that of `was`, an idle twin or a canceled coverage, which never paid.
  | unused_limit(was: Term)
  | cash_value(Reach)   // A clause takes depreciation off where none did.
  | coinsurance(Reach)  // A clause requires a higher percentage.
  | penalty             // A coinsurance clause that's no stricter takes more.

// A reason without its details, which can change as the policies are edited. A cut is known by its
// cause and its term, and an acceptance is saved under them.
pub type Cause =
  | removed
  | narrowed
  | stacked
  | combined
  | excluded
  | deductible
  | limit
  | cash_value
  | coinsurance
  | penalty

pub Cause is Json

pub fn Reason.cause(self) -> Cause {
  match self {
    :removed => :removed
    :narrowed => :narrowed
    :stacked => :stacked
    :combined => :combined
    :excluded => :excluded
    :deductible => :deductible
    :limit | :penalized_limit(_, _) | :unused_limit(_) => :limit
    :cash_value(_) => :cash_value
    :coinsurance(_) => :coinsurance
    :penalty => :penalty
  }
}

pub fn Reason.is_stricter_clause(self) -> Bool { self is :cash_value(_) | :coinsurance(_) }

// These are cuts even if no sample loss pays less.
pub fn Reason.is_always_listed(self) -> Bool {
  self is :removed | :unused_limit(_) | :cash_value(_) | :coinsurance(_)
}
