import json { Json }

// Why the renewal pays less. The first four are about a term of the expiring policy, and the rest
// about a term of the renewal.
pub type Cause =
  | removed  // A coverage has no counterpart.
  | narrowed  // A coverage's counterparts don't reach all that it did.
  | stacked  // Several deductibles apply where this one did.
  | combined  // No one term is to blame, but a loss to several items pays less under this coverage.
  | excluded  // An exclusion takes away what was covered.
  | deductible  // A deductible is larger.
  | limit  // A limit is less than what was paid.
  | cash_value  // A clause takes depreciation off where none did.
  | coinsurance  // A clause requires a higher percentage.
  | penalty  // A coinsurance clause that's no stricter takes more.

pub Cause is Json

pub fn Cause.is_stricter_clause(self) -> Bool { self is :cash_value | :coinsurance }
