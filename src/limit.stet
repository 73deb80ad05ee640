// The keepers' limit on how closely a pair may be related.

import ./bounds { Scaled, scale }
import ./problem { Problem }

// A value for `max_trials`. A pair with few uncertain ancestors needs few trials, but one that's
// near the limit and has dozens of them may need millions.
export const usual_max_trials = 2_000

// The highest kinship that a pair may have, as a fraction from 0 to 1.
pub data Limit {
  numerator: Int,
  denominator: Int,
  // How many sets of fathers may be tried for one pair before it's refused as undecided. At
  // least 1.
  max_trials: Int,
}

pub fn Limit.check(self) fails Problem {
  is_fraction = 0 <= @numerator <= @denominator and @denominator > 0
  if not is_fraction or @max_trials < 1 { fail :bad_limit }
}

pub fn Limit.allows(self, kinship: Scaled) -> Bool {
  i128(kinship) * @denominator <= i128(@numerator) * scale
}
