// The policies that the tests start from. A test spells out only what it changes.

import /src/limit { Limit }
import /src/policy { Ages, Policy, Route }
import ./herds { at_most }

pub const usual = Policy {
  limit: at_most(1, 16),
  female_ages: Ages { youngest: 5, oldest: 20 },
  male_ages: Ages { youngest: 6, oldest: 22 },
  routes: [],
  max_pairs: 9,
  max_pairs_per_male: 1,
}

// For generated herds. It leaves some of their animals too young, too old or too far apart. The
// plain models have these ages and routes written into them.
pub const three_sites = Policy {
  ..usual,
  female_ages: Ages { youngest: 5, oldest: 14 },
  male_ages: Ages { youngest: 6, oldest: 15 },
  routes: [Route { one: 0, other: 1 }, Route { one: 1, other: 2 }],
  max_pairs: 10,
}

pub fn with_trials(max_trials: Int, policy: Policy = usual) -> Policy {
  Policy { ..policy, limit: Limit { ..policy.limit, max_trials } }
}
