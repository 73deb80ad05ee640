// The advice for the rest of a season, with what became of the keepers' decisions.

import ./decisions { Decisions }
import ./founders { Contribution }
import ./kinship { Ancestry }
import ./planner { Recommendation, RefusedPair }
import ./policy { Policy }

pub data Plan {
  // In the order that they were chosen. The matings aren't among them.
  pairs: List<Recommendation>,
  // The pairs that came up as the library's best choice, but were refused for their kinship.
  refused: List<RefusedPair>,
  // The population's founder contributions, if every mating and every pair has one cub.
  founders_after: List<Contribution>,
}

pub fn Plan.new(ancestry: Ancestry, policy: Policy, decisions: Decisions) -> Plan {
  advice = planner.recommend(ancestry, policy, decisions)
  Plan { pairs: advice.pairs, refused: advice.refused, founders_after: advice.founders_after }
}
