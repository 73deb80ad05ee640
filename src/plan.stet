// The advice for the rest of a season, with what became of the keepers' decisions.

import ./decisions { Decisions, Mating }
import ./founders { Contribution }
import ./kinship { Ancestry }
import ./left_out { LeftOut }
import ./limit { Limit }
import ./pedigree { Pedigree }
import ./planner { Outcome, Recommendation, RefusedPair }
import ./policy { Policy }
import ./requests { DeclinedRequest }
import ./screening

pub data PlannedPair { pair: Recommendation, is_requested: Bool }

pub data Plan {
  // The granted requests and then the library's choices, in order. The matings aren't among them.
  pairs: List<PlannedPair>,
  // The pairs that came up as the library's best choice, but were refused for their kinship.
  refused: List<RefusedPair>,
  // The population's founder contributions, if every mating and every pair has one cub.
  founders_after: List<Contribution>,
  // Each female and male in a mating whom the limit would refuse, by her number and then his.
  warnings: List<RefusedPair>,
  // In the order that they were requested.
  declined: List<DeclinedRequest>,
  // Each available female of breeding age who has no mating or pair, by number.
  left_out: List<LeftOut>,
}

pub fn Plan.new(ancestry: Ancestry, policy: Policy, decisions: Decisions) -> Plan {
  proved require decisions.are_sound(ancestry.pedigree)

  Outcome { advice, granted, declined } = planner.recommend(ancestry, policy, decisions)
  var pairs = List<PlannedPair>()
  for at, pair in advice.pairs { pairs.push(PlannedPair { pair, is_requested: at < granted }) }

  Plan {
    pairs,
    refused: advice.refused,
    founders_after: advice.founders_after,
    warnings: warnings(ancestry.pedigree, policy.limit, decisions.matings),
    declined,
    left_out: left_out.females(ancestry.pedigree, policy, decisions, advice),
  }
}

fn warnings(pedigree: Pedigree, limit: Limit, matings: [Mating]) -> List<RefusedPair> {
  var found = List<RefusedPair>()
  for mating in matings {
    her = pedigree.known_position(mating.female)
    for male in mating.males {
      reason = screening.refusal(pedigree, her, pedigree.known_position(male), limit) else continue
      found.push(RefusedPair { female: mating.female, male, reason })
    }
  }

  found.sort_by(pair => (pair.female, pair.male))
  found
}
