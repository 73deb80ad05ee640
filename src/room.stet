// Whether there's room for another pair, once the matings and the booked pairs are counted.

import ./advice { Recommendation }
import ./decisions { Mating }
import ./policy { Policy }

pub fn is_female_taken(id: Int, matings: [Mating], booked: [Recommendation]) -> Bool {
  matings.any(mating => mating.female == id) or booked.any(pair => pair.female == id)
}

pub fn is_male_full(id: Int, policy: Policy, matings: [Mating], booked: [Recommendation]) -> Bool {
  used = matings.count(mating => mating.males.has(id)) + booked.count(pair => pair.male == id)
  used >= policy.max_pairs_per_male
}

pub fn is_season_full(policy: Policy, matings: [Mating], booked: [Recommendation]) -> Bool {
  matings.size + booked.size >= policy.max_pairs
}
