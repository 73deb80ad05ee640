// Generates what a caller brings to a plan: a herd, a policy and the keepers' decisions.

import random
import /src/decisions { Decisions }
import /src/limit { Limit, usual_max_trials }
import /src/pedigree { Animal }
import /src/policy { Policy }
import ./herds { couple, female, gone, ids_of, male, mating, random_herd }
import ./policies { three_sites }

pub data Spring { herd: List<Animal>, policy: Policy, decisions: Decisions }

// Only the first few animals keep their uncertain fathers, so that every choice can be listed.
pub fn Spring.new(seed: u64) -> Spring {
  var rng = random.new(~seed), herd = random_herd(seed, 14)
  for edit animal in herd[7..] { animal.fathers.truncate(rng.below(2)) }
  policy = Policy {
    ..three_sites,
    limit: Limit {
      numerator: rng.below(4),
      denominator: 16,
      max_trials: if rng.below(3) == 0 { 1 } else { usual_max_trials },
    },
    max_pairs: rng.below(8),
    max_pairs_per_male: 1 + rng.below(2),
  }

  var decisions = Decisions {}, males = ids_of(herd, :male)
  for her in herd.filter(animal => animal.sex is :female) {
    for him in males + males {
      if rng.below(10) == 0 { decisions.bars.push(couple(her.id, him)) }
      if rng.below(12) == 0 { decisions.requests.push(couple(her.id, him)) }
    }

    if her.status is :gone or males.is_empty() or decisions.matings.size == 3 { continue }
    rng.shuffle(edit males)
    if rng.below(6) == 0 {
      decisions.matings.push(mating(her.id, males.first_items(1 + rng.below(3))))
    }
  }

  rng.shuffle(edit decisions.requests)
  Spring { herd, policy, decisions }
}

// Returns a season where a female has undecided males, cleared ones and some who are over the
// limit, and many of them have the same score.
pub fn Spring.with_close_calls(seed: u64) -> Spring {
  var rng = random.new(seed), ids = List.filled_by(8, at => 10 + at)
  rng.shuffle(edit ids)
  ancestors = [
    male(1),
    male(2),
    male(3),
    female(4, none, [1]),
    male(5, none, [2]),
    male(6, none, [3]),
    female(7, none, [3]),
  ]
  var herd = ancestors.map(animal => gone(animal))
  herd.extend([female(8, none, [1, 2]), female(9, none, [1, 2, 3][rng.below(3)..])])
  for id in ids[rng.below(7)..] {
    herd.push(
      male(
        id,
        [some(4), some(4), some(7), none][rng.below(4)],
        [5, 5, 6][rng.below(3)..].first_items(1),
      )
    )
  }

  Spring { policy, .. } = Spring(seed)
  limit = Limit { numerator: 1, denominator: 16, max_trials: 1 + rng.below(2) }
  couples = List.filled_by(3, _ => couple(8 + rng.below(2), herd[9 + rng.below(herd.size - 9)].id))
  decisions = Decisions { bars: couples[..rng.below(2)], requests: couples[1..1 + rng.below(3)] }
  Spring { herd, policy: Policy { ..policy, limit, max_pairs: rng.below(3) }, decisions }
}
