// The order in which the caller lists things changes no answer.

import random
import /panda { Studbook }
import /src/decisions { Decisions }
import /src/limit { Limit }
import /src/policy { Ages, Policy }
import ./herds { random_herd }
import ./policies { usual }

test "no answer depends on the order of fathers or of records" (seed: u64, dial: u8) {
  herd = random_herd(seed, 20)
  var rng = random.new(~seed), shuffled = copy herd
  rng.shuffle(edit shuffled)
  for edit animal in shuffled { rng.shuffle(edit animal.fathers) }
  (studbook, reordered) = (Studbook(herd), Studbook(shuffled))

  // With so few trials, the order of the search decides which pairs are left undecided.
  limit = Limit { numerator: 1 + dial % 4, denominator: 32, max_trials: 1 + dial % 7 }
  last = herd[19].id
  for animal in herd {
    expect reordered.refusal(last, animal.id, limit) == studbook.refusal(last, animal.id, limit)
    expect reordered.relationship(last, animal.id) == studbook.relationship(last, animal.id)
    expect reordered.founders_of(animal.id) == studbook.founders_of(animal.id)
  }

  ages = Ages { youngest: 0, oldest: 99 }
  policy = Policy {
    ..usual,
    limit,
    female_ages: ages,
    male_ages: ages,
    max_pairs: 4,
    max_pairs_per_male: 2,
  }

  expect reordered.population_founders() == studbook.population_founders()
  expect reordered.recommend(policy) == studbook.recommend(policy)
  expect reordered.plan(policy, Decisions {}) == studbook.plan(policy, Decisions {})

  // This covers any other question too, since an answer has nothing else to go on.
  expect reordered == studbook
}
