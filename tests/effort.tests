// A plan doesn't search hard pairs that its answer doesn't depend on.

import random
import /panda { Studbook }
import /src/decisions { Decisions }
import /src/left_out { Obstacle }
import /src/limit { Limit }
import /src/pedigree { Animal }
import /src/policy { Policy }
import ./herds { at_most, female, gone, male }
import ./policies { usual, with_trials }

// Every female in a line of 40 is a daughter of #1 or #2. A son of #50 and #51 descends equally
// from both, so he's just within 1/8 of the line's last cubs, but it takes about 2^40 trials to
// show.
fn ancestors() -> List<Animal> {
  line = List.filled_by(40, at => female(10 + at, if at == 0 { none } else { 9 + at }, [1, 2]))
  others = [male(1), male(2), female(50, none, [1]), male(51, none, [2]), male(52, none, [51])]
  (line + others).map(animal => gone(animal))
}

test "a plainly safe male is found without searching the others, wherever he's listed" (seed: u64) {
  var rng = random.new(seed), ids = List.filled_by(2 + rng.below(6), at => 100 + at)
  rng.shuffle(edit ids)
  females = List.filled_by(1 + rng.below(3), at => female(60 + at, 49, [1, 2]))
  safe = male(ids[0], none, [51, 52].last_items(rng.below(3)))
  studbook = Studbook(ancestors() + females + [safe] + ids[1..].map(id => male(id, 50, [51])))
  expect studbook.refusal(60, ids[1], Limit { ..at_most(1, 8), max_trials: 50 }) == :undecided

  // With no end to the trials, searching any other male would never finish.
  policy = with_trials(Int.max_value(), Policy { ..usual, limit: at_most(1, 8), max_pairs: 0 })
  expect studbook.plan(policy, Decisions {}).left_out.map(her => (her.female, her.reason))
    == females.map(her => (her.id, Obstacle.season_full))
}
