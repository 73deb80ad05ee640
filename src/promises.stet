// What the claims say about advice, in terms of the caller's own records. None of this runs.

import ./advice { Recommendation, RefusedPair }
import ./decisions { Decisions, Mating }
import ./descent { Cub }
import ./difficulty { is_hard_to_decide }
import ./gene_pool { GenePool }
import ./kinship { Ancestry }
import ./limit { Limit }
import ./pedigree { Animal, Pedigree }
import ./policy { Policy }
import ./scores { Pair, Scores }
import ./screening { Refusal }
import ./worlds { is_always_within }

// Whether the two may be paired, and are within the limit for every choice of fathers.
pub spec fn is_fit_pair(pedigree: Pedigree, policy: Policy, female_id: Int, male_id: Int) -> Bool {
  female = pedigree.find(female_id) else return false
  male = pedigree.find(male_id) else return false
  are_eligible(policy, pedigree.animals[female], pedigree.animals[male])
    and is_always_within(policy.limit, pedigree.tree, female, male)
}

pub spec fn is_fair_refusal(
  pedigree: Pedigree,
  limit: Limit,
  one_id: Int,
  other_id: Int,
  reason: Refusal,
) -> Bool {
  one = pedigree.find(one_id) else return false
  other = pedigree.find(other_id) else return false
  reason.is_fair(limit, pedigree, one, other)
    and (reason is :undecided) == is_undecided(pedigree, limit, one_id, other_id)
}

// Whether this is what a caller who asked about the two would be told.
pub spec fn is_undecided(pedigree: Pedigree, limit: Limit, one_id: Int, other_id: Int) -> Bool {
  opaque

  one = pedigree.find(one_id) else return false
  other = pedigree.find(other_id) else return false
  screening.is_left_undecided(pedigree.tree, one, other, limit)
}

pub spec fn is_safe(pedigree: Pedigree, limit: Limit, one_id: Int, other_id: Int) -> Bool {
  one = pedigree.find(one_id) else return false
  other = pedigree.find(other_id) else return false
  is_always_within(limit, pedigree.tree, one, other)
}

// Whether some choice of fathers puts the two over the limit, or they may be left undecided.
pub spec fn may_be_refused(female: Int, male: Int, pedigree: Pedigree, policy: Policy) -> Bool {
  her = pedigree.find(female) else return false
  him = pedigree.find(male) else return false
  not is_always_within(policy.limit, pedigree.tree, her, him)
    or is_hard_to_decide(policy.limit, pedigree.tree, her, him)
}

pub spec fn has_safe_pair(pedigree: Pedigree, policy: Policy) -> Bool {
  any pair: Pair {
    is_eligible(pair, pedigree.animals, policy)
      and is_always_within(policy.limit, pedigree.tree, pair.female, pair.male)
      and not is_hard_to_decide(policy.limit, pedigree.tree, pair.female, pair.male)
  }
}

pub proof fn keeps_a_safe_pair(pedigree: Pedigree, policy: Policy, refused: [RefusedPair]) {
  require is_usable_policy(policy)
  require every pair in refused {
    is_fair_refusal(pedigree, policy.limit, pair.female, pair.male, pair.reason)
  }

  claim if has_safe_pair(pedigree, policy) {
    any pair: Pair {
      is_left(pair, pedigree.animals, policy, Decisions {}, [], refused)
    }
  }
}

pub spec fn are_eligible(policy: Policy, her: Animal, him: Animal) -> Bool {
  is_breeding_female(policy, her) and is_breeding_male(policy, him) and can_meet(policy, her, him)
}

pub spec fn is_breeding_female(policy: Policy, her: Animal) -> Bool {
  her.sex is :female
    and her.status is :available
    and policy.female_ages.youngest <= her.age <= policy.female_ages.oldest
}

pub spec fn is_breeding_male(policy: Policy, him: Animal) -> Bool {
  him.sex is :male
    and him.status is :available
    and policy.male_ages.youngest <= him.age <= policy.male_ages.oldest
}

pub spec fn can_meet(policy: Policy, her: Animal, him: Animal) -> Bool {
  her.location == him.location or any route in policy.routes {
    (route.one == her.location and route.other == him.location)
      or (route.one == him.location and route.other == her.location)
  }
}

// Matings may exceed an animal's allowance, but then it's in no pair.
pub spec fn is_nobody_overbooked(
  policy: Policy,
  matings: [Mating],
  pairs: [Recommendation],
) -> Bool {
  every id: Int {
    (pairs.count(pair => pair.female == id) == 0 or uses_of_female(id, matings, pairs) <= 1)
      and (pairs.count(pair => pair.male == id) == 0
        or uses_of_male(id, matings, pairs) <= policy.max_pairs_per_male)
  }
}

pub spec fn uses_of_female(id: Int, matings: [Mating], pairs: [Recommendation]) -> Int {
  matings.count(mating => mating.female == id) + pairs.count(pair => pair.female == id)
}

pub spec fn uses_of_male(id: Int, matings: [Mating], pairs: [Recommendation]) -> Int {
  matings.count(mating => mating.males.has(id)) + pairs.count(pair => pair.male == id)
}

pub spec fn is_barred(decisions: Decisions, female: Int, male: Int) -> Bool {
  any bar in decisions.bars { bar.female == female and bar.male == male }
}

// Whether each pair's score counts the cubs of the matings and the earlier pairs, and each one
// after the granted requests was the best one left.
pub spec fn is_best_first(
  ancestry: Ancestry,
  policy: Policy,
  decisions: Decisions,
  granted: Int,
  pairs: [Recommendation],
  refused: [RefusedPair],
) -> Bool {
  opaque

  pedigree = ancestry.pedigree
  every at, shown in pairs {
    any pool: GenePool {
      is_gene_pool(pool, pedigree, decisions.matings, pairs[..at])
        and pool.scores(ancestry) returns _
        and positions_of(shown, pedigree) is some(pair)
        and pool.scores(ancestry).gives(pair, shown.score)
        and (at < granted
          or is_best(
            pair,
            pool.scores(ancestry),
            pedigree,
            policy,
            decisions,
            pairs[..at],
            refused,
          ))
    }
  }
}

// Whether this is the pair that's shown, with its own score.
pub spec fn shows(shown: Recommendation, pair: Pair, scores: Scores, pedigree: Pedigree) -> Bool {
  positions_of(shown, pedigree) == pair and scores.gives(pair, shown.score)
}

// Whether no pair that's left has a lower score.
pub spec fn is_best(
  pair: Pair,
  scores: Scores,
  pedigree: Pedigree,
  policy: Policy,
  decisions: Decisions,
  booked: [Recommendation],
  refused: [RefusedPair],
) -> Bool {
  opaque

  every other: Pair {
    if is_left(other, pedigree.animals, policy, decisions, booked, refused) {
      scores.is_no_worse(pair, other)
    }
  }
}

// Whether the pool has just the living animals, and a cub for each mating and each pair.
pub spec fn is_gene_pool(
  pool: GenePool,
  pedigree: Pedigree,
  matings: [Mating],
  booked: [Recommendation],
) -> Bool {
  pool.counts_its_members(pedigree.tree)
    and pool.living == pedigree.living()
    and pool.cubs.size == matings.size + booked.size
    and (every at, mating in matings {
      is_cub_of(pool.cubs[at], pedigree, mating.female, mating.males)
    })
    and every at, pair in booked {
      is_cub_of(pool.cubs[matings.size + at], pedigree, pair.female, [pair.male])
    }
}

pub spec fn is_cub_of(cub: Cub, pedigree: Pedigree, female: Int, males: [Int]) -> Bool {
  pedigree.find(female) == cub.mother
    and cub.fathers.size == males.size
    and every at, male in males { pedigree.find(male) == cub.fathers[at] }
}

pub spec fn positions_of(shown: Recommendation, pedigree: Pedigree) -> Pair? {
  Pair { female: try pedigree.find(shown.female), male: try pedigree.find(shown.male) }
}

// Whether the pair could still be booked, and no reason has been given against it.
pub spec fn is_left(
  pair: Pair,
  animals: [Animal],
  policy: Policy,
  decisions: Decisions,
  booked: [Recommendation],
  refused: [RefusedPair],
) -> Bool {
  is_allowed(pair, animals, policy, decisions)
    and has_room(pair, animals, policy, decisions.matings, booked)
    and not is_refused(pair, animals, refused)
}

pub spec fn is_allowed(
  pair: Pair,
  animals: [Animal],
  policy: Policy,
  decisions: Decisions,
) -> Bool {
  is_eligible(pair, animals, policy)
    and not is_barred(decisions, animals[pair.female].id, animals[pair.male].id)
}

// Whether the pair is allowed and he has room, whether or not she has.
pub spec fn is_spare(
  pair: Pair,
  animals: [Animal],
  policy: Policy,
  decisions: Decisions,
  booked: [Recommendation],
) -> Bool {
  is_allowed(pair, animals, policy, decisions)
    and uses_of_male(animals[pair.male].id, decisions.matings, booked) < policy.max_pairs_per_male
}

pub spec fn is_eligible(pair: Pair, animals: [Animal], policy: Policy) -> Bool {
  her = animals.get(pair.female) else return false
  him = animals.get(pair.male) else return false
  are_eligible(policy, her, him)
}

pub spec fn has_room(
  pair: Pair,
  animals: [Animal],
  policy: Policy,
  matings: [Mating],
  booked: [Recommendation],
) -> Bool {
  her = animals.get(pair.female) else return false
  him = animals.get(pair.male) else return false
  uses_of_female(her.id, matings, booked) == 0
    and uses_of_male(him.id, matings, booked) < policy.max_pairs_per_male
}

pub spec fn is_refused(pair: Pair, animals: [Animal], refused: [RefusedPair]) -> Bool {
  her = animals.get(pair.female) else return false
  him = animals.get(pair.male) else return false
  any other in refused { other.female == her.id and other.male == him.id }
}

pub spec fn is_usable_limit(limit: Limit) -> Bool {
  limit.denominator > 0 and 0 <= limit.numerator <= limit.denominator and limit.max_trials >= 1
}

pub spec fn is_usable_policy(policy: Policy) -> Bool {
  is_usable_limit(policy.limit)
    and 0 <= policy.female_ages.youngest <= policy.female_ages.oldest
    and 0 <= policy.male_ages.youngest <= policy.male_ages.oldest
    and policy.max_pairs >= 0
    and policy.max_pairs_per_male >= 1
}
