// Answers that may surprise a keeper, and that README.md or NOTES.md explains.

import /panda { Studbook }
import /src/advice { RefusedPair }
import /src/decisions { Decisions }
import /src/fraction { Fraction }
import /src/left_out { LeftOut }
import /src/pedigree { Animal }
import /src/policy { Ages, Policy }
import /src/requests { DeclinedRequest }
import ./herds { at_most, couple, female, gone, male, mating, over_limit, related_either_way }
import ./policies { usual, with_trials }
import ./sheets { plan_for, shares, sheet }

test "a mating's cub counts twice once it also has a record" {
  herd = [female(1), female(2), male(3), male(4)]
  decisions = Decisions { matings: [mating(1, [3])] }
  expected = plan_for(herd, decisions)
  expect sheet(expected) == ["#2 #4 1/10 or nobody"]
  expect shares(expected) == ["animal(1) 1/4", "animal(2) 1/4", "animal(3) 1/4", "animal(4) 1/4"]

  cub = Animal { ..male(5, 1, [3]), sex: :unknown, status: :resting, age: 0 }
  born = plan_for(herd[..] + [cub], decisions)
  expect sheet(born) == ["#2 #4 1/12 or nobody"]
  expect shares(born) == ["animal(1) 2/7", "animal(2) 3/14", "animal(3) 2/7", "animal(4) 3/14"]
}

test "the best pair may use up another female's only male" {
  plan = plan_for([female(1), Animal { ..female(2, none, [4]), age: 6 }, male(3), male(4)])
  expect sheet(plan) == ["#1 #3 1/8 or #4 5/32"]
  expect plan.refused == [RefusedPair { female: 2, male: 4, reason: over_limit(Fraction(1, 4)) }]
  expect plan.left_out == [LeftOut { female: 2, reason: :males_full([3]) }]
}

fn uncle_and_niece(fathers: [Int]) -> Studbook {
  family = [gone(female(1)), gone(female(2, 1, fathers)), male(3, 1, fathers), female(4, 2)]
  Studbook(family[..] + fathers.map(id => gone(male(id))))
}

test "an unrecorded father can hide a pair that's over the limit" {
  expect uncle_and_niece([]).relationship(4, 3).kinship == Fraction(1, 16)
  expect uncle_and_niece([]).refusal(4, 3, usual.limit) is none

  related = uncle_and_niece([5]).relationship(4, 3)
  expect related.kinship == Fraction(1, 8)
  expect related.shared_ancestors.map(shared => "#{shared.id} {shared.part_of_kinship}").sorted()
    == ["#1 1/16", "#5 1/16"]
  expect uncle_and_niece([5]).refusal(4, 3, usual.limit) == over_limit(Fraction(1, 8))
}

test "too few trials decline a safe request, and warn of a safe mating" {
  (requested, mated) =
    (Decisions { requests: [couple(3, 6)] }, Decisions { matings: [mating(3, [6])] })
  undecided = RefusedPair { female: 3, male: 6, reason: :undecided }
  plan = plan_for(related_either_way, requested, with_trials(1))
  expect plan.declined == [DeclinedRequest { female: 3, male: 6, reason: :refused(:undecided) }]
  expect plan.refused == [undecided]
  expect plan.left_out == [LeftOut { female: 3, reason: :all_refused, undecided: [6] }]
  expect plan_for(related_either_way, mated, with_trials(1)).warnings == [undecided]

  granted = plan_for(related_either_way, requested)
  expect sheet(granted) == ["#3 #6 9/32 or nobody"] and granted.pairs[0].is_requested
  expect plan_for(related_either_way, mated).warnings.is_empty()
}

test "too few trials leave a pair with no standby, and its males are named by number" {
  herd = related_either_way + [male(9, 4, [5]), male(7, 4, [5]), male(8)]
  decisions = Decisions { requests: [couple(3, 8)] }
  hurried = plan_for(herd, decisions, with_trials(1))
  expect sheet(hurried) == ["#3 #8 19/160 or nobody"] and hurried.pairs[0].undecided == [6, 7, 9]

  plan = plan_for(herd, decisions)
  expect sheet(plan) == ["#3 #8 19/160 or #6 7/40"] and plan.pairs[0].undecided.is_empty()
}

fn problem_with(herd: [Animal]) -> Text? {
  _ = Studbook(herd) catch problem { return problem.message() }
  none
}

test "only a parent and its own cub are compared, and only if both ages are known" {
  expect problem_with([Animal { ..female(1), age: 2 }, gone(female(2, 1)), female(3, 2)]) is none

  (mother, cub) = (Animal { ..female(1), age: 0 }, Animal { ..female(2, 1), status: :resting })
  expect problem_with([mother, Animal { ..cub, age: -1 }]) is none
  expect problem_with([mother, Animal { ..cub, age: 0 }])
    == "#2 lists #1 as a parent, who isn't older"
}

test "a repeated number or a parent with no record hides a loop" {
  ring: List<Animal> = [female(1, 2), female(2, 1)]
  expect problem_with(ring) == "an animal is its own ancestor: #1, child of #2, child of #1"
  expect problem_with(ring + [male(3), male(3)]) == "#3 has more than one record"
  expect problem_with(ring + [male(3, 9)]) == "#3 lists #9 as a parent, who has no record"
}

test "recommend and plan reject a bad policy in the same words" {
  (policy, message) = each(
    (
      Policy { ..usual, limit: at_most(2, 1) },
      "the limit has to be a fraction from 0 to 1, with max_trials of at least 1",
    ),
    (
      Policy { ..usual, female_ages: Ages { youngest: 9, oldest: 8 } },
      "breeding ages can't be negative, and the youngest can't be above the oldest",
    ),
    (
      Policy { ..usual, max_pairs_per_male: 0 },
      "max_pairs can't be negative, and max_pairs_per_male has to be at least 1",
    ),
  )

  expect Studbook([]).recommend(policy) fails problem and problem.message() == message
  expect plan_for([], policy: policy) fails problem and problem.message() == message
}
