// Standby males, on herds that are small enough to work out by hand.

import /panda { Studbook }
import /src/decisions { Decisions }
import /src/left_out { LeftOut }
import /src/pedigree { Animal }
import /src/plan
import /src/policy { Policy, Route }
import ./herds { at_most, couple, female, gone, male, mating, reserve, with_record }
import ./policies { usual, with_trials }
import ./sheets { plan_for, sheet }

const two_each = Policy { ..usual, max_pairs_per_male: 2 }
const one_pair = Policy { ..usual, max_pairs: 1 }

// The reserve before #3 is old enough to breed.
const young_reserve = with_record(reserve, Animal { ..female(3, 1, [4, 5]), age: 2 })

test "a male may stand by for two females, but not if he's full by the end" {
  expect sheet(plan_for(young_reserve)) == ["#2 #6 1/12 or #5 3/32", "#1 #4 11/112 or #5 11/112"]
}

test "a male who's booked may stand by if he has room" {
  expect sheet(plan_for(young_reserve, policy: two_each))
    == ["#2 #6 1/12 or #4 3/32", "#1 #4 11/112 or #5 11/112"]
}

test "a full season still has standbys" {
  plan = plan_for(young_reserve, policy: one_pair)
  expect sheet(plan) == ["#2 #6 1/12 or #4 3/32"]
  expect plan.left_out == [LeftOut { female: 1, reason: :season_full }]
}

test "a standby may score better than a requested male" {
  plan = plan_for(young_reserve, Decisions { requests: [couple(1, 4)] }, one_pair)
  expect sheet(plan) == ["#1 #4 11/96 or #6 5/48"]
  expect plan.pairs[0].is_requested
}

test "a male doesn't stand by for a female he's barred with" {
  expect sheet(plan_for(young_reserve, Decisions { bars: [couple(2, 5)] }))
    == ["#2 #6 1/12 or nobody", "#1 #4 11/112 or #5 11/112"]
}

test "a standby can meet her, is available and is of breeding age" {
  him = each(
    Animal { ..male(5), location: 1 },
    Animal { ..male(5), status: :resting },
    Animal { ..male(5), age: 23 },
  )

  expect sheet(plan_for(with_record(young_reserve, him)))
    == ["#2 #6 1/12 or nobody", "#1 #4 11/112 or nobody"]
}

test "a standby may come by a route" {
  policy = Policy { ..usual, routes: [Route { one: 0, other: 1 }] }
  herd = with_record(young_reserve, Animal { ..male(5), location: 1 })
  expect sheet(plan_for(herd, policy: policy))
    == ["#2 #6 1/12 or #5 3/32", "#1 #4 11/112 or #5 11/112"]
}

test "a mating has no standby, and uses up its males' room" {
  decisions = Decisions { matings: [mating(2, [4, 6])] }
  expect sheet(plan_for(young_reserve, decisions)) == ["#1 #5 11/112 or nobody"]
  expect sheet(plan_for(young_reserve, decisions, two_each)) == ["#1 #5 11/112 or #6 11/112"]
}

test "a male who may be her father never stands by, and isn't listed as refused" {
  plan = plan_for(reserve, Decisions { requests: [couple(3, 6)] }, one_pair)
  expect sheet(plan) == ["#3 #6 1/8 or nobody"]
  expect plan.refused.is_empty()
}

test "a male who's over the limit is passed over for one who scores worse" {
  // #2 is her half brother, and #4 has three cubs.
  herd = [female(1, none, [9]), male(2, none, [9]), male(3), male(4)]
    + [5, 6, 7].map(id => Animal { ..female(id, none, [4]), age: 1 })
    + [gone(male(9))]
  expect sheet(plan_for(herd)) == ["#1 #3 9/112 or #4 15/112"]
  expect sheet(plan_for(herd, policy: Policy { ..usual, limit: at_most(1, 8) }))
    == ["#1 #3 9/112 or #2 5/56"]
}

test "an undecided male doesn't stand by" {
  // They may have the same father, which one trial can neither show nor rule out.
  herd =
    [female(1, none, [8, 9]), male(2, none, [8, 9]), male(3)] + [8, 9].map(id => gone(male(id)))
  policy = with_trials(1)
  expect Studbook(herd).refusal(1, 2, policy.limit) is some(:undecided)
  expect plan_for(herd, policy: policy).pairs[0].standby is none
}

test "standbys with the same score go by lower kinship, and then by number" {
  // Each has one half sibling, so they all score the same, and hers is #2.
  herd = [female(1, none, [8]), male(2, none, [8]), male(4, none, [9]), male(3, none, [9]), male(5)]
    + [8, 9].map(id => gone(male(id)))
  plan = plan_for(herd, policy: Policy { ..usual, limit: at_most(1, 8) })
  expect sheet(plan) == ["#1 #5 9/80 or #3 1/8"]
}

test "a standby has all that he'd have as her pair" {
  policy = Policy { ..usual, limit: at_most(1, 4), max_pairs: 2 }
  plan = plan_for(reserve, Decisions { requests: [couple(2, 4), couple(3, 6)] }, policy)
  swapped = plan_for(reserve, Decisions { requests: [couple(2, 4), couple(3, 5)] }, policy)
  expect plan.pairs[1].standby == swapped.pairs[1].pair
  expect swapped.pairs[1].pair.relationship.shared_ancestors.map(shared => shared.id) == [5]
}
