// The males whom a plan names as undecided, on herds that are small enough to work out by hand.

import /panda { Studbook }
import /src/decisions { Decisions }
import /src/left_out { LeftOut }
import /src/limit { Limit, usual_max_trials }
import /src/pedigree { Animal }
import /src/plan { Plan }
import /src/planner { RefusedPair }
import /src/policy { Ages, Policy }
import ./herds { at_most, couple, female, male }

const hasty = Policy {
  limit: Limit { ..at_most(1, 16), max_trials: 1 },
  female_ages: Ages { youngest: 5, oldest: 20 },
  male_ages: Ages { youngest: 6, oldest: 22 },
  routes: [],
  max_pairs: 1,
  max_pairs_per_male: 1,
}

const patient = Policy { ..hasty, limit: Limit { ..hasty.limit, max_trials: usual_max_trials } }

// #3 and #6 are at 1/16 with either of her fathers, but one trial leaves them undecided.
fn plan_for(others: [Animal], policy: Policy, decisions: Decisions = Decisions {}) -> Plan {
  ancestors = [male(1), male(2), female(4, none, [1]), male(5, none, [2])]
  herd = ancestors.map(animal => Animal { ..animal, status: :gone })
    + [female(3, none, [1, 2]), male(6, 4, [5])]
  Studbook(herd + others).plan(policy, decisions)
}

// The first pair's standby and his score, and the undecided males.
fn standby(plan: Plan) -> Text {
  planned = plan.pairs[0]
  shown = planned.standby.map(other => "#{other.male} {other.score}") else "nobody"
  "{shown} {planned.undecided}"
}

test "a female whose males are all refused is told who's only undecided" {
  plan = plan_for([], Policy { ..hasty, max_pairs: 0 })
  expect plan.left_out == [LeftOut { female: 3, reason: :all_refused, undecided: [6] }]
  expect plan.refused.is_empty()
  expect plan_for([], hasty).left_out == plan.left_out
  expect plan_for([], Policy { ..patient, max_pairs: 0 }).left_out
    == [LeftOut { female: 3, reason: :season_full, undecided: [] }]
}

test "so is one whose cleared males are full, but not one who only lacks room in the season" {
  (others, decisions) = ([female(7), male(8)], Decisions { requests: [couple(7, 8)] })
  expect plan_for(others, hasty, decisions).left_out
    == [LeftOut { female: 3, reason: :males_full([8]), undecided: [6] }]
  expect plan_for(others, Policy { ..hasty, max_pairs_per_male: 2 }, decisions).left_out
    == [LeftOut { female: 3, reason: :season_full, undecided: [] }]
}

test "an undecided male is named with her if he's full, but not if he's barred" {
  expect plan_for([female(7)], hasty, Decisions { requests: [couple(7, 6)] }).left_out
    == [LeftOut { female: 3, reason: :all_refused, undecided: [6] }]
  son = Animal { ..male(8, 3), age: 6 }
  expect plan_for([son], hasty, Decisions { bars: [couple(3, 6)] }).left_out
    == [LeftOut { female: 3, reason: :all_refused, undecided: [] }]
}

test "a pair names an undecided male just if he'd have been its standby" {
  decisions = Decisions { requests: [couple(3, 8)] }
  expect standby(plan_for([female(7), male(8)], hasty, decisions)) == "nobody [6]"
  expect standby(plan_for([female(7), male(8)], patient, decisions)) == "#6 9/64 []"
  expect standby(plan_for([female(7), male(8), male(9)], hasty, decisions)) == "#9 17/160 []"
}

test "a male who was refused as her pair is named too, if he's undecided" {
  cubs = [9, 10, 11].map(id => Animal { ..male(id, none, [8]), age: 1 })
  plan = plan_for(cubs + [male(8)], hasty)
  expect plan.refused == [RefusedPair { female: 3, male: 6, reason: :undecided }]
  expect standby(plan) == "nobody [6]"
}
