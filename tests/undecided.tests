// The males whom a plan names as undecided, on herds that are small enough to work out by hand.

import /src/advice { RefusedPair }
import /src/decisions { Decisions }
import /src/left_out { LeftOut }
import /src/pedigree { Animal }
import /src/plan { Plan }
import /src/policy { Policy }
import ./herds { couple, female, male, related_either_way }
import ./policies { usual, with_trials }
import ./sheets { plan_for }

const one_pair = Policy { ..usual, max_pairs: 1 }

// This leaves #3 and #6 undecided.
const one_trial = with_trials(1, one_pair)

// The first pair's standby and his score, and the undecided males.
fn standby(plan: Plan) -> Text {
  planned = plan.pairs[0]
  shown = planned.standby.map(other => "#{other.male} {other.score}") else "nobody"
  "{shown} {planned.undecided}"
}

test "a female whose males are all refused is told who's only undecided" {
  plan = plan_for(related_either_way, policy: Policy { ..one_trial, max_pairs: 0 })
  expect plan.left_out == [LeftOut { female: 3, reason: :all_refused, undecided: [6] }]
  expect plan.refused.is_empty()
  expect plan_for(related_either_way, policy: one_trial).left_out == plan.left_out
  expect plan_for(related_either_way, policy: Policy { ..one_pair, max_pairs: 0 }).left_out
    == [LeftOut { female: 3, reason: :season_full, undecided: [] }]
}

test "so is one whose cleared males are full, but not one who only lacks room in the season" {
  herd = related_either_way + [female(7), male(8)]
  decisions = Decisions { requests: [couple(7, 8)] }
  expect plan_for(herd, decisions, one_trial).left_out
    == [LeftOut { female: 3, reason: :males_full([8]), undecided: [6] }]
  expect plan_for(herd, decisions, Policy { ..one_trial, max_pairs_per_male: 2 }).left_out
    == [LeftOut { female: 3, reason: :season_full, undecided: [] }]
}

test "an undecided male is named with her if he's full, but not if he's barred" {
  with_rival = related_either_way + [female(7)]
  expect plan_for(with_rival, Decisions { requests: [couple(7, 6)] }, one_trial).left_out
    == [LeftOut { female: 3, reason: :all_refused, undecided: [6] }]
  with_son = related_either_way + [Animal { ..male(8, 3), age: 6 }]
  expect plan_for(with_son, Decisions { bars: [couple(3, 6)] }, one_trial).left_out
    == [LeftOut { female: 3, reason: :all_refused, undecided: [] }]
}

test "a pair names an undecided male just if he'd have been its standby" {
  herd = related_either_way + [female(7), male(8)]
  decisions = Decisions { requests: [couple(3, 8)] }
  expect standby(plan_for(herd, decisions, one_trial)) == "nobody [6]"
  expect standby(plan_for(herd, decisions, one_pair)) == "#6 9/64 []"
  expect standby(plan_for(herd + [male(9)], decisions, one_trial)) == "#9 17/160 []"
}

test "a male who was refused as her pair is named too, if he's undecided" {
  cubs = [9, 10, 11].map(id => Animal { ..male(id, none, [8]), age: 1 })
  plan = plan_for(related_either_way + cubs + [male(8)], policy: one_trial)
  expect plan.refused == [RefusedPair { female: 3, male: 6, reason: :undecided }]
  expect standby(plan) == "nobody [6]"
}
