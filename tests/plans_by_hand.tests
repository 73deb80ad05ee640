// Plans around the keepers' decisions, on herds that are small enough to work out by hand.

import /src/advice { RefusedPair }
import /src/decisions { Decisions }
import /src/fraction { Fraction }
import /src/left_out { Obstacle }
import /src/pedigree { Animal }
import /src/plan { Plan }
import /src/policy { Policy }
import /src/problem { Problem }
import /src/requests { Objection }
import /src/screening { Paternity, Possibility, Refusal }
import ./herds { couple, female, gone, male, mating, reserve }
import ./policies { usual }
import ./sheets { plan_for, shares }

fn pairs(plan: Plan) -> List<Text> {
  plan.pairs.map(planned => {
    mark = if planned.is_requested { " requested" } else { "" }
    "#{planned.pair.female} #{planned.pair.male} {planned.pair.score}{mark}"
  })
}

fn declined(plan: Plan) -> List<(Int, Int, Objection)> {
  plan.declined.map(request => (request.female, request.male, request.reason))
}

fn left_out(plan: Plan) -> List<(Int, Obstacle)> {
  plan.left_out.map(her => (her.female, her.reason))
}

fn ids(refused: [RefusedPair]) -> List<(Int, Int)> { refused.map(pair => (pair.female, pair.male)) }

fn if_4_is_her_father() -> Refusal {
  fathers: List<Paternity> = [Paternity { cub: 3, father: 4 }]
  :over_limit(Possibility { fathers, least_kinship: Fraction(1, 4) })
}

test "with no decisions, the plan has the usual advice" {
  plan = plan_for(reserve)
  expect pairs(plan) == ["#2 #6 1/12", "#1 #4 11/112"]
  expect ids(plan.refused) == [(3, 5)]
  expect left_out(plan) == [(3, :males_full([6]))]
}

test "a request that's over the limit is declined, and changes nothing else" {
  plan = plan_for(reserve, Decisions { requests: [couple(3, 4)] })
  expect declined(plan) == [(3, 4, :refused(if_4_is_her_father()))]
  expect Plan { ..plan, declined: [] } == plan_for(reserve)
  expect ids(plan_for(reserve, Decisions { requests: [couple(3, 5)] }).refused) == [(3, 5)]
}

test "a granted request comes first, and its cub is counted" {
  plan = plan_for(reserve, Decisions { requests: [couple(3, 6)] })
  expect pairs(plan) == ["#3 #6 1/8 requested", "#2 #4 19/224", "#1 #5 25/256"]
  expect plan.refused.is_empty() and plan.declined.is_empty()
  expect plan.left_out.is_empty()
}

test "each declined request has the first reason that applies at its turn" {
  herd = reserve.map(animal => Animal { ..animal, location: if animal.id == 2 { 1 } else { 0 } })
  decisions = Decisions {
    bars: [couple(1, 4)],
    requests: [couple(1, 4), couple(1, 7), couple(2, 5), couple(1, 6), couple(1, 5), couple(3, 6)],
  }

  plan = plan_for(herd, decisions)
  expect pairs(plan) == ["#1 #6 5/48 requested"]
  expect declined(plan) == [
    (1, 4, :barred),
    (1, 7, :unavailable),
    (2, 5, :cannot_meet),
    (1, 5, :female_taken),
    (3, 6, :male_full),
  ]
  expect left_out(plan) == [(2, :no_male), (3, :males_full([6]))]
}

test "a mating's cub is shared among its males, and uses a pair of each" {
  policy = Policy { ..usual, max_pairs_per_male: 2 }
  plan = plan_for(reserve, Decisions { matings: [mating(2, [4, 6, 7])] }, policy)
  expect pairs(plan) == ["#1 #6 2/21"]
  expect ids(plan.refused) == [(3, 5), (3, 4)]
  expect plan.warnings.is_empty()
  expect left_out(plan) == [(3, :males_full([6]))]
  expect shares(plan) == [
    "animal(1) 1/4", "animal(2) 3/16", "animal(4) 17/96", "animal(5) 5/32", "animal(6) 5/24",
    "animal(7) 1/48",
  ]
}

test "a mating that's over the limit still counts, and gets a warning" {
  plan = plan_for(reserve, Decisions { matings: [mating(3, [4, 6])] })
  expect pairs(plan) == ["#2 #5 19/224"]
  expect plan.warnings == [RefusedPair { female: 3, male: 4, reason: if_4_is_her_father() }]
  expect left_out(plan) == [(1, :males_full([4, 5, 6]))]
}

test "warnings go by her number and then his, and a bar doesn't hide one" {
  herd = reserve + [Animal { ..female(0, 3, [5]), age: 4 }]
  decisions = Decisions { matings: [mating(3, [5, 4]), mating(0, [6, 5, 4])], bars: [couple(3, 4)] }
  expect ids(plan_for(herd, decisions).warnings) == [(0, 4), (0, 5), (3, 4), (3, 5)]
}

test "a barred pair is neither booked nor refused" {
  plan =
    plan_for(reserve, Decisions { bars: [couple(2, 4), couple(2, 5), couple(2, 6), couple(3, 6)] })
  expect pairs(plan) == ["#1 #6 5/48"]
  expect ids(plan.refused) == [(3, 4), (3, 5)]
  expect left_out(plan) == [(2, :all_barred), (3, :all_refused)]
  expect plan_for(reserve, Decisions { bars: [couple(3, 5), couple(3, 5)] }).refused.is_empty()
}

test "matings may take more room than there is" {
  decisions = Decisions { matings: [mating(1, [4]), mating(2, [4])], requests: [couple(3, 6)] }
  plan = plan_for(reserve, decisions, Policy { ..usual, max_pairs: 1 })
  expect plan.pairs.is_empty()
  expect declined(plan) == [(3, 6, :season_full)]
  expect left_out(plan) == [(3, :season_full)]
  expect shares(plan).has("animal(4) 9/32")
}

test "a full season is only the reason if she has a cleared male with room" {
  no_room = Policy { ..usual, max_pairs: 0 }
  plan = plan_for(reserve, Decisions { bars: [couple(3, 6)] }, no_room)
  expect left_out(plan) == [(1, :season_full), (2, :season_full), (3, :all_refused)]
  expect plan.refused.is_empty()

  mated = plan_for(reserve, Decisions { matings: [mating(2, [6])] }, no_room)
  expect left_out(mated) == [(1, :season_full), (3, :males_full([6]))]
}

test "shares are exact when the numbers of males have no common multiple in 64 bits" {
  counts = [2, 3, 5, 7, 11, 13, 17, 19, 23, 29, 31, 37, 41, 43, 47, 53, 59]
  males = List.filled_by(59, at => 100 + at)
  herd = counts.map(id => female(id)) + males.map(id => gone(male(id)))
  matings = counts.map(count => mating(count, males.first_items(count)))
  plan = plan_for(herd, Decisions { matings })

  // There are 17 females and 17 cubs, and #100 may be the father of every cub.
  first = fraction.sum(counts.map(count => Fraction(1, 2 * 34 * count)))
  expect shares(plan).has("animal(100) {first}")
  expect shares(plan).has("animal(158) 1/{2 * 34 * 59}")
}

test "wrong decisions are rejected, once the policy has passed" {
  (decisions, problem) = each(
    (Decisions { bars: [couple(1, 99)] }, Problem.unknown_animal(99)),
    (Decisions { requests: [couple(1, 2)] }, Problem.not_male(2)),
    (Decisions { matings: [mating(1, [])] }, Problem.mating_without_male(1)),
    (Decisions { matings: [mating(1, [4, 4])] }, Problem.repeated_male(4)),
    (Decisions { matings: [mating(2, [4]), mating(2, [5])] }, Problem.repeated_mating(2)),
  )

  expect plan_for(reserve, decisions) fails found and found == problem
  expect plan_for(reserve, decisions, Policy { ..usual, max_pairs: -1 }) fails :bad_pair_count
}
