// Compares whole seasons with the model, on herds of 60: every pair, score, refusal and standby.

import /panda { Studbook }
import /src/advice { RefusedPair }
import /src/decisions { Decisions }
import /src/fraction { Fraction }
import /src/limit { Limit, usual_max_trials }
import /src/pedigree { Animal }
import /src/policy { Policy }
import /src/screening { Refusal }
import ./herds { female, large_herd }
import ./model
import ./policies { three_sites }

test "the advice has each best pair, and each better one that was refused" (seed: u64, dial: u8) {
  set_time_limit(120s)
  policy = Policy {
    ..three_sites,
    limit: Limit { numerator: dial % 5, denominator: 64, max_trials: each(1, usual_max_trials) },
    max_pairs: Int.max_value(),
    max_pairs_per_male: 1 + dial % 3,
  }

  var herd = large_herd(seed), booked = List<Int>(), refused = List<RefusedPair>()
  var expected = List<(Int, Int, Fraction)>(), ranking = candidates(herd, policy, booked)
  var runners_up = List<List<Candidate>>(), waiting = copy ranking
  studbook = Studbook(herd)
  while waiting.pop() is some(best) {
    if refused.any(pair => (pair.female, pair.male) == (best.female, best.male)) { continue }

    refusal = studbook.refusal(best.female, best.male, policy.limit)
    expect is_right(refusal, best, policy.limit)
    if refusal is some(reason) {
      refused.push(RefusedPair { female: best.female, male: best.male, reason })
      continue
    }

    expected.push((best.female, best.male, best.score))
    runners_up.push(ranking.filter(other => other.female == best.female and other != best))
    booked.extend([best.female, best.male])
    herd.push(Animal {
      ..female(1_000 + herd.size, best.female, [best.male]),
      status: :resting,
      age: 0,
    })

    ranking = candidates(herd, policy, booked)
    waiting = copy ranking
  }

  advice = studbook.recommend(policy)
  expect advice.pairs.map(pair => (pair.female, pair.male, pair.score)) == expected
  expect advice.refused == refused
  expect advice == Studbook(large_herd(seed).reversed()).recommend(policy)

  // The standby is her best cleared male with room, and the undecided ones above him are named.
  plan = studbook.plan(policy, Decisions {})
  expect plan.pairs.size == runners_up.size
  for at, planned in plan.pairs {
    var standby: (Int, Int, Fraction)? = none, undecided = List<Int>()
    for _, other in reverse runners_up[at] {
      if booked.count(id => id == other.male) == policy.max_pairs_per_male { continue }
      refusal = studbook.refusal(other.female, other.male, policy.limit)
      if refusal == :undecided { undecided.push(other.male) }
      if refusal is none {
        standby = (other.female, other.male, other.score)
        break
      }
    }

    expect planned.standby.map(other => (other.female, other.male, other.score)) == standby
    expect planned.undecided == undecided.sorted()
  }
}

// The totals are over every choice of fathers.
data Candidate {
  female: Int,
  male: Int,
  score: Fraction,
  total_score: Int,
  total_kinship: Int,
  worst_kinship: Int,
}

// Five uncertain fathers have at most 243 combinations, which the usual trials always settle.
fn is_right(refusal: Refusal?, pair: Candidate, limit: Limit) -> Bool {
  is_over = pair.worst_kinship * limit.denominator > limit.numerator * model.whole
  match refusal {
    none => not is_over
    some(:over_limit(_)) => is_over
    some(:undecided) => limit.max_trials < usual_max_trials
  }
}

// Returns every pair that the ages, routes and bookings allow, with the best last.
fn candidates(herd: [Animal], policy: Policy, booked: [Int]) -> List<Candidate> {
  tables = model.worlds(herd).map(world => model.kinship_table(world))
  places = List.filled_by(herd.size, at => at)
  living = places.filter(at => herd[at].status is not :gone)
  available = places.filter(at => herd[at].status is :available)
  totals = places.map(at => tables.sum(kinships => living.sum(other => kinships[at][other])))

  var found = List<Candidate>()
  for her in available.filter(at => herd[at].sex is :female and 5 <= herd[at].age <= 14) {
    for him in available.filter(at => herd[at].sex is :male and 6 <= herd[at].age <= 15) {
      if booked.has(herd[her].id) or (herd[her].location - herd[him].location).abs() > 1 {
        continue
      }

      if booked.count(id => id == herd[him].id) == policy.max_pairs_per_male { continue }

      between = tables.map(kinships => kinships[her][him])
      total_score = totals[her] + totals[him]
      found.push(Candidate {
        female: herd[her].id,
        male: herd[him].id,
        score: Fraction(total_score, 2 * tables.size * living.size * model.whole),
        total_score,
        total_kinship: between.sum(),
        worst_kinship: between.max() else panic("there's always a world"),
      })
    }
  }

  found.sorted_by(pair => (pair.total_score, pair.total_kinship, pair.female, pair.male)).reversed()
}
