// Plans for generated herds and decisions, compared with the plain season and with each other.

import /panda { Studbook }
import /src/advice { RefusedPair }
import /src/decisions { Couple, Decisions, Mating }
import /src/fraction { Fraction }
import /src/kinship { Ancestry }
import /src/pedigree { Pedigree }
import /src/plan { Plan }
import /src/requests { DeclinedRequest }
import /src/scratch { Scratch }
import /src/season { Season }
import ./herds { couple, ids_of }
import ./plain_season { PlainSeason }
import ./springs { Spring }

test "a plan is what the rules give, one step at a time" (seed: u64) {
  set_time_limit(120s)
  spring = if each(false, true) { Spring.with_close_calls(seed) } else { Spring(seed) }
  var season = PlainSeason { studbook: Studbook(spring.herd), spring }
  plan = season.studbook.plan(spring.policy, spring.decisions)

  var warnings = List<RefusedPair>()
  for done in spring.decisions.matings.sorted_by(done => done.female) {
    season.add_cub(done.female, done.males)
    for him in done.males.sorted() {
      reason = season.refusal(done.female, him) else continue
      warnings.push(RefusedPair { female: done.female, male: him, reason })
    }
  }

  var pairs = List<(Couple, Fraction, Bool)>(), declined = List<DeclinedRequest>()
  var rankings = List<List<(Couple, Fraction)>>()
  for pair in spring.decisions.requests {
    if season.objection(pair.female, pair.male) is some(reason) {
      declined.push(DeclinedRequest { female: pair.female, male: pair.male, reason })
      continue
    }

    ranking = season.ranking()
    pairs.push((pair, ranking.filter(entry => entry.0 == pair)[0].1, true))
    rankings.push(ranking)
    season.add_cub(pair.female, [pair.male])
  }

  var refused = List<RefusedPair>(), waiting = season.ranking().reversed()
  while waiting.pop() is some((pair, score)) {
    match season.objection(pair.female, pair.male) {
      some(:refused(reason)) =>
        refused.push_unique(RefusedPair { female: pair.female, male: pair.male, reason })
      some(_) => {}
      none => {
        pairs.push((pair, score, false))
        rankings.push(season.ranking())
        season.add_cub(pair.female, [pair.male])
        waiting = season.ranking().reversed()
      }
    }
  }

  unpaired = ids_of(spring.herd, :female)
    .filter(her => season.can_breed(her) and not season.is_expecting(her))
  expect plan.warnings == warnings
  expect plan.declined == declined
  expect pairs == plan.pairs.map(planned => {
    (couple(planned.pair.female, planned.pair.male), planned.pair.score, planned.is_requested)
  })

  expect plan.refused == refused
  expect plan.left_out == unpaired.map(her => season.left_out(her))
  expect plan.founders_after == Studbook(season.herd()).population_founders()
  for at, planned in plan.pairs {
    parts = planned.pair.ancestors.map(ancestor => ancestor.part_of_score)
    expect fraction.sum(parts) == planned.pair.score
    expect planned.standby.map(other => (couple(other.female, other.male), other.score))
      == season.standby(pairs[at].0, rankings[at])
    expect planned.undecided == season.undecided(pairs[at].0, rankings[at])
  }
}

test "a standby has all that he'd have if he were requested at that turn" (seed: u64) {
  Spring { herd, policy, decisions } = Spring(seed)
  studbook = Studbook(herd)
  var earlier = List<Couple>()
  for planned in studbook.plan(policy, decisions).pairs {
    if planned.standby is some(other) {
      requests = earlier + [couple(other.female, other.male)]
      swapped = studbook.plan(policy, Decisions { ..decisions, requests }).pairs[earlier.size]
      expect swapped.is_requested and swapped.pair == other
    }

    earlier.push(couple(planned.pair.female, planned.pair.male))
  }
}

test "standbys change nothing else" (seed: u64) {
  Spring { herd, policy, decisions } = Spring(seed)
  ancestry = Ancestry(Pedigree(herd))
  var bare = Season(ancestry, policy, decisions)
  var declined = List<DeclinedRequest>()
  var scratch = Scratch {}
  for request in decisions.requests {
    match requests.objection(request, bare.roster, edit scratch) {
      some(reason) =>
        declined.push(DeclinedRequest { female: request.female, male: request.male, reason })
      none => _ = bare.grant(request)
    }
  }

  while bare.book_best(edit scratch) is not none {}

  plan = Studbook(herd).plan(policy, decisions)
  expect plan.pairs.map(planned => planned.pair) == bare.roster.pairs
  expect plan.pairs.count(planned => planned.is_requested) == bare.granted
  expect plan.refused == bare.refused and plan.declined == declined
  expect plan.founders_after == bare.gene_pool.contributions(ancestry.pedigree)
}

test "with no decisions, a plan has what recommend gives" (seed: u64) {
  Spring { herd, policy, .. } = Spring(seed)
  plan = Studbook(herd).plan(policy, Decisions {})
  advice = Studbook(herd).recommend(policy)
  expect plan.pairs.map(planned => planned.pair) == advice.pairs
  expect plan.refused == advice.refused and plan.founders_after == advice.founders_after
}

test "the order of records, matings, their males and bars changes nothing" (seed: u64) {
  Spring { herd, policy, decisions } = Spring(seed)
  reordered = Decisions {
    ..decisions,
    matings: decisions.matings.reversed()
      .map(done => Mating { ..done, males: done.males.reversed() }),
    bars: decisions.bars.reversed() + decisions.bars,
  }

  expect Studbook(herd.reversed()).plan(policy, reordered) == Studbook(herd).plan(policy, decisions)
}

test "declined requests change nothing else" (seed: u64) {
  Spring { herd, policy, decisions } = Spring(seed)
  plan = Studbook(herd).plan(policy, decisions)
  granted = plan.pairs
    .filter(planned => planned.is_requested)
    .map(planned => couple(planned.pair.female, planned.pair.male))
  expect Studbook(herd).plan(policy, Decisions { ..decisions, requests: granted })
    == Plan { ..plan, declined: [] }
}
