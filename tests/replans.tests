// Compares whole plans with a plain reading of the rules, for generated herds and decisions. Each
// cub is given a record, and each choice of fathers is spelled out.

import random
import /panda { Studbook }
import /src/decisions { Couple, Decisions, Mating }
import /src/fraction { Fraction }
import /src/kinship { Ancestry }
import /src/left_out { LeftOut, Obstacle }
import /src/limit { Limit, usual_max_trials }
import /src/pedigree { Animal, Pedigree, Sex }
import /src/plan { Plan }
import /src/planner { Outcome, RefusedPair }
import /src/policy { Policy }
import /src/requests { DeclinedRequest, Objection }
import /src/screening { Refusal }
import ./herds { couple, female, gone, male, mating, random_herd }
import ./model
import ./policies { three_sites }

data Spring { herd: List<Animal>, policy: Policy, decisions: Decisions }

fn ids_of(herd: [Animal], sex: Sex) -> List<Int> {
  herd.filter(animal => animal.sex == sex).map(animal => animal.id).sorted()
}

// Only the first few animals keep their uncertain fathers, so that every choice can be listed.
fn Spring.new(seed: u64) -> Spring {
  var rng = random.new(~seed), herd = random_herd(seed, 14)
  for edit animal in herd[7..] { animal.fathers.truncate(rng.below(2)) }
  policy = Policy {
    ..three_sites,
    limit: Limit {
      numerator: rng.below(4),
      denominator: 16,
      max_trials: if rng.below(3) == 0 { 1 } else { usual_max_trials },
    },
    max_pairs: rng.below(8),
    max_pairs_per_male: 1 + rng.below(2),
  }

  var decisions = Decisions {}, males = ids_of(herd, :male)
  for her in herd.filter(animal => animal.sex is :female) {
    for him in males + males {
      if rng.below(10) == 0 { decisions.bars.push(couple(her.id, him)) }
      if rng.below(12) == 0 { decisions.requests.push(couple(her.id, him)) }
    }

    if her.status is :gone or males.is_empty() or decisions.matings.size == 3 { continue }
    rng.shuffle(edit males)
    if rng.below(6) == 0 {
      decisions.matings.push(mating(her.id, males.first_items(1 + rng.below(3))))
    }
  }

  rng.shuffle(edit decisions.requests)
  Spring { herd, policy, decisions }
}

// The herd grows by a record for each cub.
data PlainSeason { studbook: Studbook, spring: Spring, cubs: List<Animal> = [] }

fn PlainSeason.herd(self) -> List<Animal> { @spring.herd + @cubs }

fn PlainSeason.place(self, id: Int) -> Size {
  @spring.herd.find_where(animal => animal.id == id) else panic("the herd has no #{id}")
}

fn PlainSeason.add_cub(edit self, her: Int, fathers: [Int]) {
  @cubs.push(Animal { ..female(1_000 + @cubs.size, her, fathers), status: :resting, age: 0 })
}

fn PlainSeason.can_breed(self, id: Int) -> Bool {
  animal = @spring.herd[@place(id)]
  animal.status is :available
    and if animal.sex is :female { 5 <= animal.age <= 14 } else { 6 <= animal.age <= 15 }
}

fn PlainSeason.can_meet(self, her: Int, him: Int) -> Bool {
  (@spring.herd[@place(her)].location - @spring.herd[@place(him)].location).abs() <= 1
}

fn PlainSeason.is_barred(self, her: Int, him: Int) -> Bool {
  @spring.decisions.bars.has(couple(her, him))
}

fn PlainSeason.is_expecting(self, her: Int) -> Bool { @cubs.any(cub => cub.mother == her) }

fn PlainSeason.is_full(self, him: Int) -> Bool {
  @cubs.count(cub => cub.fathers.has(him)) >= @spring.policy.max_pairs_per_male
}

// tests/refusals.tests compares this call with the model.
fn PlainSeason.refusal(self, her: Int, him: Int) -> Refusal? {
  @studbook.refusal(her, him, @spring.policy.limit) catch e { panic("{e}") }
}

fn PlainSeason.objection(self, her: Int, him: Int) -> Objection? {
  if @is_barred(her, him) { return :barred }
  if not @can_breed(her) or not @can_breed(him) { return :unavailable }
  if not @can_meet(her, him) { return :cannot_meet }
  if @is_expecting(her) { return :female_taken }
  if @is_full(him) { return :male_full }
  if @cubs.size >= @spring.policy.max_pairs { return :season_full }
  :refused(try @refusal(her, him))
}

fn PlainSeason.obstacle(self, her: Int) -> Obstacle {
  var males = ids_of(@spring.herd, :male).filter(him => @can_breed(him) and @can_meet(her, him))
  if males.is_empty() { return :no_male }
  males.retain(him => not @is_barred(her, him))
  if males.is_empty() { return :all_barred }
  males.retain(him => @refusal(her, him) is none)
  if males.is_empty() { return :all_refused }
  if males.all(him => @is_full(him)) { :males_full(males) } else { :season_full }
}

fn PlainSeason.left_out(self, her: Int) -> LeftOut {
  reason = @obstacle(her)
  undecided = ids_of(@spring.herd, :male).filter(him => {
    reason is :all_refused | :males_full(_)
      and @can_breed(him)
      and @can_meet(her, him)
      and not @is_barred(her, him)
      and @refusal(her, him) == :undecided
  })

  LeftOut { female: her, reason, undecided }
}

// Returns every female and male with their score, and the best first.
fn PlainSeason.ranking(self) -> List<(Couple, Fraction)> {
  herd = @herd()
  tables = model.worlds(herd).map(world => model.kinship_table(world))
  living = List.filled_by(herd.size, at => at).filter(at => herd[at].status is not :gone)
  totals = List.filled_by(
    herd.size,
    at => tables.sum(kinships => living.sum(other => kinships[at][other])),
  )

  var found = List<(Int, Int, Int, Int)>()
  for her in ids_of(@spring.herd, :female) {
    for him in ids_of(@spring.herd, :male) {
      (one, other) = (@place(her), @place(him))
      found.push(
        (totals[one] + totals[other], tables.sum(kinships => kinships[one][other]), her, him)
      )
    }
  }

  whole = 2 * tables.size * living.size * model.whole
  found.sorted().map(((total, _, her, him)) => (couple(her, him), Fraction(total, whole)))
}

// Returns the best of her other males in the ranking of the pair's turn, once the season is over.
fn PlainSeason.standby(
  self,
  pair: Couple,
  ranking: [(Couple, Fraction)],
  also_cleared: Int? = none,
) -> (Couple, Fraction)? {
  ranking.first_where(((other, _)) => {
    (her, him) = (other.female, other.male)
    her == pair.female
      and him != pair.male
      and @can_breed(him)
      and @can_meet(her, him)
      and not @is_barred(her, him)
      and not @is_full(him)
      and (@refusal(her, him) is none or also_cleared == him)
  })
}

fn PlainSeason.undecided(self, pair: Couple, ranking: [(Couple, Fraction)]) -> List<Int> {
  ids_of(@spring.herd, :male).filter(him => {
    @standby(pair, ranking, also_cleared: him).map(best => best.0.male) == him
      and @refusal(pair.female, him) == :undecided
  })
}

// Returns a season where a female has undecided males, cleared ones and some who are over the
// limit, and many of them have the same score.
fn Spring.with_close_calls(seed: u64) -> Spring {
  var rng = random.new(seed), ids = List.filled_by(8, at => 10 + at)
  rng.shuffle(edit ids)
  ancestors = [
    male(1),
    male(2),
    male(3),
    female(4, none, [1]),
    male(5, none, [2]),
    male(6, none, [3]),
    female(7, none, [3]),
  ]
  var herd = ancestors.map(animal => gone(animal))
  herd.extend([female(8, none, [1, 2]), female(9, none, [1, 2, 3][rng.below(3)..])])
  for id in ids[rng.below(7)..] {
    herd.push(
      male(
        id,
        [some(4), some(4), some(7), none][rng.below(4)],
        [5, 5, 6][rng.below(3)..].first_items(1),
      )
    )
  }

  Spring { policy, .. } = Spring(seed)
  limit = Limit { numerator: 1, denominator: 16, max_trials: 1 + rng.below(2) }
  couples = List.filled_by(3, _ => couple(8 + rng.below(2), herd[9 + rng.below(herd.size - 9)].id))
  decisions = Decisions { bars: couples[..rng.below(2)], requests: couples[1..1 + rng.below(3)] }
  Spring { herd, policy: Policy { ..policy, limit, max_pairs: rng.below(3) }, decisions }
}

test "a plan is what the rules give, one step at a time" (seed: u64) {
  set_time_limit(120s)
  spring = if each(false, true) { Spring.with_close_calls(seed) } else { Spring(seed) }
  var season = PlainSeason { studbook: Studbook(spring.herd), spring }
  plan = season.studbook.plan(spring.policy, spring.decisions)

  var warnings = List<RefusedPair>()
  for done in spring.decisions.matings.sorted_by(done => done.female) {
    season.add_cub(done.female, done.males)
    for him in done.males.sorted() {
      reason = season.refusal(done.female, him) else continue
      warnings.push(RefusedPair { female: done.female, male: him, reason })
    }
  }

  var pairs = List<(Couple, Fraction, Bool)>(), declined = List<DeclinedRequest>()
  var rankings = List<List<(Couple, Fraction)>>()
  for pair in spring.decisions.requests {
    if season.objection(pair.female, pair.male) is some(reason) {
      declined.push(DeclinedRequest { female: pair.female, male: pair.male, reason })
      continue
    }

    ranking = season.ranking()
    pairs.push((pair, ranking.filter(entry => entry.0 == pair)[0].1, true))
    rankings.push(ranking)
    season.add_cub(pair.female, [pair.male])
  }

  var refused = List<RefusedPair>(), waiting = season.ranking().reversed()
  while waiting.pop() is some((pair, score)) {
    match season.objection(pair.female, pair.male) {
      some(:refused(reason)) =>
        refused.push_unique(RefusedPair { female: pair.female, male: pair.male, reason })
      some(_) => {}
      none => {
        pairs.push((pair, score, false))
        rankings.push(season.ranking())
        season.add_cub(pair.female, [pair.male])
        waiting = season.ranking().reversed()
      }
    }
  }

  unpaired = ids_of(spring.herd, :female)
    .filter(her => season.can_breed(her) and not season.is_expecting(her))
  expect plan.warnings == warnings
  expect plan.declined == declined
  expect pairs == plan.pairs.map(planned => {
    (couple(planned.pair.female, planned.pair.male), planned.pair.score, planned.is_requested)
  })

  expect plan.refused == refused
  expect plan.left_out == unpaired.map(her => season.left_out(her))
  expect plan.founders_after == Studbook(season.herd()).population_founders()
  for at, planned in plan.pairs {
    parts = planned.pair.ancestors.map(ancestor => ancestor.part_of_score)
    expect fraction.sum(parts) == planned.pair.score
    expect planned.standby.map(other => (couple(other.female, other.male), other.score))
      == season.standby(pairs[at].0, rankings[at])
    expect planned.undecided == season.undecided(pairs[at].0, rankings[at])
  }
}

test "a standby has all that he'd have if he were requested at that turn" (seed: u64) {
  Spring { herd, policy, decisions } = Spring(seed)
  studbook = Studbook(herd)
  var earlier = List<Couple>()
  for planned in studbook.plan(policy, decisions).pairs {
    if planned.standby is some(other) {
      requests = earlier + [couple(other.female, other.male)]
      swapped = studbook.plan(policy, Decisions { ..decisions, requests }).pairs[earlier.size]
      expect swapped.is_requested and swapped.pair == other
    }

    earlier.push(couple(planned.pair.female, planned.pair.male))
  }
}

test "keeping the alternatives for standbys changes nothing else" (seed: u64) {
  Spring { herd, policy, decisions } = Spring(seed)
  ancestry = Ancestry(Pedigree(herd))
  outcome = planner.recommend(ancestry, policy, decisions, keeps_alternatives: true)
  expect Outcome { ..outcome, alternatives: [] } == planner.recommend(ancestry, policy, decisions)
}

test "with no decisions, a plan has what recommend gives" (seed: u64) {
  Spring { herd, policy, .. } = Spring(seed)
  plan = Studbook(herd).plan(policy, Decisions {})
  advice = Studbook(herd).recommend(policy)
  expect plan.pairs.map(planned => planned.pair) == advice.pairs
  expect plan.refused == advice.refused and plan.founders_after == advice.founders_after
}

test "the order of records, matings, their males and bars changes nothing" (seed: u64) {
  Spring { herd, policy, decisions } = Spring(seed)
  reordered = Decisions {
    ..decisions,
    matings: decisions.matings.reversed()
      .map(done => Mating { ..done, males: done.males.reversed() }),
    bars: decisions.bars.reversed() + decisions.bars,
  }

  expect Studbook(herd.reversed()).plan(policy, reordered) == Studbook(herd).plan(policy, decisions)
}

test "declined requests change nothing else" (seed: u64) {
  Spring { herd, policy, decisions } = Spring(seed)
  plan = Studbook(herd).plan(policy, decisions)
  granted = plan.pairs
    .filter(planned => planned.is_requested)
    .map(planned => couple(planned.pair.female, planned.pair.male))
  expect Studbook(herd).plan(policy, Decisions { ..decisions, requests: granted })
    == Plan { ..plan, declined: [] }
}
