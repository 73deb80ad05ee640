import /panda { Studbook }
import /src/advice { RefusedPair }
import /src/fraction { Fraction }
import /src/pedigree { Animal }
import /src/policy { Ages, Policy }
import /src/screening { Paternity, Possibility }
import ./herds { at_most, female, male, random_herd, related_either_way }
import ./model
import ./policies { three_sites, with_trials }

fn pairs(herd: [Animal], policy: Policy = three_sites) -> List<(Int, Int)> {
  advice = Studbook(herd).recommend(policy)
  advice.pairs.map(pair => (pair.female, pair.male))
}

expect pairs([]).is_empty()
expect pairs([female(1), male(2)], Policy { ..three_sites, max_pairs: 0 }).is_empty()

test "a rare line comes before a father of many, until its planned cubs catch up" {
  herd = [female(1), female(2), female(3), male(4), male(5)]
  cubs = [6, 7].map(id => Animal { ..male(id, none, [4]), age: 1 })
  expect pairs(cubs + herd, Policy { ..three_sites, max_pairs_per_male: 3 })
    == [(1, 5), (2, 5), (3, 4)]
}

test "routes work both ways, but don't chain" {
  expect pairs([female(1), Animal { ..male(2), location: 1 }]) == [(1, 2)]
  expect pairs([Animal { ..female(1), location: 1 }, male(2)]) == [(1, 2)]
  expect pairs([female(1), Animal { ..male(2), location: 2 }]).is_empty()
}

test "an undecided pair is listed as refused, though no other pair is left" {
  advice = Studbook(related_either_way).recommend(with_trials(2))
  expect advice.pairs.is_empty()
  expect advice.refused == [RefusedPair { female: 3, male: 6, reason: :undecided }]
  expect pairs(related_either_way) == [(3, 6)]
}

test "each better pair that's passed over is listed, in order and with its own reason" {
  half_brother = male(7, none, [1])
  cubs = [9, 10, 11].map(id => Animal { ..male(id, none, [8]), age: 1 })
  advice = Studbook(related_either_way + [half_brother, male(8)] + cubs).recommend(with_trials(2))

  shown = Possibility { fathers: [Paternity { cub: 3, father: 1 }], least_kinship: Fraction(1, 8) }
  expect advice.pairs.map(pair => (pair.female, pair.male)) == [(3, 8)]
  expect advice.refused == [
    RefusedPair { female: 3, male: 6, reason: :undecided },
    RefusedPair { female: 3, male: 7, reason: :over_limit(shown) },
  ]
}

test "a policy that makes no sense is rejected" {
  ages = each(Ages { youngest: -1, oldest: 9 }, Ages { youngest: 9, oldest: 8 })
  expect pairs([], Policy { ..three_sites, female_ages: ages }) fails :bad_ages
  expect pairs([], Policy { ..three_sites, male_ages: ages }) fails :bad_ages
  expect pairs([], Policy { ..three_sites, max_pairs: -1 }) fails :bad_pair_count
  expect pairs([], Policy { ..three_sites, max_pairs_per_male: 0 }) fails :bad_pair_count
  expect pairs([], Policy { ..three_sites, limit: at_most(1, 0) }) fails :bad_limit
}

test "each pair is the best one left, once the earlier cubs are in the herd" (seed: u64, dial: u8) {
  var herd = random_herd(seed, 9), booked = List<Int>()
  policy = Policy { ..three_sites, limit: at_most(dial % 5, 16), max_pairs_per_male: 1 + dial % 3 }
  advice = Studbook(herd).recommend(policy)

  for pair in advice.pairs {
    (total, _, her, him) = plain_ranking(herd, policy, booked)[0]
    expect (pair.female, pair.male) == (her, him)
    living = herd.count(animal => animal.status is not :gone)
    expect pair.score == Fraction(total, model.worlds(herd).size * living * model.whole)
    expect fraction.sum(pair.ancestors.map(ancestor => ancestor.part_of_score)) == pair.score
    expect pair.relationship == Studbook(herd).relationship(her, him)

    booked.extend([her, him])
    herd.push(newborn(herd, her, him))
  }

  expect plain_ranking(herd, policy, booked).is_empty()
  expect advice.founders_after == Studbook(herd).population_founders()
  for pair in advice.refused {
    expect Studbook(herd).refusal(pair.female, pair.male, policy.limit) == pair.reason
    expect advice.refused.count(other => other == pair) == 1
  }
}

test "each ancestor behind a score is named once, with its own shares and part" (seed: u64) {
  var herd = random_herd(seed, 10)
  advice =
    Studbook(herd).recommend(Policy { ..three_sites, limit: at_most(1, 1), max_pairs_per_male: 3 })

  for pair in advice.pairs {
    cub = newborn(herd, pair.female, pair.male)
    expect pair.ancestors.sorted_by(ancestor => ancestor.id) == model.scored_ancestors(herd, cub)

    parts = pair.ancestors.map(ancestor => ancestor.part_of_score)
    for at in 1..parts.size { expect not parts[at - 1].is_below(parts[at]) }
    herd.push(cub)
  }
}

fn newborn(herd: [Animal], mother: Int, father: Int) -> Animal {
  Animal { ..female(100 + herd.size, mother, [father]), status: :resting, age: 0 }
}

// Tries a cub of every allowed pair. Returns its total kinship with the living, the pair's total
// kinship and their ids, with the best first.
fn plain_ranking(herd: [Animal], policy: Policy, booked: [Int]) -> List<(Int, Int, Int, Int)> {
  available = herd.filter(animal => animal.status is :available)
  living = herd.filter(animal => animal.status is not :gone)
  var ranking = List<(Int, Int, Int, Int)>()
  for her in available.filter(animal => animal.sex is :female and 5 <= animal.age <= 14) {
    for him in available.filter(animal => animal.sex is :male and 6 <= animal.age <= 15) {
      if booked.has(her.id) or (her.location - him.location).abs() > 1 { continue }
      if booked.count(id => id == him.id) == policy.max_pairs_per_male { continue }

      cub = newborn(herd, her.id, him.id)
      worlds = model.worlds(herd + [cub])
      kinships = worlds.map(world => model.kinship(world, her.id, him.id))
      if kinships.any(kinship => kinship * 16 > policy.limit.numerator * model.whole) { continue }

      total = living.sum(other => worlds.sum(world => model.kinship(world, cub.id, other.id)))
      ranking.push((total, kinships.sum(), her.id, him.id))
    }
  }

  ranking.sorted()
}

test "a shorter plan is the start of a longer one, in any order of records" (seed: u64) {
  herd = random_herd(seed, 30)
  expect pairs(herd.reversed(), Policy { ..three_sites, max_pairs: 2 })
    == pairs(herd).first_items(2)
}
