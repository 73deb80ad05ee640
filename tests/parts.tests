// Each ancestor's part of a score or a kinship, where a father is uncertain.

import /panda { Studbook }
import /src/advice { Recommendation }
import /src/decisions { Decisions }
import /src/pedigree { Animal }
import /src/policy { Policy }
import ./herds { at_most, couple, female, gone, male, mating, random_herd }
import ./model
import ./policies { usual }

// #4 is a son of #2 or #3, who have these fathers.
fn herd_with(grandfathers: [Int]) -> List<Animal> {
  ancestors = grandfathers.map(id => male(id)) + [2, 3].map(id => male(id, none, grandfathers))
  ancestors.map(animal => gone(animal))
    + [female(1), male(4, none, [2, 3]), Animal { ..female(5, none, [4]), age: 2 }]
}

fn score_parts(pair: Recommendation) -> List<Text> {
  pair.ancestors.map(ancestor => "#{ancestor.id} {ancestor.part_of_score}")
}

fn kinship_parts(studbook: Studbook) -> List<Text> {
  studbook.relationship(4, 5).shared_ancestors
    .map(shared => "#{shared.id} {shared.part_of_kinship}")
}

test "a male's part is what it is with either father, and each father has half of his own" {
  studbook = Studbook(herd_with([]))
  pair = studbook.recommend(usual).pairs[0]
  expect "#{pair.female} #{pair.male} {pair.score}" == "#1 #4 5/24"
  expect score_parts(pair) == ["#4 3/32", "#1 1/12", "#3 1/64", "#2 1/64"]
  expect "{studbook.relationship(4, 5).kinship}" == "1/4"
  expect kinship_parts(studbook) == ["#4 3/16", "#3 1/32", "#2 1/32"]
}

test "a father of both possible fathers has his whole part" {
  studbook = Studbook(herd_with([6]))
  expect score_parts(studbook.recommend(usual).pairs[0])
    == ["#4 3/32", "#1 1/12", "#3 3/256", "#2 3/256", "#6 1/128"]
  expect kinship_parts(studbook) == ["#4 3/16", "#3 3/128", "#2 3/128", "#6 1/64"]
}

test "either father is equally likely in her founders, and in a kinship's parts" {
  studbook = Studbook([gone(male(1)), gone(male(2)), female(3, none, [1, 2]), female(4, none, [1])])
  expect studbook.founders_of(3).map(found => "{found.founder} {found.share}").sorted()
    == ["animal(1) 1/4", "animal(2) 1/4", "mother_of(3) 1/2"]

  related = studbook.relationship(3, 4)
  expect "{related.kinship}" == "1/16"
  expect related.shared_ancestors.map(shared => "#{shared.id} {shared.part_of_kinship}")
    == ["#1 1/16"]
}

test "a standby's parts are the mean over his fathers too" {
  plan = Studbook(herd_with([]) + [male(7)]).plan(usual, Decisions { requests: [couple(1, 7)] })
  expect plan.pairs[0].standby.map(other => score_parts(other))
    == ["#4 9/128", "#1 1/16", "#3 3/256", "#2 3/256"]
}

test "each part in a plan is the mean over every choice of fathers, even a mating's" (seed: u64) {
  var herd = random_herd(seed, 10).map(animal => Animal { ..animal, location: 0 })
  mated = herd.first_where(her => her.sex is :female and her.status is not :gone)?.id else return
  males = herd.filter(him => him.sex is :male).last_items(2).map(him => him.id)
  if males.is_empty() { return }

  policy = Policy { ..usual, limit: at_most(1, 1), max_pairs: 3, max_pairs_per_male: 3 }
  plan = Studbook(herd).plan(policy, Decisions { matings: [mating(mated, males)] })
  herd.push(female(100, mated, males))
  for planned in plan.pairs {
    for pair in [some(planned.pair), planned.standby].filter_map(pair => pair) {
      expect pair.ancestors.sorted_by(ancestor => ancestor.id)
        == model.scored_ancestors(herd, female(200, pair.female, [pair.male]))

      parts = pair.ancestors.map(ancestor => ancestor.part_of_score)
      for at in 1..parts.size { expect not parts[at - 1].is_below(parts[at]) }
    }

    herd.push(female(100 + herd.size, planned.pair.female, [planned.pair.male]))
  }
}
