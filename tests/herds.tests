// Records for the tests, both written by hand and generated.

import random
import /src/decisions { Couple, Mating }
import /src/fraction { Fraction }
import /src/screening { Paternity, Possibility, Refusal }
import /src/pedigree { Animal, Sex, Status }
import /src/limit { Limit, usual_max_trials }

pub fn at_most(numerator: Int, denominator: Int) -> Limit {
  Limit { numerator, denominator, max_trials: usual_max_trials }
}

pub fn over_limit(least_kinship: Fraction, take fathers: List<Paternity> = []) -> Refusal {
  :over_limit(Possibility { fathers, least_kinship })
}

pub fn female(id: Int, mother: Int? = none, take fathers: List<Int> = []) -> Animal {
  Animal { id, sex: :female, status: :available, age: 10, location: 0, mother, fathers }
}

pub fn male(id: Int, mother: Int? = none, take fathers: List<Int> = []) -> Animal {
  Animal { ..female(id, mother, fathers), sex: :male }
}

pub fn gone(take animal: Animal) -> Animal { Animal { ..animal, status: :gone } }

pub fn couple(her: Int, him: Int) -> Couple { Couple { female: her, male: him } }

pub fn mating(her: Int, take males: List<Int>) -> Mating { Mating { female: her, males } }

// #3 is a daughter of #1, by #4 or #5. The others are wild.
pub const reserve: List<Animal> = [
  female(1),
  female(2),
  Animal { ..female(3, 1, [4, 5]), age: 5 },
  male(4),
  male(5),
  male(6),
  gone(male(7)),
]

// #6 descends from both #1 and #2, but only one of them can be the father of #3. So the two are at
// 1/16 either way, which takes three trials to show.
pub const related_either_way: List<Animal> = [
  gone(male(1)),
  gone(male(2)),
  female(3, none, [1, 2]),
  gone(female(4, none, [1])),
  gone(male(5, none, [2])),
  male(6, 4, [5]),
]

pub fn ids_of(herd: [Animal], sex: Sex) -> List<Int> {
  herd.filter(animal => animal.sex == sex).map(animal => animal.id).sorted()
}

// Replaces the record that has this one's number.
pub fn with_record(herd: [Animal], changed: Animal) -> List<Animal> {
  herd.filter(animal => animal.id != changed.id) + [changed]
}

// Makes each parent at least a year older than its cubs. The herd can't have a loop.
pub fn with_older_parents(take herd: List<Animal>) -> List<Animal> {
  places = Map.of_pairs(List.filled_by(herd.size, at => (herd[at].id, at)))
  var waiting = List.filled_by(herd.size, at => at)
  while waiting.pop() is some(cub) {
    for id in herd[cub].fathers + [herd[cub].mother].filter_map(mother => mother) {
      parent = places.get(id) else panic("the herd has no #{id}")
      if herd[parent].age > herd[cub].age { continue }
      herd[parent].age = herd[cub].age + 1
      waiting.push(parent)
    }
  }

  herd
}

// Returns a small, inbred herd with many uncertain fathers and some unrecorded parents. Parents are
// listed before their cubs, but the ids are in no order.
pub fn random_herd(seed: u64, size: Size) -> List<Animal> {
  var rng = random.new(seed), herd = List<Animal>()
  var ids = List.filled_by(size, at => 7 * at - 20)
  rng.shuffle(edit ids)

  for id in ids {
    var animal = if rng.below(2) == 0 { female(id) } else { male(id) }
    if rng.below(3) == 0 { animal.status = Status.all[rng.below(3)] }
    animal.age = 4 + rng.below(12)
    animal.location = rng.below(3)

    if herd.size >= 3 and rng.below(6) > 0 {
      females = herd.filter(other => other.sex is :female).map(other => other.id)
      var males = herd.filter(other => other.sex is :male).map(other => other.id)
      rng.shuffle(edit males)
      if rng.below(8) > 0 { animal.mother = rng.choice(females) }
      animal.fathers = males.first_items([0, 1, 1, 1, 2, 2, 2, 3][rng.below(8)])
    }

    herd.push(animal)
  }

  // The first get the highest ages, so that few parents have to be made older.
  for at, age in herd.map(animal => animal.age).sorted().reversed() { herd[at].age = age }
  with_older_parents(herd)
}

// Returns five generations of 12, each descended from the two before it. Only five fathers are
// uncertain, so that every choice of them can be listed. Parents are listed before their cubs.
pub fn large_herd(seed: u64) -> List<Animal> {
  var rng = random.new(seed), herd = random_herd(seed, 60)
  doubtful = List.filled_by(5, _ => 12 + rng.below(48))
  for at in 0..herd.size {
    elders = herd[max(at / 12 - 2, 0) * 12..at / 12 * 12]
    females = elders.filter(elder => elder.sex is :female).map(elder => elder.id)
    var males = elders.filter(elder => elder.sex is :male).map(elder => elder.id)
    rng.shuffle(edit males)

    herd[at].mother = if rng.below(12) > 0 { rng.choice(females) } else { none }
    herd[at].fathers =
      males.first_items(if doubtful.has(at) { 2 + rng.below(2) } else { min(rng.below(12), 1) })
    if at < 24 and rng.below(4) > 0 { herd[at].status = :gone }
    if at >= 48 and rng.below(12) == 0 { herd[at].sex = :unknown }
  }

  with_older_parents(herd)
}
