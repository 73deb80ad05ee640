// Records for the tests, both written by hand and generated.

import random
import /src/pedigree { Animal, Status }
import /src/limit { Limit, usual_max_trials }

pub fn at_most(numerator: Int, denominator: Int) -> Limit {
  Limit { numerator, denominator, max_trials: usual_max_trials }
}

pub fn female(id: Int, mother: Int? = none, take fathers: List<Int> = []) -> Animal {
  Animal { id, sex: :female, status: :available, age: 10, location: 0, mother, fathers }
}

pub fn male(id: Int, mother: Int? = none, take fathers: List<Int> = []) -> Animal {
  Animal { ..female(id, mother, fathers), sex: :male }
}

// Returns a small, inbred herd with many uncertain fathers and some unrecorded parents. Parents are
// listed before their cubs, but the ids are in no order.
pub fn random_herd(seed: u64, size: Size) -> List<Animal> {
  var rng = random.new(seed), herd = List<Animal>()
  var ids = List.filled_by(size, at => 7 * at - 20)
  rng.shuffle(edit ids)

  for id in ids {
    var animal = if rng.below(2) == 0 { female(id) } else { male(id) }
    if rng.below(3) == 0 { animal.status = Status.all[rng.below(3)] }
    animal.age = 4 + rng.below(12)
    animal.location = rng.below(3)

    if herd.size >= 3 and rng.below(6) > 0 {
      females = herd.filter(other => other.sex is :female).map(other => other.id)
      var males = herd.filter(other => other.sex is :male).map(other => other.id)
      rng.shuffle(edit males)
      if rng.below(8) > 0 { animal.mother = rng.choice(females) }
      animal.fathers = males.first_items([0, 1, 1, 1, 2, 2, 2, 3][rng.below(8)])
    }

    herd.push(animal)
  }

  herd
}
