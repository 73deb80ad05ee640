import /panda { Studbook }
import /src/founders { Contribution }
import /src/fraction { Fraction }
import /src/pedigree { Animal }
import ./herds { female, gone, male, random_herd, with_older_parents }
import ./model

fn shares(contributions: [Contribution]) -> List<Text> {
  contributions.map(contribution => "{contribution.founder} {contribution.share}").sorted()
}

test "three possible fathers have a sixth each" {
  studbook =
    Studbook(with_older_parents([female(1), male(2), male(3), male(4), male(5, 1, [2, 3, 4])]))
  expect shares(studbook.founders_of(5))
    == ["animal(1) 1/2", "animal(2) 1/6", "animal(3) 1/6", "animal(4) 1/6"]
  expect shares(studbook.founders_of(1)) == ["animal(1) 1"]
  expect studbook.founders_of(6) fails :unknown_animal(6)
}

test "an unrecorded parent is a founder too" {
  studbook = Studbook(with_older_parents([female(1), male(2, 1), male(3, none, [2])]))
  expect shares(studbook.founders_of(3))
    == ["animal(1) 1/4", "father_of(2) 1/4", "mother_of(3) 1/2"]
}

test "the population is the animals that aren't gone" {
  herd = [
    gone(female(1)),
    Animal { ..male(2), status: :resting },
    Animal { ..male(3, 1, [2]), age: 2 },
  ]
  expect shares(Studbook(herd).population_founders()) == ["animal(1) 1/4", "animal(2) 3/4"]
  expect Studbook(herd[..1]).population_founders().is_empty()
}

test "a hundred generations lose nothing" {
  line = List.filled_by(101, id => if id == 0 { female(0) } else { female(id, id - 1) })
  contributions = Studbook(with_older_parents(line)).founders_of(100)
  expect shares(contributions).has("animal(0) 1/1267650600228229401496703205376")
  expect fraction.sum(contributions.map(contribution => contribution.share)) == Fraction(1)
}

test "contributions are the average over every choice of fathers" (seed: u64) {
  herd = random_herd(seed, 10)
  studbook = Studbook(herd)
  worlds = model.worlds(herd)
  for animal in herd {
    contributions = studbook.founders_of(animal.id)
    expect Set.of(contributions.map(found => found.founder)).size == contributions.size
    expect fraction.sum(contributions.map(found => found.share)) == Fraction(1)
    for found in contributions {
      total = worlds.sum(world => model.contribution(world, found.founder, animal.id))
      expect total > 0 and found.share == Fraction(total, worlds.size * model.whole)
    }
  }
}

test "each founder's share of the population is its average over the living" (seed: u64) {
  herd = random_herd(seed, 10)
  worlds = model.worlds(herd)
  living = herd.filter(animal => animal.status is not :gone)
  contributions = Studbook(herd).population_founders()
  expect Set.of(contributions.map(found => found.founder)).size == contributions.size
  for found in contributions {
    total =
      worlds.sum(world => living.sum(animal => model.contribution(world, found.founder, animal.id)))
    expect total > 0 and found.share == Fraction(total, worlds.size * living.size * model.whole)
  }
}
