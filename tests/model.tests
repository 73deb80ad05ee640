// A slow, plain version of the genetics, which shares no logic with the library. It spells out each
// choice of fathers as a "world", and counts in whole numbers. It's for herds of up to 12 animals
// or six generations, with parents listed first.

import /src/founders { Founder }
import /src/fraction { Fraction }
import /src/gene_pool { ScoredAncestor }
import /src/pedigree { Animal }

// This stands for 1, and can be halved as often as such a herd needs.
pub const whole = 1 << 24

// The herd, with at most one father for each animal.
pub type World = List<Animal>

pub fn worlds(herd: [Animal]) -> List<World> {
  var found: List<World> = [[]]
  for animal in herd {
    var versions = animal.fathers.map(father => Animal { ..animal, fathers: [father] })
    if versions.is_empty() { versions.push(animal) }
    found = found.flat_map(world => versions.map(version => world + [version]))
  }

  found
}

fn place(world: [Animal], id: Int) -> Int {
  world.find_where(animal => animal.id == id) else panic("the herd has no #{id}")
}

pub fn contribution(world: World, founder: Founder, id: Int) -> Int {
  animal = world[place(world, id)]
  if animal.mother is none and animal.fathers.is_empty() {
    return if founder == :animal(id) { whole } else { 0 }
  }

  var both = 0
  if animal.mother is some(mother) { both += contribution(world, founder, mother) }
  if animal.fathers.first() is some(father) { both += contribution(world, founder, father) }
  if animal.mother is none and founder == :mother_of(id) { both += whole }
  if animal.fathers.is_empty() and founder == :father_of(id) { both += whole }
  both / 2
}

// The textbook rule: replace the younger of the two by each of its parents, and take the average.
pub fn kinship(world: World, one: Int, other: Int) -> Int {
  if place(world, one) < place(world, other) { return kinship(world, other, one) }
  animal = world[place(world, one)]

  var both = 0
  if one == other {
    both += whole
    if animal.mother is some(mother) and animal.fathers.first() is some(father) {
      both += kinship(world, mother, father)
    }
  } else {
    if animal.mother is some(mother) { both += kinship(world, mother, other) }
    if animal.fathers.first() is some(father) { both += kinship(world, father, other) }
  }

  both / 2
}

// The same rule for a larger herd, as a table of every two animals by their places.
pub fn kinship_table(world: World) -> List<List<Int>> {
  var kinships = List.filled(world.size, List.filled(world.size, 0))
  for cub, animal in world {
    parents = [animal.mother, animal.fathers.first()].filter_map(id => place(world, try id))
    for other in 0..cub {
      kinships[cub][other] = parents.sum(parent => kinships[parent][other]) / 2
      kinships[other][cub] = kinships[cub][other]
    }

    inbreeding = if parents is [mother, father] { kinships[mother][father] } else { 0 }
    kinships[cub][cub] = (whole + inbreeding) / 2
  }

  kinships
}

// How much of an animal's genes came through an ancestor. All of them came through itself.
pub fn share(world: World, ancestor: Int, id: Int) -> Int {
  if id == ancestor { return whole }
  animal = world[place(world, id)]

  var both = 0
  if animal.mother is some(mother) { both += share(world, ancestor, mother) }
  if animal.fathers.first() is some(father) { both += share(world, ancestor, father) }
  both / 2
}

// The same for a group, averaged over its members and the worlds.
pub fn mean_share(all: [World], ancestor: Int, group: [Int]) -> Fraction {
  total = all.sum(world => group.sum(id => share(world, ancestor, id)))
  Fraction(total, all.size * group.size * whole)
}

// What an ancestor passes on that its parents don't account for: its kinship with itself, less its
// kinship with a littermate who has the same parents.
fn own_kinship(world: World, ancestor: Int) -> Int {
  littermate = Animal { ..world[place(world, ancestor)], id: Int.max_value() }
  kinship(world, ancestor, ancestor) - kinship(world + [littermate], ancestor, littermate.id)
}

// An ancestor's part of an animal's mean kinship with a group. It's worked out in each world, and
// only then averaged.
pub fn mean_part(all: [World], ancestor: Int, one: Int, group: [Int]) -> Fraction {
  parts = all.map(world => {
    both = share(world, ancestor, one) * group.sum(id => share(world, ancestor, id))
    if both == 0 { return Fraction(0) }
    Fraction(both, group.size * whole * whole).times(Fraction(own_kinship(world, ancestor), whole))
  })

  fraction.sum(parts).divided_by(all.size)
}

// Returns the ancestors behind the score of a cub that's still to come, by number.
pub fn scored_ancestors(herd: [Animal], cub: Animal) -> List<ScoredAncestor> {
  all = worlds(herd + [cub])
  living = herd.filter(animal => animal.status is not :gone).map(animal => animal.id)
  herd.map(animal => animal.id).sorted().filter_map(id => {
    share_of_cub = mean_share(all, id, [cub.id])
    if share_of_cub.is_zero() { return none }

    share_of_population = mean_share(all, id, living)
    part_of_score = mean_part(all, id, cub.id, living)
    ScoredAncestor { id, share_of_cub, share_of_population, part_of_score }
  })
}
