// Checks the caller's records, and puts them in order with parents first.

part proofs/pedigree

import graph
import ./problem { ParentLink, Problem }
import ./records {
  are_copies, are_parents_older, are_sound, is_copy, is_found_in, is_loop, is_sound, is_too_young,
  has_parent,
}
import ./tree { Parents, Tree }

pub type Sex = unknown | female | male

pub type Status =
  // Dead, or no longer in the managed population. It only counts as an ancestor.
  | gone
  // In the population, but not to be paired this season.
  | resting
  // In the population, and may be paired.
  | available

// One animal's record in the studbook.
pub data Animal {
  // Its studbook number.
  id: Int,
  sex: Sex,
  status: Status,
  // In whole years. It isn't read if the animal is gone. If it's resting, a negative age is
  // unknown.
  age: Int,
  // The caller's own number for the place where it lives.
  location: Int,
  // None if she's wild or unrecorded, and so taken to be related to nobody else.
  mother: Int?,
  // Every male who may be the father, in any order, each as likely as the others. Empty if he's
  // wild or unrecorded, and so taken to be related to nobody else.
  fathers: List<Int>,
}

fn Animal.parent_ids(self) -> List<Int> {
  if @mother is some(mother) { [mother] + @fathers } else { @fathers }
}

fn Animal.known_age(self) -> Int? {
  if @status is :gone or @age < 0 { none } else { @age }
}

// Records that make sense together, with each one's fathers in order of number. `animals` and
// `tree` share their positions.
pub type Pedigree {
  pub readonly animals: List<Animal>,
  pub readonly tree: Tree,
  positions: Map<Int, Size>,
}
  claim is_index_of(@positions, @animals)
  // The tree has exactly the parents that the records list. Since it puts them before their cubs,
  // the records can't have a loop.
  claim is_tree_of(@tree, @animals, @positions)
  claim every animal in @animals { animal.fathers.all_distinct(father => father) }

spec fn is_index_of(positions: Map<Int, Size>, animals: [Animal]) -> Bool {
  (every at, animal in animals { positions.get(animal.id) is some(found) and found == at })
    and every id, at in positions { at < animals.size and animals[at].id == id }
}

spec fn is_tree_of(tree: Tree, animals: [Animal], positions: Map<Int, Size>) -> Bool {
  tree.parents.size == animals.size
    and every at, animal in animals { are_listed(tree.parents[at], animal, positions) }
}

spec fn are_listed(parents: Parents, animal: Animal, positions: Map<Int, Size>) -> Bool {
  (if animal.mother is some(id) {
    positions.has(id) and parents.mother == positions.get(id)
  } else {
    parents.mother is none
  })
    and parents.fathers.size == animal.fathers.size
    and every at, id in animal.fathers { positions.get(id) == parents.fathers[at] }
}

spec fn are_same_records(some_records: [Animal], others: [Animal]) -> Bool {
  some_records.all(record => others.has(record)) and others.all(record => some_records.has(record))
}

pub fn Pedigree.new(records: [Animal]) -> Pedigree fails Problem {
  claim if succeeds { are_copies(result.animals, records) }
  claim if succeeds { are_sound(records) and are_parents_older(records) }
  claim if succeeds {
    every ids: List<Int> { not is_loop(ids, records) }
  }

  claim if fails problem { is_found_in(problem, records) }

  // Every other problem comes before a parent's age.
  claim if fails :parent_not_older(_) {
    are_sound(records) and every ids: List<Int> { not is_loop(ids, records) }
  }

  // With this, nothing that follows can depend on the order in which fathers are listed.
  sorted = records.map(animal => Animal { ..animal, fathers: animal.fathers.sorted() })
  proof order_of_fathers_is_ignored(sorted, records)
  pedigree = linked(sorted)
  pedigree.check_ages()
  pedigree
}

// Links each record to its parents, and checks all but their ages.
fn linked(records: [Animal]) -> Pedigree fails Problem {
  claim if succeeds { are_same_records(result.animals, records) }
  claim if succeeds { are_sound(records) }
  claim if succeeds {
    every ids: List<Int> { not is_loop(ids, records) }
  }

  claim if fails problem {
    problem is not :parent_not_older(_) and is_found_in(problem, records)
  }

  // Sorting first keeps every answer independent of the order of the caller's records.
  by_id = records.sorted_by(animal => animal.id)
  proof permutation_distinct(by_id, records, record => record.id)
  animals = parents_first(by_id)
  positions = positions_by_id(animals)
  pedigree = Pedigree { animals, tree: checked_tree(animals, positions), positions }
  prove every ids: List<Int> { not is_loop(ids, records) } by { pedigree.rules_out(ids, records) }
  proof stay_sound(pedigree.animals, records)
  pedigree
}

fn Pedigree.check_ages(self) fails Problem {
  claim if succeeds { are_parents_older(@animals) }
  claim if fails problem {
    problem is :parent_not_older(_) and is_found_in(problem, @animals)
  }

  for at, cub in @animals {
    invariant every done in @animals[..at] {
      every parent in @animals { not is_too_young(parent, done) }
    }

    cub_age = cub.known_age() else continue
    for parent in cub.parent_ids() {
      age = @animals[@known_position(parent)].known_age() else continue
      if age <= cub_age { fail :parent_not_older(ParentLink { cub: cub.id, parent }) }
    }
  }
}

pub fn Pedigree.find(self, id: Int) -> Size? { @positions.get(id) }

pub fn Pedigree.position(self, id: Int) -> Size fails Problem {
  @find(id) else fail :unknown_animal(id)
}

// For a number that has already been checked.
pub fn Pedigree.known_position(self, id: Int) -> Size {
  @find(id) else panic("a number that was checked has a record")
}

// Returns the positions of the living population.
pub fn Pedigree.population(self) -> List<Size> {
  claim result.size == @animals.count(animal => animal.status is not :gone)
  claim result == @living()

  var members = List<Size>()
  for position, animal in @animals {
    if animal.status is not :gone { members.push(position) }
  }

  members
}

pub spec fn Pedigree.living(self) -> [Size] { @living_before(@animals.size) }

spec fn Pedigree.living_before(self, end: Size) -> [Size] {
  last = @animals.get(end - 1) else return []
  earlier = @living_before(end - 1)
  if last.status is :gone { earlier } else { earlier + [Size(end - 1)] }
}

fn positions_by_id(animals: [Animal]) -> Map<Int, Size> fails Problem {
  claim if succeeds { is_index_of(result, animals) }
  claim if animals.all_distinct(animal => animal.id) { succeeds }
  claim if fails problem { problem is :repeated_id(_) and is_found_in(problem, animals) }

  var positions = Map<Int, Size>()
  for position, animal in animals {
    if positions.has(animal.id) { fail :repeated_id(animal.id) }
    positions[animal.id] = position
  }

  positions
}

// Every listed father counts here. A loop leaves each animal by just one of its parents, so there's
// always a choice of fathers that would make it real.
fn parents_first(animals: [Animal]) -> List<Animal> fails Problem {
  claim if succeeds { are_same_records(result, animals) }
  claim if succeeds { animals.all_distinct(animal => animal.id) }
  claim if succeeds { result.all_distinct(animal => animal.id) }
  claim if fails problem { is_found_in(problem, animals) }

  positions = positions_by_id(animals)
  var links = List<(Int, Int)>()
  for position, animal in animals {
    for parent in animal.parent_ids() {
      links.push((position, find_parent(animal.id, parent, positions)))
    }
  }

  descent = graph.Graph.from_edges(animals.size, links) else panic("over 2^30 animals or parents")
  order = descent.reverse_toposort() catch cycle {
    ids = as_loop(cycle.nodes, animals) else panic("a cycle of the graph is a loop of the records")
    fail :own_ancestor(ids)
  }

  ordered = order.map(node => animals[node])
  proof no_record_is_doubled(animals, ordered)
  ordered
}

// Returns the animals' numbers with the first one again, or none unless each lists the next as a
// parent. The graph library claims nothing about the cycle that it finds, so that's checked here.
fn as_loop(positions: [u32], animals: [Animal]) -> List<Int>? {
  claim if result is some(ids) { is_loop(ids, animals) }

  line = (positions + [try positions.first()]).map(position => animals[position])
  for at in 1..line.size {
    if not line[at - 1].parent_ids().has(line[at].id) { return none }
  }

  line.map(animal => animal.id)
}

fn checked_tree(animals: [Animal], positions: Map<Int, Size>) -> Tree fails Problem {
  proved require is_index_of(positions, animals)

  claim if succeeds { is_tree_of(result, animals, positions) }
  claim if succeeds {
    every animal in animals { is_sound(animal, animals) }
  }

  claim if fails problem {
    problem is not :repeated_id(_) and is_found_in(problem, animals)
  }

  var parents = List<Parents>()
  for at, animal in animals {
    invariant parents.size == at

    if animal.status is :available and animal.age < 0 { fail :negative_age(animal.id) }
    found = find_parents(animal, positions)
    check_parents(animal.id, found, animals)
    parents.push(found)
  }

  Tree { parents }
}

fn find_parent(cub: Int, parent: Int, positions: Map<Int, Size>) -> Size fails Problem {
  positions.get(parent) else fail :missing_parent(ParentLink { cub, parent })
}

fn find_parents(animal: Animal, positions: Map<Int, Size>) -> Parents fails Problem {
  claim if succeeds { are_listed(result, animal, positions) }
  claim if fails problem {
    problem is :missing_parent(link)
      and link.cub == animal.id
      and (animal.mother == link.parent or animal.fathers.has(link.parent))
      and not positions.has(link.parent)
  }

  Parents {
    mother: if animal.mother is some(id) { find_parent(animal.id, id, positions) } else { none },
    fathers: animal.fathers.map(id => find_parent(animal.id, id, positions)),
  }
}

fn check_parents(cub: Int, parents: Parents, animals: [Animal]) fails Problem {
  if parents.mother is some(mother) and animals[mother].sex is not :female {
    fail :mother_not_female(ParentLink { cub, parent: animals[mother].id })
  }

  for at, father in parents.fathers {
    link = ParentLink { cub, parent: animals[father].id }
    if animals[father].sex is not :male { fail :father_not_male(link) }

    // A repeat may be a mistyped number for another male, who would then go unchecked.
    if parents.fathers[..at].has(father) { fail :repeated_father(link) }
  }
}
