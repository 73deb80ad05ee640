import /tests/herds { female, male, random_herd, with_older_parents }

expect Pedigree([]).animals.is_empty()
expect Pedigree([female(1), male(1)]) fails :repeated_id(1)
expect Pedigree([female(1, 9)]) fails :missing_parent(ParentLink { cub: 1, parent: 9 })

test "parents have to be of the right sex, and listed once" {
  link = ParentLink { cub: 2, parent: 1 }
  expect problem_with([male(1), male(2, 1)]) == :mother_not_female(link)
  expect problem_with([female(1), male(2, none, [1])]) == :father_not_male(link)
  expect problem_with([male(1), male(2, none, [1, 1])]) == :repeated_father(link)
}

test "a parent of unknown sex is rejected, even if it's gone" {
  parent = Animal { ..male(1), sex: :unknown, status: each(Status.all) }
  link = ParentLink { cub: 2, parent: 1 }
  expect problem_with([parent, male(2, 1)]) == :mother_not_female(link)
  expect problem_with([parent, male(2, none, [1])]) == :father_not_male(link)
  expect problem_with([parent, male(3), male(2, none, [3, 1])]) == :father_not_male(link)
  expect problem_with([parent, male(2)]) is none
}

test "only an available animal needs an age" {
  expect Pedigree([Animal { ..male(1), age: -1 }]) fails :negative_age(1)
  expect problem_with([Animal { ..male(1), age: -1, status: :gone }]) is none
}

// #3 should list #1 as her mother, and so be #2's half sister.
fn mistyped(status: Status, mother_status: Status, mother_age: Int) -> List<Animal> {
  [
    Animal { ..female(1), age: 25 },
    male(2, 1),
    Animal { ..female(3, 4), status, age: 8 },
    Animal { ..female(4), status: mother_status, age: mother_age },
  ]
}

test "a living mother who's no older than her living cub is rejected" {
  herd = mistyped(each(:available, :resting), each(:available, :resting), each(0, 2, 8))
  expect problem_with(herd)?.message() == "#3 lists #4 as a parent, who isn't older"
}

test "a mother is accepted if she's older, if either is gone, or if an age is unknown" {
  expect problem_with(mistyped(:available, :available, 9)) is none
  expect problem_with(mistyped(:gone, :available, 2)) is none
  expect problem_with(mistyped(:available, :gone, 2)) is none
  expect problem_with(mistyped(:available, :resting, -1)) is none
}

test "a possible father who's no older is rejected, but any other problem comes first" {
  herd = [
    Animal { ..male(1), age: 15 },
    Animal { ..male(2), age: 3 },
    Animal { ..female(3, none, [1, 2]), age: 8 },
  ]

  expect problem_with(herd)?.message() == "#3 lists #2 as a parent, who isn't older"
  expect problem_with(herd[..] + [female(4, 5), female(5, 4)]) == :own_ancestor([4, 5, 4])
  expect problem_with(herd[..] + [Animal { ..male(4), age: -1 }]) == :negative_age(4)
  expect problem_with(herd[..] + [male(4, 1)]) is some(:mother_not_female(_))
}

test "an animal can't be its own parent, whatever its sex" {
  expect problem_with([each(female(1, 1), male(1, 1), male(1, none, [1]))]) == :own_ancestor([1, 1])
}

test "a loop through a possible father is shown without the animals that descend from it" {
  herd = [female(1, 3), male(2), female(3, none, [2, 5]), female(4, 3), male(5, 4)]
  expect problem_with(herd)?.message()
    == "an animal is its own ancestor: #3, child of #5, child of #4, child of #3"
}

test "only a real loop passes for one" {
  herd = [female(10, 11), female(11, none, [13, 12]), male(12, 10), male(13)]
  expect as_loop([1, 2, 0], herd) == [11, 12, 10, 11]
  expect as_loop([2, 1, 0], herd) is none  // It runs from parent to cub.
  expect as_loop([0, 1], herd) is none     // It doesn't close.
  expect as_loop([0], herd) is none
  expect as_loop([], herd) is none
}

test "one more father is rejected just if he closes a loop" (seed: u64, cub_at: u8, father_at: u8) {
  var herd = random_herd(seed, 12)
  cub = herd[cub_at % 12].id
  father = herd[father_at % 12].id
  if herd[father_at % 12].sex is not :male or lists_parent(herd, cub, father) { return }

  var line = Set.of([cub])
  for animal in herd {
    if line.any(id => lists_parent(herd, animal.id, id)) { line.add(animal.id) }
  }

  herd[cub_at % 12].fathers.push(father)
  if not line.has(father) {
    expect problem_with(with_older_parents(herd)) is none
    return
  }

  some(:own_ancestor(ids)) = problem_with(herd) else panic("the loop wasn't found")
  expect ids.size >= 2 and ids.first() == ids.last()
  for at in 1..ids.size { expect lists_parent(herd, ids[at - 1], ids[at]) }
}

test "the tree has each record's parents, whatever order they came in" (seed: u64) {
  herd = random_herd(seed, 12)
  pedigree = Pedigree(herd)
  expect pedigree == Pedigree(herd.reversed())
  kept = herd.map(animal => Animal { ..animal, fathers: animal.fathers.sorted() })
  expect pedigree.animals.sorted_by(animal => animal.id) == kept.sorted_by(animal => animal.id)

  ids = pedigree.animals.map(animal => animal.id)
  for position, animal in pedigree.animals {
    parents = pedigree.tree.parents[position]
    expect parents.mother.map(mother => ids[mother]) == animal.mother
    expect parents.fathers.map(father => ids[father]) == animal.fathers
  }
}

fn problem_with(herd: [Animal]) -> Problem? {
  _ = Pedigree(herd) catch problem { return problem }
  none
}

fn lists_parent(herd: [Animal], cub: Int, parent: Int) -> Bool {
  herd.any(animal => animal.id == cub and (animal.mother == parent or animal.fathers.has(parent)))
}

test "a very long loop is shown in full" {
  ring = List.filled_by(50_000, id => female(id, (id + 1) % 50_000))
  expect problem_with(ring) == :own_ancestor(List.filled_by(50_001, at => at % 50_000))
}
