import /tests/herds { female, male, mating, random_herd, with_older_parents }
import /tests/model
import ./fraction
import ./pedigree { Animal }

test "a father of many is most of his pair's score" {
  ancestry = Ancestry(Pedigree(with_older_parents([
    female(0),
    male(1),
    male(2, none, [1]),
    male(3, none, [1]),
  ])))
  pool = GenePool(ancestry.pedigree)
  pair = Pair { female: 0, male: 1 }

  expect pool.scores(ancestry).of(pair) == Fraction(3, 16)
  expect pool.explain(ancestry, pair).map(describe) == ["#1 1/2 1/2 1/8", "#0 1/2 1/4 1/16"]
}

fn describe(found: ScoredAncestor) -> Text {
  "#{found.id} {found.share_of_cub} {found.share_of_population} {found.part_of_score}"
}

test "a score is the cub's mean kinship, and its ancestors add up to it" (seed: u64, a: u8, b: u8) {
  pedigree = Pedigree(random_herd(seed, 9))
  population = pedigree.population()
  if population.is_empty() { return }
  pair = Pair { female: a % 9, male: b % 9 }

  cub = female(100, pedigree.animals[pair.female].id, [pedigree.animals[pair.male].id])
  worlds = model.worlds(pedigree.animals + [cub])
  var total = 0
  for member in population {
    total += worlds.sum(world => model.kinship(world, cub.id, pedigree.animals[member].id))
  }

  ancestry = Ancestry(pedigree)
  pool = GenePool(pedigree)
  scores = pool.scores(ancestry)
  expect scores.of(pair) == Fraction(total, worlds.size * population.size * model.whole)
  parts = pool.explain(ancestry, pair).map(ancestor => ancestor.part_of_score)
  expect fraction.sum(parts) == scores.of(pair)
}

test "an expected cub counts as it would with a record, whoever may be its father" (seed: u64) {
  herd = random_herd(seed, 12)
  males = herd.filter(animal => animal.sex is :male).map(animal => animal.id)
  if males.is_empty() { return }

  pedigree = Pedigree(herd)
  var matings = List<Mating>(), records = List<Animal>()
  for at, mother in herd.filter(animal => animal.sex is :female) {
    fathers = males.first_items(at + 1)
    records.push(Animal { ..female(100 + at, mother.id, fathers), age: 0 })
    matings.push(mating(mother.id, fathers))
  }

  later = Pedigree(herd + records)
  expected = GenePool(pedigree, matings).scores(Ancestry(pedigree)).mean_kinships
  born = GenePool(later).scores(Ancestry(later)).mean_kinships
  for at, animal in pedigree.animals { expect expected[at] == born[later.position(animal.id)] }
}

test "adding cubs one at a time gives the pool that counting them all at once would" (seed: u64) {
  pedigree = Pedigree(random_herd(seed, 12))
  ids = pedigree.animals.map(animal => animal.id)
  var matings: List<Mating> = [mating(ids[11], ids[8..11])]
  var pool = GenePool(pedigree, matings)
  for at in 0..6 {
    pair = Pair { female: 11 - at, male: 2 * at }
    pool.add_cub(pedigree.tree, pair)
    matings.push(mating(ids[pair.female], [ids[pair.male]]))
    expect pool == GenePool(pedigree, matings)
  }
}
