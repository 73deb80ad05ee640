import /tests/herds { random_herd }
import ./gene_pool { GenePool }
import ./pedigree { Pedigree }

test "pairs come in the order that sorting them all would give" (seed: u64, is_all_tied: Bool) {
  pedigree = Pedigree(random_herd(seed, 8))
  ancestry = Ancestry(pedigree)
  scores = if is_all_tied {
    Scores(ancestry, _ => Fraction(0))
  } else {
    GenePool(pedigree).scores(ancestry)
  }

  pairs = List.filled_by(16, at => Pair { female: 2 * (at / 4), male: 2 * (at % 4) + 1 })

  var ranking = Ranking(ancestry, scores, pairs), ranked = List<Pair>()
  while ranking.next() is some(index) { ranked.push(pairs[index]) }

  expect ranked == pairs.sorted_by(pair => {
    kinship = ancestry.relationship(pair.female, pair.male).kinship
    ids = (pedigree.animals[pair.female].id, pedigree.animals[pair.male].id)
    (scores.of(pair).to_double(), kinship.to_double(), ids)
  })
}
