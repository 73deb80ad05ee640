// Scores a pair by mean kinship: how related their cub would be to the population, on average.
// It's low for a rare line, and high for a parent who already has many descendants.

import ./descent { ancestor_shares }
import ./fraction { Fraction }
import ./kinship { Ancestry }

// Two animals, by their positions.
pub data Pair { female: Size, male: Size }

// What one of a cub's ancestors adds to the score. The pair themselves are ancestors too.
pub data ScoredAncestor {
  id: Int,
  // The share of the cub's genes that would come through this ancestor.
  share_of_cub: Fraction,
  // The share of the population's genes that came through it.
  share_of_population: Fraction,
  part_of_score: Fraction,
}

// How every animal stands in one population.
pub type Scores { population_shares: List<Fraction>, pub readonly mean_kinships: List<Fraction> }

// An animal counts as often as the population lists it.
pub fn Scores.new(ancestry: Ancestry, population: [Size]) -> Scores {
  shares = ancestor_shares(ancestry.pedigree.tree, population)
  var population_shares = List<Fraction>(), mean_kinships = List<Fraction>()
  for animal, parents in ancestry.pedigree.tree.parents {
    share = shares.get(animal) else Fraction(0)

    // It has half of each parent's mean kinship, and adds a part of its own.
    var kinship = ancestry.part(animal, Fraction(1), share)
    for side in [parents.mothers(), parents.fathers] {
      for parent in side {
        kinship = kinship.plus(mean_kinships[parent].divided_by(2 * side.size))
      }
    }

    population_shares.push(share)
    mean_kinships.push(kinship)
  }

  Scores { population_shares, mean_kinships }
}

pub fn Scores.of(self, pair: Pair) -> Fraction {
  @mean_kinships[pair.female].plus(@mean_kinships[pair.male]).divided_by(2)
}

// Splits a pair's score among their cub's ancestors, with the largest part first.
pub fn Scores.explain(self, ancestry: Ancestry, pair: Pair) -> List<ScoredAncestor> {
  var ancestors = List<ScoredAncestor>()
  for ancestor, share_of_cub in ancestor_shares(ancestry.pedigree.tree, [pair.female, pair.male]) {
    share_of_population = @population_shares[ancestor]
    ancestors.push(ScoredAncestor {
      id: ancestry.pedigree.animals[ancestor].id,
      share_of_cub,
      share_of_population,
      part_of_score: ancestry.part(ancestor, share_of_cub, share_of_population),
    })
  }

  ancestors.sort_with((a, b) => b.part_of_score.is_below(a.part_of_score))
  ancestors
}
