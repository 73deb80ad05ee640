// Scores a pair by mean kinship: how related their cub would be to the population, on average.
// It's low for a rare line, and high for a parent who already has many descendants.

part proofs/scores

import ./descent { Cub, ancestor_shares }
import ./fraction { Fraction }
import ./kinship { Ancestry, Split }
import ./pedigree { Pedigree }

// Two animals, by their positions.
pub data Pair { female: Size, male: Size }

// What one of a cub's ancestors adds to the score. The pair themselves are ancestors too.
pub data ScoredAncestor {
  id: Int,
  // The share of the cub's genes that would come through this ancestor.
  share_of_cub: Fraction,
  // The share of the population's genes that came through it.
  share_of_population: Fraction,
  // Like the shares, it's the mean over every choice of fathers.
  part_of_score: Fraction,
}

// How the animals stand in one population, by position.
pub type Scores {
  population_shares: List<Fraction>,
  pub readonly mean_kinships: Map<Size, Fraction>,
}

// An animal counts as often as the population lists it, and each expected cub counts once.
pub fn Scores.new(ancestry: Ancestry, population: [Size], cubs: [Cub] = []) -> Scores {
  claim result.cover(ancestry.pedigree)

  shares = ancestor_shares(ancestry.pedigree.tree, population, cubs)
  var population_shares = List<Fraction>(), mean_kinships = Map<Size, Fraction>()
  for animal, parents in ancestry.pedigree.tree.parents {
    share = shares.get(animal) else Fraction(0)

    // It has half of each parent's mean kinship, and adds a part of its own.
    var kinship = share.times(ancestry.weights[animal])
    for side in [parents.mothers(), parents.fathers] {
      for parent in side {
        kinship = kinship.plus(mean_kinships[parent].divided_by(2 * side.size))
      }
    }

    population_shares.push(share)
    mean_kinships[animal] = kinship
  }

  Scores { population_shares, mean_kinships }
}

// Returns just enough to score pairs of these animals, which takes far less memory to keep.
pub fn Scores.only(self, animals: [Size]) -> Scores {
  claim every animal in animals { result.agree_with(self, animal) }

  mean_kinships = Map.of(animals, animal => (animal, @mean_kinships[animal]))
  Scores { population_shares: [], mean_kinships }
}

pub spec fn Scores.cover(self, pedigree: Pedigree) -> Bool {
  every animal: Size {
    if animal < pedigree.animals.size { @mean_kinships.has(animal) }
  }
}

pub spec fn Scores.agree_with(self, other: Scores, animal: Size) -> Bool {
  @mean_kinships.has(animal) and @mean_kinships.get(animal) == other.mean_kinships.get(animal)
}

pub fn Scores.of(self, pair: Pair) -> Fraction {
  claim @gives(pair, result)

  @mean_kinships[pair.female].plus(@mean_kinships[pair.male]).divided_by(2)
}

pub spec fn Scores.gives(self, pair: Pair, score: Fraction) -> Bool {
  opaque

  (above, below) = @unreduced(pair)
  score.equals(above, below)
}

pub spec fn Scores.is_no_worse(self, one: Pair, other: Pair) -> Bool {
  opaque

  @unreduced(one).0 * @unreduced(other).1 <= @unreduced(other).0 * @unreduced(one).1
}

// The numerator and the denominator of a score, which is the mean of the two mean kinships.
spec fn Scores.unreduced(self, pair: Pair) -> (Int, Int) {
  opaque

  claim result.1 > 0

  her = @mean_kinships.get(pair.female) else return (0, 1)
  his = @mean_kinships.get(pair.male) else return (0, 1)
  (
    her.numerator.value() * his.denominator.value()
      + his.numerator.value() * her.denominator.value(),
    2 * her.denominator.value() * his.denominator.value(),
  )
}

pub fn Scores.explain(self, ancestry: Ancestry, pair: Pair) -> List<ScoredAncestor> {
  split_score(ancestry, pair, ancestor => @population_shares[ancestor])
}

// Enough of a population to explain its scores. Adding a cub only touches the cub's ancestors, so
// it's far cheaper than working out new Scores.
pub type Census {
  // How many members' worth of genes came through each animal.
  totals: List<Fraction>,
  size: Int,
}

pub fn Census.new(ancestry: Ancestry, population: [Size], cubs: [Cub] = []) -> Census {
  size = population.size + cubs.size
  var totals = List.filled(ancestry.pedigree.animals.size, Fraction(0))
  for ancestor, share in ancestor_shares(ancestry.pedigree.tree, population, cubs) {
    totals[ancestor] = share.times(Fraction(size))
  }

  Census { totals, size }
}

// Counts a pair's cub, given the ancestors behind their score.
pub fn Census.add_cub(edit self, ancestry: Ancestry, ancestors: [ScoredAncestor]) {
  for ancestor in ancestors {
    at = ancestry.pedigree.known_position(ancestor.id)
    @totals[at] = @totals[at].plus(ancestor.share_of_cub)
  }

  @size += 1
}

pub fn Census.explain(self, ancestry: Ancestry, pair: Pair) -> List<ScoredAncestor> {
  split_score(ancestry, pair, ancestor => @totals[ancestor].divided_by(@size))
}

// Splits a pair's score among their cub's ancestors, with the largest part first.
fn split_score(
  ancestry: Ancestry,
  pair: Pair,
  population_share: fn(Size) -> Fraction,
) -> List<ScoredAncestor> {
  var ancestors = List<ScoredAncestor>(), split = Split(ancestry)
  for ancestor, share_of_cub in ancestor_shares(ancestry.pedigree.tree, [pair.female, pair.male]) {
    share_of_population = population_share(ancestor)
    part_of_score = split.next_part(ancestor, share_of_cub, share_of_population)
    id = ancestry.pedigree.animals[ancestor].id
    ancestors.push(ScoredAncestor { id, share_of_cub, share_of_population, part_of_score })
  }

  ancestors.sort_with((a, b) => b.part_of_score.is_below(a.part_of_score))
  ancestors
}
