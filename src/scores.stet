// Scores a pair by mean kinship: how related their cub would be to the population, on average.
// It's low for a rare line, and high for a parent who already has many descendants.

part proofs/scores

import ./fraction { Fraction }
import ./kinship { Ancestry }
import ./pedigree { Pedigree }

// Two animals, by their positions.
pub data Pair { female: Size, male: Size }

// Each animal's mean kinship with one population, by position.
pub type Scores { pub readonly mean_kinships: Map<Size, Fraction> }

// `share_of` gives the share of the population's genes that came through an animal.
pub fn Scores.new(ancestry: Ancestry, share_of: fn(Size) -> Fraction) -> Scores {
  claim result.cover(ancestry.pedigree)

  var mean_kinships = Map<Size, Fraction>()
  for animal, parents in ancestry.pedigree.tree.parents {
    // It has half of each parent's mean kinship, and adds a part of its own.
    var kinship = share_of(animal).times(ancestry.weights[animal])
    for side in [parents.mothers(), parents.fathers] {
      for parent in side {
        kinship = kinship.plus(mean_kinships[parent].divided_by(2 * side.size))
      }
    }

    mean_kinships[animal] = kinship
  }

  Scores { mean_kinships }
}

// Returns just enough to score pairs of these animals, which takes far less memory to keep.
pub fn Scores.only(self, animals: [Size]) -> Scores {
  claim every animal in animals { result.agree_with(self, animal) }

  Scores { mean_kinships: Map.of(animals, animal => (animal, @mean_kinships[animal])) }
}

pub spec fn Scores.cover(self, pedigree: Pedigree) -> Bool {
  every animal: Size {
    if animal < pedigree.animals.size { @mean_kinships.has(animal) }
  }
}

pub spec fn Scores.agree_with(self, other: Scores, animal: Size) -> Bool {
  @mean_kinships.has(animal) and @mean_kinships.get(animal) == other.mean_kinships.get(animal)
}

pub fn Scores.of(self, pair: Pair) -> Fraction {
  claim @gives(pair, result)

  mean_of(@mean_kinships[pair.female], @mean_kinships[pair.male])
}

fn mean_of(her: Fraction, his: Fraction) -> Fraction {
  claim result.equals(unreduced_mean(her, his).0, unreduced_mean(her, his).1)

  her.plus(his).divided_by(2)
}

pub spec fn Scores.gives(self, pair: Pair, score: Fraction) -> Bool {
  opaque

  (above, below) = @unreduced(pair)
  score.equals(above, below)
}

pub spec fn Scores.is_no_worse(self, one: Pair, other: Pair) -> Bool {
  opaque

  @unreduced(one).0 * @unreduced(other).1 <= @unreduced(other).0 * @unreduced(one).1
}

// The numerator and the denominator of a score, which is the mean of the two mean kinships.
spec fn Scores.unreduced(self, pair: Pair) -> (Int, Int) {
  opaque

  claim result.1 > 0

  her = @mean_kinships.get(pair.female) else return (0, 1)
  his = @mean_kinships.get(pair.male) else return (0, 1)
  unreduced_mean(her, his)
}

spec fn unreduced_mean(her: Fraction, his: Fraction) -> (Int, Int) {
  (
    her.numerator.value() * his.denominator.value()
      + his.numerator.value() * her.denominator.value(),
    2 * her.denominator.value() * his.denominator.value(),
  )
}
