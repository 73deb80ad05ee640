// Founder contributions, by studbook number.

import ./descent { Cub }
import ./fraction { Fraction, sums_to }
import ./pedigree { Animal, Pedigree }

// Where a family line begins.
pub type Founder =
  // An animal that has no recorded parents.
  | animal(Int)
  // The unrecorded parent of an animal whose other parent is recorded.
  | mother_of(Int)
  | father_of(Int)

// The share of genes that's expected to have come from a founder.
pub data Contribution { founder: Founder, share: Fraction }

pub spec fn sum_to_one(contributions: [Contribution]) -> Bool {
  sums_to(contributions.map(contribution => contribution.share), 1, 1)
}

// Returns the contribution of each founder of a group and its expected cubs. An empty group has
// none.
pub fn of_group(pedigree: Pedigree, group: [Size], cubs: [Cub] = []) -> List<Contribution> {
  claim group.is_empty() or sum_to_one(result)

  if group.is_empty() and cubs.is_empty() { return [] }
  descent.founder_shares(pedigree.tree, group, cubs).map(share => {
    Contribution { founder: founder_behind(pedigree.animals[share.animal]), share: share.fraction }
  })
}

fn founder_behind(animal: Animal) -> Founder {
  if animal.mother is not none { return :father_of(animal.id) }
  if animal.fathers.is_empty() { :animal(animal.id) } else { :mother_of(animal.id) }
}
