// The population that a season plans for.

import ./decisions { Mating }
import ./descent { Cub }
import ./kinship { Ancestry }
import ./pedigree { Pedigree }
import ./promises { is_cub_of }
import ./scores { Scores }

// Those who count in scores and founder contributions.
pub data GenePool { living: List<Size>, cubs: List<Cub> }

pub fn GenePool.scores(self, ancestry: Ancestry) -> Scores { Scores(ancestry, @living, @cubs) }

pub fn cub_of(mating: Mating, pedigree: Pedigree) -> Cub {
  claim is_cub_of(result, pedigree, mating.female, mating.males)

  Cub {
    mother: pedigree.known_position(mating.female),
    fathers: mating.males.map(male => pedigree.known_position(male)),
  }
}
