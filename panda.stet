// Breeding advice from a panda studbook, for a caller in C.

import ./src/founders { Contribution, sum_to_one }
import ./src/pedigree { Animal, Pedigree }
import ./src/problem { Problem }

// A checked copy of the caller's records. Nothing changes it, so make another when they change.
pub type Studbook { pedigree: Pedigree }

// Checks the records, which may be in any order.
export fn Studbook.new(animals: [Animal]) -> Studbook fails Problem {
  Studbook { pedigree: Pedigree(animals) }
}

// Returns what each of an animal's founders contributed to it.
export fn Studbook.founders_of(self, id: Int) -> List<Contribution> fails Problem {
  claim if succeeds { sum_to_one(result) }

  founders.of_group(@pedigree, [@pedigree.position(id)])
}

// Returns what each founder contributed to the living population. The small shares are the rare
// lines, and a line that has died out isn't listed.
export fn Studbook.population_founders(self) -> List<Contribution> {
  claim @pedigree.population().is_empty() or sum_to_one(result)

  founders.of_group(@pedigree, @pedigree.population())
}
