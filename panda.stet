// Breeding advice from a panda studbook, for a caller in C.

import ./src/fraction
import ./src/pedigree { Animal, Pedigree }
import ./src/problem { Problem }

// A checked copy of the caller's records. Nothing changes it, so make another when they change.
pub type Studbook { pedigree: Pedigree }

// Checks the records, which may be in any order.
export fn Studbook.new(animals: [Animal]) -> Studbook fails Problem {
  Studbook { pedigree: Pedigree(animals) }
}
