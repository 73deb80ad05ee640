// Decides whether a pair is too closely related, and says why by studbook number.

import ./bounds { Picks, scale }
import ./family { Family }
import ./fraction { Fraction }
import ./pedigree { Pedigree }
import ./limit { Limit }
import ./search
import ./worlds { is_always_within }

pub data Paternity { cub: Int, father: Int }

// A listed possibility that puts a pair over the limit.
pub data Possibility {
  // The uncertain fathers that it rests on. If there are none, any choice of fathers would do.
  fathers: List<Paternity>,
  // With those fathers, the kinship is at least this, whoever the others are.
  least_kinship: Fraction,
}

pub type Refusal =
  | over_limit(Possibility)
  // The pair couldn't be shown to be within the limit, or over it. Raise the limit's `max_trials`.
  | undecided

// Returns none if the pair is within the limit for every choice of fathers.
pub fn refusal(pedigree: Pedigree, one: Size, other: Size, limit: Limit) -> Refusal? {
  claim if result is none { is_always_within(limit, pedigree.tree, one, other) }

  family = Family(pedigree.tree, one, other)
  (first, second) = (family.position(one), family.position(other))
  match search.search(family.tree, first, second, limit) {
    :within => {
      proof family.speaks_for(pedigree.tree, limit, first, second)
      none
    }
    :undecided => :undecided
    :over(evidence) => :over_limit(Possibility {
      fathers: paternities(pedigree, family.members, evidence.picks),
      least_kinship: Fraction(evidence.kinship, scale),
    })
  }
}

fn paternities(pedigree: Pedigree, members: [Size], picks: Picks) -> List<Paternity> {
  var found = List<Paternity>()
  for at, pick in picks {
    index = pick else continue
    cub = pedigree.animals[members[at]]
    found.push(Paternity { cub: cub.id, father: cub.fathers[index] })
  }

  found
}
