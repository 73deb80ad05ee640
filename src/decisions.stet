// What the keepers have already settled about a season, by studbook number.

import ./pedigree { Pedigree, Sex }
import ./problem { Problem }

// A mating that has happened. Each male is as likely as the others to be the cub's father.
pub data Mating { female: Int, males: List<Int> }

pub data Couple { female: Int, male: Int }

pub data Decisions {
  // These count whatever the policy and the bars say.
  matings: List<Mating> = [],
  // Those who mustn't be paired.
  bars: List<Couple> = [],
  // The pairs that the keepers want, in the order to try them.
  requests: List<Couple> = [],
}

pub fn Decisions.check(self, pedigree: Pedigree) fails Problem {
  for mating in @matings {
    check_female(pedigree, mating.female)
    for male in mating.males { check_male(pedigree, male) }
  }

  for couple in @bars + @requests {
    check_female(pedigree, couple.female)
    check_male(pedigree, couple.male)
  }

  for mating in @matings {
    if mating.males.is_empty() { fail :mating_without_male(mating.female) }
    if first_repeat(mating.males) is some(male) { fail :repeated_male(male) }
  }

  mated = @matings.map(mating => mating.female)
  for id in mated {
    if pedigree.animals[pedigree.position(id)].status is :gone { fail :mated_female_gone(id) }
  }

  if first_repeat(mated) is some(female) { fail :repeated_mating(female) }
}

fn check_female(pedigree: Pedigree, id: Int) fails Problem {
  if pedigree.animals[pedigree.position(id)].sex is not :female { fail :not_female(id) }
}

fn check_male(pedigree: Pedigree, id: Int) fails Problem {
  if pedigree.animals[pedigree.position(id)].sex is not :male { fail :not_male(id) }
}

fn first_repeat(ids: [Int]) -> Int? {
  var seen = Set<Int>()
  for id in ids {
    if seen.has(id) { return id }
    seen.add(id)
  }

  none
}
