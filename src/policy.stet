// The keepers' rules for a season.

import ./pedigree { Animal }
import ./problem { Problem }
import ./limit { Limit }

// In whole years. Both ends are included.
pub data Ages { youngest: Int, oldest: Int }

// Two locations whose animals can be brought together. It works both ways, but routes don't chain.
pub data Route { one: Int, other: Int }

pub data Policy {
  limit: Limit,
  female_ages: Ages,
  male_ages: Ages,
  // Animals at the same location need no route.
  routes: List<Route>,
  max_pairs: Int,
  // A female is in one pair at most.
  max_pairs_per_male: Int,
}

pub fn Policy.check(self) fails Problem {
  @limit.check()
  if not (@female_ages.are_valid() and @male_ages.are_valid()) { fail :bad_ages }
  if @max_pairs < 0 or @max_pairs_per_male < 1 { fail :bad_pair_count }
}

fn Ages.are_valid(self) -> Bool { 0 <= @youngest <= @oldest }

pub fn Policy.can_breed(self, animal: Animal) -> Bool {
  ages = match animal.sex {
    :female => @female_ages
    :male => @male_ages
    :unknown => return false
  }

  animal.status is :available and ages.youngest <= animal.age <= ages.oldest
}

pub fn Policy.connects(self, one: Int, other: Int) -> Bool {
  one == other or @routes.has(Route { one, other }) or @routes.has(Route { one: other, other: one })
}
