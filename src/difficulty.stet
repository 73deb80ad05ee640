// What the claims mean by a pair that may be left undecided. None of this runs.

import ./limit { Limit }
import ./tree { Tree }
import ./worlds { World, are_possible, same_gene_count }

// Whether the pair's uncertain ancestors may need more trials than are allowed, or some choice of
// fathers is over the limit or within rounding of it.
pub spec fn is_hard_to_decide(limit: Limit, tree: Tree, one: Size, other: Size) -> Bool {
  limit.max_trials < 2 * family_combinations(tree, one, other, tree.parents.size) - 1
    or not is_well_within(limit, tree.parents.size, tree, one, other)
}

// How many ways there are to choose the fathers of the animals before `end`.
pub spec fn combinations(tree: Tree, end: Int) -> Int {
  decreases max(end, 0)

  claim result >= 1

  parents = tree.parents.get(end - 1) else return 1
  combinations(tree, end - 1) * max(parents.fathers.size, 1)
}

// The same, counting only the pair and their ancestors.
pub spec fn family_combinations(tree: Tree, one: Size, other: Size, end: Int) -> Int {
  decreases max(end, 0)

  claim result >= 1

  parents = tree.parents.get(end - 1) else return 1
  earlier = family_combinations(tree, one, other, end - 1)
  if is_in_family(tree, one, other, end - 1) {
    earlier * max(parents.fathers.size, 1)
  } else {
    earlier
  }
}

// Whether the animal is one of the pair, or may be an ancestor of one.
pub spec fn is_in_family(tree: Tree, one: Size, other: Size, animal: Int) -> Bool {
  decreases max(tree.parents.size - animal, 0)

  animal == one or animal == other or any cub, parents in tree.parents {
    cub > animal
      and ((parents.mother is some(mother) and mother == animal)
        or parents.fathers.any(father => father == animal))
      and is_in_family(tree, one, other, cub)
  }
}

// Whether every choice of fathers leaves the pair under the limit by at least `margin` / 2^60.
pub spec fn is_well_within(limit: Limit, margin: Int, tree: Tree, one: Size, other: Size) -> Bool {
  opaque

  every world: World {
    if are_possible(tree, world.choices) {
      has_margin(
        limit,
        margin,
        same_gene_count(tree, world.choices, one, other, world.tosses),
        pow2(world.tosses),
      )
    }
  }
}

pub spec fn has_margin(limit: Limit, margin: Int, count: Int, outcomes: Int) -> Bool {
  (count * (1 << 60) + margin * outcomes) * limit.denominator
    <= limit.numerator * (1 << 60) * outcomes
}
