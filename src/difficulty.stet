// What the claims mean by a pair that may be left undecided. None of this runs.

import ./limit { Limit }
import ./tree { Tree }
import ./worlds { World, are_possible, same_gene_count }

// How many ways there are to choose the fathers of the animals before `end`.
pub spec fn combinations(tree: Tree, end: Int) -> Int {
  decreases max(end, 0)

  claim result >= 1

  parents = tree.parents.get(end - 1) else return 1
  combinations(tree, end - 1) * max(parents.fathers.size, 1)
}

// Whether every choice of fathers leaves the pair under the limit by at least `margin` / 2^60.
pub spec fn is_well_within(limit: Limit, margin: Int, tree: Tree, one: Size, other: Size) -> Bool {
  opaque

  every world: World {
    if are_possible(tree, world.choices) {
      has_margin(
        limit,
        margin,
        same_gene_count(tree, world.choices, one, other, world.tosses),
        pow2(world.tosses),
      )
    }
  }
}

pub spec fn has_margin(limit: Limit, margin: Int, count: Int, outcomes: Int) -> Bool {
  (count * (1 << 60) + margin * outcomes) * limit.denominator
    <= limit.numerator * (1 << 60) * outcomes
}
