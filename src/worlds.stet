// What the claims mean by kinship, once every uncertain father has been chosen. None of this runs.
//
// Pick a gene in each of two animals, and keep tracing the younger one's back to a parent, tossing
// a coin to say which. Kinship is the chance that the two turn out to be the same gene.

import ./limit { Limit }
import ./tree { Tree }

// For each animal, the index of its real father. Each toss goes back at least one position, so
// beyond some number of tosses the chance stops growing, and is exactly the kinship.
pub spec data World { choices: List<Size>, tosses: Int }

// Whether each animal that lists fathers is given one of them.
pub spec fn are_possible(tree: Tree, choices: [Size]) -> Bool {
  choices.size == tree.parents.size and every animal in 0..choices.size {
    tree.parents[animal].fathers.is_empty() or choices[animal] < tree.parents[animal].fathers.size
  }
}

pub spec fn real_father(tree: Tree, choices: [Size], animal: Size) -> Size? {
  parents = try tree.parents.get(animal)
  parents.fathers.get(try choices.get(animal))
}

// In how many of the 2^tosses outcomes the two genes are found to be the same.
pub spec fn same_gene_count(
  tree: Tree,
  choices: [Size],
  one: Size?,
  other: Size?,
  tosses: Int,
) -> Int {
  decreases max(tosses, 0)

  if tosses <= 0 { return 0 }
  a = one else return 0
  b = other else return 0
  (younger, older) = (max(a, b), min(a, b))
  parents = tree.parents.get(younger) else return 0
  father = real_father(tree, choices, younger)

  if younger == older {
    // Either both picks are the same one of its two genes, or there's one from each parent.
    return pow2(tosses - 1) + same_gene_count(tree, choices, father, parents.mother, tosses - 1)
  }

  same_gene_count(tree, choices, parents.mother, older, tosses - 1)
    + same_gene_count(tree, choices, father, older, tosses - 1)
}

// Whether a pair's kinship is within the limit, whichever of the listed fathers are the real ones.
pub spec fn is_always_within(limit: Limit, tree: Tree, one: Size, other: Size) -> Bool {
  opaque

  every world: World {
    if are_possible(tree, world.choices) { is_within(limit, tree, world, one, other) }
  }
}

pub spec fn is_within(limit: Limit, tree: Tree, world: World, one: Size, other: Size) -> Bool {
  count = same_gene_count(tree, world.choices, one, other, world.tosses)
  count * limit.denominator <= limit.numerator * pow2(world.tosses)
}

// Whether there are enough tosses to trace any two genes all the way back.
pub spec fn is_fully_traced(tree: Tree, world: World) -> Bool {
  are_possible(tree, world.choices) and world.tosses >= 2 * tree.parents.size
}
