// Why the search misses nothing: it only drops a set of picks that's cleared by its upper bound, or
// that it has replaced by all of its branches.

part of search

// Whether the pair is within the limit for every choice of fathers that has these picks.
spec fn is_clear(picks: Picks, limit: Limit, tree: Tree, one: Size, other: Size) -> Bool {
  opaque

  every world: World {
    if are_possible(tree, world.choices) and agree(world.choices, picks) {
      is_within(limit, tree, world, one, other)
    }
  }
}

proof fn cleared_by_bound(bounds: Bounds, limit: Limit, one: Size, other: Size, high: Scaled) {
  require limit.denominator > 0, limit.allows(high), high == bounds.high(one, other)

  claim is_clear(bounds.picks, limit, bounds.tree, one, other)

  prove every world: World {
    if are_possible(bounds.tree, world.choices) and agree(world.choices, bounds.picks) {
      is_within(limit, bounds.tree, world, one, other)
    }
  } by {
    bounds.high_is_safe(world.choices, one, other, world.tosses)
  }
}

proof fn cleared_by_branches(
  picks: Picks,
  cub: Size,
  limit: Limit,
  tree: Tree,
  one: Size,
  other: Size,
) {
  require cub < tree.parents.size, cub < picks.size, not tree.parents[cub].fathers.is_empty()
  require every index in 0..tree.parents[cub].fathers.size {
    is_clear(picks.with_item_at(cub, Size(index)), limit, tree, one, other)
  }

  claim is_clear(picks, limit, tree, one, other)

  prove every world: World {
    if are_possible(tree, world.choices) and agree(world.choices, picks) {
      is_within(limit, tree, world, one, other)
    }
  } by {
    branch = picks.with_item_at(cub, world.choices[cub])
    prove agree(world.choices, branch) and is_clear(branch, limit, tree, one, other)
  }
}

proof fn shown_by_bound(evidence: Evidence, bounds: Bounds, one: Size, other: Size) {
  require one < bounds.picks.size, other < bounds.picks.size
  require evidence.picks == bounds.picks, evidence.kinship == bounds.low(one, other)

  claim evidence.holds(bounds.tree, one, other)

  prove every world: World {
    if is_fully_traced(bounds.tree, world) and agree(world.choices, bounds.picks) {
      evidence.kinship * pow2(world.tosses)
        <= same_gene_count(bounds.tree, world.choices, one, other, world.tosses) * scale
    }
  } by {
    bounds.low_is_safe(world.choices, one, other, world.tosses)
  }
}

proof fn shown_by_branches(evidence: Evidence, cub: Size, tree: Tree, one: Size, other: Size) {
  require cub < tree.parents.size, cub < evidence.picks.size
  require not tree.parents[cub].fathers.is_empty()
  require every index in 0..tree.parents[cub].fathers.size {
    Evidence { ..evidence, picks: evidence.picks.with_item_at(cub, Size(index)) }.holds(
      tree, one, other,
    )
  }

  claim evidence.holds(tree, one, other)

  prove every world: World {
    if is_fully_traced(tree, world) and agree(world.choices, evidence.picks) {
      evidence.kinship * pow2(world.tosses)
        <= same_gene_count(tree, world.choices, one, other, world.tosses) * scale
    }
  } by {
    branch = Evidence { ..evidence, picks: evidence.picks.with_item_at(cub, world.choices[cub]) }
    prove agree(world.choices, branch.picks) and branch.holds(tree, one, other)
  }
}
