// Why the search seldom gives up. Each trial settles its picks or splits them at least in two, so
// there are fewer than two trials for each combination of fathers.

part of search

spec fn are_listed(picks: [Size?], tree: Tree) -> Bool {
  picks.size == tree.parents.size and every animal, pick in picks {
    if pick is some(index) { index < tree.parents[animal].fathers.size }
  }
}

spec fn are_branches(narrower: [Picks], picks: [Size?], cub: Size, tree: Tree) -> Bool {
  parents = tree.parents.get(cub) else return false
  cub < picks.size and narrower.size == parents.fathers.size and every branch in narrower {
    any index in 0..parents.fathers.size { branch == picks.with_item_at(cub, Size(index)) }
  }
}

spec fn most_trials(tree: Tree, picks: [Size?]) -> Int {
  opaque

  claim result >= 1

  2 * open_combinations(tree, picks, tree.parents.size) - 1
}

spec fn open_combinations(tree: Tree, picks: [Size?], end: Int) -> Int {
  decreases max(end, 0)

  claim result >= 1

  parents = tree.parents.get(end - 1) else return 1
  earlier = open_combinations(tree, picks, end - 1)
  if picks.get(end - 1) is some(some(_)) { earlier } else { earlier * max(parents.fathers.size, 1) }
}

proof fn all_are_open(tree: Tree, picks: [Size?], end: Int) {
  require picks.all(pick => pick is none)
  decreases max(end, 0)

  claim open_combinations(tree, picks, end) == combinations(tree, end)

  if end > 0 { all_are_open(tree, picks, end - 1) }
}

proof fn pick_divides(tree: Tree, picks: [Size?], cub: Size, index: Size, end: Int) {
  require picks.size == tree.parents.size, cub < picks.size, picks[cub] is none, end <= picks.size
  decreases max(end, 0)

  spec left = open_combinations(tree, picks.with_item_at(cub, index), end)
  claim open_combinations(tree, picks, end)
    == if cub < end { left * max(tree.parents[cub].fathers.size, 1) } else { left }

  if end > 0 { pick_divides(tree, picks, cub, index, end - 1) }
}

proof fn branches_save_a_trial(narrower: [Picks], picks: Picks, cub: Size, tree: Tree) {
  require are_branches(narrower, picks, cub, tree), narrower.size >= 2
  require picks.size == tree.parents.size, picks[cub] is none

  claim narrower.sum(branch => most_trials(tree, branch)) < most_trials(tree, picks)

  each_has = open_combinations(tree, picks.with_item_at(cub, Size(0)), picks.size)
  pick_divides(tree, picks, cub, 0, picks.size)
  prove every branch in narrower { most_trials(tree, branch) == 2 * each_has - 1 }
}

proof fn too_near_to_tell(bounds: Bounds, limit: Limit, one: Size, other: Size) {
  require one < bounds.picks.size, other < bounds.picks.size, are_listed(bounds.picks, bounds.tree)
  require bounds.is_narrow(one, other), limit.denominator > 0
  require bounds.high(one, other) * limit.denominator > limit.numerator * scale

  claim not is_well_within(limit, bounds.picks.size, bounds.tree, one, other)

  size = bounds.picks.size
  world = World { choices: bounds.picks.map(pick => pick else 0), tosses: 2 * size }
  bounds.low_is_safe(world.choices, one, other, world.tosses)
  count = same_gene_count(bounds.tree, world.choices, one, other, world.tosses)
  prove bounds.high(one, other) * pow2(world.tosses)
    <= count * scale + 2 * size * pow2(world.tosses)
  prove not has_margin(limit, size, count, pow2(world.tosses))
}
