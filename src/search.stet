// Searches for a choice of fathers that puts a pair over the limit.
//
// There can be far too many choices to list, so this is a branch and bound. It only picks a father
// while the pair's range straddles the limit.

part proofs/search, proofs/trials

import ./bounds { Bounds, Picks, Row, Scaled, agree, scale }
import ./difficulty { combinations, has_margin, is_well_within }
import ./doubts { Doubt, Weights }
import ./limit { Limit }
import ./scratch { are_empty }
import ./tree { Tree }
import ./worlds {
  World, are_possible, is_always_within, is_fully_traced, is_within, same_gene_count,
}

// Fathers that give a pair at least this kinship, whoever the other fathers are.
pub data Evidence { picks: Picks, kinship: Scaled }

pub spec fn Evidence.holds(self, tree: Tree, one: Size, other: Size) -> Bool {
  opaque

  every world: World {
    if is_fully_traced(tree, world) and agree(world.choices, @picks) {
      @kinship * pow2(world.tosses)
        <= same_gene_count(tree, world.choices, one, other, world.tosses) * scale
    }
  }
}

pub type Finding = within | over(Evidence) | undecided

// What a search works in. Each table has a row for each animal.
pub data Tables { ranges: List<Row>, weights: Weights }

pub spec fn Tables.are_blank(self, size: Int) -> Bool {
  @ranges.size == size and are_empty(@ranges) and @weights.size == size and are_empty(@weights)
}

// Returns the tables too, so that the next search can have their memory.
pub fn search(
  tree: Tree,
  one: Size,
  other: Size,
  limit: Limit,
  take tables: Tables,
) -> (Finding, Tables) {
  var bounds = Bounds(tree, take tables.ranges), weights = take tables.weights
  finding = run_trials(edit bounds, edit weights, one, other, limit)
  (finding, Tables { ranges: bounds.into_rows(), weights })
}

fn run_trials(
  edit bounds: Bounds,
  edit weights: Weights,
  one: Size,
  other: Size,
  limit: Limit,
) -> Finding {
  spec tree = old bounds.tree

  require limit.denominator > 0
  proved require bounds.picks.all(pick => pick is none)

  claim if result is :within { is_always_within(limit, tree, one, other) }
  claim if result is :over(evidence) {
    evidence.picks.size == tree.parents.size
      and evidence.holds(tree, one, other)
      and not limit.allows(evidence.kinship)
  }

  claim if result is :undecided {
    limit.max_trials < 2 * combinations(tree, tree.parents.size) - 1
      or not is_well_within(limit, tree.parents.size, tree, one, other)
  }

  var untried: List<Picks> = [bounds.picks]
  spec no_picks = bounds.picks
  for trial in 0..limit.max_trials {
    // Clearing the untried picks would clear every choice of fathers.
    invariant if every left in untried { is_clear(left, limit, tree, one, other) } {
      is_clear(no_picks, limit, tree, one, other)
    }

    invariant every left in untried { are_listed(left, tree) }
    invariant trial + untried.sum(left => most_trials(tree, left)) <= most_trials(tree, no_picks)

    picks = untried.pop() else break
    bounds.assume(picks)
    range = bounds.between(one, other)
    if limit.allows(range.high) {
      proof cleared_by_bound(bounds, limit, one, other, range.high)
      continue
    }

    if not limit.allows(range.low) {
      return :over(simplify(edit bounds, edit weights, one, other, limit))
    }

    // With no doubt left, the kinship is too near the limit to tell after rounding.
    doubt = doubts.most_telling(bounds, one, other, edit weights) else {
      proof too_near_to_tell(bounds, limit, one, other)
      return :undecided
    }

    narrower = branches(bounds, doubt)
    prove if every branch in narrower { is_clear(branch, limit, tree, one, other) } {
      is_clear(picks, limit, tree, one, other)
    } by {
      cleared_by_branches(picks, doubt.cub, limit, tree, one, other)
    }

    proof branches_save_a_trial(narrower, picks, doubt.cub, tree)
    untried.append(narrower)
  }

  proof all_are_open(tree, no_picks, tree.parents.size)
  if untried.is_empty() { :within } else { :undecided }
}

// Drops the picks that the refusal doesn't rest on, so keepers see which paternity tests matter.
fn simplify(
  edit bounds: Bounds,
  edit weights: Weights,
  one: Size,
  other: Size,
  limit: Limit,
) -> Evidence {
  proved require one < bounds.picks.size and other < bounds.picks.size
  proved require not limit.allows(bounds.between(one, other).low)

  claim result.picks.size == old bounds.picks.size
  claim result.holds(old bounds.tree, one, other) and not limit.allows(result.kinship)

  may_branch = has_few_combinations(bounds.tree)
  var evidence = Evidence(bounds, one, other)
  for animal in 0..evidence.picks.size {
    if evidence.picks[animal] is none { continue }
    fewer = with_pick(copy evidence.picks, animal, none)
    evidence =
      as_evidence(edit bounds, edit weights, fewer, one, other, limit, may_branch) else continue
  }

  evidence
}

// To be sure that a pick isn't needed can take every combination of the other fathers, and a season
// may have thousands of refusals. So a family with more than this only goes by its bounds. It isn't
// `max_trials`, since a caller who raises that wants pairs decided, and not slower refusals.
const few_combinations = 2_000

fn has_few_combinations(tree: Tree) -> Bool {
  var room = few_combinations
  for parents in tree.parents { room /= max(parents.fathers.size, 1) }
  room >= 1
}

// Returns none unless the picks are shown to put the pair over the limit, whoever the other fathers
// are.
fn as_evidence(
  edit bounds: Bounds,
  edit weights: Weights,
  picks: Picks,
  one: Size,
  other: Size,
  limit: Limit,
  may_branch: Bool,
) -> Evidence? {
  require picks.size == bounds.picks.size, one < picks.size, other < picks.size

  claim bounds.tree == old bounds.tree
  claim if result is some(evidence) {
    evidence.picks == picks
      and evidence.holds(bounds.tree, one, other)
      and not limit.allows(evidence.kinship)
  }

  bounds.assume(picks)
  range = bounds.between(one, other)
  if not limit.allows(range.low) { return Evidence(bounds, one, other) }
  if limit.allows(range.high) or not may_branch { return none }

  // Each of a cub's fathers may put the pair over the limit, by a line of his own. The least
  // related is tried first, since he's the likeliest not to.
  doubt = try doubts.most_telling(bounds, one, other, edit weights)
  narrower = branches(bounds, doubt).reversed()
  var kinship: Scaled = scale
  for at, branch in narrower {
    invariant if at == 0 { kinship == scale } else { not limit.allows(kinship) }
    invariant every done in narrower[..at] {
      Evidence { picks: done, kinship }.holds(bounds.tree, one, other)
    }

    // allow(may-not-terminate): each call picks an open father, and there are at most 10.
    found = try as_evidence(edit bounds, edit weights, branch, one, other, limit, may_branch)
    kinship = min(kinship, found.kinship)
  }

  proof shown_by_branches(Evidence { picks, kinship }, doubt.cub, bounds.tree, one, other)
  Evidence { picks, kinship }
}

fn Evidence.new(bounds: Bounds, one: Size, other: Size) -> Evidence {
  claim result.holds(bounds.tree, one, other) by { shown_by_bound(result, bounds, one, other) }

  Evidence { picks: bounds.picks, kinship: bounds.between(one, other).low }
}

// Returns a set of picks for each of the cub's possible fathers. The most closely related father is
// last, so that he's tried first.
fn branches(bounds: Bounds, doubt: Doubt) -> List<Picks> {
  require doubt.cub < bounds.picks.size, not bounds.tree.parents[doubt.cub].fathers.is_empty()

  claim every index in 0..bounds.tree.parents[doubt.cub].fathers.size {
    result.has(bounds.picks.with_item_at(doubt.cub, Size(index)))
  }

  claim are_branches(result, bounds.picks, doubt.cub, bounds.tree)

  var indexes = List<Size>.filled_by(bounds.tree.parents[doubt.cub].fathers.size, index => index)
  indexes.sort_by(index => -doubt.drops[index])
  indexes.map(index => with_pick(bounds.picks, doubt.cub, index))
}

fn with_pick(take picks: Picks, animal: Size, pick: Size?) -> Picks {
  picks[animal] = pick
  picks
}
