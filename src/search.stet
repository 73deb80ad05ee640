// Searches for a choice of fathers that puts a pair over the limit.
//
// There can be far too many choices to list, so this is a branch and bound. It only picks a father
// while the pair's range straddles the limit.

import ./bounds { Bounds, Picks, Range, Scaled, scale }
import ./tree { Tree }

// A value for `max_trials`, which is far more than a real pedigree is likely to need.
export const usual_max_trials = 100_000

// The highest kinship that a pair may have, as a fraction from 0 to 1.
pub data Limit {
  numerator: Int,
  denominator: Int,
  // How many sets of fathers may be tried for one pair before it's refused as undecided. At
  // least 1.
  max_trials: Int,
}

fn Limit.allows(self, kinship: Scaled) -> Bool {
  i128(kinship) * @denominator <= i128(@numerator) * scale
}

// Fathers that give a pair at least this kinship, whoever the other fathers are.
pub data Evidence { picks: Picks, kinship: Scaled }

pub type Finding = within | over(Evidence) | undecided

pub fn search(take tree: Tree, one: Size, other: Size, limit: Limit) -> Finding {
  var bounds = Bounds(tree)
  var untried: List<Picks> = [bounds.picks]
  for _ in 0..limit.max_trials {
    picks = untried.pop() else break
    bounds.assume(picks)
    range = bounds.between(one, other)
    if limit.allows(range.high) { continue }
    if not limit.allows(range.low) { return :over(simplify(edit bounds, one, other, limit)) }

    // With no doubt left, the kinship is too near the limit to tell after rounding.
    doubt = main_doubt(bounds, Cell(one, other)) else return :undecided
    untried.append(branches(bounds, doubt))
  }

  if untried.is_empty() { :within } else { :undecided }
}

// Drops the picks that the refusal doesn't rest on, so keepers see which paternity tests matter.
fn simplify(edit bounds: Bounds, one: Size, other: Size, limit: Limit) -> Evidence {
  var evidence = Evidence { picks: bounds.picks, kinship: bounds.between(one, other).low }
  for animal in 0..evidence.picks.size {
    if evidence.picks[animal] is none { continue }
    bounds.assume(with_pick(copy evidence.picks, animal, none))
    kinship = bounds.between(one, other).low
    if not limit.allows(kinship) { evidence = Evidence { picks: bounds.picks, kinship } }
  }

  evidence
}

// Returns a set of picks for each possible father of the cell's younger animal. The most closely
// related father is last, so that he's tried first.
fn branches(bounds: Bounds, doubt: Cell) -> List<Picks> {
  ranges = doubt.through_fathers(bounds.tree).map(cell => cell.range(bounds))
  indexes = List<Size>.filled_by(bounds.tree.parents[doubt.younger].fathers.size, index => index)
  indexes
    .sorted_by(index => ranges[index].high)
    .map(index => with_pick(bounds.picks, doubt.younger, index))
}

fn with_pick(take picks: Picks, animal: Size, pick: Size?) -> Picks {
  picks[animal] = pick
  picks
}

// Follows the widest ranges back from a cell, and returns the cell on the way at which the younger
// animal's father matters most. A poor choice only makes the search longer.
fn main_doubt(bounds: Bounds, start: Cell) -> Cell? {
  var doubt: Cell? = none, largest_effect = 0.0
  var cell = start, influence = 1.0
  while cell.range(bounds).width() > 0 {
    paternal = cell.through_fathers(bounds.tree)
    effect = influence * F64(disagreement(paternal.map(next => next.range(bounds))))
    if effect > largest_effect and bounds.picks[cell.younger] is none {
      (doubt, largest_effect) = (cell, effect)
    }

    var earlier: List<Cell> = if bounds.picks[cell.younger] is some(index) {
      [paternal[index]]
    } else {
      paternal
    }

    if cell.through_mother(bounds.tree) is some(maternal) { earlier.push(maternal) }
    cell = earlier.max_by(next => next.range(bounds).width()) else break
    influence /= 2.0
  }

  doubt
}

// How much the upper and the lower bound could move, depending on which range is the real one.
fn disagreement(ranges: [Range]) -> Int {
  spread(ranges.map(range => range.high)) + spread(ranges.map(range => range.low))
}

fn spread(values: [Scaled]) -> Int { (values.max() else 0) - (values.min() else 0) }

// A place in the table of bounds. The two may be the same animal.
type Cell { younger: Size, older: Size }

fn Cell.new(one: Size, other: Size) -> Cell {
  Cell { younger: max(one, other), older: min(one, other) }
}

fn Cell.range(self, bounds: Bounds) -> Range { bounds.between(@younger, @older) }

// These two return the cells that this one is worked out from.
fn Cell.through_mother(self, tree: Tree) -> Cell? {
  if @younger == @older { none } else { Cell(try tree.parents[@younger].mother, @older) }
}

fn Cell.through_fathers(self, tree: Tree) -> List<Cell> {
  parents = tree.parents[@younger]
  relative = (if @younger == @older { parents.mother } else { @older }) else return []
  parents.fathers.map(father => Cell(father, relative))
}
