// The least and the most that each kinship could be, while some fathers are still open.
//
// Each step takes whichever father suits it, so a bound may rely on two fathers for one cub. That
// makes it safe, but not always tight. Picking fathers narrows it.

part proofs/bounds, proofs/rounding

import ./tree { Parents, Tree }
import ./worlds { are_possible, real_father, same_gene_count }

// This stands for a kinship of 1. It can be halved exactly for 30 generations on each side of a
// pair. After that, ranges are rounded outward.
pub const scale = 1 << 61

pub type Scaled = Int where 0 <= it <= scale
pub data Range { low: Scaled, high: Scaled }

pub fn Range.is_exact(self) -> Bool { @low == @high }

const unrelated = Range { low: 0, high: 0 }
const same_gene = Range { low: scale, high: scale }

// For each animal, the index of the father that's assumed, or none if he's still open.
pub type Picks = List<Size?>

// Whether a choice of all the fathers has those that were picked.
pub spec fn agree(choices: [Size], picks: [Size?]) -> Bool {
  choices.size == picks.size
    and every animal in 0..picks.size { picks[animal] is none or picks[animal] == choices[animal] }
}

// Each animal's row has its kinship with every animal up to itself.
pub type Row = List<Range>

pub type Bounds { pub readonly tree: read Tree, pub readonly picks: Picks, rows: List<Row> }
  claim @rows.size == @tree.parents.size and are_safe(@rows, @tree, @picks)
  claim are_tight(@rows, @tree, @picks)

// Begins with every father open. It writes over the rows, and keeps their memory.
pub fn Bounds.new(tree: Tree, take rows: List<Row>) -> Bounds {
  require rows.size == tree.parents.size

  claim result.tree == tree and result.picks.all(pick => pick is none)

  picks = List<Size?>.filled(tree.parents.size, none)
  fill_from(0, edit rows, tree, picks)
  Bounds { tree, picks, rows }
}

pub fn Bounds.into_rows(take self) -> List<Row> { @rows }

// A pick can't affect the animals before it, so their rows are kept. Most picks are about a pair's
// few recent ancestors, which makes this much faster than starting again.
pub fn Bounds.assume(edit self, picks: Picks) {
  require picks.size == @picks.size

  claim @picks == picks and @tree == old @tree

  var kept = 0
  while kept < picks.size and picks[kept] == @picks[kept] { kept += 1 }

  @picks = picks
  fill_from(kept, edit @rows, @tree, picks)
}

pub fn Bounds.between(self, one: Size, other: Size) -> Range { look_up(@rows, one, other) }

// The parents that are still possible for an animal. The fathers are borrowed, since each trial
// asks for every animal's.
pub data PossibleParents { mother: Size?, fathers: [Size] }

pub fn Bounds.parents(self, animal: Size) -> PossibleParents {
  narrowed(@tree.parents[animal], @picks[animal])
}

pub spec fn Bounds.fathers(self, animal: Size) -> [Size] {
  parents = @tree.parents.get(animal) else return []
  remaining(parents.fathers, @picks[animal])
}

pub spec fn Bounds.is_open(self, animal: Size) -> Bool { @fathers(animal).size > 1 }

fn look_up(rows: [Row], one: Size, other: Size) -> Range { rows[max(one, other)][min(one, other)] }

fn fill_from(first: Size, edit rows: List<Row>, tree: Tree, picks: Picks) {
  proved require first <= rows.size and rows.size == tree.parents.size
  proved require are_safe(rows[..first], tree, picks), are_tight(rows[..first], tree, picks)

  claim rows.size == tree.parents.size and are_safe(rows, tree, picks)
  claim are_tight(rows, tree, picks)

  for animal in first..rows.size {
    invariant are_safe(rows[..animal], tree, picks) and are_tight(rows[..animal], tree, picks)

    row = replace(edit rows[animal], [])
    rows[animal] = next_row(row, rows[..animal], narrowed(tree.parents[animal], picks[animal]))
  }
}

fn narrowed(parents: Parents, pick: Size?) -> PossibleParents {
  claim result.mother == parents.mother and result.fathers == remaining(parents.fathers, pick)

  fathers = if pick is some(index) {
    parents.fathers[index..index + 1]
  } else {
    parents.fathers[..]
  }

  PossibleParents { mother: parents.mother, fathers }
}

// An animal's kinship with an earlier one is the mean of its parents' kinships with it. With
// itself, it's the mean of 1 and the kinship between its parents.
fn next_row(take row: Row, rows: [Row], parents: PossibleParents) -> Row {
  claim is_safe(result, rows, parents.mother, parents.fathers)
  claim is_tight(result, rows, parents.mother, parents.fathers)

  row.clear()
  row.reserve(rows.size + 1)
  for other in 0..rows.size {
    invariant row.size == other
    invariant every done in 0..other {
      covers_mean(row[done], rows, parents.mother, parents.fathers, done)
        and is_tight_mean(row[done], rows, parents.mother, parents.fathers, done)
    }

    maternal = if parents.mother is some(mother) { look_up(rows, mother, other) } else { unrelated }
    row.push(mean(maternal, span(rows, parents.fathers, other)))
  }

  inbreeding = if parents.mother is some(mother) {
    span(rows, parents.fathers, mother)
  } else {
    unrelated
  }

  row.push(mean(same_gene, inbreeding))
  row
}

fn mean(a: Range, b: Range) -> Range {
  Range { low: (a.low + b.low) / 2, high: (a.high + b.high + 1) / 2 }
}

// Returns a range that covers each father's kinship with `other`.
fn span(rows: [Row], fathers: [Size], other: Size) -> Range {
  claim covers(result.low, result.high, rows, fathers, other)
  claim fathers.size > 1 or result.high - result.low == width_at(rows, fathers.get(0), other)

  first = fathers.first() else return unrelated
  var covered = look_up(rows, first, other)
  for at in 1..fathers.size {
    range = look_up(rows, fathers[at], other)
    covered = Range { low: min(covered.low, range.low), high: max(covered.high, range.high) }
  }

  covered
}
