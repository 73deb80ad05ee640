// The least and the most that each kinship could be, while some fathers are still open.
//
// Each step takes whichever father suits it, so a bound may rely on two fathers for one cub. That
// makes it safe, but not always tight. Picking fathers narrows it.

import ./tree { Parents, Tree }

// This stands for a kinship of 1. It can be halved exactly for 30 generations on each side of a
// pair. After that, ranges are rounded outward.
pub const scale = 1 << 61

pub type Scaled = Int where 0 <= it <= scale
pub data Range { low: Scaled, high: Scaled }

pub fn Range.is_exact(self) -> Bool { @low == @high }

const unrelated = Range { low: 0, high: 0 }
const same_gene = Range { low: scale, high: scale }

// For each animal, the index of the father that's assumed, or none if he's still open.
pub type Picks = List<Size?>

// Each animal's row has its kinship with every animal up to itself.
type Row = List<Range>

pub type Bounds { pub readonly tree: Tree, pub readonly picks: Picks, rows: List<Row> }

// Begins with every father open.
pub fn Bounds.new(take tree: Tree) -> Bounds {
  picks = List<Size?>.filled(tree.parents.size, none)
  var rows = List<Row>()
  add_missing_rows(edit rows, tree, picks)
  Bounds { tree, picks, rows }
}

// A pick can't affect the animals before it, so their rows are kept. Most picks are about a pair's
// few recent ancestors, which makes this much faster than starting again.
pub fn Bounds.assume(edit self, picks: Picks) {
  require picks.size == @picks.size

  var kept = 0
  while kept < picks.size and picks[kept] == @picks[kept] { kept += 1 }

  @picks = picks
  @rows.truncate(kept)
  add_missing_rows(edit @rows, @tree, picks)
}

pub fn Bounds.between(self, one: Size, other: Size) -> Range { look_up(@rows, one, other) }

// Returns the parents that are still possible for an animal.
pub fn Bounds.parents(self, animal: Size) -> Parents {
  narrowed(@tree.parents[animal], @picks[animal])
}

fn look_up(rows: [Row], one: Size, other: Size) -> Range { rows[max(one, other)][min(one, other)] }

fn add_missing_rows(edit rows: List<Row>, tree: Tree, picks: Picks) {
  for animal in rows.size..tree.parents.size {
    rows.push(next_row(rows, narrowed(tree.parents[animal], picks[animal])))
  }
}

fn narrowed(parents: Parents, pick: Size?) -> Parents {
  index = pick else return parents
  Parents { mother: parents.mother, fathers: [parents.fathers[index]] }
}

// An animal's kinship with an earlier one is the mean of its parents' kinships with it. With
// itself, it's the mean of 1 and the kinship between its parents.
fn next_row(rows: [Row], parents: Parents) -> Row {
  var row = List<Range>()
  row.reserve(rows.size + 1)
  for other in 0..rows.size {
    maternal = if parents.mother is some(mother) { look_up(rows, mother, other) } else { unrelated }
    row.push(mean(maternal, span(rows, parents.fathers, other)))
  }

  inbreeding = if parents.mother is some(mother) {
    span(rows, parents.fathers, mother)
  } else {
    unrelated
  }

  row.push(mean(same_gene, inbreeding))
  row
}

fn mean(a: Range, b: Range) -> Range {
  Range { low: (a.low + b.low) / 2, high: (a.high + b.high + 1) / 2 }
}

// Returns a range that covers each father's kinship with `other`.
fn span(rows: [Row], fathers: [Size], other: Size) -> Range {
  first = fathers.first() else return unrelated
  var covered = look_up(rows, first, other)
  for at in 1..fathers.size {
    range = look_up(rows, fathers[at], other)
    covered = Range { low: min(covered.low, range.low), high: max(covered.high, range.high) }
  }

  covered
}
