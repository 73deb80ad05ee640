// The most that one animal's kinship with each of many others could be, with every father open.
//
// These are the upper bounds that a search starts from, so the lower a pair's is, the sooner it's
// cleared. One table for all of them costs about as much as starting a few searches. It only
// steers, so a mistake here costs time, and can't clear a pair wrongly.

import ./bounds { scale }
import ./family { Family, with_ancestors }
import ./scratch { Scratch }
import ./tree { Parents, Tree }

// Returns a ceiling for each of the others, in order.
pub fn between(tree: Tree, one: Size, others: [Size], edit scratch: Scratch) -> List<Int> {
  claim result.size == others.size

  family = Family(tree, one, one)
  var rows = scratch.ceilings.lend(tree.parents.size)
  for animal in with_ancestors(tree, others + [one]) {
    rows[animal] =
      next_row(replace(edit rows[animal], []), rows, family, animal, tree.parents[animal])
  }

  place = family.position(one)
  found = others.map(other => rows[other][place])
  scratch.ceilings.take_back(rows)
  found
}

// An animal's ceiling with each member of the one's family.
type Row = List<Int>

// As in Bounds, the later of two animals has the mean of its mother's ceiling and the highest of
// its fathers'. The row that's given is empty, and is only there for its memory.
fn next_row(take row: Row, rows: [Row], family: Family, animal: Size, parents: Parents) -> Row {
  earlier = family.members.partition_point(member => member < animal)
  row.grow_to(family.members.size, 0)
  for father in parents.fathers {
    for at, ceiling in rows[father][..earlier] { row[at] = max(row[at], ceiling) }
  }

  if parents.mother is some(mother) {
    for at, ceiling in rows[mother][..earlier] { row[at] += ceiling }
  }

  for edit sum in row[..earlier] { sum = half(sum) }

  for at in earlier..row.size {
    Parents { mother, fathers } = family.tree.parents[at]
    row[at] = if family.members[at] == animal {
      half(scale + (mother.map(her => highest(rows[family.members[her]], fathers)) else 0))
    } else {
      half((mother.map(her => row[her]) else 0) + highest(row, fathers))
    }
  }

  row
}

fn highest(row: [Int], fathers: [Size]) -> Int {
  var found = 0
  for father in fathers { found = max(found, row[father]) }
  found
}

fn half(sum: Int) -> Int { (sum + 1) >> 1 }
