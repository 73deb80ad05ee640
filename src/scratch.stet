// Keeps the memory of one pair's tables for the next pair.
//
// A plan may screen many thousands of pairs, each with tables of a megabyte or more. If those were
// freed each time, the caller's allocator could hand their pages back to the system, and getting
// them again can cost as much as filling them. So a call makes one Scratch, for all of its pairs.

import ./bounds { Range }

pub data Scratch {
  ranges: Spares<Range> = Spares(),
  weights: Spares<F64> = Spares(),
  ceilings: Spares<Int> = Spares(),
}

// The rows of a table that isn't in use. They stay in order, since a row's length may go by its
// place.
pub type Spares<T: Plain> { rows: List<List<T>> }
  claim are_empty(@rows)

pub fn Spares.new() -> Spares<T> { Spares { rows: [] } }

pub fn Spares.lend(edit self, count: Size) -> List<List<T>> {
  // So no answer depends on which pairs came before.
  claim result.size == count and are_empty(result)

  @rows.grow_to(count, [])
  rest = @rows.split_off(count)
  replace(edit @rows, rest)
}

pub fn Spares.take_back(edit self, take rows: List<List<T>>) {
  for edit row in rows { row.clear() }
  rest = replace(edit @rows, rows)
  @rows.append(rest)
}

pub spec fn are_empty<T>(rows: [List<T>]) -> Bool { rows.all(row => row.is_empty()) }
