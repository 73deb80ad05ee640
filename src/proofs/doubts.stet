// Why no doubt is missed: until one is found, the pair's range is narrow if all the ranges that
// still have weight are.

part of doubts

spec fn counts(weights: [List<F64>], one: Size, other: Size) -> Bool {
  row = weights.get(max(one, other)) else return false
  row.get(min(one, other)) is some(weight) and weight != 0.0
}

spec fn loses_no_cell(before: [List<F64>], after: [List<F64>]) -> Bool {
  every one: Size {
    every other: Size {
      if counts(before, one, other) { counts(after, one, other) }
    }
  }
}

// Whether each range that has weight, in the rows before `end`, is narrow.
spec fn are_narrow(weights: [List<F64>], bounds: Bounds, end: Int) -> Bool {
  every one: Size {
    every other: Size {
      if max(one, other) < end and counts(weights, one, other) { bounds.is_narrow(one, other) }
    }
  }
}
