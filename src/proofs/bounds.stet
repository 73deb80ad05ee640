// Why no kinship is outside its range. Each row covers the mean of its parents' rows, and the rest
// is induction on the number of tosses.

part of bounds

spec fn high_at(rows: [Row], one: Size?, other: Size?) -> Int {
  claim result >= 0

  a = one else return 0
  b = other else return 0
  row = rows.get(max(a, b)) else return 0
  range = row.get(min(a, b)) else return 0
  range.high
}

spec fn low_at(rows: [Row], one: Size?, other: Size?) -> Int {
  claim result >= 0

  a = one else return 0
  b = other else return 0
  row = rows.get(max(a, b)) else return 0
  range = row.get(min(a, b)) else return 0
  range.low
}

pub spec fn Bounds.high(self, one: Size, other: Size) -> Int { high_at(@rows, one, other) }
pub spec fn Bounds.low(self, one: Size, other: Size) -> Int { low_at(@rows, one, other) }

spec fn remaining(fathers: [Size], pick: Size?) -> [Size] {
  if pick is some(index) and index < fathers.size { [fathers[index]] } else { fathers }
}

// Whether `low..=high` covers each father's range with `other`, or 0 if the father is unrecorded.
spec fn covers(low: Int, high: Int, rows: [Row], fathers: [Size], other: Size?) -> Bool {
  high >= 0 and (low <= 0 or not fathers.is_empty()) and every father in fathers {
    low <= low_at(rows, father, other) and high_at(rows, father, other) <= high
  }
}

spec fn is_safe(row: Row, earlier: [Row], mother: Size?, fathers: [Size]) -> Bool {
  own = earlier.size
  row.size == own + 1
    and covers(2 * row[own].low - scale, 2 * row[own].high - scale, earlier, fathers, mother)
    and every other: Size {
      if other < own { covers_mean(row[other], earlier, mother, fathers, other) }
    }
}

spec fn covers_mean(
  range: Range,
  rows: [Row],
  mother: Size?,
  fathers: [Size],
  other: Size,
) -> Bool {
  low = 2 * range.low - low_at(rows, mother, other)
  high = 2 * range.high - high_at(rows, mother, other)
  covers(low, high, rows, fathers, other)
}

spec fn are_safe(rows: [Row], tree: Tree, picks: [Size?]) -> Bool {
  rows.size <= tree.parents.size
    and picks.size == tree.parents.size
    and every animal in 0..rows.size {
      is_safe(
        rows[animal],
        rows[..animal],
        tree.parents[animal].mother,
        remaining(tree.parents[animal].fathers, picks[animal]),
      )
    }
}

// The rule for one cell, with the real father in place of the possible ones.
proof fn Bounds.covers_parents(self, choices: [Size], younger: Size, older: Size) {
  require are_possible(@tree, choices), agree(choices, @picks), older <= younger < @rows.size

  spec mother = @tree.parents[younger].mother
  spec father = real_father(@tree, choices, younger)
  claim 2 * high_at(@rows, younger, older)
    >= if younger == older {
      scale + high_at(@rows, father, mother)
    } else {
      high_at(@rows, mother, older) + high_at(@rows, father, older)
    }

  claim 2 * low_at(@rows, younger, older)
    <= if younger == older {
      scale + low_at(@rows, father, mother)
    } else {
      low_at(@rows, mother, older) + low_at(@rows, father, older)
    }
}

pub proof fn Bounds.high_is_safe(self, choices: [Size], one: Size?, other: Size?, tosses: Int) {
  require are_possible(@tree, choices), agree(choices, @picks)
  decreases max(tosses, 0)

  claim same_gene_count(@tree, choices, one, other, tosses) * scale
    <= high_at(@rows, one, other) * pow2(tosses)

  if tosses > 0 and one is some(a) and other is some(b) and max(a, b) < @rows.size {
    (younger, older) = (max(a, b), min(a, b))
    mother = @tree.parents[younger].mother
    father = real_father(@tree, choices, younger)
    @covers_parents(choices, younger, older)
    if younger == older {
      @high_is_safe(choices, father, mother, tosses - 1)
    } else {
      @high_is_safe(choices, mother, older, tosses - 1)
      @high_is_safe(choices, father, older, tosses - 1)
    }
  }
}

// A lower bound only holds once there are enough tosses to trace both genes all the way back.
pub proof fn Bounds.low_is_safe(self, choices: [Size], one: Size?, other: Size?, tosses: Int) {
  require are_possible(@tree, choices), agree(choices, @picks)
  require if one is some(a) and other is some(b) { a + b < tosses }
  decreases max(tosses, 0)

  claim low_at(@rows, one, other) * pow2(tosses)
    <= same_gene_count(@tree, choices, one, other, tosses) * scale

  if one is some(a) and other is some(b) and max(a, b) < @rows.size {
    (younger, older) = (max(a, b), min(a, b))
    mother = @tree.parents[younger].mother
    father = real_father(@tree, choices, younger)
    @covers_parents(choices, younger, older)
    if younger == older {
      @low_is_safe(choices, father, mother, tosses - 1)
    } else {
      @low_is_safe(choices, mother, older, tosses - 1)
      @low_is_safe(choices, father, older, tosses - 1)
    }
  }
}
