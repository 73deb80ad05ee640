// Why no kinship is above its upper bound. Each row is at least the mean of its parents' rows, and
// the rest is induction on the number of tosses.

part of bounds

spec fn high_at(rows: [Row], one: Size?, other: Size?) -> Int {
  claim result >= 0

  a = one else return 0
  b = other else return 0
  row = rows.get(max(a, b)) else return 0
  range = row.get(min(a, b)) else return 0
  range.high
}

pub spec fn Bounds.high(self, one: Size, other: Size) -> Int { high_at(@rows, one, other) }

spec fn remaining(fathers: [Size], pick: Size?) -> [Size] {
  if pick is some(index) and index < fathers.size { [fathers[index]] } else { fathers }
}

// Whether `high` is at least each father's upper bound with `other`.
spec fn covers(high: Int, rows: [Row], fathers: [Size], other: Size?) -> Bool {
  high >= 0 and every father in fathers { high_at(rows, father, other) <= high }
}

spec fn is_safe(row: Row, earlier: [Row], mother: Size?, fathers: [Size]) -> Bool {
  row.size == earlier.size + 1
    and covers(2 * row[earlier.size].high - scale, earlier, fathers, mother)
    and every other: Size {
      if other < earlier.size {
        covers(2 * row[other].high - high_at(earlier, mother, other), earlier, fathers, other)
      }
    }
}

spec fn are_safe(rows: [Row], tree: Tree, picks: [Size?]) -> Bool {
  rows.size <= tree.parents.size
    and picks.size == tree.parents.size
    and every animal in 0..rows.size {
      is_safe(
        rows[animal],
        rows[..animal],
        tree.parents[animal].mother,
        remaining(tree.parents[animal].fathers, picks[animal]),
      )
    }
}

// The rule for one cell, with the real father in place of the possible ones.
proof fn Bounds.high_covers_parents(self, choices: [Size], younger: Size, older: Size) {
  require are_possible(@tree, choices), agree(choices, @picks), older <= younger < @rows.size

  spec mother = @tree.parents[younger].mother
  spec father = real_father(@tree, choices, younger)
  claim 2 * high_at(@rows, younger, older)
    >= if younger == older {
      scale + high_at(@rows, father, mother)
    } else {
      high_at(@rows, mother, older) + high_at(@rows, father, older)
    }
}

pub proof fn Bounds.high_is_safe(self, choices: [Size], one: Size?, other: Size?, tosses: Int) {
  require are_possible(@tree, choices), agree(choices, @picks)
  decreases max(tosses, 0)

  claim same_gene_count(@tree, choices, one, other, tosses) * scale
    <= high_at(@rows, one, other) * pow2(tosses)

  if tosses > 0 and one is some(a) and other is some(b) and max(a, b) < @rows.size {
    (younger, older) = (max(a, b), min(a, b))
    mother = @tree.parents[younger].mother
    father = real_father(@tree, choices, younger)
    @high_covers_parents(choices, younger, older)
    if younger == older {
      @high_is_safe(choices, father, mother, tosses - 1)
    } else {
      @high_is_safe(choices, mother, older, tosses - 1)
      @high_is_safe(choices, father, older, tosses - 1)
    }
  }
}
