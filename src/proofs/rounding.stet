// Why a range is narrow unless it rests on an open father: each step of rounding widens it by at
// most 1.

part of bounds

// Whether the range is no wider than rounding could make it.
pub spec fn Bounds.is_narrow(self, one: Size?, other: Size?) -> Bool {
  a = one else return true
  b = other else return true
  width_at(@rows, a, b) <= a + b + 1
}

spec fn width_at(rows: [Row], one: Size?, other: Size?) -> Int {
  high_at(rows, one, other) - low_at(rows, one, other)
}

spec fn is_tight(row: Row, earlier: [Row], mother: Size?, fathers: [Size]) -> Bool {
  own = earlier.size
  row.size == own + 1
    and ((fathers.size > 1 and mother is not none)
      or 2 * (row[own].high - row[own].low) <= width_at(earlier, fathers.get(0), mother) + 2)
    and every other: Size {
      if other < own { is_tight_mean(row[other], earlier, mother, fathers, other) }
    }
}

spec fn is_tight_mean(
  range: Range,
  rows: [Row],
  mother: Size?,
  fathers: [Size],
  other: Size,
) -> Bool {
  inherited = width_at(rows, mother, other) + width_at(rows, fathers.get(0), other)
  fathers.size > 1 or 2 * (range.high - range.low) <= inherited + 2
}

spec fn are_tight(rows: [Row], tree: Tree, picks: [Size?]) -> Bool {
  rows.size <= tree.parents.size
    and picks.size == tree.parents.size
    and every animal in 0..rows.size {
      parents = tree.parents[animal]
      is_tight(
        rows[animal],
        rows[..animal],
        parents.mother,
        remaining(parents.fathers, picks[animal]),
      )
    }
}

pub proof fn Bounds.inherits_narrowness(self, cub: Size, other: Size) {
  require other <= cub < @picks.size

  spec mother = @tree.parents[cub].mother
  spec father = @fathers(cub).get(0)
  claim if other == cub and (mother is none or not @is_open(cub)) and @is_narrow(father, mother) {
    @is_narrow(cub, cub)
  }

  claim if other < cub
      and not @is_open(cub)
      and @is_narrow(mother, other)
      and @is_narrow(father, other) {
    @is_narrow(cub, other)
  }
}
