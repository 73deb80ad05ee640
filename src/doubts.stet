// Chooses which uncertain father a search should settle next. This only steers the search, so
// floating point is safe here: a poor choice costs trials, and can't clear a pair wrongly.

part proofs/doubts

import ./bounds { Bounds }

const least_weight = 1e-300

// An animal whose father is open. For each of its possible fathers, there's an estimate of how far
// the pair's upper bound would drop if he were picked.
pub data Doubt { cub: Size, drops: List<F64> }

// How much each cell of the table counts toward the pair's upper bound.
pub type Weights = List<List<F64>>

// Returns none if the pair's upper bound doesn't pass through any open father. It writes over the
// weights, which need a row for each animal.
pub fn most_telling(bounds: Bounds, one: Size, other: Size, edit weights: Weights) -> Doubt? {
  claim if result is some(doubt) { bounds.is_open(doubt.cub) } else { bounds.is_narrow(one, other) }

  for animal, edit row in weights {
    row.clear()
    row.grow_by(animal + 1, 0.0)
  }

  add_weight(edit weights, one, other, 1.0)

  var doubts = List<Doubt>()
  for cub in reverse 0..weights.size {
    invariant if doubts.is_empty() and are_narrow(weights, bounds, cub) {
      bounds.is_narrow(one, other)
    }

    invariant every doubt in doubts { bounds.is_open(doubt.cub) }

    drops = pass_to_parents(edit weights, bounds, cub) else continue
    if drops.size > 1 { doubts.push(Doubt { cub, drops }) }
  }

  doubts.max_by(doubt => doubt.promise())
}

// The bound is loosest where it relies on different fathers for one cub. Then it drops whichever
// of them is picked, so even the smallest drops are large.
fn Doubt.promise(self) -> F64 {
  drops = @drops.sorted_by(drop => drop)
  drops[0] + drops[1]
}

// Moves the weight of a cub's row to the cells that its upper bounds came from. Returns the drop
// for each father that's still possible, or none if no uncertain cell of the row has any weight.
fn pass_to_parents(edit weights: Weights, bounds: Bounds, cub: Size) -> List<F64>? {
  claim if result is some(drops) { drops.size == bounds.fathers(cub).size }
  claim if (result is none or not bounds.is_open(cub)) and are_narrow(weights, bounds, cub) {
    are_narrow(old weights, bounds, cub + 1)
  }

  parents = bounds.parents(cub)
  var drops = List.filled(parents.fathers.size, 0.0), is_used = false
  for other in 0..cub + 1 {
    invariant loses_no_cell(old weights, weights)
    invariant if not (is_used and bounds.is_open(cub)) and are_narrow(weights, bounds, cub) {
      every done: Size {
        if done < other and counts(old weights, cub, done) { bounds.is_narrow(cub, done) }
      }
    }

    if weights[cub][other] == 0.0 or bounds.between(cub, other).is_exact() { continue }
    proof bounds.inherits_narrowness(cub, other)
    weight = weights[cub][other] / 2.0
    if other < cub and parents.mother is some(mother) {
      add_weight(edit weights, mother, other, weight)
    }

    relative = (if other < cub { other } else { parents.mother }) else continue
    closest = parents.fathers.max_by(father => bounds.between(father, relative).high) else continue
    add_weight(edit weights, closest, relative, weight)
    is_used = true

    highest = bounds.between(closest, relative).high
    for index, father in parents.fathers {
      drops[index] += weight * F64(highest - bounds.between(father, relative).high)
    }
  }

  if is_used { drops } else { none }
}

// A cell that counts keeps some weight however far back it is, so no open father is overlooked.
fn add_weight(edit weights: Weights, one: Size, other: Size, weight: F64) {
  claim counts(weights, one, other) and loses_no_cell(old weights, weights)

  edit cell = weights[max(one, other)][min(one, other)]
  cell = max(cell + weight, least_weight)
}
