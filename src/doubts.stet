// Chooses which uncertain father a search should settle next. This only steers the search, so
// floating point is safe here: a poor choice costs trials, and can't clear a pair wrongly.

import ./bounds { Bounds }

// An animal whose father is open. For each of its possible fathers, there's an estimate of how far
// the pair's upper bound would drop if he were picked.
pub data Doubt { cub: Size, drops: List<F64> }

// Returns none if the pair's upper bound doesn't pass through any open father.
pub fn most_telling(bounds: Bounds, one: Size, other: Size) -> Doubt? {
  // How much each cell of the table counts toward the pair's upper bound.
  var weights = List.filled_by(max(one, other) + 1, animal => List.filled(animal + 1, 0.0))
  add_weight(edit weights, one, other, 1.0)

  var doubts = List<Doubt>()
  for cub in reverse 0..weights.size {
    drops = pass_to_parents(edit weights, bounds, cub) else continue
    if drops.size > 1 { doubts.push(Doubt { cub, drops }) }
  }

  doubts.max_by(doubt => doubt.promise())
}

// The bound is loosest where it relies on different fathers for one cub. Then it drops whichever
// of them is picked, so even the smallest drops are large.
fn Doubt.promise(self) -> F64 {
  drops = @drops.sorted_by(drop => drop)
  drops[0] + drops[1]
}

// Moves the weight of a cub's row to the cells that its upper bounds came from. Returns the drop
// for each father that's still possible, or none if no uncertain cell of the row has any weight.
fn pass_to_parents(edit weights: List<List<F64>>, bounds: Bounds, cub: Size) -> List<F64>? {
  parents = bounds.parents(cub)
  var drops = List.filled(parents.fathers.size, 0.0), is_used = false
  for other in 0..=cub {
    weight = weights[cub][other] / 2.0
    if weight == 0.0 or bounds.between(cub, other).is_exact() { continue }
    if other < cub and parents.mother is some(mother) {
      add_weight(edit weights, mother, other, weight)
    }

    relative = (if other < cub { other } else { parents.mother }) else continue
    closest = parents.fathers.max_by(father => bounds.between(father, relative).high) else continue
    add_weight(edit weights, closest, relative, weight)
    is_used = true

    highest = bounds.between(closest, relative).high
    for index, father in parents.fathers {
      drops[index] += weight * F64(highest - bounds.between(father, relative).high)
    }
  }

  if is_used { drops } else { none }
}

fn add_weight(edit weights: List<List<F64>>, one: Size, other: Size, weight: F64) {
  weights[max(one, other)][min(one, other)] += weight
}
