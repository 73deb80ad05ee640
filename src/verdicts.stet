// What the limit says of a pair, without screening again those that the plan has already refused.

import ./decisions { Couple }
import ./limit { Limit }
import ./pedigree { Pedigree }
import ./planner { RefusedPair }
import ./screening { Refusal }

pub type Verdicts { pedigree: read Pedigree, limit: Limit, known: Map<Couple, Refusal> }

pub fn Verdicts.new(pedigree: Pedigree, limit: Limit, refused: [RefusedPair]) -> Verdicts {
  var known = Map<Couple, Refusal>()
  for pair in refused {
    known[Couple { female: pair.female, male: pair.male }] = pair.reason
  }

  Verdicts { pedigree, limit, known }
}

pub spec fn Verdicts.has_refused(self, pair: Couple) -> Bool { @known.has(pair) }

// Returns none if the limit clears them.
pub fn Verdicts.refusal(self, female: Int, male: Int) -> Refusal? {
  if @known.get(Couple { female, male }) is some(reason) { return reason }
  screening.refusal(
    @pedigree,
    @pedigree.known_position(female),
    @pedigree.known_position(male),
    @limit,
  )
}

// Whether the first trial clears them, in which case `refusal` does too.
pub fn Verdicts.is_plainly_safe(self, female: Int, male: Int) -> Bool {
  if @known.has(Couple { female, male }) { return false }
  (her, him) = (@pedigree.known_position(female), @pedigree.known_position(male))
  screening.refusal(@pedigree, her, him, Limit { ..@limit, max_trials: 1 }) is none
}
