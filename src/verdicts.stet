// What the limit says of a pair, without screening again those that the plan has already refused.

import ./advice { RefusedPair }
import ./decisions { Couple }
import ./limit { Limit }
import ./pedigree { Pedigree }
import ./promises { is_fair_refusal, is_safe, is_undecided }
import ./screening { Refusal }

pub type Verdicts { pedigree: read Pedigree, limit: Limit, known: Map<Couple, Refusal> }
  claim every pair, reason in @known {
    is_fair_refusal(@pedigree, @limit, pair.female, pair.male, reason)
  }

pub spec fn Verdicts.are_for(self, pedigree: Pedigree, limit: Limit) -> Bool {
  identical(@pedigree, pedigree) and @limit == limit
}

pub spec fn Verdicts.has_refused(self, pair: Couple) -> Bool { @known.has(pair) }

pub fn Verdicts.new(pedigree: Pedigree, limit: Limit, refused: [RefusedPair]) -> Verdicts {
  proved require every pair in refused {
    is_fair_refusal(pedigree, limit, pair.female, pair.male, pair.reason)
  }

  claim result.are_for(pedigree, limit)
  claim every pair in refused {
    result.has_refused(Couple { female: pair.female, male: pair.male })
  }

  var known = Map<Couple, Refusal>()
  for pair in refused {
    known[Couple { female: pair.female, male: pair.male }] = pair.reason
  }

  Verdicts { pedigree, limit, known }
}

// Returns none if the limit clears them.
pub fn Verdicts.refusal(self, female: Int, male: Int) -> Refusal? {
  claim if result is some(reason) { is_fair_refusal(@pedigree, @limit, female, male, reason) }
  claim if result is none {
    is_safe(@pedigree, @limit, female, male)
      and not is_undecided(@pedigree, @limit, female, male)
      and not @has_refused(Couple { female, male })
  }

  if @known.get(Couple { female, male }) is some(reason) { return reason }
  (her, him) = (@pedigree.known_position(female), @pedigree.known_position(male))
  screening.refusal(@pedigree, her, him, @limit)
}

// Whether the first trial clears them, in which case `refusal` does too.
pub fn Verdicts.is_plainly_safe(self, female: Int, male: Int) -> Bool {
  claim if result {
    is_safe(@pedigree, @limit, female, male) and not @has_refused(Couple { female, male })
  }

  if @known.has(Couple { female, male }) { return false }
  (her, him) = (@pedigree.known_position(female), @pedigree.known_position(male))
  screening.refusal(@pedigree, her, him, Limit { ..@limit, max_trials: 1 }) is none
}
