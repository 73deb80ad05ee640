// What the limit says of a pair, without screening again those that the plan has already refused.

import ./advice { RefusedPair }
import ./limit { Limit }
import ./pedigree { Pedigree }
import ./promises { is_fair_refusal, is_refused, is_safe, is_undecided }
import ./scores { Pair }
import ./screening { Refusal }
import ./worlds { is_always_within }

pub type Verdicts { pedigree: read Pedigree, limit: Limit, known: Map<Pair, Refusal> }
  claim every pair, reason in @known {
    @pedigree.animals.get(pair.female) is some(her)
      and @pedigree.animals.get(pair.male) is some(him)
      and is_fair_refusal(@pedigree, @limit, her.id, him.id, reason)
  }

pub spec fn Verdicts.are_for(self, pedigree: Pedigree, limit: Limit) -> Bool {
  identical(@pedigree, pedigree) and @limit == limit
}

pub spec fn Verdicts.has_refused(self, pair: Pair) -> Bool { @known.has(pair) }

pub fn Verdicts.new(pedigree: Pedigree, limit: Limit, refused: [RefusedPair]) -> Verdicts {
  proved require every pair in refused {
    is_fair_refusal(pedigree, limit, pair.female, pair.male, pair.reason)
  }

  claim result.are_for(pedigree, limit)
  claim every pair: Pair {
    result.has_refused(pair) == is_refused(pair, pedigree.animals, refused)
  }

  var known = Map<Pair, Refusal>()
  for pair in refused {
    (female, male) = (pedigree.known_position(pair.female), pedigree.known_position(pair.male))
    known[Pair { female, male }] = pair.reason
  }

  Verdicts { pedigree, limit, known }
}

// Whether the limit clears the pair. If they're only undecided, it adds his number to the list.
pub fn Verdicts.clears(self, pair: Pair, edit undecided: List<Int>) -> Bool {
  proved require max(pair.female, pair.male) < @pedigree.animals.size

  spec her = @pedigree.animals[pair.female].id
  spec him = @pedigree.animals[pair.male].id

  claim undecided
    == if is_undecided(@pedigree, @limit, her, him) { old undecided + [him] } else { old undecided }
  claim if result {
    is_safe(@pedigree, @limit, her, him)
      and not is_undecided(@pedigree, @limit, her, him)
      and not @has_refused(pair)
  } else {
    any reason: Refusal { is_fair_refusal(@pedigree, @limit, her, him, reason) }
  }

  reason = @refusal(pair)
  if reason is some(:undecided) { undecided.push(@pedigree.animals[pair.male].id) }
  reason is none
}

fn Verdicts.refusal(self, pair: Pair) -> Refusal? {
  if @known.get(pair) is some(reason) { return reason }
  screening.refusal(@pedigree, pair.female, pair.male, @limit)
}

// Whether the first trial clears them, in which case `clears` does too.
pub fn Verdicts.is_plainly_safe(self, pair: Pair) -> Bool {
  claim if result {
    is_always_within(@limit, @pedigree.tree, pair.female, pair.male) and not @has_refused(pair)
  }

  if @known.has(pair) { return false }
  screening.refusal(@pedigree, pair.female, pair.male, Limit { ..@limit, max_trials: 1 }) is none
}
