// What the limit says of a pair, without screening again those that the plan has already refused.
// A call that's given `undecided` adds the number of each male whom it finds to be only undecided.

part proofs/verdicts

import ./advice { RefusedPair }
import ./ceilings
import ./difficulty { is_hard_to_decide }
import ./limit { Limit }
import ./pedigree { Pedigree }
import ./promises { is_fair_refusal, is_refused, is_undecided }
import ./scores { Pair }
import ./scratch { Scratch }
import ./screening { Refusal }
import ./worlds { is_always_within }

pub type Verdicts {
  pub readonly pedigree: read Pedigree,
  pub readonly limit: Limit,
  known: Map<Pair, Refusal>,
}
  claim every pair, reason in @known {
    @pedigree.animals.get(pair.female) is some(her)
      and @pedigree.animals.get(pair.male) is some(him)
      and is_fair_refusal(@pedigree, @limit, her.id, him.id, reason)
  }

pub spec fn Verdicts.are_for(self, pedigree: Pedigree, limit: Limit) -> Bool {
  identical(@pedigree, pedigree) and @limit == limit
}

pub spec fn Verdicts.has_refused(self, pair: Pair) -> Bool { @known.has(pair) }

pub fn Verdicts.new(pedigree: Pedigree, limit: Limit, refused: [RefusedPair]) -> Verdicts {
  proved require every pair in refused {
    is_fair_refusal(pedigree, limit, pair.female, pair.male, pair.reason)
  }

  claim result.are_for(pedigree, limit)
  claim every pair: Pair {
    result.has_refused(pair) == is_refused(pair, pedigree.animals, refused)
  }

  var known = Map<Pair, Refusal>()
  for pair in refused {
    (female, male) = (pedigree.known_position(pair.female), pedigree.known_position(pair.male))
    known[Pair { female, male }] = pair.reason
  }

  Verdicts { pedigree, limit, known }
}

pub fn Verdicts.clears(self, pair: Pair, edit undecided: List<Int>, edit scratch: Scratch) -> Bool {
  proved require max(pair.female, pair.male) < @pedigree.animals.size

  claim every id: Int {
    undecided.has(id) == ((old undecided).has(id) or is_undecided_as(id, pair, @pedigree, @limit))
  }

  claim if result { @have_cleared(pair) } else { is_refusable(pair, @pedigree, @limit) }
  claim if result { undecided == old undecided }

  reason = @refusal(pair, edit scratch)
  if reason is some(:undecided) { undecided.push(@pedigree.animals[pair.male].id) }
  reason is none
}

// Whether the limit clears any of one female's pairs. It stops at the first.
pub fn Verdicts.clears_any(
  self,
  pairs: [Pair],
  edit undecided: List<Int>,
  edit scratch: Scratch,
) -> Bool {
  proved require pairs.all(pair => max(pair.female, pair.male) < @pedigree.animals.size)

  claim if result {
    pairs.any(pair => @have_cleared(pair))
  } else {
    pairs.all(pair => is_refusable(pair, @pedigree, @limit))
      and @adds_undecided(undecided, old undecided, pairs)
  }

  order = likeliest_first(pairs, @pedigree, edit scratch)
  for at, pair in order {
    invariant order[..at].all(tried => is_refusable(tried, @pedigree, @limit))
    invariant @adds_undecided(undecided, old undecided, order[..at])

    if @clears(pair, edit undecided, edit scratch) { return true }
  }

  false
}

// Puts first those of one female's pairs that are likeliest to be cleared. A plainly safe male
// takes one trial, where a hard one may take them all.
fn likeliest_first(pairs: [Pair], pedigree: Pedigree, edit scratch: Scratch) -> List<Pair> {
  claim every pair: Pair { result.has(pair) == pairs.has(pair) }

  if pairs.size <= 1 { return pairs }

  males = pairs.map(pair => pair.male)
  highest = ceilings.between(pedigree.tree, pairs[0].female, males, edit scratch)
  List.filled_by(pairs.size, at => at).sorted_by(at => highest[at]).map(at => pairs[at])
}

// Returns the number of the male in each pair that the limit clears.
pub fn Verdicts.cleared_males(
  self,
  pairs: [Pair],
  edit undecided: List<Int>,
  edit scratch: Scratch,
) -> List<Int> {
  proved require pairs.all(pair => max(pair.female, pair.male) < @pedigree.animals.size)

  claim @are_cleared_of(result, pairs) and @adds_undecided(undecided, old undecided, pairs)

  var cleared = List<Int>()
  for pair in pairs {
    if @clears(pair, edit undecided, edit scratch) { cleared.push(@pedigree.animals[pair.male].id) }
  }

  cleared
}

fn Verdicts.refusal(self, pair: Pair, edit scratch: Scratch) -> Refusal? {
  if @known.get(pair) is some(reason) { return reason }
  screening.refusal(@pedigree, pair.female, pair.male, @limit, edit scratch)
}

// Whether the first trial clears them, in which case `clears` does too.
pub fn Verdicts.is_plainly_safe(self, pair: Pair, edit scratch: Scratch) -> Bool {
  claim if result { @have_cleared(pair) }

  if @known.has(pair) { return false }
  one_trial = Limit { ..@limit, max_trials: 1 }
  screening.refusal(@pedigree, pair.female, pair.male, one_trial, edit scratch) is none
}
