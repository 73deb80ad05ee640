// Why a female who has a cleared male with room can only have been left out of a full season.

part of left_out

// Whether the season is full, or has refused every pair that it could still book.
spec fn is_finished(roster: Roster, verdicts: Verdicts) -> Bool {
  (pedigree, policy, decisions) = (roster.pedigree, roster.policy, roster.decisions)
  verdicts.are_for(pedigree, policy.limit)
    and (decisions.matings.size + roster.pairs.size >= policy.max_pairs or every pair: Pair {
      if is_left(pair, pedigree.animals, policy, decisions, roster.pairs, []) {
        verdicts.has_refused(pair)
      }
    })
}
