// Why the first male who's cleared, by the scores that were kept, is the best who could stand by.

part of standby

// Whether each of the season's pairs has its turn, with the scores that a standby could need.
pub spec fn are_turns_of(turns: [Turn], season: Season) -> Bool {
  roster = season.roster
  turns.size == roster.pairs.size and every at, turn in turns {
    is_last_turn(turn, season.ancestry, roster.policy, roster.decisions, roster.pairs[..at + 1])
  }
}

// Whether this is the turn of the last of these pairs, scored with the cubs of the others.
spec fn is_last_turn(
  turn: Turn,
  ancestry: Ancestry,
  policy: Policy,
  decisions: Decisions,
  booked: [Recommendation],
) -> Bool {
  opaque

  pedigree = ancestry.pedigree
  shown = booked.last() else return false
  positions_of(shown, pedigree) == turn.pair and any pool: GenePool {
    is_gene_pool(pool, pedigree, decisions.matings, booked[..booked.size - 1])
      and pool.scores(ancestry) returns _
      and keeps_her_scores(
        turn.scores,
        pool.scores(ancestry),
        turn.pair.female,
        pedigree,
        policy,
        decisions,
        booked,
      )
  }
}

// Whether what's kept gives the same score for her with each male who has room.
pub spec fn keeps_her_scores(
  kept: Scores,
  scores: Scores,
  female: Size,
  pedigree: Pedigree,
  policy: Policy,
  decisions: Decisions,
  booked: [Recommendation],
) -> Bool {
  opaque

  kept.agree_with(scores, female) and every male: Size {
    if is_spare(Pair { female, male }, pedigree.animals, policy, decisions, booked) {
      kept.agree_with(scores, male)
    }
  }
}

// Whether the best is safe, each pair that scores better was passed over for the limit, and each
// male who's named is undecided and scores no worse.
spec fn is_first_cleared(
  best: Pair?,
  undecided: [Int],
  pairs: [Pair],
  scores: Scores,
  pedigree: Pedigree,
  limit: Limit,
) -> Bool {
  (if best is some(chosen) {
    pairs.has(chosen) and is_always_within(limit, pedigree.tree, chosen.female, chosen.male)
  } else {
    true
  })
    and (every pair in pairs {
      is_passed_over(pair, undecided, pedigree, limit)
        or (best is some(chosen) and scores.is_no_worse(chosen, pair))
    })
    and every id in undecided {
      any pair in pairs {
        is_undecided_as(id, pair, pedigree, limit)
          and if best is some(chosen) { scores.is_no_worse(pair, chosen) } else { true }
      }
    }
}

// Whether the limit may refuse the pair, and he's named if they're undecided.
spec fn is_passed_over(pair: Pair, undecided: [Int], pedigree: Pedigree, limit: Limit) -> Bool {
  is_refusable(pair, pedigree, limit) and every id: Int {
    if is_undecided_as(id, pair, pedigree, limit) { undecided.has(id) }
  }
}

// A male who has room in the end had room at every turn.
proof fn kept_scores_last(
  kept: Scores,
  scores: Scores,
  female: Size,
  end: Size,
  pedigree: Pedigree,
  policy: Policy,
  decisions: Decisions,
  pairs: [Recommendation],
) {
  require end <= pairs.size,
    keeps_her_scores(kept, scores, female, pedigree, policy, decisions, pairs[..end])

  claim keeps_her_scores(kept, scores, female, pedigree, policy, decisions, pairs)
}

proof fn keeps_spare_scores(
  turn: Turn,
  at: Size,
  ancestry: Ancestry,
  policy: Policy,
  decisions: Decisions,
  pairs: [Recommendation],
) {
  require at < pairs.size, is_last_turn(turn, ancestry, policy, decisions, pairs[..at + 1])

  claim every male: Size {
    if is_spare(
      Pair { female: turn.pair.female, male },
      ancestry.pedigree.animals,
      policy,
      decisions,
      pairs,
    ) {
      turn.scores.mean_kinships.has(male)
    }
  }
}

// Whether the standby and the undecided males are what a search of her other spare pairs gave.
spec fn is_found_among(
  planned: PlannedPair,
  best: Pair?,
  others: [Pair],
  turn: Turn,
  pedigree: Pedigree,
  policy: Policy,
  decisions: Decisions,
  pairs: [Recommendation],
) -> Bool {
  (every other: Pair {
    others.has(other)
      == (other.female == turn.pair.female
        and other != turn.pair
        and is_spare(other, pedigree.animals, policy, decisions, pairs))
  })
    and is_first_cleared(best, planned.undecided, others, turn.scores, pedigree, policy.limit)
    and if best is some(chosen) {
      planned.standby is some(shown) and shows(shown, chosen, turn.scores, pedigree)
    } else {
      planned.standby is none
    }
}

proof fn is_right_standby(
  planned: PlannedPair,
  best: Pair?,
  others: [Pair],
  turn: Turn,
  at: Size,
  ancestry: Ancestry,
  policy: Policy,
  decisions: Decisions,
  pairs: [Recommendation],
) {
  spec pedigree = ancestry.pedigree

  require at < pairs.size, is_last_turn(turn, ancestry, policy, decisions, pairs[..at + 1])
  require is_found_among(planned, best, others, turn, pedigree, policy, decisions, pairs)

  claim is_fit_standby(planned.standby, pairs[at], pedigree, policy, decisions, pairs)
  claim has_best_standby_and_undecided(planned, at, ancestry, policy, decisions, pairs)

  prove every scores: Scores {
    if keeps_her_scores(
      turn.scores,
      scores,
      turn.pair.female,
      pedigree,
      policy,
      decisions,
      pairs[..at + 1],
    ) {
      has_lowest_score(planned.standby, pairs[at], scores, pedigree, policy, decisions, pairs)
        and names_undecided(planned, pairs[at], scores, pedigree, policy, decisions, pairs)
    }
  } by {
    kept_scores_last(
      turn.scores,
      scores,
      turn.pair.female,
      at + 1,
      pedigree,
      policy,
      decisions,
      pairs,
    )
    is_right_by(scores, planned, pairs[at], best, others, turn, pedigree, policy, decisions, pairs)
  }
}

proof fn is_right_by(
  scores: Scores,
  planned: PlannedPair,
  pair: Recommendation,
  best: Pair?,
  others: [Pair],
  turn: Turn,
  pedigree: Pedigree,
  policy: Policy,
  decisions: Decisions,
  pairs: [Recommendation],
) {
  require positions_of(pair, pedigree) == turn.pair
  require keeps_her_scores(
    turn.scores, scores, turn.pair.female, pedigree, policy, decisions, pairs,
  )
  require is_found_among(planned, best, others, turn, pedigree, policy, decisions, pairs)

  claim has_lowest_score(planned.standby, pair, scores, pedigree, policy, decisions, pairs)
  claim names_undecided(planned, pair, scores, pedigree, policy, decisions, pairs)

  // Each male who could stand by was searched, and only one whom the limit may refuse was skipped.
  prove every male, him in pedigree.animals {
    other = Pair { female: turn.pair.female, male }
    if can_stand_by(him.id, pair, pedigree, policy, decisions, pairs)
        and not may_be_refused(pair.female, him.id, pedigree, policy) {
      others.has(other) and best is some(chosen) and turn.scores.is_no_worse(chosen, other)
    }
  }

  if best is some(chosen) and planned.standby is some(shown) {
    prove every other in others {
      scores.is_no_worse(chosen, other) == turn.scores.is_no_worse(chosen, other)
        and scores.is_no_worse(other, chosen) == turn.scores.is_no_worse(other, chosen)
    } by {
      // This compares the standby with the other male.
      turn.scores.are_alike(scores, chosen, other, shown.score)

      // This compares them the other way round.
      turn.scores.are_alike(scores, other, chosen, shown.score)
    }

    turn.scores.are_alike(scores, chosen, chosen, shown.score)
  }
}
