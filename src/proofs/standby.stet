// Why the best of a pair's alternatives is the best of all the males who could stand by.

part of standby

// Whether each pair has a list of its alternatives, with the scores of its turn.
pub spec fn are_alternatives(
  lists: [List<Alternative>],
  ancestry: Ancestry,
  policy: Policy,
  decisions: Decisions,
  pairs: [Recommendation],
) -> Bool {
  lists.size == pairs.size and every at, shown in pairs {
    are_of_turn(lists[at], shown, ancestry, policy, decisions, pairs[..at])
  }
}

pub spec fn are_of_turn(
  listed: [Alternative],
  shown: Recommendation,
  ancestry: Ancestry,
  policy: Policy,
  decisions: Decisions,
  earlier: [Recommendation],
) -> Bool {
  opaque

  pedigree = ancestry.pedigree
  pair = positions_of(shown, pedigree) else return false
  any pool: GenePool {
    is_gene_pool(pool, pedigree, decisions.matings, earlier)
      and pool.scores(ancestry) returns _
      and are_her_others(listed, pair, pool.scores(ancestry), pedigree, policy, decisions, earlier)
  }
}

// Whether these are her other males with their scores, less any who are full.
pub spec fn are_her_others(
  listed: [Alternative],
  pair: Pair,
  scores: Scores,
  pedigree: Pedigree,
  policy: Policy,
  decisions: Decisions,
  earlier: [Recommendation],
) -> Bool {
  opaque

  animals = pedigree.animals
  are_true = every found in listed {
    other = Pair { female: pair.female, male: found.male }
    other != pair
      and is_allowed(other, animals, policy, decisions)
      and scores.gives(other, found.score)
  }

  are_true and every male, him in animals {
    other = Pair { female: pair.female, male }
    if other != pair
        and is_allowed(other, animals, policy, decisions)
        and uses_of_male(him.id, decisions.matings, earlier) < policy.max_pairs_per_male {
      listed.any(found => found.male == male)
    }
  }
}

spec fn is_best_of(
  best: Recommendation?,
  spare: [Alternative],
  female: Size,
  pedigree: Pedigree,
  policy: Policy,
) -> Bool {
  (if best is some(shown) {
    spare.any(other => is_cleared_as(shown, other, female, pedigree, policy))
  } else {
    true
  }) and spare.all(other => is_beaten_or_refused(other, best, female, pedigree, policy))
}

// Whether these are undecided males who score no worse than the best, with all who score better.
spec fn are_undecided_among(
  choice: Choice,
  spare: [Alternative],
  female: Size,
  pedigree: Pedigree,
  policy: Policy,
) -> Bool {
  (every id in choice.undecided {
    any other in spare {
      is_undecided_as(id, other, female, pedigree, policy)
        and is_no_worse(other.score, choice.standby)
    }
  })
    and every other in spare {
      every id: Int {
        if is_undecided_as(id, other, female, pedigree, policy) {
          choice.undecided.has(id) or is_beaten(other, choice.standby)
        }
      }
    }
}

spec fn is_undecided_as(
  id: Int,
  other: Alternative,
  female: Size,
  pedigree: Pedigree,
  policy: Policy,
) -> Bool {
  her = pedigree.animals.get(female) else return false
  him = pedigree.animals.get(other.male) else return false
  him.id == id and is_undecided(pedigree, policy.limit, her.id, id)
}

spec fn is_no_worse(score: Fraction, best: Recommendation?) -> Bool {
  shown = best else return true
  score.is_no_more_than(shown.score)
}

spec fn is_beaten(other: Alternative, best: Recommendation?) -> Bool {
  best is some(shown) and shown.score.is_no_more_than(other.score)
}

spec fn is_cleared_as(
  shown: Recommendation,
  other: Alternative,
  female: Size,
  pedigree: Pedigree,
  policy: Policy,
) -> Bool {
  positions_of(shown, pedigree) == Pair { female, male: other.male }
    and shown.score == other.score
    and is_always_within(policy.limit, pedigree.tree, female, other.male)
}

spec fn is_beaten_or_refused(
  other: Alternative,
  best: Recommendation?,
  female: Size,
  pedigree: Pedigree,
  policy: Policy,
) -> Bool {
  her = pedigree.animals.get(female) else return true
  him = pedigree.animals.get(other.male) else return true
  is_beaten(other, best) or may_be_refused(her.id, him.id, pedigree, policy)
}

proof fn is_right_standby(
  choice: Choice,
  spare: [Alternative],
  listed: [Alternative],
  female: Size,
  turn: Size,
  ancestry: Ancestry,
  policy: Policy,
  decisions: Decisions,
  pairs: [Recommendation],
) {
  spec pedigree = ancestry.pedigree

  require turn < pairs.size, pedigree.find(pairs[turn].female) == female
  require are_of_turn(listed, pairs[turn], ancestry, policy, decisions, pairs[..turn])
  require are_spare(spare, listed, pedigree, policy, decisions, pairs)
  require is_best_of(choice.standby, spare, female, pedigree, policy)
  require are_undecided_among(choice, spare, female, pedigree, policy)

  claim is_fit_standby(choice.standby, pairs[turn], pedigree, policy, decisions, pairs)
  claim is_next_best(choice, turn, ancestry, policy, decisions, pairs)

  if positions_of(pairs[turn], pedigree) is some(pair) {
    prove every scores: Scores {
      if are_her_others(listed, pair, scores, pedigree, policy, decisions, pairs[..turn]) {
        is_fit_standby(choice.standby, pairs[turn], pedigree, policy, decisions, pairs)
          and has_lowest_score(
            choice.standby,
            pairs[turn],
            scores,
            pedigree,
            policy,
            decisions,
            pairs,
          )
          and names_undecided(choice, pairs[turn], scores, pedigree, policy, decisions, pairs)
      }
    } by {
      is_right_by(scores, choice, spare, listed, pair, turn, pedigree, policy, decisions, pairs)
    }
  }
}

spec fn are_spare(
  spare: [Alternative],
  listed: [Alternative],
  pedigree: Pedigree,
  policy: Policy,
  decisions: Decisions,
  pairs: [Recommendation],
) -> Bool {
  spare.all(other => listed.has(other)) and every other in listed {
    pedigree.animals.get(other.male) is some(him)
      and spare.has(other)
        == (uses_of_male(him.id, decisions.matings, pairs) < policy.max_pairs_per_male)
  }
}

proof fn is_right_by(
  scores: Scores,
  choice: Choice,
  spare: [Alternative],
  listed: [Alternative],
  pair: Pair,
  turn: Size,
  pedigree: Pedigree,
  policy: Policy,
  decisions: Decisions,
  pairs: [Recommendation],
) {
  require turn < pairs.size, positions_of(pairs[turn], pedigree) == pair
  require are_her_others(listed, pair, scores, pedigree, policy, decisions, pairs[..turn])
  require are_spare(spare, listed, pedigree, policy, decisions, pairs)
  require is_best_of(choice.standby, spare, pair.female, pedigree, policy)
  require are_undecided_among(choice, spare, pair.female, pedigree, policy)

  claim is_fit_standby(choice.standby, pairs[turn], pedigree, policy, decisions, pairs)
  claim has_lowest_score(choice.standby, pairs[turn], scores, pedigree, policy, decisions, pairs)
  claim names_undecided(choice, pairs[turn], scores, pedigree, policy, decisions, pairs)

  if choice.standby is some(shown) and positions_of(shown, pedigree) is some(chosen) {
    prove scores.gives(chosen, shown.score)
    prove every other in spare {
      if shown.score.is_no_more_than(other.score) {
        scores.is_no_worse(chosen, Pair { female: pair.female, male: other.male })
      }
    } by {
      scores.order_by_score(
        chosen,
        shown.score,
        Pair { female: pair.female, male: other.male },
        other.score,
      )
    }

    prove every other in spare {
      if other.score.is_no_more_than(shown.score) {
        scores.is_no_worse(Pair { female: pair.female, male: other.male }, chosen)
      }
    } by {
      scores.order_by_score(
        Pair { female: pair.female, male: other.male },
        other.score,
        chosen,
        shown.score,
      )
    }
  }
}
