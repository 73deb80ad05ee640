// Why the best of a pair's alternatives is the best of all the males who could stand by.

part of standby

// Whether each pair has a list of its alternatives, with the scores of its turn.
pub spec fn are_alternatives(
  lists: [Alternatives],
  ancestry: Ancestry,
  policy: Policy,
  decisions: Decisions,
  pairs: [Recommendation],
) -> Bool {
  lists.size == pairs.size and every at, shown in pairs {
    are_of_turn(lists[at], shown, ancestry, policy, decisions, pairs[..at])
  }
}

pub spec fn are_of_turn(
  listed: Alternatives,
  shown: Recommendation,
  ancestry: Ancestry,
  policy: Policy,
  decisions: Decisions,
  earlier: [Recommendation],
) -> Bool {
  opaque

  pedigree = ancestry.pedigree
  pair = positions_of(shown, pedigree) else return false
  any pool: GenePool {
    is_gene_pool(pool, pedigree, decisions.matings, earlier)
      and pool.scores(ancestry) returns _
      and are_her_others(listed, pair, pool.scores(ancestry), pedigree, policy, decisions, earlier)
  }
}

// Whether these are her other males with their scores, less any who are full.
pub spec fn are_her_others(
  listed: Alternatives,
  pair: Pair,
  scores: Scores,
  pedigree: Pedigree,
  policy: Policy,
  decisions: Decisions,
  earlier: [Recommendation],
) -> Bool {
  opaque

  animals = pedigree.animals
  are_true = listed.scores.agree_with(scores, pair.female) and every other in listed.pairs {
    other.female == pair.female
      and other != pair
      and is_allowed(other, animals, policy, decisions)
      and listed.scores.agree_with(scores, other.male)
  }

  are_true and every male, him in animals {
    other = Pair { female: pair.female, male }
    if other != pair
        and is_allowed(other, animals, policy, decisions)
        and uses_of_male(him.id, decisions.matings, earlier) < policy.max_pairs_per_male {
      listed.pairs.has(other)
    }
  }
}
