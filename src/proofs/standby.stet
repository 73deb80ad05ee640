// Why the best of a pair's alternatives is the best of all the males who could stand by.

part of standby

// Whether each pair has a list of its alternatives, with the scores of its turn.
pub spec fn are_alternatives(
  lists: [Alternatives],
  ancestry: Ancestry,
  policy: Policy,
  decisions: Decisions,
  pairs: [Recommendation],
) -> Bool {
  lists.size == pairs.size and every at, shown in pairs {
    are_of_turn(lists[at], shown, ancestry, policy, decisions, pairs[..at])
  }
}

pub spec fn are_of_turn(
  listed: Alternatives,
  shown: Recommendation,
  ancestry: Ancestry,
  policy: Policy,
  decisions: Decisions,
  earlier: [Recommendation],
) -> Bool {
  opaque

  pedigree = ancestry.pedigree
  pair = positions_of(shown, pedigree) else return false
  any pool: GenePool {
    is_gene_pool(pool, pedigree, decisions.matings, earlier)
      and pool.scores(ancestry) returns _
      and are_her_others(listed, pair, pool.scores(ancestry), pedigree, policy, decisions, earlier)
  }
}

// Whether these have her scores with each male who had room once she was booked.
pub spec fn are_her_others(
  kept: Scores,
  pair: Pair,
  scores: Scores,
  pedigree: Pedigree,
  policy: Policy,
  decisions: Decisions,
  earlier: [Recommendation],
) -> Bool {
  opaque

  kept.agree_with(scores, pair.female) and every male: Size {
    if male != pair.male
        and is_spare(
          Pair { female: pair.female, male },
          pedigree.animals,
          policy,
          decisions,
          earlier,
        ) {
      kept.agree_with(scores, male)
    }
  }
}
