// Why a plan stays in order, with the best pair first, as pairs and refusals are added to it.

part of planner

proof fn stays_best_first(
  ancestry: Ancestry,
  policy: Policy,
  decisions: Decisions,
  granted: Int,
  pairs: [Recommendation],
  refused: [RefusedPair],
  more: [RefusedPair],
) {
  require is_best_first(ancestry, policy, decisions, granted, pairs, refused),
    refused.is_prefix_of(more)

  claim is_best_first(ancestry, policy, decisions, granted, pairs, more)
}

proof fn may_grant_one_more(
  ancestry: Ancestry,
  policy: Policy,
  decisions: Decisions,
  pairs: [Recommendation],
  refused: [RefusedPair],
) {
  require is_best_first(ancestry, policy, decisions, pairs.size, pairs, refused)

  claim is_best_first(ancestry, policy, decisions, pairs.size + 1, pairs, refused)
}

proof fn adds_a_best_pair(
  ancestry: Ancestry,
  policy: Policy,
  decisions: Decisions,
  granted: Int,
  pairs: [Recommendation],
  refused: [RefusedPair],
  pool: GenePool,
  scores: Scores,
  pair: Pair,
) {
  require not pairs.is_empty()

  spec earlier = pairs[..pairs.size - 1]

  require is_best_first(ancestry, policy, decisions, granted, earlier, refused)
  require is_gene_pool(pool, ancestry.pedigree, decisions.matings, earlier)
  require pool.scores(ancestry) returns _ and identical(pool.scores(ancestry), scores)
  require shows(pairs[earlier.size], pair, scores, ancestry.pedigree)
  require earlier.size < granted
    or is_best(pair, scores, ancestry.pedigree, policy, decisions, earlier, refused)

  claim is_best_first(ancestry, policy, decisions, granted, pairs, refused)
}
