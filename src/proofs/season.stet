// Why a plan stays in order, with the best pair first, as pairs and refusals are added to it.

part of season

pub spec fn Season.is_for(self, ancestry: Ancestry, policy: Policy, decisions: Decisions) -> Bool {
  identical(@ancestry, ancestry) and @roster.is_for(ancestry.pedigree, policy, decisions)
}

// Whether the season is full, or has refused every pair that it could still book.
pub spec fn Season.is_over(self) -> Bool {
  @roster.decisions.matings.size + @roster.pairs.size >= @roster.policy.max_pairs
    or every pair: Pair {
      not is_left(
        pair, @ancestry.pedigree.animals, @roster.policy, @roster.decisions, @roster.pairs,
        @refused,
      )
    }
}

// Whether this is the same season, with the same requests granted and perhaps more pairs chosen.
pub spec fn Season.extends(self, before: Season) -> Bool {
  @is_for(before.ancestry, before.roster.policy, before.roster.decisions)
    and @granted == before.granted
    and @roster.pairs[..@granted] == before.roster.pairs[..@granted]
}

// Whether this is the same season, with the turn's pair added.
pub spec fn Season.follows(self, before: Season, turn: Turn) -> Bool {
  earlier = before.roster.pairs
  @is_for(before.ancestry, before.roster.policy, before.roster.decisions)
    and @roster.pairs.size == earlier.size + 1
    and @roster.pairs[..earlier.size] == earlier
    and before.gene_pool.scores(@ancestry) returns _
    and identical(before.gene_pool.scores(@ancestry), turn.scores)
    and shows(@roster.pairs[earlier.size], turn.pair, turn.scores, @ancestry.pedigree)
}

spec fn Season.can_book(self, pair: Pair) -> Bool {
  pedigree = @ancestry.pedigree
  is_allowed(pair, pedigree.animals, @roster.policy, @roster.decisions)
    and has_room(pair, pedigree.animals, @roster.policy, @roster.decisions.matings, @roster.pairs)
    and is_always_within(@roster.policy.limit, pedigree.tree, pair.female, pair.male)
}

proof fn stays_best_first(
  ancestry: Ancestry,
  policy: Policy,
  decisions: Decisions,
  granted: Int,
  pairs: [Recommendation],
  refused: [RefusedPair],
  more: [RefusedPair],
) {
  require is_best_first(ancestry, policy, decisions, granted, pairs, refused),
    refused.is_prefix_of(more)

  claim is_best_first(ancestry, policy, decisions, granted, pairs, more)
}

proof fn may_grant_one_more(
  ancestry: Ancestry,
  policy: Policy,
  decisions: Decisions,
  pairs: [Recommendation],
  refused: [RefusedPair],
) {
  require is_best_first(ancestry, policy, decisions, pairs.size, pairs, refused)

  claim is_best_first(ancestry, policy, decisions, pairs.size + 1, pairs, refused)
}

proof fn adds_a_best_pair(
  ancestry: Ancestry,
  policy: Policy,
  decisions: Decisions,
  granted: Int,
  pairs: [Recommendation],
  refused: [RefusedPair],
  pool: GenePool,
  scores: Scores,
  pair: Pair,
) {
  require not pairs.is_empty()

  spec earlier = pairs[..pairs.size - 1]

  require is_best_first(ancestry, policy, decisions, granted, earlier, refused)
  require is_gene_pool(pool, ancestry.pedigree, decisions.matings, earlier)
  require pool.scores(ancestry) returns _ and identical(pool.scores(ancestry), scores)
  require shows(pairs[earlier.size], pair, scores, ancestry.pedigree)
  require earlier.size < granted
    or is_best(pair, scores, ancestry.pedigree, policy, decisions, earlier, refused)

  claim is_best_first(ancestry, policy, decisions, granted, pairs, refused)
}
