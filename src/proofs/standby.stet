// Why the best of a pair's alternatives is the best of all the males who could stand by.

part of standby

// Whether each of the season's pairs has its turn, with the scores that a standby could need.
pub spec fn are_turns_of(turns: [Turn], season: Season) -> Bool {
  roster = season.roster
  turns.size == roster.pairs.size and every at, shown in roster.pairs {
    is_turn_of(
      turns[at],
      shown,
      season.ancestry,
      roster.policy,
      roster.decisions,
      roster.pairs[..at],
    )
  }
}

spec fn is_turn_of(
  turn: Turn,
  shown: Recommendation,
  ancestry: Ancestry,
  policy: Policy,
  decisions: Decisions,
  earlier: [Recommendation],
) -> Bool {
  opaque

  pedigree = ancestry.pedigree
  positions_of(shown, pedigree) == turn.pair and any pool: GenePool {
    is_gene_pool(pool, pedigree, decisions.matings, earlier)
      and pool.scores(ancestry) returns _
      and keeps_her_others(
        turn.scores,
        turn.pair,
        pool.scores(ancestry),
        pedigree,
        policy,
        decisions,
        earlier,
      )
  }
}

// Whether these have her scores with each male who had room once she was booked.
spec fn keeps_her_others(
  kept: Scores,
  pair: Pair,
  scores: Scores,
  pedigree: Pedigree,
  policy: Policy,
  decisions: Decisions,
  earlier: [Recommendation],
) -> Bool {
  opaque

  kept.agree_with(scores, pair.female) and every male: Size {
    if male != pair.male
        and is_spare(
          Pair { female: pair.female, male },
          pedigree.animals,
          policy,
          decisions,
          earlier,
        ) {
      kept.agree_with(scores, male)
    }
  }
}
