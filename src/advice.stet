// The pairs that the caller is told about, by studbook number.

import ./founders { Contribution }
import ./fraction { Fraction }
import ./gene_pool { GenePool, ScoredAncestor }
import ./kinship { Ancestry, Relationship }
import ./scores { Pair, Scores }
import ./screening { Refusal }

pub data Recommendation {
  female: Int,
  male: Int,
  // Their cub's mean kinship with the population, counting a cub for each earlier pair. Lower is
  // better, and means that the cub would carry rarer lines.
  score: Fraction,
  // The largest part is first, and the parts add up to the score.
  ancestors: List<ScoredAncestor>,
  // How the two are related to each other.
  relationship: Relationship,
}

// Describes a pair, given the pool that the scores came from.
pub fn Recommendation.new(
  pair: Pair,
  ancestry: Ancestry,
  pool: GenePool,
  scores: Scores,
) -> Recommendation {
  claim result.female == ancestry.pedigree.animals[pair.female].id
  claim result.male == ancestry.pedigree.animals[pair.male].id
  claim scores.gives(pair, result.score)

  Recommendation {
    female: ancestry.pedigree.animals[pair.female].id,
    male: ancestry.pedigree.animals[pair.male].id,
    score: scores.of(pair),
    ancestors: pool.explain(ancestry, pair),
    relationship: ancestry.relationship(pair.female, pair.male),
  }
}

pub data PlannedPair {
  pair: Recommendation,
  is_requested: Bool,
  // She with her next best male who's within the limit and has room in the finished plan, scored
  // at this pair's turn. He isn't booked, so he may stand by for others too.
  standby: Recommendation?,
  // Each male who was only refused as undecided, and would be the standby if he alone were cleared
  // as well, by number. More trials may clear them.
  undecided: List<Int>,
}

pub data RefusedPair { female: Int, male: Int, reason: Refusal }

pub data Advice {
  // In the order that they were chosen. There are fewer than `max_pairs` only if no pair was left.
  pairs: List<Recommendation>,
  // The pairs that came up as the best choice, but were refused for their kinship.
  refused: List<RefusedPair>,
  // The population's founder contributions, if every recommended pair has one cub.
  founders_after: List<Contribution>,
}
