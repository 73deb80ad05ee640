// Chooses pairs one at a time, scoring each as though the earlier ones had produced a cub.

import ./founders { Contribution }
import ./fraction { Fraction }
import ./kinship { Ancestry, Relationship }
import ./pedigree { Animal }
import ./policy { Policy }
import ./ranking { Ranking }
import ./scores { Pair, ScoredAncestor, Scores }
import ./screening { Refusal }
import ./limit { Limit }

pub data Recommendation {
  female: Int,
  male: Int,
  // Their cub's mean kinship with the population, counting a cub for each earlier pair. Lower is
  // better, and means that the cub would carry rarer lines.
  score: Fraction,
  // The largest part is first, and the parts add up to the score.
  ancestors: List<ScoredAncestor>,
  // How the two are related to each other.
  relationship: Relationship,
}

pub data RefusedPair { female: Int, male: Int, reason: Refusal }

pub data Advice {
  // In the order that they were chosen. There are fewer than `max_pairs` only if no pair was left.
  pairs: List<Recommendation>,
  // The pairs that came up as the best choice, but were refused for their kinship.
  refused: List<RefusedPair>,
  // The population's founder contributions, if every recommended pair has one cub.
  founders_after: List<Contribution>,
}

pub fn recommend(ancestry: Ancestry, policy: Policy) -> Advice {
  pedigree = ancestry.pedigree
  var open = eligible_pairs(pedigree.animals, policy)
  var pairs = List<Recommendation>(), refused = List<RefusedPair>()

  // Each item is half of an animal's genes. So a living animal is listed twice, and a planned cub
  // lists each of its parents once.
  var gene_pool = pedigree.population() + pedigree.population()

  while pairs.size < policy.max_pairs {
    scores = Scores(ancestry, gene_pool)
    pair = choose(ancestry, scores, policy.limit, edit open, edit refused) else break
    pairs.push(describe(ancestry, scores, pair))
    gene_pool.extend([pair.female, pair.male])

    bookings = pairs.count(booked => booked.male == pedigree.animals[pair.male].id)
    open.retain(other => other.female != pair.female)
    if bookings >= policy.max_pairs_per_male { open.retain(other => other.male != pair.male) }
  }

  Advice { pairs, refused, founders_after: founders.of_group(pedigree, gene_pool) }
}

fn eligible_pairs(animals: [Animal], policy: Policy) -> List<Pair> {
  var pairs = List<Pair>()
  for female, her in animals {
    if her.sex is not :female or not policy.can_breed(her) { continue }
    for male, him in animals {
      if him.sex is :male
          and policy.can_breed(him)
          and policy.connects(her.location, him.location) {
        pairs.push(Pair { female, male })
      }
    }
  }

  pairs
}

// Returns the best open pair that's within the limit. Any better ones move to `refused`.
fn choose(
  ancestry: Ancestry,
  scores: Scores,
  limit: Limit,
  edit open: List<Pair>,
  edit refused: List<RefusedPair>,
) -> Pair? {
  animals = ancestry.pedigree.animals
  var ranking = Ranking(ancestry, scores, open)
  var chosen: Pair? = none, closed = Set<Pair>()
  while chosen is none and ranking.next() is some(index) {
    pair = open[index]
    if screening.refusal(ancestry.pedigree, pair.female, pair.male, limit) is some(reason) {
      refused.push(RefusedPair {
        female: animals[pair.female].id,
        male: animals[pair.male].id,
        reason,
      })

      closed.add(pair)
    } else {
      chosen = pair
    }
  }

  open.retain(pair => not closed.has(pair))
  chosen
}

fn describe(ancestry: Ancestry, scores: Scores, pair: Pair) -> Recommendation {
  Recommendation {
    female: ancestry.pedigree.animals[pair.female].id,
    male: ancestry.pedigree.animals[pair.male].id,
    score: scores.of(pair),
    ancestors: scores.explain(ancestry, pair),
    relationship: ancestry.relationship(pair.female, pair.male),
  }
}
