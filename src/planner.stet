// Chooses pairs one at a time, scoring each as though the earlier ones had produced a cub.

part proofs/planner

import ./advice { Advice, Recommendation, RefusedPair }
import ./decisions { Couple, Decisions }
import ./founders { sum_to_one }
import ./gene_pool { GenePool }
import ./kinship { Ancestry }
import ./policy { Policy }
import ./promises {
  has_room, is_allowed, is_barred, is_best, is_best_first, is_fair_refusal, is_fit_pair,
  is_gene_pool, is_left, is_nobody_overbooked, shows,
}
import ./ranking { Ranking }
import ./requests { DeclinedRequest, are_answered }
import ./roster { Roster }
import ./scores { Pair, Scores }
import ./screening { Refusal }
import ./standby { Alternatives, alternatives_to, are_alternatives }
import ./worlds { is_always_within }

// The first `granted` of the advice's pairs are the requests that weren't declined.
pub data Outcome {
  advice: Advice,
  roster: Roster,
  granted: Size,
  declined: List<DeclinedRequest>,
  // One for each pair, or nothing if they weren't asked for.
  alternatives: List<Alternatives>,
}

pub fn recommend(
  ancestry: Ancestry,
  policy: Policy,
  decisions: Decisions,
  keeps_alternatives: Bool = false,
) -> Outcome {
  proved require decisions.requests.all(request => request.is_sound(ancestry.pedigree))

  claim every pair in result.advice.pairs {
    is_fit_pair(ancestry.pedigree, policy, pair.female, pair.male)
      and not is_barred(decisions, pair.female, pair.male)
  }

  claim result.advice.pairs.is_empty()
    or decisions.matings.size + result.advice.pairs.size <= policy.max_pairs
  claim is_nobody_overbooked(policy, decisions.matings, result.advice.pairs)
  claim every pair in result.advice.refused {
    is_fair_refusal(ancestry.pedigree, policy.limit, pair.female, pair.male, pair.reason)
      and not is_barred(decisions, pair.female, pair.male)
  }

  claim decisions.matings.size + result.advice.pairs.size >= policy.max_pairs or every pair: Pair {
    not is_left(
      pair, ancestry.pedigree.animals, policy, decisions, result.advice.pairs,
      result.advice.refused,
    )
  }

  claim is_best_first(
    ancestry, policy, decisions, result.granted, result.advice.pairs, result.advice.refused,
  )
  claim ancestry.pedigree.population().is_empty() or sum_to_one(result.advice.founders_after)

  claim result.granted <= min(result.advice.pairs.size, decisions.requests.size)
  claim are_answered(
    decisions.requests,
    result.advice.pairs[..result.granted],
    result.declined,
    ancestry.pedigree,
    policy,
    decisions,
  )

  claim if keeps_alternatives {
    are_alternatives(result.alternatives, ancestry, policy, decisions, result.advice.pairs)
  }

  var season = Season(ancestry, policy, decisions, keeps_alternatives)
  declined = season.take_requests()
  granted = season.roster.pairs.size

  while not season.roster.is_season_full() {
    // A later refusal or booking can't make an earlier choice wrong.
    invariant is_best_first(
      ancestry, policy, decisions, granted, season.roster.pairs, season.refused,
    )

    scores = season.gene_pool.scores(ancestry)
    spec before = season
    chosen = season.choose(scores)
    proof stays_best_first(
      ancestry, policy, decisions, granted, season.roster.pairs, before.refused, season.refused,
    )
    best = chosen else break
    prove is_best(
      best, scores, ancestry.pedigree, policy, decisions, season.roster.pairs, season.refused,
    )
    season.book(best, scores)
    proof adds_a_best_pair(
      ancestry, policy, decisions, granted, season.roster.pairs, season.refused, before.gene_pool,
      scores, best,
    )
  }

  founders_after = season.gene_pool.contributions(ancestry.pedigree)
  advice = Advice { pairs: season.roster.pairs, refused: season.refused, founders_after }
  Outcome { advice, roster: season.roster, granted, declined, alternatives: season.alternatives }
}

// A plan in the making.
type Season {
  ancestry: read Ancestry,
  roster: Roster,
  gene_pool: GenePool,
  // The pairs that could still be booked, if they're within the limit.
  open: List<Pair>,
  refused: List<RefusedPair> = [],
  keeps_alternatives: Bool,
  alternatives: List<Alternatives> = [],
}
  claim every pair in @roster.pairs {
    is_fit_pair(@ancestry.pedigree, @roster.policy, pair.female, pair.male)
      and not is_barred(@roster.decisions, pair.female, pair.male)
  }
  claim is_nobody_overbooked(@roster.policy, @roster.decisions.matings, @roster.pairs)
  claim is_gene_pool(@gene_pool, @ancestry.pedigree, @roster.decisions.matings, @roster.pairs)
  claim every pair in @open {
    is_allowed(pair, @ancestry.pedigree.animals, @roster.policy, @roster.decisions)
  }
  claim every pair in @open {
    has_room(
      pair, @ancestry.pedigree.animals, @roster.policy, @roster.decisions.matings, @roster.pairs,
    )
  }
  claim every pair: Pair {
    if is_left(
      pair, @ancestry.pedigree.animals, @roster.policy, @roster.decisions, @roster.pairs, @refused,
    ) {
      @open.has(pair)
    }
  }
  claim every pair in @refused {
    is_fair_refusal(@ancestry.pedigree, @roster.policy.limit, pair.female, pair.male, pair.reason)
      and not is_barred(@roster.decisions, pair.female, pair.male)
  }
  claim if @keeps_alternatives {
    are_alternatives(@alternatives, @ancestry, @roster.policy, @roster.decisions, @roster.pairs)
  }

fn Season.new(
  ancestry: Ancestry,
  policy: Policy,
  decisions: Decisions,
  keeps_alternatives: Bool,
) -> Season {
  pedigree = ancestry.pedigree
  gene_pool = GenePool(pedigree, decisions.matings)
  roster = Roster(pedigree, policy, decisions)
  Season { ancestry, open: roster.open_pairs(), roster, gene_pool, keeps_alternatives }
}

// Books each request that can be granted, and returns the others. One that the limit refuses stays
// open, so that it's only listed as refused if it would have been anyway.
fn Season.take_requests(edit self) -> List<DeclinedRequest> {
  proved require @roster.pairs.is_empty()
  proved require @roster.decisions.requests.all(request => request.is_sound(@ancestry.pedigree))

  claim identical(@ancestry, old @ancestry) and @roster.policy == old @roster.policy
  claim @roster.decisions == old @roster.decisions
  claim @roster.pairs.is_empty()
    or @roster.decisions.matings.size + @roster.pairs.size <= @roster.policy.max_pairs
  claim @roster.pairs.size + result.size == @roster.decisions.requests.size
  claim are_answered(
    @roster.decisions.requests, @roster.pairs, result, @ancestry.pedigree, @roster.policy,
    @roster.decisions,
  )
  claim is_best_first(
    @ancestry, @roster.policy, @roster.decisions, @roster.pairs.size, @roster.pairs, @refused,
  )

  var declined = List<DeclinedRequest>()
  for at, request in copy @roster.decisions.requests {
    invariant @roster.pairs.size + declined.size == at
    invariant are_answered(
      @roster.decisions.requests[..at],
      @roster.pairs,
      declined,
      @ancestry.pedigree,
      @roster.policy,
      @roster.decisions,
    )
    invariant identical(@ancestry, old @ancestry) and @roster.policy == old @roster.policy
    invariant @roster.decisions == old @roster.decisions
    invariant @roster.pairs.is_empty()
      or @roster.decisions.matings.size + @roster.pairs.size <= @roster.policy.max_pairs

    // Every pair so far was requested, so this just says that each has the score of its turn.
    invariant is_best_first(
      @ancestry, @roster.policy, @roster.decisions, @roster.pairs.size, @roster.pairs, @refused,
    )

    pedigree = @ancestry.pedigree
    Couple { female, male } = request
    match requests.objection(request, @roster) {
      some(reason) => declined.push(DeclinedRequest { female, male, reason })
      none => {
        pair = Pair { female: pedigree.known_position(female), male: pedigree.known_position(male) }
        scores = @gene_pool.scores(@ancestry)
        spec pool = @gene_pool
        proof may_grant_one_more(
          @ancestry, @roster.policy, @roster.decisions, @roster.pairs, @refused,
        )
        @book(pair, scores)
        proof adds_a_best_pair(
          @ancestry, @roster.policy, @roster.decisions, @roster.pairs.size, @roster.pairs, @refused,
          pool, scores, pair,
        )
      }
    }
  }

  declined
}

// Returns the best open pair that's within the limit. Any better ones move to `refused`.
fn Season.choose(edit self, scores: Scores) -> Pair? {
  proved require scores.cover(@ancestry.pedigree)

  claim if result is some(best) { @can_book(best) } else { @open.is_empty() }
  claim if result is some(best) {
    every pair in @open { scores.is_no_worse(best, pair) }
  }

  claim (old @refused).is_prefix_of(@refused)
  claim identical(@ancestry, old @ancestry) and @roster.policy == old @roster.policy
  claim @roster.decisions == old @roster.decisions and @roster.pairs == old @roster.pairs

  pedigree = @ancestry.pedigree
  var ranking = Ranking(@ancestry, scores, @open)
  var chosen: Pair? = none, reasons = Map<Pair, Refusal>()
  while chosen is none and ranking.next() is some(index) {
    invariant every pair, reason in reasons {
      is_allowed(pair, pedigree.animals, @roster.policy, @roster.decisions)
        and is_fair_refusal(
          pedigree,
          @roster.policy.limit,
          pedigree.animals[pair.female].id,
          pedigree.animals[pair.male].id,
          reason,
        )
    }

    invariant every at: Size {
      if at < @open.size and not reasons.has(@open[at]) {
        if chosen is some(best) { scores.is_no_worse(best, @open[at]) } else { ranking.has(at) }
      }
    }

    pair = @open[index]
    match screening.refusal(pedigree, pair.female, pair.male, @roster.policy.limit) {
      some(reason) => reasons[pair] = reason
      none => chosen = pair
    }
  }

  @open.retain(pair => not reasons.has(pair))
  for pair, reason in reasons {
    (female, male) = (pedigree.animals[pair.female].id, pedigree.animals[pair.male].id)
    @refused.push(RefusedPair { female, male, reason })
  }

  chosen
}

// Recommends the pair, counts their cub, and closes the pairs that this rules out.
fn Season.book(edit self, pair: Pair, scores: Scores) {
  proved require @can_book(pair)
  proved require @gene_pool.scores(@ancestry) returns _
  proved require identical(@gene_pool.scores(@ancestry), scores)

  claim identical(@ancestry, old @ancestry) and @roster.policy == old @roster.policy
  claim @roster.decisions == old @roster.decisions and @refused == old @refused
  claim @roster.pairs.size == old @roster.pairs.size + 1
    and @roster.pairs[..@roster.pairs.size - 1] == old @roster.pairs
  claim shows(@roster.pairs[@roster.pairs.size - 1], pair, scores, @ancestry.pedigree)

  @roster.book(Recommendation(pair, @ancestry, @gene_pool, scores))
  @gene_pool.add_cub(@ancestry.pedigree.tree, pair)
  if @keeps_alternatives { @alternatives.push(alternatives_to(pair, @roster, scores)) }

  @open.retain(other => not (@roster.is_taken(other.female) or @roster.is_full(other.male)))
}

spec fn Season.can_book(self, pair: Pair) -> Bool {
  pedigree = @ancestry.pedigree
  is_allowed(pair, pedigree.animals, @roster.policy, @roster.decisions)
    and has_room(pair, pedigree.animals, @roster.policy, @roster.decisions.matings, @roster.pairs)
    and is_always_within(@roster.policy.limit, pedigree.tree, pair.female, pair.male)
}
