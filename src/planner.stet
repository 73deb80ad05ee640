// Chooses pairs one at a time, scoring each as though the earlier ones had produced a cub.

part proofs/planner

import ./advice { Advice, Recommendation, RefusedPair }
import ./decisions { Couple, Decisions }
import ./founders { sum_to_one }
import ./gene_pool { GenePool }
import ./kinship { Ancestry }
import ./pedigree { Animal }
import ./policy { Policy }
import ./promises {
  has_room, is_allowed, is_barred, is_best, is_best_first, is_eligible, is_fair_refusal,
  is_fit_pair, is_gene_pool, is_left, is_nobody_overbooked, is_refused, shows,
}
import ./ranking { Ranking }
import ./requests { DeclinedRequest, are_answered }
import ./room
import ./scores { Pair, Scores }
import ./screening { Refusal }
import ./standby { Alternatives, alternatives_to, are_alternatives }
import ./worlds { is_always_within }

// The first `granted` of the advice's pairs are the requests that weren't declined.
pub data Outcome {
  advice: Advice,
  granted: Size,
  declined: List<DeclinedRequest>,
  // One for each pair, or nothing if they weren't asked for.
  alternatives: List<Alternatives>,
}

pub fn recommend(
  ancestry: Ancestry,
  policy: Policy,
  decisions: Decisions,
  keeps_alternatives: Bool = false,
) -> Outcome {
  proved require decisions.requests.all(request => request.is_sound(ancestry.pedigree))

  claim every pair in result.advice.pairs {
    is_fit_pair(ancestry.pedigree, policy, pair.female, pair.male)
      and not is_barred(decisions, pair.female, pair.male)
  }

  claim result.advice.pairs.is_empty()
    or decisions.matings.size + result.advice.pairs.size <= policy.max_pairs
  claim is_nobody_overbooked(policy, decisions.matings, result.advice.pairs)
  claim every pair in result.advice.refused {
    is_fair_refusal(ancestry.pedigree, policy.limit, pair.female, pair.male, pair.reason)
      and not is_barred(decisions, pair.female, pair.male)
  }

  claim decisions.matings.size + result.advice.pairs.size >= policy.max_pairs or every pair: Pair {
    not is_left(
      pair, ancestry.pedigree.animals, policy, decisions, result.advice.pairs,
      result.advice.refused,
    )
  }

  claim is_best_first(
    ancestry, policy, decisions, result.granted, result.advice.pairs, result.advice.refused,
  )
  claim ancestry.pedigree.population().is_empty() or sum_to_one(result.advice.founders_after)

  claim result.granted <= min(result.advice.pairs.size, decisions.requests.size)
  claim are_answered(
    decisions.requests,
    result.advice.pairs[..result.granted],
    result.declined,
    ancestry.pedigree,
    policy,
    decisions,
  )

  claim if keeps_alternatives {
    are_alternatives(result.alternatives, ancestry, policy, decisions, result.advice.pairs)
  }

  var season = Season(ancestry, policy, decisions, keeps_alternatives)
  declined = season.take_requests()
  granted = season.pairs.size

  while not room.is_season_full(policy, decisions.matings, season.pairs) {
    // A later refusal or booking can't make an earlier choice wrong.
    invariant is_best_first(ancestry, policy, decisions, granted, season.pairs, season.refused)

    scores = season.gene_pool.scores(ancestry)
    spec before = season
    chosen = season.choose(scores)
    proof stays_best_first(
      ancestry, policy, decisions, granted, season.pairs, before.refused, season.refused,
    )
    best = chosen else break
    prove is_best(best, scores, ancestry.pedigree, policy, decisions, season.pairs, season.refused)
    season.book(best, scores)
    proof adds_a_best_pair(
      ancestry, policy, decisions, granted, season.pairs, season.refused, before.gene_pool, scores,
      best,
    )
  }

  founders_after = season.gene_pool.contributions(ancestry.pedigree)
  advice = Advice { pairs: season.pairs, refused: season.refused, founders_after }
  Outcome { advice, granted, declined, alternatives: season.alternatives }
}

// A plan in the making.
type Season {
  ancestry: read Ancestry,
  policy: read Policy,
  decisions: read Decisions,
  gene_pool: GenePool,
  // The pairs that could still be booked, if they're within the limit.
  open: List<Pair>,
  pairs: List<Recommendation> = [],
  refused: List<RefusedPair> = [],
  // The refused pairs, by position.
  closed: List<Pair> = [],
  keeps_alternatives: Bool,
  alternatives: List<Alternatives> = [],
}
  claim every pair in @pairs {
    is_fit_pair(@ancestry.pedigree, @policy, pair.female, pair.male)
      and not is_barred(@decisions, pair.female, pair.male)
  }
  claim is_nobody_overbooked(@policy, @decisions.matings, @pairs)
  claim is_gene_pool(@gene_pool, @ancestry.pedigree, @decisions.matings, @pairs)
  claim every pair in @open {
    is_allowed(pair, @ancestry.pedigree.animals, @policy, @decisions)
  }
  claim every pair in @open {
    has_room(pair, @ancestry.pedigree.animals, @policy, @decisions.matings, @pairs)
  }
  claim every pair: Pair {
    if is_left(pair, @ancestry.pedigree.animals, @policy, @decisions, @pairs, @refused) {
      @open.has(pair)
    }
  }
  claim every pair in @refused {
    is_fair_refusal(@ancestry.pedigree, @policy.limit, pair.female, pair.male, pair.reason)
      and not is_barred(@decisions, pair.female, pair.male)
  }
  claim every pair in @closed {
    is_allowed(pair, @ancestry.pedigree.animals, @policy, @decisions)
  }
  claim every pair: Pair {
    if is_refused(pair, @ancestry.pedigree.animals, @refused) { @closed.has(pair) }
  }
  claim if @keeps_alternatives {
    are_alternatives(@alternatives, @ancestry, @policy, @decisions, @pairs)
  }

fn Season.new(
  ancestry: Ancestry,
  policy: Policy,
  decisions: Decisions,
  keeps_alternatives: Bool,
) -> Season {
  pedigree = ancestry.pedigree
  gene_pool = GenePool(pedigree, decisions.matings)
  open = open_pairs(pedigree.animals, policy, decisions)
  Season { ancestry, policy, decisions, gene_pool, open, keeps_alternatives }
}

// Books each request that can be granted, and returns the others. One that the limit refuses stays
// open, so that it's only listed as refused if it would have been anyway.
fn Season.take_requests(edit self) -> List<DeclinedRequest> {
  proved require @pairs.is_empty()
  proved require @decisions.requests.all(request => request.is_sound(@ancestry.pedigree))

  claim identical(@ancestry, old @ancestry) and @policy == old @policy
  claim @decisions == old @decisions
  claim @pairs.is_empty() or @decisions.matings.size + @pairs.size <= @policy.max_pairs
  claim @pairs.size + result.size == @decisions.requests.size
  claim are_answered(@decisions.requests, @pairs, result, @ancestry.pedigree, @policy, @decisions)
  claim is_best_first(@ancestry, @policy, @decisions, @pairs.size, @pairs, @refused)

  bars = Set.of(@decisions.bars)
  var declined = List<DeclinedRequest>()
  for at, request in @decisions.requests {
    invariant @pairs.size + declined.size == at
    invariant are_answered(
      @decisions.requests[..at],
      @pairs,
      declined,
      @ancestry.pedigree,
      @policy,
      @decisions,
    )
    invariant identical(@ancestry, old @ancestry) and @policy == old @policy
    invariant @decisions == old @decisions
    invariant @pairs.is_empty() or @decisions.matings.size + @pairs.size <= @policy.max_pairs

    // Every pair so far was requested, so this just says that each has the score of its turn.
    invariant is_best_first(@ancestry, @policy, @decisions, @pairs.size, @pairs, @refused)

    pedigree = @ancestry.pedigree
    Couple { female, male } = request
    match requests.objection(request, pedigree, @policy, @decisions, bars, @pairs) {
      some(reason) => declined.push(DeclinedRequest { female, male, reason })
      none => {
        pair = Pair { female: pedigree.known_position(female), male: pedigree.known_position(male) }
        scores = @gene_pool.scores(@ancestry)
        spec pool = @gene_pool
        proof may_grant_one_more(@ancestry, @policy, @decisions, @pairs, @refused)
        @book(pair, scores)
        proof adds_a_best_pair(
          @ancestry, @policy, @decisions, @pairs.size, @pairs, @refused, pool, scores, pair,
        )
      }
    }
  }

  declined
}

// Returns the best open pair that's within the limit. Any better ones move to `refused`.
fn Season.choose(edit self, scores: Scores) -> Pair? {
  proved require scores.cover(@ancestry.pedigree)

  claim if result is some(best) { @can_book(best) } else { @open.is_empty() }
  claim if result is some(best) {
    every pair in @open { scores.is_no_worse(best, pair) }
  }

  claim (old @refused).is_prefix_of(@refused)
  claim identical(@ancestry, old @ancestry) and @policy == old @policy
  claim @decisions == old @decisions and @pairs == old @pairs

  pedigree = @ancestry.pedigree
  var ranking = Ranking(@ancestry, scores, @open)
  var chosen: Pair? = none, reasons = Map<Pair, Refusal>()
  while chosen is none and ranking.next() is some(index) {
    invariant every pair, reason in reasons {
      is_allowed(pair, pedigree.animals, @policy, @decisions)
        and is_fair_refusal(
          pedigree,
          @policy.limit,
          pedigree.animals[pair.female].id,
          pedigree.animals[pair.male].id,
          reason,
        )
    }

    invariant every at: Size {
      if at < @open.size and not reasons.has(@open[at]) {
        if chosen is some(best) { scores.is_no_worse(best, @open[at]) } else { ranking.has(at) }
      }
    }

    pair = @open[index]
    match screening.refusal(pedigree, pair.female, pair.male, @policy.limit) {
      some(reason) => reasons[pair] = reason
      none => chosen = pair
    }
  }

  @open.retain(pair => not reasons.has(pair))
  for pair, reason in reasons {
    (female, male) = (pedigree.animals[pair.female].id, pedigree.animals[pair.male].id)
    @refused.push(RefusedPair { female, male, reason })
    @closed.push(pair)
  }

  chosen
}

// Recommends the pair, counts their cub, and closes the pairs that this rules out.
fn Season.book(edit self, pair: Pair, scores: Scores) {
  proved require @can_book(pair)
  proved require @gene_pool.scores(@ancestry) returns _
  proved require identical(@gene_pool.scores(@ancestry), scores)

  claim identical(@ancestry, old @ancestry) and @policy == old @policy
  claim @decisions == old @decisions and @refused == old @refused
  claim @pairs.size == old @pairs.size + 1 and @pairs[..@pairs.size - 1] == old @pairs
  claim shows(@pairs[@pairs.size - 1], pair, scores, @ancestry.pedigree)

  male_id = @ancestry.pedigree.animals[pair.male].id
  @pairs.push(Recommendation(pair, @ancestry, @gene_pool, scores))
  @gene_pool.add_cub(@ancestry.pedigree.tree, pair)
  if @keeps_alternatives {
    @alternatives.push(alternatives_to(pair, @open + @closed, scores))
  }

  is_male_full = room.is_male_full(male_id, @policy, @decisions.matings, @pairs)
  @open.retain(
    other => other.female != pair.female and not (is_male_full and other.male == pair.male)
  )
}

spec fn Season.can_book(self, pair: Pair) -> Bool {
  pedigree = @ancestry.pedigree
  is_allowed(pair, pedigree.animals, @policy, @decisions)
    and has_room(pair, pedigree.animals, @policy, @decisions.matings, @pairs)
    and is_always_within(@policy.limit, pedigree.tree, pair.female, pair.male)
}

// Returns the eligible pairs that aren't barred, and that the matings have left room for.
fn open_pairs(animals: [Animal], policy: Policy, decisions: Decisions) -> List<Pair> {
  claim every pair: Pair {
    result.has(pair) == is_left(pair, animals, policy, decisions, [], [])
  }

  bars = Set.of(decisions.bars)
  is_taken = animals.map(her => room.is_female_taken(her.id, decisions.matings, []))
  is_full = animals.map(him => room.is_male_full(him.id, policy, decisions.matings, []))

  var pairs = eligible_pairs(animals, policy)
  pairs.retain(pair => {
    couple = Couple { female: animals[pair.female].id, male: animals[pair.male].id }
    not (is_taken[pair.female] or is_full[pair.male] or bars.has(couple))
  })

  pairs
}

fn eligible_pairs(animals: [Animal], policy: Policy) -> List<Pair> {
  claim every pair in result { is_eligible(pair, animals, policy) }
  claim every pair: Pair {
    if is_eligible(pair, animals, policy) { result.has(pair) }
  }

  var pairs = List<Pair>()
  for female, her in animals {
    if her.sex is not :female or not policy.can_breed(her) { continue }
    for male, him in animals {
      invariant has_all_before(pairs, (female, male), animals, policy)

      if him.sex is :male
          and policy.can_breed(him)
          and policy.connects(her.location, him.location) {
        pairs.push(Pair { female, male })
      }
    }
  }

  pairs
}
