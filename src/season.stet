// Chooses pairs one at a time, scoring each as though the earlier ones had produced a cub.

part proofs/season

import ./advice { Advice, Recommendation, RefusedPair }
import ./decisions { Couple, Decisions }
import ./founders
import ./gene_pool { GenePool }
import ./kinship { Ancestry }
import ./policy { Policy }
import ./promises {
  has_room, is_allowed, is_barred, is_best, is_best_first, is_fair_refusal, is_fit_pair,
  is_gene_pool, is_left, is_nobody_overbooked, shows,
}
import ./ranking { Ranking }
import ./requests { is_grantable }
import ./roster { Roster }
import ./scores { Pair, Scores }
import ./scratch { Scratch }
import ./screening { Refusal }
import ./worlds { is_always_within }

// Proposes a whole season, with nothing decided beforehand.
pub fn recommend(ancestry: Ancestry, policy: Policy) -> Advice {
  // With nothing to score, setting up a season would take most of the call. These are the founders
  // that its gene pool would give.
  if policy.max_pairs == 0 {
    founders_now = founders.of_group(ancestry.pedigree, ancestry.pedigree.population())
    return Advice { pairs: [], refused: [], founders_after: founders_now }
  }

  decisions = Decisions {}
  var season = Season(ancestry, policy, decisions), scratch = Scratch {}
  while season.book_best(edit scratch) is not none {
    invariant season.is_for(ancestry, policy, decisions) and season.granted == 0
  }

  founders_after = season.gene_pool.contributions(ancestry.pedigree)
  Season { roster, refused, .. } = take season
  Advice { pairs: roster.into_pairs(), refused, founders_after }
}

// A pair that was booked, and the scores just before its cub was counted.
pub data Turn { pair: Pair, scores: Scores }

// A plan in the making.
pub type Season {
  pub readonly ancestry: read Ancestry,
  pub readonly roster: Roster,
  pub readonly gene_pool: GenePool,
  // The pairs that could still be booked, if they're within the limit.
  open: List<Pair>,
  pub readonly refused: List<RefusedPair> = [],
  // How many of the roster's pairs were requested. Those come first.
  pub readonly granted: Size = 0,
}
  claim identical(@roster.pedigree, @ancestry.pedigree)
  claim @roster.pairs.is_empty()
    or @roster.decisions.matings.size + @roster.pairs.size <= @roster.policy.max_pairs
  claim @granted <= @roster.pairs.size
  claim is_best_first(
    @ancestry, @roster.policy, @roster.decisions, @granted, @roster.pairs, @refused,
  )
  claim every pair in @roster.pairs {
    is_fit_pair(@ancestry.pedigree, @roster.policy, pair.female, pair.male)
      and not is_barred(@roster.decisions, pair.female, pair.male)
  }
  claim is_nobody_overbooked(@roster.policy, @roster.decisions.matings, @roster.pairs)
  claim is_gene_pool(@gene_pool, @ancestry.pedigree, @roster.decisions.matings, @roster.pairs)
  claim every pair in @open {
    is_allowed(pair, @ancestry.pedigree.animals, @roster.policy, @roster.decisions)
  }
  claim every pair in @open {
    has_room(
      pair, @ancestry.pedigree.animals, @roster.policy, @roster.decisions.matings, @roster.pairs,
    )
  }
  claim @roster.is_season_full() or every pair: Pair {
    if is_left(
      pair, @ancestry.pedigree.animals, @roster.policy, @roster.decisions, @roster.pairs, @refused,
    ) {
      @open.has(pair)
    }
  }
  claim every pair in @refused {
    is_fair_refusal(@ancestry.pedigree, @roster.policy.limit, pair.female, pair.male, pair.reason)
      and not is_barred(@roster.decisions, pair.female, pair.male)
  }

pub fn Season.new(ancestry: Ancestry, policy: Policy, decisions: Decisions) -> Season {
  claim result.is_for(ancestry, policy, decisions) and result.roster.pairs.is_empty()

  roster = Roster(ancestry.pedigree, policy, decisions)
  gene_pool = GenePool(ancestry.pedigree, decisions.matings)
  Season { ancestry, open: roster.open_pairs(), roster, gene_pool }
}

// Books a request that there's no objection to. Requests come before the library's choices.
pub fn Season.grant(edit self, request: Couple) -> Turn {
  proved require @granted == @roster.pairs.size
  proved require is_grantable(request, @roster)

  claim @follows(old self, result) and @granted == old @granted + 1
  claim @roster.pairs[old @granted].female == request.female
  claim @roster.pairs[old @granted].male == request.male

  pair = Pair {
    female: @ancestry.pedigree.known_position(request.female),
    male: @ancestry.pedigree.known_position(request.male),
  }

  scores = @gene_pool.scores(@ancestry)
  @book(pair, scores, is_requested: true)
  Turn { pair, scores }
}

// Books the best pair that's left. Returns none if the season is full, or the limit refuses them
// all.
pub fn Season.book_best(edit self, edit scratch: Scratch) -> Turn? {
  claim @granted == old @granted
  claim if result is some(turn) {
    @follows(old self, turn)
  } else {
    @is_for(old @ancestry, old @roster.policy, old @roster.decisions)
      and @roster.pairs == old @roster.pairs
      and @is_over()
  }

  if @roster.is_season_full() {
    @open = []  // This can be large, and a plan still has slow work to do.
    return none
  }

  scores = @gene_pool.scores(@ancestry)
  pair = try @choose(scores, edit scratch)
  @book(pair, scores, is_requested: false)
  Turn { pair, scores }
}

// Returns the best open pair that's within the limit. Any better ones move to `refused`.
fn Season.choose(edit self, scores: Scores, edit scratch: Scratch) -> Pair? {
  proved require scores.cover(@ancestry.pedigree)

  claim if result is some(best) { @can_book(best) } else { @open.is_empty() }
  claim if result is some(best) {
    every pair in @open { scores.is_no_worse(best, pair) }
  }

  claim identical(@ancestry, old @ancestry) and identical(@roster, old @roster)
  claim identical(@gene_pool, old @gene_pool) and @granted == old @granted

  pedigree = @ancestry.pedigree
  var ranking = Ranking(@ancestry, scores, @open)
  var chosen: Pair? = none, reasons = Map<Pair, Refusal>()
  while chosen is none and ranking.next() is some(index) {
    invariant every pair, reason in reasons {
      is_allowed(pair, pedigree.animals, @roster.policy, @roster.decisions)
        and is_fair_refusal(
          pedigree,
          @roster.policy.limit,
          pedigree.animals[pair.female].id,
          pedigree.animals[pair.male].id,
          reason,
        )
    }

    invariant every at: Size {
      if at < @open.size and not reasons.has(@open[at]) {
        if chosen is some(best) { scores.is_no_worse(best, @open[at]) } else { ranking.has(at) }
      }
    }

    pair = @open[index]
    match screening.refusal(pedigree, pair.female, pair.male, @roster.policy.limit, edit scratch) {
      some(reason) => reasons[pair] = reason
      none => chosen = pair
    }
  }

  spec earlier = @refused
  @open.retain(pair => not reasons.has(pair))
  for pair, reason in reasons {
    (female, male) = (pedigree.animals[pair.female].id, pedigree.animals[pair.male].id)
    @refused.push(RefusedPair { female, male, reason })
  }

  proof stays_best_first(
    @ancestry, @roster.policy, @roster.decisions, @granted, @roster.pairs, earlier, @refused,
  )
  chosen
}

// Recommends the pair, counts their cub, and closes the pairs that this rules out.
fn Season.book(edit self, pair: Pair, scores: Scores, is_requested: Bool) {
  proved require @can_book(pair) and not @roster.is_season_full()
  proved require @gene_pool.scores(@ancestry) returns _
  proved require identical(@gene_pool.scores(@ancestry), scores)
  proved require if is_requested {
    @granted == @roster.pairs.size
  } else {
    is_best(
      pair, scores, @ancestry.pedigree, @roster.policy, @roster.decisions, @roster.pairs, @refused,
    )
  }

  claim @follows(old self, Turn { pair, scores })
  claim @granted == old @granted + if is_requested { 1 } else { 0 }

  spec pool = @gene_pool
  if is_requested {
    proof may_grant_one_more(@ancestry, @roster.policy, @roster.decisions, @roster.pairs, @refused)
    @granted += 1
  }

  @roster.book(Recommendation(pair, @ancestry, @gene_pool, scores))
  @gene_pool.add_cub(@ancestry.pedigree.tree, pair)
  @open.retain(other => not (@roster.is_taken(other.female) or @roster.is_full(other.male)))
  proof adds_a_best_pair(
    @ancestry, @roster.policy, @roster.decisions, @granted, @roster.pairs, @refused, pool, scores,
    pair,
  )
}
