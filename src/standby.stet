// Names the next best male for each pair of a finished plan.
//
// Who has room isn't known until the end, but a standby is scored at his pair's turn. So the
// plan keeps her other males' scores from each turn, and he's picked by those afterward.

part proofs/standby

import ./advice { PlannedPair, Recommendation }
import ./decisions { Decisions }
import ./gene_pool { GenePool }
import ./kinship { Ancestry }
import ./limit { Limit }
import ./pedigree { Pedigree }
import ./policy { Policy }
import ./promises {
  is_allowed, is_barred, is_fit_pair, is_gene_pool, is_spare, is_undecided, may_be_refused,
  positions_of, shows, uses_of_male,
}
import ./ranking { Ranking }
import ./roster { Roster }
import ./scores { Pair, Scores }
import ./scratch { Scratch }
import ./season { Season, Turn }
import ./verdicts { Verdicts, is_refusable, is_undecided_as }
import ./worlds { is_always_within }

// Returns a turn that was just taken, with only the scores that its standby could need.
pub fn trimmed(turn: Turn, roster: Roster) -> Turn {
  claim result.pair == turn.pair
  claim keeps_her_scores(
    result.scores, turn.scores, turn.pair.female, roster.pedigree, roster.policy, roster.decisions,
    roster.pairs,
  )

  her = turn.pair.female
  males = roster.spare_pairs(her).map(other => other.male)
  Turn { pair: turn.pair, scores: turn.scores.only([her] + males) }
}

// Returns each pair of a finished season with its standby, given each one's turn. The pool is the
// one that the season began with, and gains its cubs again, to explain each standby's score.
pub fn for_pairs(
  season: Season,
  turns: [Turn],
  take pool: GenePool,
  verdicts: Verdicts,
  edit scratch: Scratch,
) -> List<PlannedPair> {
  spec policy = season.roster.policy
  spec decisions = season.roster.decisions
  spec pairs = season.roster.pairs

  proved require are_turns_of(turns, season)
  proved require verdicts.are_for(season.ancestry.pedigree, policy.limit)

  claim result.map(planned => planned.pair) == pairs
  claim result.count(planned => planned.is_requested) == season.granted
  claim every at, planned in result {
    planned.is_requested == (at < season.granted)
      and is_fit_standby(
        planned.standby, planned.pair, season.ancestry.pedigree, policy, decisions, pairs,
      )
      and has_best_standby_and_undecided(planned, at, season.ancestry, policy, decisions, pairs)
  }

  (ancestry, roster) = (season.ancestry, season.roster)
  var planned = List<PlannedPair>()
  for at, turn in turns {
    invariant planned.map(done => done.pair) == pairs[..at]
    invariant planned.count(done => done.is_requested) == min(at, season.granted)
    invariant every index, done in planned {
      done.is_requested == (index < season.granted)
        and is_fit_standby(done.standby, pairs[index], ancestry.pedigree, policy, decisions, pairs)
        and has_best_standby_and_undecided(done, index, ancestry, policy, decisions, pairs)
    }

    others = roster.spare_pairs(turn.pair.female).filter(other => other != turn.pair)
    proof keeps_spare_scores(turn, at, ancestry, policy, decisions, pairs)
    (best, undecided) = first_cleared(others, ancestry, turn.scores, verdicts, edit scratch)
    planned.push(PlannedPair {
      pair: roster.pairs[at],
      is_requested: at < season.granted,
      standby: best.map(other => Recommendation(other, ancestry, pool, turn.scores)),
      undecided,
    })

    proof is_right_standby(planned[at], best, others, turn, at, ancestry, policy, decisions, pairs)
    pool.add_cub(ancestry.pedigree.tree, turn.pair)
  }

  planned
}

// Goes through her pairs from the best, as the season does, until the limit clears one. Returns
// that pair, and the numbers of the undecided males who came before it.
fn first_cleared(
  pairs: [Pair],
  ancestry: Ancestry,
  scores: Scores,
  verdicts: Verdicts,
  edit scratch: Scratch,
) -> (Pair?, List<Int>) {
  spec pedigree = ancestry.pedigree

  proved require identical(verdicts.pedigree, pedigree)
  proved require every pair in pairs {
    max(pair.female, pair.male) < pedigree.animals.size and scores.mean_kinships.has(pair.male)
  }

  claim is_first_cleared(result.0, result.1, pairs, scores, pedigree, verdicts.limit)

  var ranking = Ranking(ancestry, scores, pairs), best: Pair? = none, undecided = List<Int>()
  while best is none and ranking.next() is some(index) {
    invariant if best is some(chosen) {
      pairs.has(chosen)
        and is_always_within(verdicts.limit, pedigree.tree, chosen.female, chosen.male)
    }

    invariant every at: Size {
      if at < pairs.size and not is_passed_over(pairs[at], undecided, pedigree, verdicts.limit) {
        if best is some(chosen) { scores.is_no_worse(chosen, pairs[at]) } else { ranking.has(at) }
      }
    }

    invariant every id in undecided {
      any pair in pairs {
        is_undecided_as(id, pair, pedigree, verdicts.limit)
          and if best is some(chosen) {
            scores.is_no_worse(pair, chosen)
          } else {
            every at: Size {
              if ranking.has(at) { at < pairs.size and scores.is_no_worse(pair, pairs[at]) }
            }
          }
      }
    }

    if verdicts.clears(pairs[index], edit undecided, edit scratch) { best = pairs[index] }
  }

  (best, undecided.sorted())
}

// Whether any standby is another male who may be paired with her, and has room in the finished
// plan.
pub spec fn is_fit_standby(
  standby: Recommendation?,
  pair: Recommendation,
  pedigree: Pedigree,
  policy: Policy,
  decisions: Decisions,
  booked: [Recommendation],
) -> Bool {
  shown = standby else return true
  shown.female == pair.female
    and can_stand_by(shown.male, pair, pedigree, policy, decisions, booked)
}

spec fn can_stand_by(
  male: Int,
  pair: Recommendation,
  pedigree: Pedigree,
  policy: Policy,
  decisions: Decisions,
  booked: [Recommendation],
) -> Bool {
  male != pair.male
    and is_fit_pair(pedigree, policy, pair.female, male)
    and not is_barred(decisions, pair.female, male)
    and uses_of_male(male, decisions.matings, booked) < policy.max_pairs_per_male
}

// Whether the standby for the pair at this turn is scored with the cubs that came before it, and no
// male who's sure to be cleared was passed over for a worse one or for nobody. One who's undecided
// may be, but then he's named.
pub spec fn has_best_standby_and_undecided(
  planned: PlannedPair,
  turn: Int,
  ancestry: Ancestry,
  policy: Policy,
  decisions: Decisions,
  booked: [Recommendation],
) -> Bool {
  opaque

  pedigree = ancestry.pedigree
  pair = booked.get(turn) else return false
  any pool: GenePool {
    is_gene_pool(pool, pedigree, decisions.matings, booked[..turn])
      and pool.scores(ancestry) returns _
      and has_lowest_score(
        planned.standby,
        pair,
        pool.scores(ancestry),
        pedigree,
        policy,
        decisions,
        booked,
      )
      and names_undecided(planned, pair, pool.scores(ancestry), pedigree, policy, decisions, booked)
  }
}

spec fn has_lowest_score(
  standby: Recommendation?,
  pair: Recommendation,
  scores: Scores,
  pedigree: Pedigree,
  policy: Policy,
  decisions: Decisions,
  booked: [Recommendation],
) -> Bool {
  opaque

  female = pedigree.find(pair.female) else return false
  is_scored = if standby is some(shown) {
    positions_of(shown, pedigree) is some(best) and scores.gives(best, shown.score)
  } else {
    true
  }

  is_scored and every male, him in pedigree.animals {
    if can_stand_by(him.id, pair, pedigree, policy, decisions, booked)
        and not may_be_refused(pair.female, him.id, pedigree, policy) {
      standby is some(shown)
        and positions_of(shown, pedigree) is some(best)
        and scores.is_no_worse(best, Pair { female, male })
    }
  }
}

// Whether each male who's named is undecided, could otherwise stand by and scores no worse than any
// standby, and every such male who scores better is named. It says nothing more of ties.
spec fn names_undecided(
  planned: PlannedPair,
  pair: Recommendation,
  scores: Scores,
  pedigree: Pedigree,
  policy: Policy,
  decisions: Decisions,
  booked: [Recommendation],
) -> Bool {
  opaque

  female = pedigree.find(pair.female) else return false
  best = if planned.standby is some(shown) { positions_of(shown, pedigree) } else { none }
  planned.undecided.all(id => pedigree.find(id) is not none)
    and every male, him in pedigree.animals {
      other = Pair { female, male }
      is_passed_over = him.id != pair.male
        and is_allowed(other, pedigree.animals, policy, decisions)
        and uses_of_male(him.id, decisions.matings, booked) < policy.max_pairs_per_male
        and is_undecided(pedigree, policy.limit, pair.female, him.id)
      if planned.undecided.has(him.id) {
        is_passed_over
          and (if best is some(chosen) { scores.is_no_worse(other, chosen) } else { true })
      } else {
        not is_passed_over or (best is some(chosen) and scores.is_no_worse(chosen, other))
      }
    }
}
