// The advice for the rest of a season, with what became of the keepers' decisions.

import ./advice { PlannedPair, Recommendation, RefusedPair }
import ./decisions { Decisions, Mating }
import ./founders { Contribution, sum_to_one }
import ./kinship { Ancestry }
import ./left_out { LeftOut }
import ./limit { Limit }
import ./pedigree { Pedigree }
import ./policy { Policy }
import ./promises { is_fair_refusal }
import ./requests { DeclinedRequest, are_answered }
import ./scratch { Scratch }
import ./screening
import ./season { Season, Turn }
import ./standby { are_turns_of }
import ./verdicts { Verdicts }
import ./worlds { is_always_within }

pub data Plan {
  // The granted requests and then the library's choices, in order. The matings aren't among them.
  pairs: List<PlannedPair>,
  // The pairs that came up as the library's best choice, but were refused for their kinship.
  refused: List<RefusedPair>,
  // The population's founder contributions, if every mating and every pair has one cub.
  founders_after: List<Contribution>,
  // Each female and male in a mating whom the limit would refuse, by her number and then his.
  warnings: List<RefusedPair>,
  // In the order that they were requested.
  declined: List<DeclinedRequest>,
  // Each available female of breeding age who has no mating or pair, by number.
  left_out: List<LeftOut>,
}

// The pairs, without their marks.
pub spec fn Plan.booked(self) -> [Recommendation] { @pairs.map(planned => planned.pair) }

pub spec fn Plan.granted(self) -> Int { @pairs.count(planned => planned.is_requested) }

pub fn Plan.new(ancestry: Ancestry, policy: Policy, decisions: Decisions) -> Plan {
  proved require decisions.are_sound(ancestry.pedigree)

  claim ancestry.pedigree.population().is_empty() or sum_to_one(result.founders_after)

  var season = Season(ancestry, policy, decisions), turns = List<Turn>(), scratch = Scratch {}
  first_pool = season.gene_pool
  declined = take_requests(edit season, edit turns, edit scratch)
  book_the_rest(edit season, edit turns, edit scratch)

  verdicts = Verdicts(ancestry.pedigree, policy.limit, season.refused)
  Plan {
    pairs: standby.for_pairs(season, turns, first_pool, verdicts, edit scratch),
    refused: season.refused,
    founders_after: season.gene_pool.contributions(ancestry.pedigree),
    warnings: warnings(ancestry.pedigree, policy.limit, decisions.matings, edit scratch),
    declined,
    left_out: left_out.females(season.roster, verdicts, edit scratch),
  }
}

// Books each request that can be granted, and returns the others. One that the limit refuses stays
// open, so that it's only listed as refused if it would have been anyway.
fn take_requests(
  edit season: Season,
  edit turns: List<Turn>,
  edit scratch: Scratch,
) -> List<DeclinedRequest> {
  spec ancestry = old season.ancestry
  spec policy = old season.roster.policy
  spec decisions = old season.roster.decisions

  proved require season.roster.pairs.is_empty() and turns.is_empty()
  proved require season.roster.decisions.requests.all(
    request => request.is_sound(season.ancestry.pedigree)
  )

  claim season.is_for(ancestry, policy, decisions) and are_turns_of(turns, season)
  claim season.granted == season.roster.pairs.size
  claim are_answered(
    decisions.requests, season.roster.pairs, result, ancestry.pedigree, policy, decisions,
  )

  var declined = List<DeclinedRequest>()
  for request in copy season.roster.decisions.requests {
    invariant season.is_for(ancestry, policy, decisions) and are_turns_of(turns, season)

    if requests.objection(request, season.roster, edit scratch) is some(reason) {
      declined.push(DeclinedRequest { female: request.female, male: request.male, reason })
    } else {
      turn = season.grant(request)
      turns.push(standby.trimmed(turn, season.roster))
    }
  }

  declined
}

fn book_the_rest(edit season: Season, edit turns: List<Turn>, edit scratch: Scratch) {
  spec before = old season

  proved require are_turns_of(turns, season)

  claim season.extends(before) and are_turns_of(turns, season) and season.is_over()

  while season.book_best(edit scratch) is some(turn) {
    invariant season.extends(before) and are_turns_of(turns, season)

    turns.push(standby.trimmed(turn, season.roster))
  }
}

fn warnings(
  pedigree: Pedigree,
  limit: Limit,
  matings: [Mating],
  edit scratch: Scratch,
) -> List<RefusedPair> {
  claim are_right_warnings(result, pedigree, limit, matings)

  var found = List<RefusedPair>()
  for at, mating in matings {
    her = pedigree.known_position(mating.female)
    for done, male in mating.males {
      invariant found.all(pair => is_true_warning(pair, pedigree, limit, matings))
      invariant every earlier in matings[..at] {
        earlier.males.all(id => is_warned_or_safe(found, pedigree, limit, earlier.female, id))
      }

      invariant mating.males[..done].all(
        id => is_warned_or_safe(found, pedigree, limit, mating.female, id)
      )

      him = pedigree.known_position(male)
      reason = screening.refusal(pedigree, her, him, limit, edit scratch) else continue
      found.push(RefusedPair { female: mating.female, male, reason })
    }
  }

  found.sort_by(pair => (pair.female, pair.male))
  found
}

// Whether each warning is true of a mating, and each mated pair that has none is within the limit.
pub spec fn are_right_warnings(
  shown: [RefusedPair],
  pedigree: Pedigree,
  limit: Limit,
  matings: [Mating],
) -> Bool {
  opaque

  shown.all(pair => is_true_warning(pair, pedigree, limit, matings)) and every mating in matings {
    every male in mating.males {
      is_warned_or_safe(shown, pedigree, limit, mating.female, male)
    }
  }
}

spec fn is_true_warning(
  pair: RefusedPair,
  pedigree: Pedigree,
  limit: Limit,
  matings: [Mating],
) -> Bool {
  is_fair_refusal(pedigree, limit, pair.female, pair.male, pair.reason)
    and matings.any(mating => mating.female == pair.female and mating.males.has(pair.male))
}

spec fn is_warned_or_safe(
  shown: [RefusedPair],
  pedigree: Pedigree,
  limit: Limit,
  female: Int,
  male: Int,
) -> Bool {
  her = pedigree.find(female) else return false
  him = pedigree.find(male) else return false
  shown.any(pair => pair.female == female and pair.male == male)
    or is_always_within(limit, pedigree.tree, her, him)
}
