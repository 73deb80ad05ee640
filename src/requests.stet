// Decides whether a pair that the keepers want can be booked.

import ./advice { Recommendation }
import ./decisions { Couple, Decisions }
import ./pedigree { Pedigree }
import ./policy { Policy }
import ./promises {
  can_meet, is_barred, is_breeding_female, is_breeding_male, is_fit_pair, uses_of_female,
  uses_of_male,
}
import ./roster { Roster }
import ./scores { Pair }
import ./scratch { Scratch }
import ./screening { Refusal }

// Why a request was declined. It's the first of these that applied at the request's turn.
pub type Objection =
  | barred
  // One of them isn't available, or is outside the policy's ages.
  | unavailable
  | cannot_meet
  // She already has a mating or a pair.
  | female_taken
  | male_full
  | season_full
  | refused(Refusal)

pub data DeclinedRequest { female: Int, male: Int, reason: Objection }

// Returns none if the request can be granted.
pub fn objection(request: Couple, roster: Roster, edit scratch: Scratch) -> Objection? {
  proved require request.is_sound(roster.pedigree)

  claim if result is some(reason) {
    reason.is_first(request, roster.pedigree, roster.policy, roster.decisions, roster.pairs)
  } else {
    is_grantable(request, roster)
  }

  (pedigree, policy) = (roster.pedigree, roster.policy)
  (female, male) = (pedigree.known_position(request.female), pedigree.known_position(request.male))
  (her, him) = (pedigree.animals[female], pedigree.animals[male])

  if roster.is_barred(Pair { female, male }) { return :barred }
  if not (policy.can_breed(her) and policy.can_breed(him)) { return :unavailable }
  if not policy.connects(her.location, him.location) { return :cannot_meet }
  if roster.is_taken(female) { return :female_taken }
  if roster.is_full(male) { return :male_full }
  if roster.is_season_full() { return :season_full }
  :refused(try screening.refusal(pedigree, female, male, policy.limit, edit scratch))
}

// Whether the two are fit to be paired and aren't barred, and there's room for them.
pub spec fn is_grantable(request: Couple, roster: Roster) -> Bool {
  (policy, matings) = (roster.policy, roster.decisions.matings)
  is_fit_pair(roster.pedigree, policy, request.female, request.male)
    and not is_barred(roster.decisions, request.female, request.male)
    and uses_of_female(request.female, matings, roster.pairs) == 0
    and uses_of_male(request.male, matings, roster.pairs) < policy.max_pairs_per_male
    and matings.size + roster.pairs.size < policy.max_pairs
}

// Whether each request, in order, is either the next granted pair or the next one declined.
pub spec fn are_answered(
  asked: [Couple],
  granted: [Recommendation],
  declined: [DeclinedRequest],
  pedigree: Pedigree,
  policy: Policy,
  decisions: Decisions,
) -> Bool {
  last = asked.last() else return granted.is_empty() and declined.is_empty()
  earlier = asked[..asked.size - 1]

  was_granted = granted.last() is some(pair)
    and (pair.female, pair.male) == (last.female, last.male)
    and are_answered(earlier, granted[..granted.size - 1], declined, pedigree, policy, decisions)
  was_declined = declined.last() is some(request)
    and (request.female, request.male) == (last.female, last.male)
    and request.reason.is_first(last, pedigree, policy, decisions, granted)
    and are_answered(earlier, granted, declined[..declined.size - 1], pedigree, policy, decisions)
  was_granted or was_declined
}

// Whether this is true of the request, and no earlier objection is.
pub spec fn Objection.is_first(
  self,
  request: Couple,
  pedigree: Pedigree,
  policy: Policy,
  decisions: Decisions,
  booked: [Recommendation],
) -> Bool {
  opaque

  female = pedigree.find(request.female) else return false
  male = pedigree.find(request.male) else return false
  (her, him, matings) = (pedigree.animals[female], pedigree.animals[male], decisions.matings)

  if is_barred(decisions, request.female, request.male) { return self is :barred }
  if not is_breeding_female(policy, her) { return self is :unavailable }
  if not is_breeding_male(policy, him) { return self is :unavailable }
  if not can_meet(policy, her, him) { return self is :cannot_meet }
  if uses_of_female(request.female, matings, booked) > 0 { return self is :female_taken }
  if uses_of_male(request.male, matings, booked) >= policy.max_pairs_per_male {
    return self is :male_full
  }

  if matings.size + booked.size >= policy.max_pairs { return self is :season_full }
  self is :refused(refusal) and refusal.is_fair(policy.limit, pedigree, female, male)
}
