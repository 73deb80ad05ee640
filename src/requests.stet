// Decides whether a pair that the keepers want can be booked.

import ./decisions { Couple, Mating }
import ./pedigree { Pedigree }
import ./planner { Recommendation }
import ./policy { Policy }
import ./room
import ./screening { Refusal }

// Why a request was declined. It's the first of these that applied at the request's turn.
pub type Objection =
  | barred
  // One of them isn't available, or is outside the policy's ages.
  | unavailable
  | cannot_meet
  // She already has a mating or a pair.
  | female_taken
  | male_full
  | season_full
  | refused(Refusal)

pub data DeclinedRequest { female: Int, male: Int, reason: Objection }

// Returns none if the request can be granted.
pub fn objection(
  request: Couple,
  pedigree: Pedigree,
  policy: Policy,
  bars: Set<Couple>,
  matings: [Mating],
  booked: [Recommendation],
) -> Objection? {
  (female, male) = (pedigree.known_position(request.female), pedigree.known_position(request.male))
  (her, him) = (pedigree.animals[female], pedigree.animals[male])

  if bars.has(request) { return :barred }
  if not (policy.can_breed(her) and policy.can_breed(him)) { return :unavailable }
  if not policy.connects(her.location, him.location) { return :cannot_meet }
  if room.is_female_taken(her.id, matings, booked) { return :female_taken }
  if room.is_male_full(him.id, policy, matings, booked) { return :male_full }
  if room.is_season_full(policy, matings, booked) { return :season_full }
  :refused(try screening.refusal(pedigree, female, male, policy.limit))
}
