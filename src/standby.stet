// Names the next best male for each pair of a finished plan.
//
// Who has room isn't known until the end, but a standby is scored at his pair's turn. So the
// planner keeps her other males' scores from each turn, and he's picked from those afterward.

import ./decisions { Decisions }
import ./fraction { Fraction }
import ./kinship { Ancestry }
import ./limit { Limit }
import ./planner { Recommendation, cub_of }
import ./policy { Policy }
import ./room
import ./scores { Census, Pair, Scores }
import ./screening

// Another male who was open to a female when she was booked, by position, and their score then.
pub data Alternative { male: Size, score: Fraction }

pub fn alternatives_to(pair: Pair, open: [Pair], scores: Scores) -> List<Alternative> {
  open
    .filter(other => other.female == pair.female and other.male != pair.male)
    .map(other => Alternative { male: other.male, score: scores.of(other) })
}

// Returns each pair's standby, in order, given each one's alternatives.
pub fn for_pairs(
  ancestry: Ancestry,
  policy: Policy,
  decisions: Decisions,
  pairs: [Recommendation],
  alternatives: [List<Alternative>],
) -> List<Recommendation?> {
  (pedigree, matings) = (ancestry.pedigree, decisions.matings)
  is_full = pedigree.animals.map(him => room.is_male_full(him.id, policy, matings, pairs))

  cubs = matings.map(mating => cub_of(mating, pedigree))
  var census = Census(ancestry, pedigree.population(), cubs), standbys = List<Recommendation?>()
  for at, pair in pairs {
    spare = alternatives[at].filter(other => not is_full[other.male])
    female = pedigree.known_position(pair.female)
    standbys.push(best_of(spare, female, ancestry, census, policy.limit))
    census.add_cub(ancestry, pair.ancestors)
  }

  standbys
}

// Returns the best male whom the limit clears. Ties go as they do for pairs, by their kinship and
// then by his number. Screening is slow, so a male is only tried if he'd be the best so far.
fn best_of(
  take spare: List<Alternative>,
  female: Size,
  ancestry: Ancestry,
  census: Census,
  limit: Limit,
) -> Recommendation? {
  animals = ancestry.pedigree.animals
  spare.sort_by_int(other => animals[other.male].id)
  spare.sort_with((a, b) => a.score.is_below(b.score))

  var best: Recommendation? = none
  for other in spare {
    if best is some(found) {
      if found.score.is_below(other.score) or found.relationship.kinship.is_zero() { break }
    }

    relationship = ancestry.relationship(female, other.male)
    if best is some(found) and not relationship.kinship.is_below(found.relationship.kinship) {
      continue
    }

    if screening.refusal(ancestry.pedigree, female, other.male, limit) is not none { continue }
    best = Recommendation {
      female: animals[female].id,
      male: animals[other.male].id,
      score: other.score,
      ancestors: census.explain(ancestry, Pair { female, male: other.male }),
      relationship,
    }
  }

  best
}
