// Names the next best male for each pair of a finished plan.
//
// Who has room isn't known until the end, but a standby is scored at his pair's turn. So the
// planner keeps her other males' scores from each turn, and he's picked from those afterward.

part proofs/standby

import ./decisions { Decisions }
import ./fraction { Fraction }
import ./kinship { Ancestry }
import ./pedigree { Pedigree }
import ./planner { GenePool, Recommendation, cub_of }
import ./policy { Policy }
import ./promises {
  is_allowed, is_barred, is_fit_pair, is_gene_pool, is_undecided, may_be_refused, positions_of,
  uses_of_male,
}
import ./room
import ./scores { Census, Pair, Scores }
import ./verdicts { Verdicts }
import ./worlds { is_always_within }

// Another of a female's males when she was booked, by position, and their score then. Those who'd
// been refused are among them, since they may only be undecided.
pub data Alternative { male: Size, score: Fraction }

// A pair's standby, and the undecided males who'd each come before him, by number.
pub data Choice { standby: Recommendation?, undecided: List<Int> }

pub fn alternatives_to(pair: Pair, others: [Pair], scores: Scores) -> List<Alternative> {
  claim every found in result {
    other = Pair { female: pair.female, male: found.male }
    others.has(other) and other != pair and scores.gives(other, found.score)
  }

  claim every other in others {
    if other.female == pair.female and other != pair {
      result.any(found => found.male == other.male)
    }
  }

  others
    .filter(other => other.female == pair.female and other.male != pair.male)
    .map(other => Alternative { male: other.male, score: scores.of(other) })
}

// Returns each pair's standby, in order, given each one's alternatives.
pub fn for_pairs(
  ancestry: Ancestry,
  policy: Policy,
  decisions: Decisions,
  pairs: [Recommendation],
  alternatives: [List<Alternative>],
  verdicts: Verdicts,
) -> List<Choice> {
  proved require are_alternatives(alternatives, ancestry, policy, decisions, pairs)
  proved require verdicts.are_for(ancestry.pedigree, policy.limit)

  claim result.size == pairs.size
  claim every at, pair in pairs {
    is_fit_standby(result[at].standby, pair, ancestry.pedigree, policy, decisions, pairs)
  }

  claim every at in 0..pairs.size {
    is_next_best(result[at], at, ancestry, policy, decisions, pairs)
  }

  (pedigree, matings) = (ancestry.pedigree, decisions.matings)
  is_full = pedigree.animals.map(him => room.is_male_full(him.id, policy, matings, pairs))

  cubs = matings.map(mating => cub_of(mating, pedigree))
  var census = Census(ancestry, pedigree.population(), cubs), choices = List<Choice>()
  for at, pair in pairs {
    invariant choices.size == at
    invariant every turn in 0..at {
      is_fit_standby(choices[turn].standby, pairs[turn], pedigree, policy, decisions, pairs)
    }

    invariant every turn in 0..at {
      is_next_best(choices[turn], turn, ancestry, policy, decisions, pairs)
    }

    spare = alternatives[at].filter(other => not is_full[other.male])
    female = pedigree.known_position(pair.female)
    spec given = spare
    choice = best_of(spare, female, ancestry, census, policy, verdicts)
    proof is_right_standby(
      choice,
      given,
      alternatives[at],
      female,
      at,
      ancestry,
      policy,
      decisions,
      pairs,
    )
    choices.push(choice)
    census.add_cub(ancestry, pair.ancestors)
  }

  choices
}

// Returns the best male whom the limit clears. Ties go as they do for pairs, by their kinship and
// then by his number. Screening is slow, so a male is only tried if he'd be the best so far.
fn best_of(
  take spare: List<Alternative>,
  female: Size,
  ancestry: Ancestry,
  census: Census,
  policy: Policy,
  verdicts: Verdicts,
) -> Choice {
  proved require verdicts.are_for(ancestry.pedigree, policy.limit)

  claim is_best_of(result.standby, old spare, female, ancestry.pedigree, policy)
  claim are_undecided_among(result, old spare, female, ancestry.pedigree, policy)

  animals = ancestry.pedigree.animals
  spare.sort_by_int(other => animals[other.male].id)
  spare.sort_with((a, b) => a.score.is_below(b.score))

  var best: Recommendation? = none, undecided = List<Undecided>()
  for at, other in spare {
    invariant if best is some(found) {
      spare[..at].any(tried => is_cleared_as(found, tried, female, ancestry.pedigree, policy))
    }

    invariant spare[..at].all(
      tried => is_beaten_or_refused(tried, best, female, ancestry.pedigree, policy)
    )

    invariant every him in undecided {
      is_no_worse(him.score, best) and any tried in spare[..at] {
        tried.score == him.score
          and is_undecided_as(him.male, tried, female, ancestry.pedigree, policy)
      }
    }

    invariant every tried in spare[..at] {
      every id: Int {
        if is_undecided_as(id, tried, female, ancestry.pedigree, policy) {
          is_beaten(tried, best)
            or undecided.any(him => him.male == id and him.score == tried.score)
        }
      }
    }

    if best is some(found) {
      if found.score.is_below(other.score) or found.relationship.kinship.is_zero() { break }
    }

    relationship = ancestry.relationship(female, other.male)
    if best is some(found) and not relationship.kinship.is_below(found.relationship.kinship) {
      continue
    }

    (male, kinship) = (animals[other.male].id, relationship.kinship)
    if verdicts.refusal(animals[female].id, male) is some(reason) {
      if reason is :undecided {
        undecided.push(Undecided { male, score: other.score, kinship })
      }

      continue
    }

    // One who has the same score has a lower number, so he only loses by a higher kinship.
    undecided.retain(him => him.score.is_below(other.score) or not kinship.is_below(him.kinship))
    best = Recommendation {
      female: animals[female].id,
      male,
      score: other.score,
      ancestors: census.explain(ancestry, Pair { female, male: other.male }),
      relationship,
    }
  }

  prove every other in spare {
    every id: Int {
      if is_undecided_as(id, other, female, ancestry.pedigree, policy) {
        is_beaten(other, best) or undecided.any(him => him.male == id)
      }
    }
  }

  named = undecided.map(him => him.male).sorted()
  prove every id: Int { named.has(id) == undecided.any(him => him.male == id) }
  prove every id in named {
    any other in spare {
      is_undecided_as(id, other, female, ancestry.pedigree, policy)
        and is_no_worse(other.score, best)
    }
  }

  Choice { standby: best, undecided: named }
}

data Undecided { male: Int, score: Fraction, kinship: Fraction }

// Whether any standby is another male who may be paired with her, and has room in the finished
// plan.
pub spec fn is_fit_standby(
  standby: Recommendation?,
  pair: Recommendation,
  pedigree: Pedigree,
  policy: Policy,
  decisions: Decisions,
  booked: [Recommendation],
) -> Bool {
  shown = standby else return true
  shown.female == pair.female
    and can_stand_by(shown.male, pair, pedigree, policy, decisions, booked)
}

spec fn can_stand_by(
  male: Int,
  pair: Recommendation,
  pedigree: Pedigree,
  policy: Policy,
  decisions: Decisions,
  booked: [Recommendation],
) -> Bool {
  male != pair.male
    and is_fit_pair(pedigree, policy, pair.female, male)
    and not is_barred(decisions, pair.female, male)
    and uses_of_male(male, decisions.matings, booked) < policy.max_pairs_per_male
}

// Whether the standby for the pair at this turn is scored with the cubs that came before it, and no
// male who's sure to be cleared was passed over for a worse one or for nobody. One who's undecided
// may be, but then he's named.
pub spec fn is_next_best(
  choice: Choice,
  turn: Int,
  ancestry: Ancestry,
  policy: Policy,
  decisions: Decisions,
  booked: [Recommendation],
) -> Bool {
  opaque

  pedigree = ancestry.pedigree
  pair = booked.get(turn) else return false
  any pool: GenePool {
    is_gene_pool(pool, pedigree, decisions.matings, booked[..turn])
      and pool.scores(ancestry) returns _
      and has_lowest_score(
        choice.standby,
        pair,
        pool.scores(ancestry),
        pedigree,
        policy,
        decisions,
        booked,
      )
      and names_undecided(choice, pair, pool.scores(ancestry), pedigree, policy, decisions, booked)
  }
}

spec fn has_lowest_score(
  standby: Recommendation?,
  pair: Recommendation,
  scores: Scores,
  pedigree: Pedigree,
  policy: Policy,
  decisions: Decisions,
  booked: [Recommendation],
) -> Bool {
  opaque

  female = pedigree.find(pair.female) else return false
  is_scored = if standby is some(shown) {
    positions_of(shown, pedigree) is some(best) and scores.gives(best, shown.score)
  } else {
    true
  }

  is_scored and every male, him in pedigree.animals {
    if can_stand_by(him.id, pair, pedigree, policy, decisions, booked)
        and not may_be_refused(pair.female, him.id, pedigree, policy) {
      standby is some(shown)
        and positions_of(shown, pedigree) is some(best)
        and scores.is_no_worse(best, Pair { female, male })
    }
  }
}

// Whether each male who's named is undecided, could otherwise stand by and scores no worse than any
// standby, and every such male who scores better is named. It says nothing more of ties.
spec fn names_undecided(
  choice: Choice,
  pair: Recommendation,
  scores: Scores,
  pedigree: Pedigree,
  policy: Policy,
  decisions: Decisions,
  booked: [Recommendation],
) -> Bool {
  opaque

  female = pedigree.find(pair.female) else return false
  best = if choice.standby is some(shown) { positions_of(shown, pedigree) } else { none }
  choice.undecided.all(id => pedigree.find(id) is not none)
    and every male, him in pedigree.animals {
      other = Pair { female, male }
      is_passed_over = him.id != pair.male
        and is_allowed(other, pedigree.animals, policy, decisions)
        and uses_of_male(him.id, decisions.matings, booked) < policy.max_pairs_per_male
        and is_undecided(pedigree, policy.limit, pair.female, him.id)
      if choice.undecided.has(him.id) {
        is_passed_over
          and (if best is some(chosen) { scores.is_no_worse(other, chosen) } else { true })
      } else {
        not is_passed_over or (best is some(chosen) and scores.is_no_worse(chosen, other))
      }
    }
}
