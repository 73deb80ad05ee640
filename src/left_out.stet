// Says why a female who could breed ends the season with no mating or pair.

part proofs/left_out

import ./advice { Recommendation }
import ./decisions { Decisions }
import ./pedigree { Animal, Pedigree }
import ./policy { Policy }
import ./promises {
  are_eligible, is_allowed, is_barred, is_breeding_female, is_eligible, is_fit_pair, is_left,
  is_spare, is_undecided, may_be_refused, uses_of_female, uses_of_male,
}
import ./roster { Roster }
import ./scores { Pair }
import ./scratch { Scratch }
import ./verdicts { Verdicts }

// It's the first of these that applies to the finished plan.
pub type Obstacle =
  // No available male of breeding age can meet her.
  | no_male
  // All such males are barred with her.
  | all_barred
  // The limit refuses all who aren't barred.
  | all_refused
  // The limit clears just these, who are listed by number, and they're all full.
  | males_full(List<Int>)
  | season_full

pub data LeftOut {
  female: Int,
  reason: Obstacle,
  // With `all_refused` or `males_full`, her males who were only refused as undecided, by number and
  // full or not. More trials may clear them. It's empty with any other reason.
  undecided: List<Int> = [],
}

// Returns them by number, given the finished season's roster.
pub fn females(roster: Roster, verdicts: Verdicts, edit scratch: Scratch) -> List<LeftOut> {
  spec pedigree = roster.pedigree
  spec policy = roster.policy
  spec decisions = roster.decisions

  proved require is_finished(roster, verdicts)

  claim every her in result {
    her.has_true_reason_and_undecided(pedigree, policy, decisions, roster.pairs)
  }

  claim every her in pedigree.animals {
    is_unpaired = is_breeding_female(policy, her)
      and uses_of_female(her.id, decisions.matings, roster.pairs) == 0
    result.count(listed => listed.female == her.id) == if is_unpaired { 1 } else { 0 }
  }

  var found = List<LeftOut>()
  for female, her in roster.pedigree.animals {
    invariant every place, other in pedigree.animals {
      is_unpaired = is_breeding_female(policy, other)
        and uses_of_female(other.id, decisions.matings, roster.pairs) == 0
      found.count(listed => listed.female == other.id)
        == if is_unpaired and place < female { 1 } else { 0 }
    }

    if her.sex is :female and roster.policy.can_breed(her) and not roster.is_taken(female) {
      found.push(explain(female, roster, verdicts, edit scratch))
    }
  }

  found.sort_by(her => her.female)
  found
}

fn explain(female: Size, roster: Roster, verdicts: Verdicts, edit scratch: Scratch) -> LeftOut {
  spec pedigree = roster.pedigree

  proved require is_finished(roster, verdicts) and female < pedigree.animals.size
  proved require is_breeding_female(roster.policy, pedigree.animals[female])
  proved require uses_of_female(pedigree.animals[female].id, roster.decisions.matings, roster.pairs)
    == 0

  claim result.female == pedigree.animals[female].id
  claim result.has_true_reason_and_undecided(
    pedigree, roster.policy, roster.decisions, roster.pairs,
  )

  her = roster.pedigree.animals[female]
  proof has_her_males(female, roster)
  if not roster.has_male_near(female) { return LeftOut { female: her.id, reason: :no_male } }
  allowed = roster.allowed_pairs(female)
  if allowed.is_empty() { return LeftOut { female: her.id, reason: :all_barred } }
  prove is_option(
    pedigree.animals[allowed[0].male].id,
    her,
    pedigree,
    roster.policy,
    roster.decisions,
  )

  // A cleared male with room would have been booked, if the season had room. In most herds nearly
  // any male is plainly safe, and a single trial costs less than ranking them.
  var undecided = List<Int>()
  spare = allowed.filter(pair => not roster.is_full(pair.male))
  if (spare.first() is some(first) and verdicts.is_plainly_safe(first, edit scratch))
      or verdicts.clears_any(spare, edit undecided, edit scratch) {
    proof season_is_full(female, spare, roster, verdicts)
    return LeftOut { female: her.id, reason: :season_full }
  }

  // Screening is slow, so the full males are only tried now that no other is cleared.
  full = allowed.filter(pair => roster.is_full(pair.male))
  spec of_spare = undecided
  var cleared = verdicts.cleared_males(full, edit undecided, edit scratch)
  proof verdicts.add_up(cleared, undecided, of_spare, spare, full, allowed)
  cleared.sort()
  undecided.sort()
  proof limit_is_the_reason(cleared, undecided, female, allowed, roster, verdicts)
  reason: Obstacle = if cleared.is_empty() { :all_refused } else { :males_full(cleared) }
  LeftOut { female: her.id, reason, undecided }
}

pub spec fn LeftOut.has_true_reason_and_undecided(
  self,
  pedigree: Pedigree,
  policy: Policy,
  decisions: Decisions,
  booked: [Recommendation],
) -> Bool {
  pedigree.find(@female) is some(at)
    and @reason.is_true_of(pedigree.animals[at], pedigree, policy, decisions, booked)
    and @names_undecided(pedigree.animals[at], pedigree, policy, decisions)
}

// Whether just her undecided males are named, or nobody if her reason doesn't rest on the limit.
spec fn LeftOut.names_undecided(
  self,
  her: Animal,
  pedigree: Pedigree,
  policy: Policy,
  decisions: Decisions,
) -> Bool {
  opaque

  every id: Int {
    @undecided.has(id)
      == (@reason is :all_refused | :males_full(_)
        and is_option(id, her, pedigree, policy, decisions)
        and is_undecided(pedigree, policy.limit, her.id, id))
  }
}

spec fn Obstacle.is_true_of(
  self,
  her: Animal,
  pedigree: Pedigree,
  policy: Policy,
  decisions: Decisions,
  booked: [Recommendation],
) -> Bool {
  opaque

  has_male = any id: Int { is_near(id, her, pedigree, policy) }
  has_option = any id: Int { is_option(id, her, pedigree, policy, decisions) }
  match self {
    :no_male => not has_male
    :all_barred => has_male and not has_option
    :all_refused => has_option and refuses_all_but([], her, pedigree, policy, decisions)
    :males_full(ids) => {
      not ids.is_empty()
        and refuses_all_but(ids, her, pedigree, policy, decisions)
        and every id in ids {
          is_safe_option(id, her, pedigree, policy, decisions)
            and is_full(id, policy, decisions, booked)
        }
    }
    :season_full => {
      decisions.matings.size + booked.size >= policy.max_pairs and any id: Int {
        is_safe_option(id, her, pedigree, policy, decisions)
          and not is_full(id, policy, decisions, booked)
      }
    }
  }
}

// Whether this is an available male of breeding age who can meet her.
spec fn is_near(id: Int, her: Animal, pedigree: Pedigree, policy: Policy) -> Bool {
  pedigree.find(id) is some(at) and are_eligible(policy, her, pedigree.animals[at])
}

spec fn is_option(
  id: Int,
  her: Animal,
  pedigree: Pedigree,
  policy: Policy,
  decisions: Decisions,
) -> Bool {
  is_near(id, her, pedigree, policy) and not is_barred(decisions, her.id, id)
}

spec fn is_safe_option(
  id: Int,
  her: Animal,
  pedigree: Pedigree,
  policy: Policy,
  decisions: Decisions,
) -> Bool {
  is_fit_pair(pedigree, policy, her.id, id) and not is_barred(decisions, her.id, id)
}

spec fn is_full(id: Int, policy: Policy, decisions: Decisions, booked: [Recommendation]) -> Bool {
  uses_of_male(id, decisions.matings, booked) >= policy.max_pairs_per_male
}

spec fn refuses_all_but(
  cleared: [Int],
  her: Animal,
  pedigree: Pedigree,
  policy: Policy,
  decisions: Decisions,
) -> Bool {
  every id: Int {
    if is_option(id, her, pedigree, policy, decisions) {
      cleared.has(id) or may_be_refused(her.id, id, pedigree, policy)
    }
  }
}
