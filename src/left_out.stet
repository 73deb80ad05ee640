// Says why a female who could breed ends the season with no mating or pair.

part proofs/left_out

import ./advice { Advice, Recommendation }
import ./ceilings
import ./decisions { Couple, Decisions }
import ./pedigree { Animal, Pedigree }
import ./policy { Policy }
import ./promises {
  are_eligible, is_barred, is_breeding_female, is_breeding_male, is_fair_refusal, is_fit_pair,
  is_left, is_undecided, may_be_refused, uses_of_female, uses_of_male,
}
import ./room
import ./scores { Pair }
import ./verdicts { Verdicts }

// It's the first of these that applies to the finished plan.
pub type Obstacle =
  // No available male of breeding age can meet her.
  | no_male
  // All such males are barred with her.
  | all_barred
  // The limit refuses all who aren't barred.
  | all_refused
  // The limit clears just these, who are listed by number, and they're all full.
  | males_full(List<Int>)
  | season_full

pub data LeftOut {
  female: Int,
  reason: Obstacle,
  // With `all_refused` or `males_full`, her males who were only refused as undecided, by number and
  // full or not. More trials may clear them. It's empty with any other reason.
  undecided: List<Int> = [],
}

// Returns them by number.
pub fn females(
  pedigree: Pedigree,
  policy: Policy,
  decisions: Decisions,
  advice: Advice,
) -> List<LeftOut> {
  proved require is_finished(advice, pedigree, policy, decisions)

  claim every her in result {
    her.has_true_reason_and_undecided(pedigree, policy, decisions, advice.pairs)
  }

  claim every her in pedigree.animals {
    is_unpaired = is_breeding_female(policy, her)
      and uses_of_female(her.id, decisions.matings, advice.pairs) == 0
    result.count(listed => listed.female == her.id) == if is_unpaired { 1 } else { 0 }
  }

  males = Males(pedigree, policy, decisions, advice)
  var found = List<LeftOut>()
  for at, her in pedigree.animals {
    invariant found.all(
      listed => listed.has_true_reason_and_undecided(pedigree, policy, decisions, advice.pairs)
    )
    invariant every place, other in pedigree.animals {
      is_unpaired = is_breeding_female(policy, other)
        and uses_of_female(other.id, decisions.matings, advice.pairs) == 0
      found.count(listed => listed.female == other.id)
        == if is_unpaired and place < at { 1 } else { 0 }
    }

    if her.sex is not :female or not policy.can_breed(her) { continue }
    if room.is_female_taken(her.id, decisions.matings, advice.pairs) { continue }
    found.push(males.explain(her))
  }

  found.sort_by(her => her.female)
  found
}

// The males who could breed, and how they stand in the finished plan.
type Males {
  pedigree: read Pedigree,
  policy: read Policy,
  decisions: read Decisions,
  advice: read Advice,
  all: List<Animal>,
  full: Set<Int>,
  bars: Set<Couple>,
  verdicts: Verdicts,
}
  claim is_finished(@advice, @pedigree, @policy, @decisions)
  claim every him in @all {
    is_recorded(him, @pedigree) and is_breeding_male(@policy, him)
  }
  claim every him in @pedigree.animals {
    if is_breeding_male(@policy, him) { @all.has(him) }
  }
  claim every him in @all {
    @full.has(him.id) == is_full(him.id, @policy, @decisions, @advice.pairs)
  }
  claim every pair: Couple {
    @bars.has(pair) == is_barred(@decisions, pair.female, pair.male)
  }
  claim @verdicts.are_for(@pedigree, @policy.limit)
  claim every pair in @advice.refused {
    @verdicts.has_refused(Couple { female: pair.female, male: pair.male })
  }

fn Males.new(pedigree: Pedigree, policy: Policy, decisions: Decisions, advice: Advice) -> Males {
  proved require is_finished(advice, pedigree, policy, decisions)

  all = pedigree.animals.filter(him => him.sex is :male and policy.can_breed(him))
  ids = all.map(him => him.id)
  Males {
    pedigree,
    policy,
    decisions,
    advice,
    all,
    full: Set.of(ids.filter(id => room.is_male_full(id, policy, decisions.matings, advice.pairs))),
    bars: Set.of(decisions.bars),
    verdicts: Verdicts(pedigree, policy.limit, advice.refused),
  }
}

fn Males.explain(self, her: Animal) -> LeftOut {
  proved require is_recorded(her, @pedigree) and is_breeding_female(@policy, her)
  proved require uses_of_female(her.id, @decisions.matings, @advice.pairs) == 0

  claim result.female == her.id
  claim result.reason.is_true_of(her, @pedigree, @policy, @decisions, @advice.pairs)
  claim result.names_undecided(her, @pedigree, @policy, @decisions)

  var ids = @all.filter(him => @policy.connects(her.location, him.location)).map(him => him.id)
  prove every id: Int { ids.has(id) == is_near(id, her, @pedigree, @policy) }
  if ids.is_empty() { return LeftOut { female: her.id, reason: :no_male } }
  prove is_near(ids[0], her, @pedigree, @policy)
  ids.retain(male => not @bars.has(Couple { female: her.id, male }))
  prove every id: Int {
    ids.has(id) == is_option(id, her, @pedigree, @policy, @decisions)
  }

  if ids.is_empty() { return LeftOut { female: her.id, reason: :all_barred } }
  prove is_option(ids[0], her, @pedigree, @policy, @decisions)
  prove every id in ids {
    @full.has(id) == is_full(id, @policy, @decisions, @advice.pairs)
  }

  // A cleared male with room would have been booked, if the season had room. In most herds nearly
  // any male is one, and a single trial costs less than ranking them.
  spare = ids.filter(id => not @full.has(id))
  if spare.first() is some(male) and @verdicts.is_plainly_safe(her.id, male) {
    proof @season_is_full(her, male)
    return LeftOut { female: her.id, reason: :season_full }
  }

  // Screening is slow, so the full males are only tried if no other is cleared.
  order = @likeliest_first(her.id, spare) + ids.filter(id => @full.has(id))
  prove every id: Int { order.has(id) == ids.has(id) }
  var cleared = List<Int>(), undecided = List<Int>()
  for at, male in order {
    invariant every id: Int {
      undecided.has(id)
        == (order[..at].has(id) and is_undecided(@pedigree, @policy.limit, her.id, id))
    }

    invariant order[..at].all(
      id => cleared.has(id) or may_be_refused(her.id, id, @pedigree, @policy)
    )
    invariant cleared.all(
      id => ids.has(id) and @full.has(id) and is_fit_pair(@pedigree, @policy, her.id, id)
    )

    prove ids.has(male)
    match @verdicts.refusal(her.id, male) {
      none if @full.has(male) => cleared.push(male)
      none => {
        proof @season_is_full(her, male)
        return LeftOut { female: her.id, reason: :season_full }
      }
      some(:undecided) => undecided.push(male)
      some(:over_limit(_)) => {}
    }
  }

  prove refuses_all_but(cleared, her, @pedigree, @policy, @decisions)
  cleared.sort()
  undecided.sort()
  reason: Obstacle = if cleared.is_empty() { :all_refused } else { :males_full(cleared) }
  LeftOut { female: her.id, reason, undecided }
}

// Puts those who are likeliest to be cleared first. A plainly safe male takes one trial, where a
// hard one may take them all.
fn Males.likeliest_first(self, female: Int, males: [Int]) -> List<Int> {
  claim every id: Int { result.has(id) == males.has(id) }

  if males.size <= 1 { return males }

  positions = males.map(male => @pedigree.known_position(male))
  highest = ceilings.between(@pedigree.tree, @pedigree.known_position(female), positions)
  List.filled_by(males.size, at => at).sorted_by(at => highest[at]).map(at => males[at])
}

pub spec fn LeftOut.has_true_reason_and_undecided(
  self,
  pedigree: Pedigree,
  policy: Policy,
  decisions: Decisions,
  booked: [Recommendation],
) -> Bool {
  pedigree.find(@female) is some(at)
    and @reason.is_true_of(pedigree.animals[at], pedigree, policy, decisions, booked)
    and @names_undecided(pedigree.animals[at], pedigree, policy, decisions)
}

// Whether just her undecided males are named, or nobody if her reason doesn't rest on the limit.
spec fn LeftOut.names_undecided(
  self,
  her: Animal,
  pedigree: Pedigree,
  policy: Policy,
  decisions: Decisions,
) -> Bool {
  opaque

  every id: Int {
    @undecided.has(id)
      == (@reason is :all_refused | :males_full(_)
        and is_option(id, her, pedigree, policy, decisions)
        and is_undecided(pedigree, policy.limit, her.id, id))
  }
}

spec fn Obstacle.is_true_of(
  self,
  her: Animal,
  pedigree: Pedigree,
  policy: Policy,
  decisions: Decisions,
  booked: [Recommendation],
) -> Bool {
  opaque

  has_male = any id: Int { is_near(id, her, pedigree, policy) }
  has_option = any id: Int { is_option(id, her, pedigree, policy, decisions) }
  match self {
    :no_male => not has_male
    :all_barred => has_male and not has_option
    :all_refused => has_option and refuses_all_but([], her, pedigree, policy, decisions)
    :males_full(ids) => {
      not ids.is_empty()
        and refuses_all_but(ids, her, pedigree, policy, decisions)
        and every id in ids {
          is_safe_option(id, her, pedigree, policy, decisions)
            and is_full(id, policy, decisions, booked)
        }
    }
    :season_full => {
      decisions.matings.size + booked.size >= policy.max_pairs and any id: Int {
        is_safe_option(id, her, pedigree, policy, decisions)
          and not is_full(id, policy, decisions, booked)
      }
    }
  }
}

// Whether this is an available male of breeding age who can meet her.
spec fn is_near(id: Int, her: Animal, pedigree: Pedigree, policy: Policy) -> Bool {
  pedigree.find(id) is some(at) and are_eligible(policy, her, pedigree.animals[at])
}

spec fn is_option(
  id: Int,
  her: Animal,
  pedigree: Pedigree,
  policy: Policy,
  decisions: Decisions,
) -> Bool {
  is_near(id, her, pedigree, policy) and not is_barred(decisions, her.id, id)
}

spec fn is_safe_option(
  id: Int,
  her: Animal,
  pedigree: Pedigree,
  policy: Policy,
  decisions: Decisions,
) -> Bool {
  is_fit_pair(pedigree, policy, her.id, id) and not is_barred(decisions, her.id, id)
}

spec fn is_full(id: Int, policy: Policy, decisions: Decisions, booked: [Recommendation]) -> Bool {
  uses_of_male(id, decisions.matings, booked) >= policy.max_pairs_per_male
}

spec fn refuses_all_but(
  cleared: [Int],
  her: Animal,
  pedigree: Pedigree,
  policy: Policy,
  decisions: Decisions,
) -> Bool {
  every id: Int {
    if is_option(id, her, pedigree, policy, decisions) {
      cleared.has(id) or may_be_refused(her.id, id, pedigree, policy)
    }
  }
}
