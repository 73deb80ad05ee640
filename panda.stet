// Breeding advice from a panda studbook, for a caller in C.

import ./src/advice { Advice }
import ./src/decisions { Decisions, is_mated_once }
import ./src/founders { Contribution, sum_to_one }
import ./src/kinship { Ancestry, Relationship }
import ./src/limit { Limit }
import ./src/pedigree { Animal, Pedigree }
import ./src/plan { Plan, are_right_warnings }
import ./src/policy { Policy }
import ./src/problem { Problem }
import ./src/promises {
  has_safe_pair, is_barred, is_best_first, is_breeding_female, is_fair_refusal, is_fit_pair,
  is_left, is_nobody_overbooked, is_undecided, is_usable_limit, is_usable_policy, keeps_a_safe_pair,
  uses_of_female,
}
import ./src/records { are_copies, are_parents_older, are_sound, is_found_in, is_loop }
import ./src/requests { are_answered }
import ./src/scores { Pair }
import ./src/scratch { Scratch }
import ./src/screening { Refusal }
import ./src/season
import ./src/standby { has_best_standby_and_undecided, is_fit_standby }
import ./src/worlds { is_always_within }

// A checked copy of the caller's records. Nothing changes it, so make another when they change.
pub type Studbook { ancestry: Ancestry }

// Checks the records, which may be in any order.
export fn Studbook.new(animals: [Animal]) -> Studbook fails Problem {
  claim if succeeds { are_copies(result.ancestry.pedigree.animals, animals) }
  claim if succeeds { are_sound(animals) and are_parents_older(animals) }
  claim if succeeds {
    every ids: List<Int> { not is_loop(ids, animals) }
  }

  // So good records are always accepted, and a loop that's shown is one in the caller's records.
  claim if fails problem { is_found_in(problem, animals) }

  // Every other problem comes before a parent's age.
  claim if fails :parent_not_older(_) {
    are_sound(animals) and every ids: List<Int> { not is_loop(ids, animals) }
  }

  Studbook { ancestry: Ancestry(Pedigree(animals)) }
}

// Returns what each of an animal's founders contributed to it.
export fn Studbook.founders_of(self, id: Int) -> List<Contribution> fails Problem {
  claim succeeds == @has(id)
  claim if succeeds { sum_to_one(result) }

  founders.of_group(@ancestry.pedigree, [@ancestry.pedigree.position(id)])
}

// Returns what each founder contributed to the living population. The small shares are the rare
// lines, and a line that has died out isn't listed.
export fn Studbook.population_founders(self) -> List<Contribution> {
  claim if @has_living_animals() { sum_to_one(result) }

  founders.of_group(@ancestry.pedigree, @ancestry.pedigree.population())
}

// Returns the expected kinship of any two animals, and the ancestors that it comes from.
export fn Studbook.relationship(self, one: Int, other: Int) -> Relationship fails Problem {
  claim succeeds == (@has(one) and @has(other))

  @ancestry.relationship(@ancestry.pedigree.position(one), @ancestry.pedigree.position(other))
}

// Returns the reason to refuse a pair, or none if they're within the limit whichever of the listed
// fathers are the real ones. It looks only at kinship, and not at sex, age or location.
export fn Studbook.refusal(self, one: Int, other: Int, limit: Limit) -> Refusal? fails Problem {
  claim succeeds == (is_usable_limit(limit) and @has(one) and @has(other))
  claim if succeeds and result is none {
    @ancestry.pedigree.find(one) is some(first)
      and @ancestry.pedigree.find(other) is some(second)
      and is_always_within(limit, @ancestry.pedigree.tree, first, second)
  }

  claim if succeeds and result is some(reason) {
    is_fair_refusal(@ancestry.pedigree, limit, one, other, reason)
  }

  // This is what a plan's claims mean by undecided.
  claim if succeeds {
    (result is some(:undecided)) == is_undecided(@ancestry.pedigree, limit, one, other)
  }

  limit.check()
  pedigree = @ancestry.pedigree
  var scratch = Scratch {}
  screening.refusal(pedigree, pedigree.position(one), pedigree.position(other), limit, edit scratch)
}

// Proposes this season's pairs. It records nothing, and the final choice is the caller's.
export fn Studbook.recommend(self, policy: Policy) -> Advice fails Problem {
  claim succeeds == is_usable_policy(policy)
  claim if succeeds {
    every pair in result.pairs {
      is_fit_pair(@ancestry.pedigree, policy, pair.female, pair.male)
    }
  }

  claim if succeeds { result.pairs.size <= policy.max_pairs }
  claim if succeeds { is_nobody_overbooked(policy, [], result.pairs) }
  claim if succeeds and @has_living_animals() { sum_to_one(result.founders_after) }

  claim if succeeds {
    every pair in result.refused {
      is_fair_refusal(@ancestry.pedigree, policy.limit, pair.female, pair.male, pair.reason)
    }
  }

  claim if succeeds {
    is_best_first(@ancestry, policy, Decisions {}, 0, result.pairs, result.refused)
  }

  // A plan is only short if every pair that could still be booked is listed as refused.
  claim if succeeds and result.pairs.size < policy.max_pairs {
    every pair: Pair {
      not is_left(
        pair,
        @ancestry.pedigree.animals,
        policy,
        Decisions {},
        result.pairs,
        result.refused,
      )
    }
  }

  // The keepers never lose a season while they have a pair that's plainly safe.
  claim if succeeds and policy.max_pairs > 0 and has_safe_pair(@ancestry.pedigree, policy) {
    not result.pairs.is_empty()
  }

  policy.check()
  advice = season.recommend(@ancestry, policy)

  // A plainly safe pair can't have been refused, so it's left unless something was booked.
  proof keeps_a_safe_pair(@ancestry.pedigree, policy, advice.refused)
  advice
}

// Proposes the rest of a season's pairs, around what the keepers have decided. It records nothing,
// so pass in all of the season's decisions each time.
export fn Studbook.plan(self, policy: Policy, decisions: Decisions) -> Plan fails Problem {
  spec pedigree = @ancestry.pedigree

  claim succeeds == (is_usable_policy(policy) and decisions.are_sound(pedigree))
  claim if fails problem {
    is_usable_policy(policy) == decisions.have(problem, pedigree)
  }

  // No request can get a pair that's unfit or barred, or that there's no room for.
  claim if succeeds {
    every pair in result.booked() {
      is_fit_pair(pedigree, policy, pair.female, pair.male)
        and not is_barred(decisions, pair.female, pair.male)
    }
  }

  claim if succeeds {
    is_nobody_overbooked(policy, decisions.matings, result.booked())
  }

  claim if succeeds and not result.pairs.is_empty() {
    decisions.matings.size + result.pairs.size <= policy.max_pairs
  }

  // The granted requests come first, and each of the other pairs is the best one left.
  claim if succeeds {
    every at, planned in result.pairs { planned.is_requested == (at < result.granted()) }
  }

  claim if succeeds {
    is_best_first(@ancestry, policy, decisions, result.granted(), result.booked(), result.refused)
  }

  claim if succeeds and decisions.matings.size + result.pairs.size < policy.max_pairs {
    every pair: Pair {
      not is_left(pair, pedigree.animals, policy, decisions, result.booked(), result.refused)
    }
  }

  claim if succeeds and @has_living_animals() { sum_to_one(result.founders_after) }

  // Bringing in a standby never breaks the limit or a bar, or overbooks him.
  claim if succeeds {
    every planned in result.pairs {
      is_fit_standby(planned.standby, planned.pair, pedigree, policy, decisions, result.booked())
    }
  }

  claim if succeeds {
    every at, planned in result.pairs {
      has_best_standby_and_undecided(planned, at, @ancestry, policy, decisions, result.booked())
    }
  }

  // Every reason that's given is true.
  claim if succeeds {
    every pair in result.refused {
      is_fair_refusal(pedigree, policy.limit, pair.female, pair.male, pair.reason)
        and not is_barred(decisions, pair.female, pair.male)
    }
  }

  claim if succeeds {
    are_right_warnings(result.warnings, pedigree, policy.limit, decisions.matings)
  }

  claim if succeeds {
    granted = result.booked()[..result.granted()]
    are_answered(decisions.requests, granted, result.declined, pedigree, policy, decisions)
  }

  claim if succeeds {
    every her in result.left_out {
      her.has_true_reason_and_undecided(pedigree, policy, decisions, result.booked())
    }
  }

  // A female who could breed is mated, paired or left out, just once. Nobody else is left out.
  claim if succeeds {
    every her in pedigree.animals {
      listed = result.left_out.count(entry => entry.female == her.id)
      used = uses_of_female(her.id, decisions.matings, result.booked())
      if is_breeding_female(policy, her) { used + listed == 1 } else { listed == 0 }
    }
  }

  policy.check()
  decisions.check(@ancestry.pedigree)
  prove every id: Int { decisions.matings.count(mating => mating.female == id) <= 1 } by {
    is_mated_once(decisions.matings, id)
  }

  Plan(@ancestry, policy, decisions)
}

spec fn Studbook.has_living_animals(self) -> Bool {
  any animal in @ancestry.pedigree.animals { animal.status is not :gone }
}

spec fn Studbook.has(self, id: Int) -> Bool {
  any animal in @ancestry.pedigree.animals { animal.id == id }
}
