// What the keepers have already settled about a season, by studbook number.

import ./pedigree { Pedigree, Sex }
import ./problem { Problem }

// A mating that has happened. Each male is as likely as the others to be the cub's father.
pub data Mating { female: Int, males: List<Int> }

pub data Couple { female: Int, male: Int }

pub data Decisions {
  // These count whatever the policy and the bars say.
  matings: List<Mating> = [],
  // Those who mustn't be paired.
  bars: List<Couple> = [],
  // The pairs that the keepers want, in the order to try them.
  requests: List<Couple> = [],
}

pub fn Decisions.check(self, pedigree: Pedigree) fails Problem {
  claim succeeds == @are_sound(pedigree)
  claim if fails problem { @have(problem, pedigree) }

  for at, mating in @matings {
    invariant @matings[..at].all(earlier => earlier.has_right_sexes(pedigree))

    check_female(pedigree, mating.female)
    for done, male in mating.males {
      invariant mating.males[..done].all(id => has_sex(pedigree, id, :male))

      check_male(pedigree, male)
    }
  }

  check_couples(pedigree, @bars)
  check_couples(pedigree, @requests)

  for at, mating in @matings {
    invariant @matings[..at].all(earlier => earlier.has_distinct_males())

    if mating.males.is_empty() { fail :mating_without_male(mating.female) }
    if first_repeat(mating.males) is some(male) { fail :repeated_male(male) }
  }

  mated = @matings.map(mating => mating.female)
  for id in mated {
    if pedigree.animals[pedigree.position(id)].status is :gone { fail :mated_female_gone(id) }
  }

  if first_repeat(mated) is some(female) { fail :repeated_mating(female) }
}

fn check_couples(pedigree: Pedigree, couples: [Couple]) fails Problem {
  for at, couple in couples {
    invariant couples[..at].all(earlier => earlier.is_sound(pedigree))

    check_female(pedigree, couple.female)
    check_male(pedigree, couple.male)
  }
}

fn check_female(pedigree: Pedigree, id: Int) fails Problem {
  claim succeeds == has_sex(pedigree, id, :female)

  if pedigree.animals[pedigree.position(id)].sex is not :female { fail :not_female(id) }
}

fn check_male(pedigree: Pedigree, id: Int) fails Problem {
  claim succeeds == has_sex(pedigree, id, :male)

  if pedigree.animals[pedigree.position(id)].sex is not :male { fail :not_male(id) }
}

fn first_repeat(ids: [Int]) -> Int? {
  claim if result is some(id) { ids.count_of(id) > 1 } else { ids.all_distinct(id => id) }

  var seen = Set<Int>()
  for at, id in ids {
    invariant every other: Int { seen.has(other) == (ids[..at].count_of(other) > 0) }
    invariant ids[..at].all_distinct(other => other)

    if seen.has(id) { return id }
    seen.add(id)
  }

  none
}

pub spec fn Decisions.are_sound(self, pedigree: Pedigree) -> Bool {
  @matings.all(mating => mating.is_sound(pedigree))
    and @matings.all_distinct(mating => mating.female)
    and @bars.all(bar => bar.is_sound(pedigree))
    and @requests.all(request => request.is_sound(pedigree))
}

pub proof fn is_mated_once(matings: [Mating], id: Int) {
  require matings.all_distinct(mating => mating.female)

  claim matings.count(mating => mating.female == id) <= 1
}

spec fn Mating.is_sound(self, pedigree: Pedigree) -> Bool {
  @has_right_sexes(pedigree) and @has_distinct_males() and not is_gone(pedigree, @female)
}

spec fn Mating.has_right_sexes(self, pedigree: Pedigree) -> Bool {
  has_sex(pedigree, @female, :female) and @males.all(male => has_sex(pedigree, male, :male))
}

spec fn Mating.has_distinct_males(self) -> Bool {
  not @males.is_empty() and @males.all_distinct(male => male)
}

pub spec fn Couple.is_sound(self, pedigree: Pedigree) -> Bool {
  has_sex(pedigree, @female, :female) and has_sex(pedigree, @male, :male)
}

// Whether the problem says something that's true of the decisions.
pub spec fn Decisions.have(self, problem: Problem, pedigree: Pedigree) -> Bool {
  match problem {
    :unknown_animal(id) => (@list_as_female(id) or @list_as_male(id)) and pedigree.find(id) is none
    :not_female(id) => @list_as_female(id) and not has_sex(pedigree, id, :female)
    :not_male(id) => @list_as_male(id) and not has_sex(pedigree, id, :male)
    :mating_without_male(id) =>
      @matings.any(mating => mating.female == id and mating.males.is_empty())
    :repeated_male(id) => @matings.any(mating => mating.males.count_of(id) > 1)
    :mated_female_gone(id) => @matings.any(mating => mating.female == id) and is_gone(pedigree, id)
    :repeated_mating(id) => @matings.count(mating => mating.female == id) > 1
    else => false
  }
}

spec fn Decisions.list_as_female(self, id: Int) -> Bool {
  @matings.any(mating => mating.female == id)
    or (@bars + @requests).any(couple => couple.female == id)
}

spec fn Decisions.list_as_male(self, id: Int) -> Bool {
  @matings.any(mating => mating.males.has(id))
    or (@bars + @requests).any(couple => couple.male == id)
}

spec fn has_sex(pedigree: Pedigree, id: Int, sex: Sex) -> Bool {
  pedigree.find(id) is some(at) and pedigree.animals[at].sex == sex
}

spec fn is_gone(pedigree: Pedigree, id: Int) -> Bool {
  pedigree.find(id) is some(at) and pedigree.animals[at].status is :gone
}
