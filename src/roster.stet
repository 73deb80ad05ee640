// Who may be paired with whom this season, and who still has room once the matings and the booked
// pairs are counted. Animals are given by their positions.

import ./advice { Recommendation }
import ./decisions { Couple, Decisions, Mating }
import ./pedigree { Animal, Pedigree }
import ./policy { Policy }
import ./promises {
  is_allowed, is_barred, is_eligible, is_left, is_spare, uses_of_female, uses_of_male,
}
import ./scores { Pair }

pub type Roster {
  pub readonly pedigree: read Pedigree,
  pub readonly policy: read Policy,
  pub readonly decisions: read Decisions,
  // In the order that they were booked.
  pub readonly pairs: List<Recommendation>,
  // For each female who can breed, the males who can breed and can meet her.
  near: List<List<Size>>,
  bars: Set<Couple>,
  // For each animal, whether it has no room left as a female, and as a male.
  taken: List<Bool>,
  full: List<Bool>,
}
  claim are_near(@near, @pedigree.animals, @policy)
  claim every couple: Couple {
    @bars.has(couple) == is_barred(@decisions, couple.female, couple.male)
  }
  claim @taken.size == @pedigree.animals.size and every at, her in @pedigree.animals {
    @taken[at] == (uses_of_female(her.id, @decisions.matings, @pairs) > 0)
  }
  claim @full.size == @pedigree.animals.size and every at, him in @pedigree.animals {
    @full[at] == (uses_of_male(him.id, @decisions.matings, @pairs) >= @policy.max_pairs_per_male)
  }

pub fn Roster.new(pedigree: Pedigree, policy: Policy, decisions: Decisions) -> Roster {
  claim result.is_for(pedigree, policy, decisions) and result.pairs.is_empty()

  animals = pedigree.animals
  Roster {
    pedigree,
    policy,
    decisions,
    pairs: [],
    near: near_males(animals, policy),
    bars: Set.of(decisions.bars),
    taken: animals.map(her => decisions.matings.any(mating => mating.female == her.id)),
    full: animals.map(him => has_no_room(him.id, policy, decisions.matings, [])),
  }
}

fn near_males(animals: [Animal], policy: Policy) -> List<List<Size>> {
  claim are_near(result, animals, policy)

  males = List<Size>
    .filled_by(animals.size, at => at)
    .filter(at => animals[at].sex is :male and policy.can_breed(animals[at]))
  animals.map(her => {
    if her.sex is not :female or not policy.can_breed(her) { return [] }
    males.filter(male => policy.connects(her.location, animals[male].location))
  })
}

fn has_no_room(male: Int, policy: Policy, matings: [Mating], booked: [Recommendation]) -> Bool {
  used = matings.count(mating => mating.males.has(male)) + booked.count(pair => pair.male == male)
  used >= policy.max_pairs_per_male
}

pub fn Roster.book(edit self, take pair: Recommendation) {
  claim @is_for(old @pedigree, old @policy, old @decisions)
  claim @pairs == old @pairs + [old pair]

  (female, male) = (pair.female, pair.male)
  @pairs.push(pair)
  @taken[@pedigree.known_position(female)] = true
  @full[@pedigree.known_position(male)] = has_no_room(male, @policy, @decisions.matings, @pairs)
}

pub fn Roster.into_pairs(take self) -> List<Recommendation> { @pairs }

pub fn Roster.is_barred(self, pair: Pair) -> Bool {
  (her, him) = (@pedigree.animals[pair.female], @pedigree.animals[pair.male])
  @bars.has(Couple { female: her.id, male: him.id })
}

// Whether she has a mating or a pair.
pub fn Roster.is_taken(self, female: Size) -> Bool { @taken[female] }

pub fn Roster.is_full(self, male: Size) -> Bool { @full[male] }

pub fn Roster.is_season_full(self) -> Bool {
  @decisions.matings.size + @pairs.size >= @policy.max_pairs
}

// Whether any male who can breed can meet her.
pub fn Roster.has_male_near(self, female: Size) -> Bool {
  claim result == any male: Size {
    is_eligible(Pair { female, male }, @pedigree.animals, @policy)
  }

  not @near[female].is_empty()
}

// Returns her with each male who can breed, can meet her and isn't barred with her, full or not.
pub fn Roster.allowed_pairs(self, female: Size) -> List<Pair> {
  claim every pair: Pair {
    result.has(pair)
      == (pair.female == female and is_allowed(pair, @pedigree.animals, @policy, @decisions))
  }

  @near[female].map(male => Pair { female, male }).filter(pair => not @is_barred(pair))
}

// Returns those of her allowed pairs whose male has room.
pub fn Roster.spare_pairs(self, female: Size) -> List<Pair> {
  claim every pair: Pair {
    result.has(pair)
      == (pair.female == female and is_spare(pair, @pedigree.animals, @policy, @decisions, @pairs))
  }

  @allowed_pairs(female).filter(pair => not @is_full(pair.male))
}

// Returns the allowed pairs in which both have room.
pub fn Roster.open_pairs(self) -> List<Pair> {
  claim every pair: Pair {
    result.has(pair) == is_left(pair, @pedigree.animals, @policy, @decisions, @pairs, [])
  }

  var open = List<Pair>()
  for female in 0..@pedigree.animals.size {
    invariant every pair: Pair {
      open.has(pair)
        == (pair.female < female
          and is_left(pair, @pedigree.animals, @policy, @decisions, @pairs, []))
    }

    if not @is_taken(female) { open.append(@spare_pairs(female)) }
  }

  open
}

pub spec fn Roster.is_for(self, pedigree: Pedigree, policy: Policy, decisions: Decisions) -> Bool {
  identical(@pedigree, pedigree) and @policy == policy and @decisions == decisions
}

spec fn are_near(near: [List<Size>], animals: [Animal], policy: Policy) -> Bool {
  near.size == animals.size and every female, males in near {
    every male: Size {
      males.has(male) == is_eligible(Pair { female, male }, animals, policy)
    }
  }
}
