// Who may be paired with whom this season, and who still has room once the matings and the booked
// pairs are counted. Animals are given by their positions.

import ./advice { Recommendation }
import ./decisions { Couple, Decisions, Mating }
import ./pedigree { Animal, Pedigree }
import ./policy { Policy }
import ./promises {
  is_allowed, is_barred, is_breeding_female, is_breeding_male, is_eligible, is_left, is_spare,
  uses_of_female, uses_of_male,
}
import ./scores { Pair }

pub type Roster {
  pub readonly pedigree: read Pedigree,
  pub readonly policy: read Policy,
  pub readonly decisions: read Decisions,
  // In the order that they were booked.
  pub readonly pairs: List<Recommendation>,
  // For each location with a female who can breed, the males who can breed and can meet her.
  near: Map<Int, List<Size>>,
  bars: Set<Couple>,
  // For each animal, whether it has no room left as a female, and as a male.
  taken: List<Bool>,
  full: List<Bool>,
}
  claim are_near(@near, @pedigree.animals, @policy)
  claim every couple: Couple {
    @bars.has(couple) == is_barred(@decisions, couple.female, couple.male)
  }
  claim @taken.size == @pedigree.animals.size and every at, her in @pedigree.animals {
    @taken[at] == (uses_of_female(her.id, @decisions.matings, @pairs) > 0)
  }
  claim @full.size == @pedigree.animals.size and every at, him in @pedigree.animals {
    @full[at] == (uses_of_male(him.id, @decisions.matings, @pairs) >= @policy.max_pairs_per_male)
  }

pub fn Roster.new(pedigree: Pedigree, policy: Policy, decisions: Decisions) -> Roster {
  claim result.is_for(pedigree, policy, decisions) and result.pairs.is_empty()

  animals = pedigree.animals
  Roster {
    pedigree,
    policy,
    decisions,
    pairs: [],
    near: near_males(animals, policy),
    bars: Set.of(decisions.bars),
    taken: animals.map(her => decisions.matings.any(mating => mating.female == her.id)),
    full: animals.map(him => has_no_room(him.id, policy, decisions.matings, [])),
  }
}

fn near_males(animals: [Animal], policy: Policy) -> Map<Int, List<Size>> {
  claim are_near(result, animals, policy)

  males = List<Size>
    .filled_by(animals.size, at => at)
    .filter(at => animals[at].sex is :male and policy.can_breed(animals[at]))
  var near = Map<Int, List<Size>>()
  for her in animals {
    if her.sex is not :female or not policy.can_breed(her) or near.has(her.location) { continue }
    near[her.location] = males.filter(male => policy.connects(her.location, animals[male].location))
  }

  near
}

fn has_no_room(male: Int, policy: Policy, matings: [Mating], booked: [Recommendation]) -> Bool {
  used = matings.count(mating => mating.males.has(male)) + booked.count(pair => pair.male == male)
  used >= policy.max_pairs_per_male
}

pub fn Roster.book(edit self, take pair: Recommendation) {
  claim @is_for(old @pedigree, old @policy, old @decisions)
  claim @pairs == old @pairs + [old pair]

  (female, male) = (pair.female, pair.male)
  @pairs.push(pair)
  @taken[@pedigree.known_position(female)] = true
  @full[@pedigree.known_position(male)] = has_no_room(male, @policy, @decisions.matings, @pairs)
}

pub fn Roster.into_pairs(take self) -> List<Recommendation> { @pairs }

pub fn Roster.is_barred(self, pair: Pair) -> Bool {
  (her, him) = (@pedigree.animals[pair.female], @pedigree.animals[pair.male])
  @bars.has(Couple { female: her.id, male: him.id })
}

// Whether she has a mating or a pair.
pub fn Roster.is_taken(self, female: Size) -> Bool { @taken[female] }

pub fn Roster.is_full(self, male: Size) -> Bool { @full[male] }

pub fn Roster.is_season_full(self) -> Bool {
  @decisions.matings.size + @pairs.size >= @policy.max_pairs
}

fn Roster.males_near(self, female: Size) -> [Size] {
  claim every male: Size {
    result.has(male) == is_eligible(Pair { female, male }, @pedigree.animals, @policy)
  }

  her = @pedigree.animals[female]
  if her.sex is :female and @policy.can_breed(her) { @near[her.location][..] } else { [] }
}

// Whether any male who can breed can meet her.
pub fn Roster.has_male_near(self, female: Size) -> Bool {
  claim result == any male: Size {
    is_eligible(Pair { female, male }, @pedigree.animals, @policy)
  }

  not @males_near(female).is_empty()
}

// Returns her with each male who can breed, can meet her and isn't barred with her, full or not.
pub fn Roster.allowed_pairs(self, female: Size) -> List<Pair> {
  claim every pair: Pair {
    result.has(pair)
      == (pair.female == female and is_allowed(pair, @pedigree.animals, @policy, @decisions))
  }

  @males_near(female).map(male => Pair { female, male }).filter(pair => not @is_barred(pair))
}

// Returns those of her allowed pairs whose male has room.
pub fn Roster.spare_pairs(self, female: Size) -> List<Pair> {
  claim every pair: Pair {
    result.has(pair)
      == (pair.female == female and is_spare(pair, @pedigree.animals, @policy, @decisions, @pairs))
  }

  @allowed_pairs(female).filter(pair => not @is_full(pair.male))
}

// Returns the allowed pairs in which both have room.
pub fn Roster.open_pairs(self) -> List<Pair> {
  claim every pair: Pair {
    result.has(pair) == is_left(pair, @pedigree.animals, @policy, @decisions, @pairs, [])
  }

  var open = List<Pair>()
  for female in 0..@pedigree.animals.size {
    invariant every pair: Pair {
      open.has(pair)
        == (pair.female < female
          and is_left(pair, @pedigree.animals, @policy, @decisions, @pairs, []))
    }

    if @is_taken(female) { continue }
    males = @males_near(female)
    for at, male in males {
      invariant every pair: Pair {
        open.has(pair)
          == ((pair.female < female or (pair.female == female and males[..at].has(pair.male)))
            and is_left(pair, @pedigree.animals, @policy, @decisions, @pairs, []))
      }

      pair = Pair { female, male }
      if not (@is_full(male) or @is_barred(pair)) { open.push(pair) }
    }
  }

  open
}

pub spec fn Roster.is_for(self, pedigree: Pedigree, policy: Policy, decisions: Decisions) -> Bool {
  identical(@pedigree, pedigree) and @policy == policy and @decisions == decisions
}

spec fn are_near(near: Map<Int, List<Size>>, animals: [Animal], policy: Policy) -> Bool {
  animals.all(her => near.has(her.location) or not is_breeding_female(policy, her))
    and every location, males in near {
      every male: Size {
        males.has(male)
          == (animals.get(male) is some(him)
            and is_breeding_male(policy, him)
            and policy.connects(location, him.location))
      }
    }
}
