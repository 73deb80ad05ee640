// Says why a female who could breed ends the season with no mating or pair.

import ./decisions { Couple, Decisions }
import ./pedigree { Animal, Pedigree, Sex }
import ./planner { Advice }
import ./policy { Policy }
import ./room
import ./screening

// It's the first of these that applies to the finished plan.
pub type Obstacle =
  // No available male of breeding age can meet her.
  | no_male
  // All such males are barred with her.
  | all_barred
  // The limit refuses all who aren't barred.
  | all_refused
  // The limit clears just these, who are listed by number, and they're all full.
  | males_full(List<Int>)
  | season_full

pub data LeftOut { female: Int, reason: Obstacle }

// Returns them by number.
pub fn females(
  pedigree: Pedigree,
  policy: Policy,
  decisions: Decisions,
  advice: Advice,
) -> List<LeftOut> {
  males = Males(pedigree, policy, decisions, advice)
  var found = List<LeftOut>()
  for her in breeders(pedigree, policy, :female) {
    if not room.is_female_taken(her.id, decisions.matings, advice.pairs) {
      found.push(LeftOut { female: her.id, reason: males.obstacle_for(her, pedigree, policy) })
    }
  }

  found
}

fn breeders(pedigree: Pedigree, policy: Policy, sex: Sex) -> List<Animal> {
  pedigree.animals
    .filter(animal => animal.sex == sex and policy.can_breed(animal))
    .sorted_by(animal => animal.id)
}

// The males who could breed, and how they stand in the finished plan.
type Males { all: List<Animal>, full: Set<Int>, bars: Set<Couple>, refused: Set<Couple> }

fn Males.new(pedigree: Pedigree, policy: Policy, decisions: Decisions, advice: Advice) -> Males {
  all = breeders(pedigree, policy, :male)
  ids = all.map(him => him.id)
  Males {
    all,
    full: Set.of(ids.filter(id => room.is_male_full(id, policy, decisions.matings, advice.pairs))),
    bars: Set.of(decisions.bars),
    refused: Set.of(advice.refused.map(pair => Couple { female: pair.female, male: pair.male })),
  }
}

fn Males.obstacle_for(self, her: Animal, pedigree: Pedigree, policy: Policy) -> Obstacle {
  near = @all.filter(him => policy.connects(her.location, him.location))
  if near.is_empty() { return :no_male }
  allowed = near.filter(him => not @bars.has(Couple { female: her.id, male: him.id }))
  if allowed.is_empty() { return :all_barred }

  // Screening is slow, so the full males are only tried if no other is cleared. One who is would
  // have been booked, if the season had room.
  for him in allowed {
    if not @full.has(him.id) and @is_cleared(her.id, him.id, pedigree, policy) {
      return :season_full
    }
  }

  var cleared = List<Int>()
  for him in allowed {
    if @full.has(him.id) and @is_cleared(her.id, him.id, pedigree, policy) { cleared.push(him.id) }
  }

  if cleared.is_empty() { :all_refused } else { :males_full(cleared) }
}

// A pair that the plan has already refused isn't screened again.
fn Males.is_cleared(self, female: Int, male: Int, pedigree: Pedigree, policy: Policy) -> Bool {
  if @refused.has(Couple { female, male }) { return false }
  (her, him) = (pedigree.known_position(female), pedigree.known_position(male))
  screening.refusal(pedigree, her, him, policy.limit) is none
}
