// Decides whether a pair is too closely related, and says why by studbook number.

part proofs/screening

import ./bounds { Picks, agree, scale }
import ./difficulty { is_hard_to_decide }
import ./family { Family }
import ./fraction { Fraction }
import ./pedigree { Pedigree }
import ./limit { Limit }
import ./scratch { Scratch }
import ./search { Evidence, Tables }
import ./tree { Tree }
import ./worlds { World, is_always_within, is_fully_traced, is_within, same_gene_count }

pub data Paternity { cub: Int, father: Int }

// A listed possibility that puts a pair over the limit.
pub data Possibility {
  // Uncertain fathers who are enough to put it over. If there are none, any choice would do.
  // Some may be needless, if the pair and their ancestors have over 2,000 combinations of fathers.
  // Other fathers may put it over too, so ask again once one of these has been ruled out.
  fathers: List<Paternity>,
  // With those fathers, the kinship is at least this, whoever the others are.
  least_kinship: Fraction,
}

// Whether every choice of fathers that has these gives the pair at least this kinship.
pub spec fn Possibility.holds(self, pedigree: Pedigree, one: Size, other: Size) -> Bool {
  opaque

  every world: World {
    if @is_part_of(world, pedigree) {
      count = same_gene_count(pedigree.tree, world.choices, one, other, world.tosses)
      @least_kinship.is_at_most(count, pow2(world.tosses))
    }
  }
}

pub spec fn Possibility.is_part_of(self, world: World, pedigree: Pedigree) -> Bool {
  is_fully_traced(pedigree.tree, world) and every shown in @fathers {
    pedigree.find(shown.cub) is some(cub)
      and pedigree.animals[cub].fathers.get(world.choices[cub]) == shown.father
  }
}

// Whether these fathers may all be the real ones, and would then put the pair over the limit.
pub spec fn Possibility.breaks(
  self,
  limit: Limit,
  pedigree: Pedigree,
  one: Size,
  other: Size,
) -> Bool {
  opaque

  @holds(pedigree, one, other)
    and not @least_kinship.is_at_most(limit.numerator, limit.denominator)
    and any world: World { @is_part_of(world, pedigree) }
}

pub type Refusal =
  | over_limit(Possibility)
  // The pair couldn't be shown to be within the limit, or over it. Raise the limit's `max_trials`.
  | undecided

// Whether this is a true reason to refuse the pair.
pub spec fn Refusal.is_fair(
  self,
  limit: Limit,
  pedigree: Pedigree,
  one: Size,
  other: Size,
) -> Bool {
  opaque

  match self {
    :over_limit(shown) => {
      shown.breaks(limit, pedigree, one, other)
        and not is_always_within(limit, pedigree.tree, one, other)
    }
    :undecided => is_hard_to_decide(limit, pedigree.tree, one, other)
  }
}

// Returns none if the pair is within the limit for every choice of fathers.
pub fn refusal(
  pedigree: Pedigree,
  one: Size,
  other: Size,
  limit: Limit,
  edit scratch: Scratch,
) -> Refusal? {
  claim if result is none { is_always_within(limit, pedigree.tree, one, other) }
  claim if result is some(reason) { reason.is_fair(limit, pedigree, one, other) }
  claim (result is some(:undecided)) == is_left_undecided(pedigree.tree, one, other, limit)

  family = Family(pedigree.tree, one, other)
  (first, second) = (family.position(one), family.position(other))
  size = family.members.size
  blank = Tables { ranges: scratch.ranges.lend(size), weights: scratch.weights.lend(size) }
  (finding, used) = search.search(family.tree, first, second, limit, blank)
  scratch.ranges.take_back(take used.ranges)
  scratch.weights.take_back(take used.weights)

  match finding {
    :within => {
      proof family.speaks_for(pedigree.tree, limit, first, second)
      none
    }
    :undecided => {
      proof family.keeps_margin(pedigree.tree, limit, first, second)
      proof family.has_no_more_combinations(
        pedigree.tree, one, other, family.members.size, pedigree.animals.size,
      )
      :undecided
    }
    :over(evidence) => {
      shown = Possibility {
        fathers: paternities(pedigree, family.members, evidence.picks),
        least_kinship: Fraction(evidence.kinship, scale),
      }

      proof evidence_carries_over(shown, evidence, family, pedigree, limit, first, second)
      proof shown.is_not_within(limit, pedigree, one, other)
      :over_limit(shown)
    }
  }
}

// Whether the search of the pair's family ends undecided, when it starts from blank tables.
pub spec fn is_left_undecided(tree: Tree, one: Size, other: Size, limit: Limit) -> Bool {
  opaque

  if not (Family(tree, one, other) returns _) { return false }
  family = Family(tree, one, other)
  first = family.members.find(one) else return false
  second = family.members.find(other) else return false
  any tables: Tables {
    tables.are_blank(family.members.size)
      and search.search(family.tree, first, second, limit, tables) returns _
      and search.search(family.tree, first, second, limit, tables).0 is :undecided
  }
}

fn paternities(pedigree: Pedigree, members: [Size], picks: Picks) -> List<Paternity> {
  claim are_picked(result, picks, members, pedigree)

  var found = List<Paternity>()
  for at, pick in picks {
    index = pick else continue
    cub = pedigree.animals[members[at]]
    found.push(Paternity { cub: cub.id, father: cub.fathers[index] })
  }

  found
}
