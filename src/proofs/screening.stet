// Why what the search found in a family is true of the whole pedigree, by studbook number.

part of screening

spec fn picked_at(at: Int, picks: [Size?], members: [Size], pedigree: Pedigree) -> Paternity? {
  cub = try pedigree.animals.get(try members.get(at))
  pick = try picks.get(at)
  Paternity { cub: cub.id, father: try cub.fathers.get(try pick) }
}

// Whether these are all of the fathers that were picked, and no others.
spec fn are_picked(
  fathers: [Paternity],
  picks: [Size?],
  members: [Size],
  pedigree: Pedigree,
) -> Bool {
  (every at in 0..picks.size {
    picks[at] is none
      or (picked_at(at, picks, members, pedigree) is some(shown) and fathers.has(shown))
  })
    and every shown in fathers {
      any at in 0..picks.size { picked_at(at, picks, members, pedigree) == shown }
    }
}

proof fn evidence_carries_over(
  shown: Possibility,
  evidence: Evidence,
  family: Family,
  pedigree: Pedigree,
  limit: Limit,
  one: Size,
  other: Size,
) {
  require family.is_part_of(pedigree.tree), one < family.members.size, other < family.members.size
  require evidence.picks.size == family.members.size, evidence.holds(family.tree, one, other)
  require not limit.allows(evidence.kinship)
  require are_picked(shown.fathers, evidence.picks, family.members, pedigree)
  require shown.least_kinship.equals(evidence.kinship, scale)

  claim shown.breaks(limit, pedigree, family.members[one], family.members[other])

  (first, second) = (family.members[one], family.members[other])
  prove every world: World {
    if shown.is_part_of(world, pedigree) {
      count = same_gene_count(pedigree.tree, world.choices, first, second, world.tosses)
      shown.least_kinship.is_at_most(count, pow2(world.tosses))
    }
  } by {
    inner = World { choices: family.choices_from(world.choices), tosses: world.tosses }
    has_the_picks(world, shown, evidence.picks, family, pedigree)
    family.is_no_larger(pedigree.tree)
    prove is_fully_traced(family.tree, inner)
    inner_count = same_gene_count(family.tree, inner.choices, one, other, inner.tosses)

    // The evidence holds in the family, whose counts are those of the whole pedigree.
    prove evidence.kinship * pow2(inner.tosses) <= inner_count * scale
    family.counts_match(pedigree.tree, world.choices, one, other, world.tosses)
  }

  picks_are_possible(shown, evidence.picks, family, pedigree)
}

proof fn has_the_picks(
  world: World,
  shown: Possibility,
  picks: Picks,
  family: Family,
  pedigree: Pedigree,
) {
  require family.is_part_of(pedigree.tree), picks.size == family.members.size
  require are_picked(shown.fathers, picks, family.members, pedigree),
    shown.is_part_of(world, pedigree)

  claim agree(family.choices_from(world.choices), picks)
}

// Every father who wasn't picked can be taken to be the first that's listed.
proof fn picks_are_possible(shown: Possibility, picks: Picks, family: Family, pedigree: Pedigree) {
  require family.is_part_of(pedigree.tree), picks.size == family.members.size
  require are_picked(shown.fathers, picks, family.members, pedigree)

  claim any world: World { shown.is_part_of(world, pedigree) }

  size = pedigree.animals.size
  choices = family.choices_for(pedigree.tree, picks.map(pick => pick else 0))

  prove shown.is_part_of(World { choices, tosses: 2 * size }, pedigree)
}

// A pair that's within the limit for every choice of fathers is never said to be over it.
pub proof fn Possibility.is_not_within(
  self,
  limit: Limit,
  pedigree: Pedigree,
  one: Size,
  other: Size,
) {
  require limit.denominator > 0, @breaks(limit, pedigree, one, other)

  claim not is_always_within(limit, pedigree.tree, one, other)
}
