// Why a family has the same kinships as the whole tree.

part of family

spec fn is_rising(members: [Size]) -> Bool {
  every later in 0..members.size {
    every earlier in 0..later { members[earlier] < members[later] }
  }
}

// Whether these are the same parents, given the position of each member in the whole tree.
spec fn are_same(inner: Parents, outer: Parents, members: [Size]) -> Bool {
  (if inner.mother is some(mother) {
    mother < members.size and outer.mother == members[mother]
  } else {
    outer.mother is none
  })
    and inner.fathers.size == outer.fathers.size
    and every at, father in inner.fathers {
      father < members.size and outer.fathers[at] == members[father]
    }
}

spec fn Family.in_whole(self, animal: Size?) -> Size? { @members.get(try animal) }

pub spec fn Family.choices_from(self, choices: [Size]) -> [Size] {
  @members.map(member => choices.get(member) else 0)
}

pub proof fn Family.is_no_larger(self, whole: Tree) {
  require @is_part_of(whole)

  claim @members.size <= whole.parents.size

  pigeonhole_in_range(@members, member => member, 0, whole.parents.size)
}

pub proof fn Family.counts_match(
  self,
  whole: Tree,
  choices: [Size],
  one: Size?,
  other: Size?,
  tosses: Int,
) {
  require @is_part_of(whole), are_possible(whole, choices)
  decreases max(tosses, 0)

  claim same_gene_count(@tree, @choices_from(choices), one, other, tosses)
    == same_gene_count(whole, choices, @in_whole(one), @in_whole(other), tosses)

  if tosses > 0 and one is some(a) and other is some(b) and max(a, b) < @members.size {
    (younger, older) = (max(a, b), min(a, b))
    mother = @tree.parents[younger].mother
    father = real_father(@tree, @choices_from(choices), younger)
    @counts_match(whole, choices, father, mother, tosses - 1)
    @counts_match(whole, choices, mother, older, tosses - 1)
    @counts_match(whole, choices, father, older, tosses - 1)
  }
}

pub proof fn Family.speaks_for(self, whole: Tree, limit: Limit, one: Size, other: Size) {
  require @is_part_of(whole), one < @members.size, other < @members.size
  require is_always_within(limit, @tree, one, other)

  claim is_always_within(limit, whole, @members[one], @members[other])

  prove every world: World {
    if are_possible(whole, world.choices) {
      is_within(limit, whole, world, @members[one], @members[other])
    }
  } by {
    inner = World { choices: @choices_from(world.choices), tosses: world.tosses }

    // Any choice of fathers for the whole tree gives one for the family, which is within the limit.
    prove is_within(limit, @tree, inner, one, other)
    @counts_match(whole, world.choices, one, other, world.tosses)
  }
}

pub proof fn Family.keeps_margin(self, whole: Tree, limit: Limit, one: Size, other: Size) {
  require @is_part_of(whole), one < @members.size, other < @members.size, limit.denominator > 0

  claim if is_well_within(limit, whole.parents.size, whole, @members[one], @members[other]) {
    is_well_within(limit, @members.size, @tree, one, other)
  }

  @is_no_larger(whole)
  if is_well_within(limit, whole.parents.size, whole, @members[one], @members[other]) {
    prove every world: World {
      if are_possible(@tree, world.choices) {
        count = same_gene_count(@tree, world.choices, one, other, world.tosses)
        has_margin(limit, @members.size, count, pow2(world.tosses))
      }
    } by {
      outer = World { choices: @choices_for(whole, world.choices), tosses: world.tosses }
      @choices_extend(whole, world.choices)
      count = same_gene_count(whole, outer.choices, @members[one], @members[other], outer.tosses)
      prove has_margin(limit, whole.parents.size, count, pow2(outer.tosses))
      @counts_match(whole, outer.choices, one, other, world.tosses)
    }
  }
}

// Extends a choice of the family's fathers, by giving every other animal the first that it lists.
pub spec fn Family.choices_for(self, whole: Tree, choices: [Size]) -> [Size] {
  range_list(0, whole.parents.size).map(animal => @choice_for(animal, choices))
}

spec fn Family.choice_for(self, animal: Int, choices: [Size]) -> Size {
  at = @members.find_where(member => member == animal) else return 0
  choices.get(at) else 0
}

pub proof fn Family.choices_extend(self, whole: Tree, choices: [Size]) {
  require @is_part_of(whole), are_possible(@tree, choices)

  claim are_possible(whole, @choices_for(whole, choices))
  claim @choices_from(@choices_for(whole, choices)) == choices
}

// The first `count` members are all before `end` in the whole tree.
pub proof fn Family.has_no_more_combinations(
  self,
  whole: Tree,
  one: Size,
  other: Size,
  count: Int,
  end: Int,
) {
  require @is_part_of(whole), every member in @members { is_in_family(whole, one, other, member) }
  require 0 <= count <= @members.size, 0 <= end <= whole.parents.size
  require count == 0 or @members[count - 1] < end
  decreases end

  claim combinations(@tree, count) <= family_combinations(whole, one, other, end)

  if count > 0 {
    earlier = if @members[count - 1] == end - 1 { count - 1 } else { count }
    @has_no_more_combinations(whole, one, other, earlier, end - 1)
  }
}
