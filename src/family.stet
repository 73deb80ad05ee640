// Cuts a tree down to a pair and their ancestors, since nobody else affects their kinship.

part proofs/family

import ./difficulty { combinations, family_combinations, has_margin, is_in_family, is_well_within }
import ./limit { Limit }
import ./tree { Parents, Tree }
import ./worlds { World, are_possible, is_always_within, is_within, real_father, same_gene_count }

// A smaller tree, and the position that each of its animals has in the whole one.
pub data Family { tree: Tree, members: List<Size> }

// Whether the members keep the order and the parents that they have in the whole tree.
pub spec fn Family.is_part_of(self, whole: Tree) -> Bool {
  is_rising(@members) and @members.size == @tree.parents.size and every at, member in @members {
    member < whole.parents.size and are_same(@tree.parents[at], whole.parents[member], @members)
  }
}

pub fn Family.new(whole: Tree, one: Size, other: Size) -> Family {
  claim result.is_part_of(whole)
  claim every member in result.members { is_in_family(whole, one, other, member) }

  members = with_ancestors(whole, [one, other])
  var parents = List<Parents>()
  for member in members { parents.push(renumbered(whole.parents[member], members)) }

  Family { tree: Tree { parents }, members }
}

// Converts a position in the whole tree to one in the family's.
pub fn Family.position(self, animal: Size) -> Size { position_among(@members, animal) }

// Returns the group and all who may be their ancestors, in order.
pub fn with_ancestors(whole: Tree, group: [Size]) -> List<Size> {
  claim is_rising(result)
  claim if group is [one, other] {
    every member in result { is_in_family(whole, one, other, member) }
  }

  last = group.max() else return []
  var is_member = List.filled(last + 1, false)
  for animal in group { is_member[animal] = true }
  for animal in reverse 0..is_member.size {
    invariant if group is [one, other] {
      every at in 0..is_member.size {
        if is_member[at] { is_in_family(whole, one, other, at) }
      }
    }

    if not is_member[animal] { continue }
    if whole.parents[animal].mother is some(mother) { is_member[mother] = true }
    for father in whole.parents[animal].fathers { is_member[father] = true }
  }

  var members = List<Size>()
  for animal in 0..is_member.size {
    if is_member[animal] { members.push(animal) }
  }

  members
}

fn renumbered(parents: Parents, members: [Size]) -> Parents {
  claim are_same(result, parents, members)

  Parents {
    mother: parents.mother.map(mother => position_among(members, mother)),
    fathers: parents.fathers.map(father => position_among(members, father)),
  }
}

fn position_among(members: [Size], animal: Size) -> Size {
  members.find(animal) else panic("a family has all of its members' parents")
}
