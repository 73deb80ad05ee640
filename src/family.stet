// Cuts a tree down to a pair and their ancestors, since nobody else affects their kinship.

import ./tree { Parents, Tree }

// A smaller tree, and the position that each of its animals has in the whole one.
pub data Family { tree: Tree, members: List<Size> }

pub fn Family.new(whole: Tree, one: Size, other: Size) -> Family {
  members = with_ancestors(whole, one, other)
  var parents = List<Parents>()
  for member in members { parents.push(renumbered(whole.parents[member], members)) }
  Family { tree: Tree { parents }, members }
}

// Converts a position in the whole tree to one in the family's.
pub fn Family.position(self, animal: Size) -> Size { position_among(@members, animal) }

fn with_ancestors(whole: Tree, one: Size, other: Size) -> List<Size> {
  var is_member = List.filled(max(one, other) + 1, false)
  is_member[one] = true
  is_member[other] = true
  for animal in reverse 0..is_member.size {
    if not is_member[animal] { continue }
    if whole.parents[animal].mother is some(mother) { is_member[mother] = true }
    for father in whole.parents[animal].fathers { is_member[father] = true }
  }

  var members = List<Size>()
  for animal in 0..is_member.size {
    if is_member[animal] { members.push(animal) }
  }

  members
}

fn renumbered(parents: Parents, members: [Size]) -> Parents {
  Parents {
    mother: parents.mother.map(mother => position_among(members, mother)),
    fathers: parents.fathers.map(father => position_among(members, father)),
  }
}

fn position_among(members: [Size], animal: Size) -> Size {
  members.find(animal) else panic("a family has all of its members' parents")
}
