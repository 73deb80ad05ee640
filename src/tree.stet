// Who descends from whom. An animal is known here by its position, which is after its parents'.

// With several fathers, exactly one is the real one. With none, he's unrecorded.
pub data Parents { mother: Size?, fathers: List<Size> }

// The mother in a list, which is empty if she's unrecorded.
pub fn Parents.mothers(self) -> List<Size> {
  if @mother is some(mother) { [mother] } else { [] }
}

pub fn Parents.are_before(self, position: Size) -> Bool {
  if @mother is some(mother) and mother >= position { return false }
  @fathers.all(father => father < position)
}

// Parents come first, so no animal in a Tree can be its own ancestor.
pub data Tree { parents: List<Parents> }
  where every animal in 0..parents.size { parents[animal].are_before(animal) }
