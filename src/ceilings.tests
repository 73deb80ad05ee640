import /tests/herds { random_herd }
import /tests/tables { open_bounds }
import ./pedigree { Pedigree }

test "a ceiling is the upper bound that a search starts from" (
  seed: u64,
  one: u8,
  picks: List<u8>,
) {
  tree = Pedigree(random_herd(seed, 20)).tree
  bounds = open_bounds(tree)
  others = picks.map(pick => Size(pick % 20))

  // The second animal gets the rows that the first has used.
  var scratch = Scratch {}
  for animal in [19 - one % 20, one % 20] {
    expect between(tree, animal, others, edit scratch)
      == others.map(other => Int(bounds.between(animal, other).high))
  }
}
