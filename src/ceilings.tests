import /tests/herds { random_herd }
import ./bounds { Bounds }
import ./pedigree { Pedigree }

test "a ceiling is the upper bound that a search starts from" (
  seed: u64,
  one: u8,
  picks: List<u8>,
) {
  tree = Pedigree(random_herd(seed, 20)).tree
  bounds = Bounds(tree)
  others = picks.map(pick => Size(pick % 20))
  expect between(tree, one % 20, others)
    == others.map(other => Int(bounds.between(one % 20, other).high))
}
