import /tests/herds { at_most, random_herd }
import /tests/tables { blank_tables, open_bounds }
import ./pedigree { Pedigree }

test "the evidence has no father that its bound could do without" (seed: u64, sixteenths: u8) {
  tree = Pedigree(random_herd(seed, 20)).tree
  limit = at_most(1 + sixteenths % 4, 16)
  var bounds = open_bounds(tree)
  for other in 10..19 {
    :over(evidence) = search(tree, 19, other, limit, blank_tables(tree)).0 else continue
    for animal, pick in evidence.picks {
      if pick is none { continue }
      bounds.assume(with_pick(evidence.picks, animal, none))
      expect limit.allows(bounds.between(19, other).low)
    }
  }
}
