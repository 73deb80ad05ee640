import /tests/herds { female, male, random_herd, with_older_parents }
import /tests/model
import /tests/tables { open_bounds }
import ./pedigree { Pedigree }

test "an open father gives a range, and picking him closes it" {
  herd = [male(0), male(1), female(2, none, [0]), male(3, none, [0, 1])]
  var bounds = open_bounds(Pedigree(with_older_parents(herd)).tree)
  expect bounds.between(2, 3) == Range { low: 0, high: scale / 8 }
  bounds.assume([none, none, none, 0])
  expect bounds.between(2, 3) == Range { low: scale / 8, high: scale / 8 }
  bounds.assume([none, none, none, 1])
  expect bounds.between(3, 2) == unrelated
}

test "a very distant ancestor isn't rounded away" {
  line = List.filled_by(101, id => if id == 0 { female(0) } else { female(id, id - 1) })
  expect open_bounds(Pedigree(with_older_parents(line)).tree).between(0, 100)
    == Range { low: 0, high: 1 }
}

test "every choice of fathers is in range, and is exact once it's picked" (seed: u64) {
  pedigree = Pedigree(random_herd(seed, 10))
  open = open_bounds(pedigree.tree)
  var picked = open_bounds(pedigree.tree)
  for world in model.worlds(pedigree.animals) {
    picked.assume(
      List.filled_by(10, at => pedigree.animals[at].fathers.find(try world[at].fathers.first()))
    )
    for other in 0..10 {
      kinship = model.kinship(world, world[9].id, world[other].id) * (scale / model.whole)
      expect open.between(9, other).low <= kinship <= open.between(9, other).high
      expect picked.between(9, other) == Range { low: kinship, high: kinship }
    }
  }
}
