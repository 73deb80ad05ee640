import /tests/herds { female, male }
import ./pedigree { Pedigree }

test "the father that matters is settled before a more recent one that doesn't" {
  founders = [0, 1, 2, 3].map(id => male(id))
  cubs = [female(4, none, [0, 1]), female(5, none, [0]), male(6, 4, [2, 3])]
  var bounds = Bounds(Pedigree(founders + cubs).tree)
  expect most_telling(bounds, 5, 6)?.cub == 4

  bounds.assume([none, none, none, none, 0, none, none])
  expect most_telling(bounds, 5, 6) is none
}
