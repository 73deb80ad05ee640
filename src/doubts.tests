import /tests/herds { female, male, with_older_parents }
import /tests/tables { blank_tables, open_bounds }
import ./pedigree { Pedigree }

fn doubt(bounds: Bounds, one: Size, other: Size) -> Doubt? {
  var tables = blank_tables(bounds.tree)
  most_telling(bounds, one, other, edit tables.weights)
}

test "the father that matters is settled before a more recent one that doesn't" {
  founders = [0, 1, 2, 3].map(id => male(id))
  cubs = [female(4, none, [0, 1]), female(5, none, [0]), male(6, 4, [2, 3])]
  var bounds = open_bounds(Pedigree(with_older_parents(founders + cubs)).tree)
  expect doubt(bounds, 5, 6)?.cub == 4

  bounds.assume([none, none, none, none, 0, none, none])
  expect doubt(bounds, 5, 6) is none
}

test "an open father is found even if he's too far back for a float to weigh" {
  line = List.filled_by(1_100, at => female(at + 3, at + 2))
  bounds = open_bounds(
    Pedigree(with_older_parents([male(0), male(1), female(2, none, [0, 1])] + line)).tree
  )
  expect doubt(bounds, 0, 1_102)?.cub == 2
}
