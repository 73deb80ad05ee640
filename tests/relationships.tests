import /panda { Studbook }
import /src/fraction { Fraction }
import /src/kinship { SharedAncestor }
import ./herds { female, male, random_herd, with_older_parents }
import ./model

fn relatives() -> Studbook {
  founders = [female(1), male(2), female(3), male(4)]
  cubs = [female(5, 1, [2]), male(6, 1, [2]), male(7, 3, [2])]
  grandcubs = [female(8, 5, [4]), male(9, 3, [6]), female(10, 5, [6]), male(11, 5, [6])]
  Studbook(with_older_parents(founders[..] + cubs + grandcubs))
}

test "relatives have the kinships that textbooks give" {
  studbook = relatives()
  expect studbook.relationship(1, 2).kinship == Fraction(0)
  expect studbook.relationship(1, 1).kinship == Fraction(1, 2)
  expect studbook.relationship(1, 5).kinship == Fraction(1, 4)    // Mother and daughter
  expect studbook.relationship(5, 6).kinship == Fraction(1, 4)    // Siblings
  expect studbook.relationship(5, 7).kinship == Fraction(1, 8)    // Half siblings
  expect studbook.relationship(6, 8).kinship == Fraction(1, 8)    // Uncle and niece
  expect studbook.relationship(8, 9).kinship == Fraction(1, 16)   // First cousins
  expect studbook.relationship(10, 11).kinship == Fraction(3, 8)  // Two cubs of siblings
  expect studbook.relationship(10, 10).kinship == Fraction(5, 8)
  expect studbook.relationship(1, 12) fails :unknown_animal(12)
}

test "first cousins owe their kinship to two grandparents" {
  shared = relatives().relationship(8, 9).shared_ancestors
  expect shared.map(found => "#{found.id} {found.part_of_kinship}") == ["#2 1/32", "#1 1/32"]
}

test "kinship is the average over every choice of fathers" (seed: u64, one_at: u8) {
  herd = random_herd(seed, 10)
  studbook = Studbook(herd)
  worlds = model.worlds(herd)
  one = herd[9 - one_at % 10].id
  for other in herd {
    found = studbook.relationship(one, other.id)
    total = worlds.sum(world => model.kinship(world, one, other.id))
    expect found.kinship == Fraction(total, worlds.size * model.whole)

    parts = found.shared_ancestors.map(ancestor => ancestor.part_of_kinship)
    expect fraction.sum(parts) == found.kinship
    for at in 1..parts.size { expect not parts[at - 1].is_below(parts[at]) }
  }
}

test "each shared ancestor is named once, with its own part" (seed: u64, one_at: u8) {
  herd = random_herd(seed, 10)
  worlds = model.worlds(herd)
  one = herd[9 - one_at % 10].id
  for other in herd {
    var expected = List<SharedAncestor>()
    for ancestor in herd {
      part_of_kinship = model.mean_part(worlds, ancestor.id, one, [other.id])
      if not part_of_kinship.is_zero() {
        expected.push(SharedAncestor { id: ancestor.id, part_of_kinship })
      }
    }

    found = Studbook(herd).relationship(one, other.id).shared_ancestors
    expect found.sorted_by(shared => shared.id) == expected.sorted_by(shared => shared.id)
  }
}
