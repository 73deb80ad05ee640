import /panda { Studbook }
import /src/fraction { Fraction }
import /src/screening { Paternity }
import /src/limit { Limit }
import ./herds {
  at_most, female, gone, male, over_limit, random_herd, related_either_way, with_older_parents,
  with_record,
}
import ./model

test "a pair at the limit is allowed, and one just over it isn't" {
  siblings = Studbook(with_older_parents([female(1), male(2), female(3, 1, [2]), male(4, 1, [2])]))
  expect siblings.refusal(3, 4, at_most(1, 4)) is none
  expect siblings.refusal(3, 4, at_most(Int.max_value() / 4, Int.max_value()))
    == over_limit(Fraction(1, 4))
}

test "one possible father is enough to refuse a pair, though the average is under the limit" {
  studbook = Studbook(with_older_parents([
    male(1),
    male(2),
    male(3),
    female(4, none, [2]),
    male(5, none, [1, 2, 3]),
  ]))
  expect studbook.relationship(4, 5).kinship == Fraction(1, 24)
  expect studbook.refusal(4, 5, at_most(1, 16))
    == over_limit(Fraction(1, 8), [Paternity { cub: 5, father: 2 }])
}

test "a cub isn't given two fathers at once" {
  expect Studbook(related_either_way).refusal(3, 6, at_most(1, 16)) is none
}

test "a pair is refused if the trials run out" {
  studbook = Studbook(related_either_way)
  expect studbook.refusal(3, 6, Limit { ..at_most(1, 16), max_trials: 2 }) == :undecided
  expect studbook.refusal(3, 6, Limit { ..at_most(1, 16), max_trials: 3 }) is none
}

test "a limit that makes no sense is rejected" {
  bad = each(at_most(0, 0), at_most(-1, 8), at_most(-1, -8), at_most(9, 8), Limit {
    ..at_most(1, 8),
    max_trials: 0,
  })

  expect Studbook(related_either_way).refusal(3, 6, bad) fails :bad_limit
}

test "the worst choice of fathers decides" (seed: u64, one_at: u8) {
  herd = random_herd(seed, 12)
  studbook = Studbook(herd)
  worlds = model.worlds(herd)
  one = herd[11 - one_at % 12].id
  for other in herd {
    kinships = Set.of(worlds.map(world => model.kinship(world, one, other.id))).keys()
    for allowed in kinships.flat_map(kinship => [max(kinship - 1, 0), kinship]) {
      refusal = studbook.refusal(one, other.id, at_most(allowed, model.whole))
      if kinships.all(kinship => kinship <= allowed) {
        expect refusal is none
        continue
      }

      some(:over_limit(shown)) = refusal else panic("the pair is over the limit")
      matching = worlds.filter(world => has_fathers(world, shown.fathers))
      least = matching.map(world => model.kinship(world, one, other.id)).min()
        else panic("no such fathers")
      expect Fraction(allowed, model.whole).is_below(shown.least_kinship)
      expect not Fraction(least, model.whole).is_below(shown.least_kinship)
    }
  }
}

test "without any one of a refusal's fathers, the pair could be within the limit" (seed: u64) {
  herd = random_herd(seed, 14)
  studbook = Studbook(herd)
  worlds = model.worlds(herd)
  if worlds.size > 2_000 { return }  // Beyond this, a needless father is allowed.

  tables = worlds.map(world => model.kinship_table(world))
  for other in 0..13 {
    for allowed in Set.of(tables.map(kinships => max(kinships[13][other] - 1, 0))) {
      limit = Limit { numerator: allowed, denominator: model.whole, max_trials: 2 * worlds.size }
      some(:over_limit(shown)) = studbook.refusal(herd[13].id, herd[other].id, limit) else continue
      for named in shown.fathers {
        rest = shown.fathers.filter(father => father != named)
        expect any at, world in worlds {
          tables[at][13][other] <= allowed and has_fathers(world, rest)
        }
      }
    }
  }
}

fn has_fathers(world: model.World, fathers: [Paternity]) -> Bool {
  fathers.all(
    shown => world.any(animal => animal.id == shown.cub and animal.fathers == [shown.father])
  )
}

test "a kinship that's too small to measure still isn't cleared as zero" {
  line = List.filled_by(62, id => if id == 0 { male(0) } else { male(id, none, [id - 1]) })
  expect Studbook(with_older_parents(line)).refusal(0, 60, at_most(0, 1))
    == over_limit(Fraction(1, 1 << 61))
  expect Studbook(with_older_parents(line)).refusal(0, 61, at_most(0, 1)) == :undecided
}

test "a limit is exact for 30 generations on each side" {
  lines = List.filled_by(60, at => male(at + 1, none, [max(at - 1, 0)]))
  studbook = Studbook(with_older_parents([male(0)] + lines))
  expect studbook.refusal(59, 60, at_most(1, 1 << 61)) is none
  expect studbook.refusal(59, 60, at_most(1, (1 << 61) + 1)) == over_limit(Fraction(1, 1 << 61))
}

test "a refusal names the grandfathers that it rests on, and no other fathers" {
  founders = [1, 2, 3, 4, 5].map(id => male(id))
  mothers = [female(6, none, [1, 2]), female(7, none, [3, 1])]
  studbook = Studbook(with_older_parents(founders + mothers + [female(8, 6, [4, 5]), male(9, 7)]))
  grandfathers = [6, 7].map(cub => Paternity { cub, father: 1 })
  expect studbook.refusal(8, 9, at_most(1, 64)) == over_limit(Fraction(1, 32), grandfathers)
}

test "a refusal names no father if the pair is over the limit with either" {
  expect Studbook(related_either_way).refusal(3, 6, at_most(1, 32)) == over_limit(Fraction(1, 16))
}

test "a refusal blames the same father in whatever order they're listed" {
  fathers: List<Int> = each([1, 2, 7], [1, 7, 2], [2, 1, 7], [2, 7, 1], [7, 1, 2], [7, 2, 1])
  studbook = Studbook(with_record(related_either_way, female(3, none, fathers)) + [gone(male(7))])
  expect studbook.refusal(3, 6, at_most(1, 32))
    == over_limit(Fraction(1, 16), [Paternity { cub: 3, father: 2 }])
}

test "needless fathers are left out for up to 2,000 combinations, whatever the trials" {
  limit = Limit { ..at_most(1, 32), max_trials: each(2, Int.max_value()) }
  expect related_either_way_with_doubts(10).refusal(3, 6, limit) == over_limit(Fraction(1, 16))
  expect related_either_way_with_doubts(11).refusal(3, 6, limit)
    == over_limit(Fraction(1, 16), [Paternity { cub: 3, father: 2 }])
}

// The same pair, with 200 * `count` combinations of fathers. Only #3's father bears on the kinship.
fn related_either_way_with_doubts(count: Size) -> Studbook {
  strangers = List.filled_by(11, at => 100 + at)
  mothers = [
    female(7, none, strangers[..count]),
    female(8, 7, strangers[..10]),
    female(9, 8, strangers[..10]),
  ]

  herd = with_record(related_either_way, female(3, 9, [1, 2]))
  Studbook(with_older_parents(herd + strangers.map(id => male(id)) + mothers))
}
