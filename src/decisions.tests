import /tests/herds { couple, female, male, mating }
import ./pedigree { Animal }

fn check(decisions: Decisions) {
  decisions.check(Pedigree([
    female(1),
    Animal { ..female(2), status: :resting },
    Animal { ..female(3), status: :gone },
    male(4),
    Animal { ..male(5), status: :gone },
    Animal { ..male(6), sex: :unknown },
  ]))
}

test "each animal needs a record, and the right sex for its place" {
  (her, him, problem) = each(
    (99, 4, Problem.unknown_animal(99)),
    (1, 99, Problem.unknown_animal(99)),
    (5, 4, Problem.not_female(5)),
    (6, 4, Problem.not_female(6)),
    (1, 2, Problem.not_male(2)),
    (1, 6, Problem.not_male(6)),
  )

  decisions = each(
    Decisions { matings: [mating(2, [4]), mating(her, [5, him])] },
    Decisions { bars: [couple(2, 4), couple(her, him)] },
    Decisions { requests: [couple(2, 4), couple(her, him)] },
  )

  expect check(decisions) fails found and found == problem
}

test "a mating needs males who differ, and a living female who has no other" {
  expect check(Decisions { matings: [mating(1, [])] }) fails :mating_without_male(1)
  expect check(Decisions { matings: [mating(1, [4, 5, 4])] }) fails :repeated_male(4)
  expect check(Decisions { matings: [mating(3, [4])] }) fails :mated_female_gone(3)
  expect check(Decisions {
    matings: [mating(2, [4]), mating(1, [4]), mating(2, [5])],
  }) fails :repeated_mating(2)
}

test "anyone but a mated female may be gone, and bars and requests may be repeated" {
  check(Decisions {
    matings: [mating(1, [4, 5]), mating(2, [5])],
    bars: [couple(3, 5), couple(3, 5), couple(1, 4)],
    requests: [couple(3, 5), couple(3, 5)],
  })
}
