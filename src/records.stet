// What the claims say about the caller's records, by studbook number. None of this runs.

import ./pedigree { Animal, Sex }
import ./problem { Problem }

// Whether the two lists have the same records, apart from the order of records and of fathers.
pub spec fn are_copies(kept: [Animal], records: [Animal]) -> Bool {
  kept.all(animal => records.any(record => is_copy(animal, record)))
    and records.all(record => kept.any(animal => is_copy(animal, record)))
}

pub spec fn is_copy(animal: Animal, record: Animal) -> Bool {
  animal == Animal { ..record, fathers: animal.fathers }
    and is_permutation(animal.fathers, record.fathers)
}

// Whether the records keep every rule, apart from those on loops and on parents' ages.
pub spec fn are_sound(records: [Animal]) -> Bool {
  records.all_distinct(record => record.id) and every cub in records { is_sound(cub, records) }
}

pub spec fn is_sound(cub: Animal, records: [Animal]) -> Bool {
  (if cub.mother is some(mother) { has_sex(records, mother, :female) } else { true })
    and (every father in cub.fathers { has_sex(records, father, :male) })
    and cub.fathers.all_distinct(father => father)
    and (cub.status is not :available or cub.age >= 0)
}

spec fn has_sex(records: [Animal], id: Int, sex: Sex) -> Bool {
  any record in records { record.id == id and record.sex == sex }
}

pub spec fn are_parents_older(records: [Animal]) -> Bool {
  every cub in records {
    every parent in records { not is_too_young(parent, cub) }
  }
}

// Whether the cub lists this parent, both are living, and the parent is known to be no older.
pub spec fn is_too_young(parent: Animal, cub: Animal) -> Bool {
  (cub.mother == parent.id or cub.fathers.has(parent.id))
    and cub.status is :available | :resting
    and parent.status is :available | :resting
    and 0 <= parent.age <= cub.age
}

// Whether the problem says something that's true of the records.
pub spec fn is_found_in(problem: Problem, records: [Animal]) -> Bool {
  match problem {
    :repeated_id(id) => records.count(record => record.id == id) > 1
    :own_ancestor(ids) => is_loop(ids, records)
    :missing_parent(link) => {
      has_parent(records, link.cub, link.parent)
        and every record in records { record.id != link.parent }
    }
    :mother_not_female(link) => {
      not has_sex(records, link.parent, :female)
        and any cub in records { cub.id == link.cub and cub.mother == link.parent }
    }
    :father_not_male(link) => {
      not has_sex(records, link.parent, :male)
        and any cub in records { cub.id == link.cub and cub.fathers.has(link.parent) }
    }
    :repeated_father(link) => {
      any cub in records { cub.id == link.cub and cub.fathers.count_of(link.parent) > 1 }
    }
    :negative_age(id) => {
      any record in records {
        record.id == id and record.status is :available and record.age < 0
      }
    }
    :parent_not_older(link) => {
      any cub in records {
        cub.id == link.cub
          and any parent in records { parent.id == link.parent and is_too_young(parent, cub) }
      }
    }
    :unknown_animal(_) | :bad_limit | :bad_ages | :bad_pair_count => false
    :not_female(_) | :not_male(_) | :mating_without_male(_) | :repeated_male(_) => false
    :mated_female_gone(_) | :repeated_mating(_) => false
  }
}

// Whether each animal lists the next as a parent, and the last is the first one again.
pub spec fn is_loop(ids: [Int], records: [Animal]) -> Bool {
  ids.size >= 2
    and ids[0] == ids[ids.size - 1]
    and every at in 1..ids.size { has_parent(records, ids[at - 1], ids[at]) }
}

pub spec fn has_parent(records: [Animal], cub: Int, parent: Int) -> Bool {
  any record in records {
    record.id == cub and (record.mother == parent or record.fathers.has(parent))
  }
}
