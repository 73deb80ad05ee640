// What the claims say about the caller's records, by studbook number. None of this runs.

import ./pedigree { Animal, Sex }

// Whether the records keep every rule, apart from the one against loops.
pub spec fn are_sound(records: [Animal]) -> Bool {
  records.all_distinct(record => record.id) and every cub in records { is_sound(cub, records) }
}

pub spec fn is_sound(cub: Animal, records: [Animal]) -> Bool {
  (if cub.mother is some(mother) { has_sex(records, mother, :female) } else { true })
    and (every father in cub.fathers { has_sex(records, father, :male) })
    and cub.fathers.all_distinct(father => father)
    and (cub.status is not :available or cub.age >= 0)
}

spec fn has_sex(records: [Animal], id: Int, sex: Sex) -> Bool {
  any record in records { record.id == id and record.sex == sex }
}
