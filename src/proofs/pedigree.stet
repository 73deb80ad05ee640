// Why accepted records have no loop: each step from a cub to a parent is to an earlier position.
// And why what's found in the reordered records is true of the caller's.

part of pedigree

proof fn Pedigree.rules_out(self, ids: [Int], records: [Animal]) {
  require are_same_records(@animals, records)

  claim not is_loop(ids, records)

  if is_loop(ids, records) { @goes_back(ids, ids.size - 1) }
}

proof fn Pedigree.goes_back(self, ids: [Int], steps: Int) {
  require 1 <= steps < ids.size
  require every at in 1..ids.size { has_parent(@animals, ids[at - 1], ids[at]) }
  decreases steps

  claim @find(ids[0]) is some(first) and @find(ids[steps]) is some(last) and last < first

  prove has_parent(@animals, ids[steps - 1], ids[steps])

  if steps > 1 { @goes_back(ids, steps - 1) }
}

// A list that has all the records, and is no longer, has room for each just once.
proof fn no_record_is_doubled(records: [Animal], ordered: [Animal]) {
  require records.all_distinct(record => record.id)
  require ordered.size == records.size, are_same_records(ordered, records)

  claim ordered.all_distinct(record => record.id)

  pigeonhole(records, record => record.id, ordered.map(record => record.id))
}

proof fn stay_sound(ordered: [Animal], records: [Animal]) {
  require are_same_records(ordered, records)
  require every cub in ordered { is_sound(cub, ordered) }

  claim every cub in records { is_sound(cub, records) }
}

proof fn order_of_fathers_is_ignored(sorted: [Animal], records: [Animal]) {
  require sorted.size == records.size
  require every at, animal in sorted { is_copy(animal, records[at]) }

  claim are_copies(sorted, records)
  claim if are_sound(sorted) { are_sound(records) }
  claim if are_parents_older(sorted) { are_parents_older(records) }
  claim every ids: List<Int> { is_loop(ids, sorted) == is_loop(ids, records) }
  claim every problem: Problem {
    if is_found_in(problem, sorted) { is_found_in(problem, records) }
  }
}
