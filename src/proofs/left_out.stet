// Why a female who has a cleared male with room can only have been left out of a full season.

part of left_out

spec fn is_recorded(animal: Animal, pedigree: Pedigree) -> Bool {
  pedigree.find(animal.id) is some(at) and pedigree.animals[at] == animal
}

// Whether the refusals are fair, and either the season is full or no pair is left.
spec fn is_finished(
  advice: Advice,
  pedigree: Pedigree,
  policy: Policy,
  decisions: Decisions,
) -> Bool {
  are_fair = every pair in advice.refused {
    is_fair_refusal(pedigree, policy.limit, pair.female, pair.male, pair.reason)
  }

  are_fair
    and (decisions.matings.size + advice.pairs.size >= policy.max_pairs or every pair: Pair {
      not is_left(pair, pedigree.animals, policy, decisions, advice.pairs, advice.refused)
    })
}

proof fn Males.season_is_full(self, her: Animal, id: Int) {
  require is_recorded(her, @pedigree), is_safe_option(id, her, @pedigree, @policy, @decisions)
  require uses_of_female(her.id, @decisions.matings, @advice.pairs) == 0
  require not is_full(id, @policy, @decisions, @advice.pairs)
  require not @verdicts.has_refused(Couple { female: her.id, male: id })

  claim @decisions.matings.size + @advice.pairs.size >= @policy.max_pairs

  if @pedigree.find(her.id) is some(female) and @pedigree.find(id) is some(male) {
    pair = Pair { female, male }
    prove is_left(pair, @pedigree.animals, @policy, @decisions, @advice.pairs, @advice.refused)
  }
}
