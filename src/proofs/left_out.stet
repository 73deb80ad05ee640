// Why each reason that a female is given is true. The code goes by position, and the claims by
// number.

part of left_out

// Whether the season is full, or has refused every pair that it could still book.
spec fn is_finished(roster: Roster, verdicts: Verdicts) -> Bool {
  (pedigree, policy, decisions) = (roster.pedigree, roster.policy, roster.decisions)
  verdicts.are_for(pedigree, policy.limit)
    and (decisions.matings.size + roster.pairs.size >= policy.max_pairs or every pair: Pair {
      if is_left(pair, pedigree.animals, policy, decisions, roster.pairs, []) {
        verdicts.has_refused(pair)
      }
    })
}

proof fn has_her_males(female: Size, roster: Roster) {
  spec pedigree = roster.pedigree

  require female < pedigree.animals.size

  spec her = pedigree.animals[female]

  claim every id: Int {
    is_near(id, her, pedigree, roster.policy)
      == (pedigree.find(id) is some(male)
        and is_eligible(Pair { female, male }, pedigree.animals, roster.policy))
  }

  claim every male, him in pedigree.animals {
    is_near(him.id, her, pedigree, roster.policy)
      == is_eligible(Pair { female, male }, pedigree.animals, roster.policy)
  }
}

// A female who has a cleared male with room can only have been left out of a full season.
proof fn season_is_full(female: Size, spare: [Pair], roster: Roster, verdicts: Verdicts) {
  spec pedigree = roster.pedigree

  require is_finished(roster, verdicts), female < pedigree.animals.size
  require uses_of_female(pedigree.animals[female].id, roster.decisions.matings, roster.pairs) == 0
  require any pair in spare {
    pair.female == female
      and verdicts.have_cleared(pair)
      and is_spare(pair, pedigree.animals, roster.policy, roster.decisions, roster.pairs)
  }

  claim Obstacle.season_full.is_true_of(
    pedigree.animals[female],
    pedigree,
    roster.policy,
    roster.decisions,
    roster.pairs,
  )

  if spare.first_where(
    pair => pair.female == female
      and verdicts.have_cleared(pair)
      and is_spare(pair, pedigree.animals, roster.policy, roster.decisions, roster.pairs)
  ) is some(pair) {
    prove is_left(pair, pedigree.animals, roster.policy, roster.decisions, roster.pairs, [])
  }
}

proof fn limit_is_the_reason(
  cleared: [Int],
  undecided: [Int],
  female: Size,
  allowed: [Pair],
  roster: Roster,
  verdicts: Verdicts,
) {
  spec pedigree = roster.pedigree
  spec policy = roster.policy
  spec decisions = roster.decisions

  require verdicts.are_for(pedigree, policy.limit),
    female < pedigree.animals.size,
    not allowed.is_empty()
  require every pair: Pair {
    allowed.has(pair)
      == (pair.female == female and is_allowed(pair, pedigree.animals, policy, decisions))
  }

  require verdicts.are_cleared_of(cleared, allowed), verdicts.adds_undecided(undecided, [], allowed)

  spec her = pedigree.animals[female]

  claim any id: Int { is_option(id, her, pedigree, policy, decisions) }
  claim refuses_all_but(cleared, her, pedigree, policy, decisions)
  claim cleared.all(id => is_safe_option(id, her, pedigree, policy, decisions))
  claim every id: Int {
    undecided.has(id)
      == (is_option(id, her, pedigree, policy, decisions)
        and is_undecided(pedigree, policy.limit, her.id, id))
  }

  prove every id: Int {
    is_option(id, her, pedigree, policy, decisions)
      == (pedigree.find(id) is some(male) and allowed.has(Pair { female, male }))
  }

  prove is_option(pedigree.animals[allowed[0].male].id, her, pedigree, policy, decisions)
}
