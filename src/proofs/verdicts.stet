// What the verdicts on a list of pairs say about it.

part of verdicts

pub spec fn Verdicts.have_cleared(self, pair: Pair) -> Bool {
  is_always_within(@limit, @pedigree.tree, pair.female, pair.male) and not @has_refused(pair)
}

// Whether each of these males is in a pair that's cleared, and the limit may refuse the other
// pairs.
pub spec fn Verdicts.are_cleared_of(self, males: [Int], pairs: [Pair]) -> Bool {
  males.all(
    id => pairs.any(
      pair => @pedigree.animals.get(pair.male) is some(him) and him.id == id and @have_cleared(pair)
    )
  )
    and every pair in pairs {
      is_refusable(pair, @pedigree, @limit)
        or (@pedigree.animals.get(pair.male) is some(him) and males.has(him.id))
    }
}

// Whether the list has gained just the males of the undecided pairs.
pub spec fn Verdicts.adds_undecided(self, after: [Int], before: [Int], pairs: [Pair]) -> Bool {
  opaque

  every id: Int {
    after.has(id)
      == (before.has(id) or pairs.any(pair => is_undecided_as(id, pair, @pedigree, @limit)))
  }
}

pub proof fn Verdicts.add_up(
  self,
  cleared: [Int],
  after: [Int],
  between: [Int],
  first: [Pair],
  second: [Pair],
  all: [Pair],
) {
  require @adds_undecided(between, [], first), @adds_undecided(after, between, second)
  require first.all(pair => is_refusable(pair, @pedigree, @limit)), @are_cleared_of(cleared, second)
  require every pair: Pair { all.has(pair) == (first.has(pair) or second.has(pair)) }

  claim @adds_undecided(after, [], all) and @are_cleared_of(cleared, all)
}

// Whether some choice of fathers puts the two over the limit, or they may be left undecided.
pub spec fn is_refusable(pair: Pair, pedigree: Pedigree, limit: Limit) -> Bool {
  not is_always_within(limit, pedigree.tree, pair.female, pair.male)
    or is_hard_to_decide(limit, pedigree.tree, pair.female, pair.male)
}

// Whether the pair is undecided, and this is his number.
pub spec fn is_undecided_as(id: Int, pair: Pair, pedigree: Pedigree, limit: Limit) -> Bool {
  her = pedigree.animals.get(pair.female) else return false
  him = pedigree.animals.get(pair.male) else return false
  him.id == id and is_undecided(pedigree, limit, her.id, id)
}
