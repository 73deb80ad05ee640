// Why the front of the queue has the best score: each entry is no worse than the pairs that wait
// behind it.

part of ranking

spec fn Entry.has(self, index: Size) -> Bool {
  index == @index or (@stage is :waiting(others) and others.has(index))
}

spec fn Entry.is_right(self, scores: Scores, pairs: [Pair]) -> Bool {
  pair = pairs.get(@index) else return false
  scores.gives(pair, @score)
    and if @stage is :waiting(others) {
      has_best_last(others, scores, pairs)
        and every index in others { scores.is_no_worse(pair, pairs[index]) }
    } else {
      true
    }
}

spec fn has_best_last(indexes: [Size], scores: Scores, pairs: [Pair]) -> Bool {
  indexes.all(index => index < pairs.size) and every later in 0..indexes.size {
    every earlier in 0..later {
      scores.is_no_worse(pairs[indexes[later]], pairs[indexes[earlier]])
    }
  }
}

spec fn are_ranked(ranks: [Int], scores: Scores, pairs: [Pair]) -> Bool {
  pairs.all(pair => pair.male < ranks.size and ranks[pair.male] >= 0) and every one in pairs {
    every other in pairs {
      if one.female == other.female and ranks[one.male] <= ranks[other.male] {
        scores.is_no_worse(one, other)
      }
    }
  }
}

proof fn Ranking.front_is_best(self) {
  spec entries = @queue.items()
  claim every index: Size {
    if @has(index) { @scores.is_no_worse(@pairs[entries[0].index], @pairs[index]) }
  }

  // No entry comes before the front one, and entries go by score first.
  heap_root_is_minimum(entries, comes_before)
  prove every entry in entries {
    @scores.is_no_worse(@pairs[entries[0].index], @pairs[entry.index])
  } by {
    @scores.order_by_score(
      @pairs[entries[0].index],
      entries[0].score,
      @pairs[entry.index],
      entry.score,
    )
  }
}

spec fn Entry.precedes(self, other: Entry) -> Bool {
  if not other.score.is_no_more_than(@score) { return true }
  if not @score.is_no_more_than(other.score) { return false }
  if not other.kinship.is_no_more_than(@kinship) { return true }
  @kinship.is_no_more_than(other.kinship) and @ids < other.ids
}

proof fn is_ordering(entries: [Entry]) { claim is_strict_weak_order(entries, comes_before) }

// A female's pairs stay in the order of their males' ranks, which is the order of their scores.
proof fn group_has_best_last(
  group: [Size],
  indexes: [Size],
  female: Size,
  ranks: [Int],
  scores: Scores,
  pairs: [Pair],
) {
  require are_ranked(ranks, scores, pairs), indexes.all(index => index < pairs.size)
  require indexes.sorted((a, b) => ranks[pairs[a].male] > ranks[pairs[b].male])
  require group == indexes.filter(index => pairs[index].female == female)

  claim has_best_last(group, scores, pairs)
}

proof fn ranks_follow_scores(ranks: [Int], males: [Size], scores: Scores, pairs: [Pair]) {
  require pairs.all(pair => males.has(pair.male))
  require every rank, male in males {
    male < ranks.size and scores.mean_kinships.has(male) and ranks[male] == rank
  }

  require every later in 0..males.size {
    every earlier in 0..later {
      scores.mean_kinships[males[earlier]].is_no_more_than(scores.mean_kinships[males[later]])
    }
  }

  claim are_ranked(ranks, scores, pairs)

  prove every one in pairs {
    every other in pairs {
      if one.female == other.female and ranks[one.male] <= ranks[other.male] {
        scores.is_no_worse(one, other)
      }
    }
  } by {
    scores.order_by_male(one, other)
  }
}
