// The two ways to tell which of two pairs scores better.

part of scores

pub proof fn Scores.order_by_score(
  self,
  one: Pair,
  score: Fraction,
  other: Pair,
  other_score: Fraction,
) {
  require @gives(one, score), @gives(other, other_score)

  claim @is_no_worse(one, other) == score.is_no_more_than(other_score)
}

pub proof fn Scores.order_by_male(self, one: Pair, other: Pair) {
  require one.female == other.female, @mean_kinships.has(one.male), @mean_kinships.has(other.male)
  require @mean_kinships[one.male].is_no_more_than(@mean_kinships[other.male])

  claim @is_no_worse(one, other)

  if @mean_kinships.get(one.female) is some(her) {
    mean_keeps_order(her, @mean_kinships[one.male], @mean_kinships[other.male])
  }
}

proof fn mean_keeps_order(her: Fraction, low: Fraction, high: Fraction) {
  require low.is_no_more_than(high)

  claim unreduced_mean(her, low).0 * unreduced_mean(her, high).1
    <= unreduced_mean(her, high).0 * unreduced_mean(her, low).1
}

pub proof fn Scores.order_is_transitive(self, a: Pair, b: Pair, c: Pair) {
  about @is_no_worse(a, b), @is_no_worse(b, c)

  claim if @is_no_worse(a, b) and @is_no_worse(b, c) { @is_no_worse(a, c) }
}

pub proof fn Scores.are_alike(self, other: Scores, a: Pair, b: Pair, score: Fraction) {
  require @agree_with(other, a.female), @agree_with(other, a.male)
  require @agree_with(other, b.female), @agree_with(other, b.male)

  claim @is_no_worse(a, b) == other.is_no_worse(a, b)
  claim @gives(a, score) == other.gives(a, score)
}
