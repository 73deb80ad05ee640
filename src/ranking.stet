// Goes through pairs from the best to the worst: by score, then by their kinship, and then by the
// female's and the male's studbook numbers.
//
// Usually only the first few are wanted. So the queue starts with just the best pair of each
// female, and a pair's kinship isn't worked out unless it reaches the front in a tie.

part proofs/ranking

import ./fraction { Fraction }
import ./kinship { Ancestry }
import ./pedigree { Animal }
import ./scores { Pair, Scores }

pub type Ranking {
  ancestry: read Ancestry,
  pub readonly scores: read Scores,
  pub readonly pairs: [Pair],
  queue: Heap<Entry>,
}
  claim is_heap(@queue.items(), comes_before)
  claim every entry in @queue.items() { entry.is_right(@scores, @pairs) }

// Whether the pair at this index is still to come.
pub spec fn Ranking.has(self, index: Size) -> Bool {
  any entry in @queue.items() { entry.has(index) }
}

type Entry {
  index: Size,
  score: Fraction,
  // This is 0 while the entry is waiting, so that it can't reach the front too late.
  kinship: Fraction,
  ids: (Int, Int),
  stage: Stage,
}

// A waiting entry holds the indexes of its female's other pairs, with the best last.
type Stage = waiting(List<Size>) | ready

pub fn Ranking.new(ancestry: Ancestry, scores: Scores, pairs: [Pair]) -> Ranking {
  proved require every pair in pairs { scores.mean_kinships.has(pair.male) }

  claim identical(result.scores, scores) and result.pairs == pairs
  claim every index: Size {
    if index < pairs.size { result.has(index) }
  }

  ranks = male_ranks(ancestry.pedigree.animals, scores, pairs)
  var indexes = List<Size>.filled_by(pairs.size, index => index)
  indexes.sort_by_int(index => -ranks[pairs[index].male])

  var ranking = Ranking { ancestry, scores, pairs, queue: Heap() }
  by_female = indexes.group_by(index => pairs[index].female)
  for female, of_one_female in by_female {
    invariant every index in indexes { _rest.has(pairs[index].female) or ranking.has(index) }

    proof group_has_best_last(of_one_female, indexes, female, ranks, scores, pairs)
    ranking.queue_best(of_one_female)
  }

  ranking
}

// Returns the index of the next pair.
pub fn Ranking.next(edit self) -> Size? {
  claim identical(@scores, old @scores) and @pairs == old @pairs

  // No pair is skipped, and none that's still to come has a lower score.
  claim every index: Size {
    if (old self).has(index) {
      result is some(best)
        and best < @pairs.size
        and (index == best or @has(index))
        and @scores.is_no_worse(@pairs[best], @pairs[index])
    }
  }

  // Only those that were still to come are given, now or later.
  claim if result is some(best) { (old self).has(best) }
  claim every index: Size {
    if @has(index) { (old self).has(index) }
  }

  loop {
    invariant every index: Size { (old self).has(index) == @has(index) }

    proof @front_is_best()
    proof is_ordering(@queue.items())
    entry = try @queue.pop(comes_before)
    :waiting(others) = entry.stage else return entry.index
    @queue_best(others)
    if @queue.peek()?.score != entry.score { return entry.index }

    pair = @pairs[entry.index]
    kinship = @ancestry.relationship(pair.female, pair.male).kinship
    ready = Entry { ..entry, kinship, stage: :ready }
    proof is_ordering(@queue.items() + [ready])
    @queue.push(ready, comes_before)
  }
}

fn Ranking.queue_best(edit self, take indexes: List<Size>) {
  proved require has_best_last(indexes, @scores, @pairs)

  claim identical(@scores, old @scores) and @pairs == old @pairs
  claim every at: Size { @has(at) == ((old self).has(at) or (old indexes).has(at)) }

  index = indexes.pop() else return
  pair = @pairs[index]
  animals = @ancestry.pedigree.animals
  entry = Entry {
    index,
    score: @scores.of(pair),
    kinship: Fraction(0),
    ids: (animals[pair.female].id, animals[pair.male].id),
    stage: :waiting(indexes),
  }

  @queue.push(entry, comes_before)
}

fn comes_before(a: Entry, b: Entry) -> Bool {
  claim result == a.precedes(b)

  by_score = a.score.compare(b.score)
  if by_score != 0 { return by_score < 0 }
  by_kinship = a.kinship.compare(b.kinship)
  if by_kinship != 0 { return by_kinship < 0 }
  a.ids < b.ids
}

// Numbers the males by mean kinship, and then by id, since numbers are cheaper to compare.
fn male_ranks(animals: [Animal], scores: Scores, pairs: [Pair]) -> List<Int> {
  proved require every pair in pairs { scores.mean_kinships.has(pair.male) }

  claim are_ranked(result, scores, pairs)

  var males = Set.of(pairs.map(pair => pair.male)).keys()
  males.sort_by_int(male => animals[male].id)
  males.sort_with((a, b) => scores.mean_kinships[a].is_below(scores.mean_kinships[b]))

  var ranks = List.filled(animals.size, 0)
  for rank, male in males { ranks[male] = rank }
  proof ranks_follow_scores(ranks, males, scores, pairs)
  ranks
}
