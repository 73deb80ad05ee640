// Goes through pairs from the best to the worst: by score, then by their kinship, and then by the
// female's and the male's studbook numbers.
//
// Usually only the first few are wanted. So the queue starts with just the best pair of each
// female, and a pair's kinship isn't worked out until it reaches the front.

import ./fraction { Fraction }
import ./kinship { Ancestry }
import ./pedigree { Animal }
import ./scores { Pair, Scores }

pub type Ranking { ancestry: read Ancestry, scores: read Scores, pairs: [Pair], queue: Heap<Entry> }

type Entry {
  index: Size,
  score: Fraction,
  // This is 0 while the entry is waiting, so that it can't reach the front too late.
  kinship: Fraction,
  ids: (Int, Int),
  stage: Stage,
}

// A waiting entry holds the indexes of its female's other pairs, with the best last.
type Stage = waiting(List<Size>) | ready

pub fn Ranking.new(ancestry: Ancestry, scores: Scores, pairs: [Pair]) -> Ranking {
  ranks = male_ranks(ancestry.pedigree.animals, scores, pairs)
  var indexes = List<Size>.filled_by(pairs.size, index => index)
  indexes.sort_by_int(index => -ranks[pairs[index].male])

  var ranking = Ranking { ancestry, scores, pairs, queue: Heap() }
  for _, of_one_female in indexes.group_by(index => pairs[index].female) {
    ranking.queue_best(of_one_female)
  }

  ranking
}

// Returns the index of the next pair.
pub fn Ranking.next(edit self) -> Size? {
  loop {
    entry = try @queue.pop(comes_before)
    :waiting(others) = entry.stage else return entry.index
    @queue_best(others)

    pair = @pairs[entry.index]
    kinship = @ancestry.relationship(pair.female, pair.male).kinship
    @queue.push(Entry { ..entry, kinship, stage: :ready }, comes_before)
  }
}

fn Ranking.queue_best(edit self, take indexes: List<Size>) {
  index = indexes.pop() else return
  pair = @pairs[index]
  animals = @ancestry.pedigree.animals
  entry = Entry {
    index,
    score: @scores.of(pair),
    kinship: Fraction(0),
    ids: (animals[pair.female].id, animals[pair.male].id),
    stage: :waiting(indexes),
  }

  @queue.push(entry, comes_before)
}

fn comes_before(a: Entry, b: Entry) -> Bool {
  if a.score != b.score { return a.score.is_below(b.score) }
  if a.kinship != b.kinship { return a.kinship.is_below(b.kinship) }
  a.ids < b.ids
}

// Numbers the males by mean kinship, and then by id, since numbers are cheaper to compare.
fn male_ranks(animals: [Animal], scores: Scores, pairs: [Pair]) -> List<Int> {
  var males = Set.of(pairs.map(pair => pair.male)).keys()
  males.sort_by_int(male => animals[male].id)
  males.sort_with((a, b) => scores.mean_kinships[a].is_below(scores.mean_kinships[b]))

  var ranks = List.filled(animals.size, 0)
  for rank, male in males { ranks[male] = rank }
  ranks
}
