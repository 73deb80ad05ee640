// The population that a season plans for: the living animals, and a cub for each mating and pair.
//
// Scores, the ancestors behind them and a season's founder contributions all come from a GenePool.
// So to change who counts, change `GenePool.new` or `GenePool.add_cub`.

import ./decisions { Mating }
import ./descent { Cub, ancestor_shares }
import ./founders { Contribution, sum_to_one }
import ./fraction { Fraction }
import ./kinship { Ancestry, Split }
import ./pedigree { Pedigree }
import ./promises { is_cub_of, is_gene_pool }
import ./scores { Pair, Scores }
import ./tree { Tree }

// What one of a cub's ancestors adds to the score. The pair themselves are ancestors too.
pub data ScoredAncestor {
  id: Int,
  // The share of the cub's genes that would come through this ancestor.
  share_of_cub: Fraction,
  // The share of the population's genes that came through it.
  share_of_population: Fraction,
  // Like the shares, it's the mean over every choice of fathers.
  part_of_score: Fraction,
}

pub type GenePool {
  pub readonly living: List<Size>,
  pub readonly cubs: List<Cub>,
  // How many members' worth of genes came through each animal. Adding a cub only touches the cub's
  // ancestors, which is far cheaper than tracing every member again.
  totals: List<Fraction>,
}

pub fn GenePool.new(pedigree: Pedigree, matings: [Mating] = []) -> GenePool {
  claim is_gene_pool(result, pedigree, matings, [])

  living = pedigree.population()
  cubs = matings.map(mating => cub_of(mating, pedigree))
  GenePool { living, cubs, totals: totals_of(pedigree.tree, living, cubs) }
}

fn cub_of(mating: Mating, pedigree: Pedigree) -> Cub {
  claim is_cub_of(result, pedigree, mating.female, mating.males)

  Cub {
    mother: pedigree.known_position(mating.female),
    fathers: mating.males.map(male => pedigree.known_position(male)),
  }
}

fn totals_of(tree: Tree, living: [Size], cubs: [Cub]) -> List<Fraction> {
  size = Fraction(living.size + cubs.size)
  var totals = List.filled(tree.parents.size, Fraction(0))
  for ancestor, share in ancestor_shares(tree, living, cubs) {
    totals[ancestor] = share.times(size)
  }

  totals
}

pub fn GenePool.add_cub(edit self, tree: Tree, pair: Pair) {
  claim @living == old @living and @cubs.size == old @cubs.size + 1
  claim @cubs[..@cubs.size - 1] == old @cubs
  claim @cubs[@cubs.size - 1].mother == pair.female and @cubs[@cubs.size - 1].fathers == [pair.male]
  claim if (old self).counts_its_members(tree) { @counts_its_members(tree) }

  cub = Cub { mother: pair.female, fathers: [pair.male] }
  @totals = with_cub(@totals, tree, cub)
  @cubs.push(cub)
}

fn with_cub(take totals: List<Fraction>, tree: Tree, cub: Cub) -> List<Fraction> {
  for ancestor, share in ancestor_shares(tree, [], [cub]) {
    totals[ancestor] = totals[ancestor].plus(share)
  }

  totals
}

// Returns the share of the population's genes that came through an animal.
fn GenePool.share_of(self, animal: Size) -> Fraction {
  total = @totals[animal]
  if total.is_zero() { total } else { total.divided_by(@living.size + @cubs.size) }
}

pub fn GenePool.scores(self, ancestry: Ancestry) -> Scores {
  claim result.cover(ancestry.pedigree)

  Scores(ancestry, animal => @share_of(animal))
}

// Splits a pair's score among their cub's ancestors, with the largest part first.
pub fn GenePool.explain(self, ancestry: Ancestry, pair: Pair) -> List<ScoredAncestor> {
  var ancestors = List<ScoredAncestor>(), split = Split(ancestry)
  for ancestor, share_of_cub in ancestor_shares(ancestry.pedigree.tree, [pair.female, pair.male]) {
    share_of_population = @share_of(ancestor)
    part_of_score = split.next_part(ancestor, share_of_cub, share_of_population)
    id = ancestry.pedigree.animals[ancestor].id
    ancestors.push(ScoredAncestor { id, share_of_cub, share_of_population, part_of_score })
  }

  ancestors.sort_with((a, b) => b.part_of_score.is_below(a.part_of_score))
  ancestors
}

pub fn GenePool.contributions(self, pedigree: Pedigree) -> List<Contribution> {
  claim @living.is_empty() or sum_to_one(result)

  founders.of_group(pedigree, @living, @cubs)
}

// Whether the totals were worked out from just these members. Without this, a claim about "some
// pool" could have any scores at all.
pub spec fn GenePool.counts_its_members(self, tree: Tree) -> Bool {
  opaque

  are_totals_of(@totals, tree, @living, @cubs)
}

spec fn are_totals_of(totals: [Fraction], tree: Tree, living: [Size], cubs: [Cub]) -> Bool {
  if totals_of(tree, living, cubs) returns _ and totals_of(tree, living, cubs) == totals {
    return true
  }

  last = cubs.last() else return false
  any before: List<Fraction> {
    are_totals_of(before, tree, living, cubs[..cubs.size - 1])
      and with_cub(before, tree, last) returns _
      and with_cub(before, tree, last) == totals
  }
}
