// Kinship is the chance that a gene picked from each of two animals is a copy of the same ancestral
// gene. Here it's averaged over the possible fathers, and split among the ancestors.
//
// The split is Henderson's factoring of the kinship matrix. An ancestor adds its share of one side,
// times its share of the other, times its weight. The weight leaves out what the ancestor's own
// parents account for, so nothing is counted twice.
//
// With each father's mean share in place of his real one, that still gives the right total, but not
// the right parts. Two genes that both came through a cub came through the same one of its possible
// fathers, so a Split moves what that adds from the cub to them and their ancestors.

import ./descent { ancestor_shares }
import ./fraction { Fraction }
import ./pedigree { Pedigree }
import ./tally { Tally }
import ./tree { Parents, Tree }

pub data SharedAncestor { id: Int, part_of_kinship: Fraction }

// How two animals are expected to be related, if each listed father is as likely as the others.
pub data Relationship {
  // This is also the inbreeding that their cub would have. It's 1/4 for siblings.
  kinship: Fraction,
  // Each part is its mean over every choice of fathers. The largest is first, and they add up to
  // the kinship. If one of the two may descend from the other, that other is listed too.
  shared_ancestors: List<SharedAncestor>,
}

// A pedigree, with each animal's weight as an ancestor.
pub type Ancestry {
  pub readonly pedigree: Pedigree,
  // These are for totals. An animal's possible fathers count together as one parent.
  pub readonly weights: List<Fraction>,
  // These are for parts. Each is the mean of the animal's weights over every choice of fathers.
  mean_weights: List<Fraction>,
  // For each list of several fathers, how much each ancestor's share varies among them.
  variances: Map<List<Size>, Tally>,
}

pub fn Ancestry.new(take pedigree: Pedigree) -> Ancestry {
  tree = pedigree.tree
  var weights = List<Fraction>(), mean_weights = List<Fraction>()
  var known = Map<List<Size>, Fraction>(), variances = Map<List<Size>, Tally>()
  for parents in tree.parents {
    weight = weight_of(parents, tree, weights, edit known)
    weights.push(weight)
    fathers = parents.fathers
    if fathers.size <= 1 {
      mean_weights.push(weight)
      continue
    }

    with_each = fathers.map(
      father => weight_of(Parents { ..parents, fathers: [father] }, tree, weights, edit known)
    )
    mean_weights.push(fraction.sum(with_each).divided_by(fathers.size))
    if not variances.has(fathers) {
      variances[fathers] =
        Tally.of_variances(fathers.map(father => ancestor_shares(tree, [father])))
    }
  }

  Ancestry { pedigree, weights, mean_weights, variances }
}

// An animal's weight is 1/2, less a quarter of each parent's kinship with itself.
fn weight_of(
  parents: Parents,
  tree: Tree,
  weights: [Fraction],
  edit known: Map<List<Size>, Fraction>,
) -> Fraction {
  var inherited = Fraction(0)
  for side in [parents.mothers(), parents.fathers] {
    kinship = known.get_or_insert_by(side, () => kinship_within(tree, weights, side))
    inherited = inherited.plus(kinship.divided_by(4))
  }

  Fraction(1, 2).minus(inherited) else panic("no kinship is above 1")
}

fn kinship_within(tree: Tree, weights: [Fraction], group: [Size]) -> Fraction {
  shares = ancestor_shares(tree, group)
  fraction.sum(shares.map((ancestor, share) => share.times(share).times(weights[ancestor])))
}

// Divides the kinship of two animals or groups among their shared ancestors.
pub type Split {
  ancestry: read Ancestry,
  // How far the mean product of each ancestor's two shares is above the product of their means.
  covariances: Tally,
}

pub fn Split.new(ancestry: Ancestry) -> Split { Split { ancestry, covariances: Tally() } }

// Returns the mean of an ancestor's part over every choice of fathers, given its mean share of each
// side. Call it for every shared ancestor, with cubs before their parents, as `ancestor_shares` has
// them.
pub fn Split.next_part(
  edit self,
  ancestor: Size,
  one_share: Fraction,
  other_share: Fraction,
) -> Fraction {
  // The chance that a gene from each side came through this ancestor.
  var both = one_share.times(other_share)
  if @covariances.get(ancestor) is some(covariance) { both = both.plus(covariance) }

  // Then there's a chance of 1/4 that both came from its father.
  if @ancestry.variances.get(@ancestry.pedigree.tree.parents[ancestor].fathers) is some(variances) {
    @covariances.add_times(variances, both.divided_by(4))
  }

  both.times(@ancestry.mean_weights[ancestor])
}

pub fn Ancestry.relationship(self, one: Size, other: Size) -> Relationship {
  other_shares = ancestor_shares(@pedigree.tree, [other])
  var shared = List<SharedAncestor>(), split = Split(self)
  for ancestor, share in ancestor_shares(@pedigree.tree, [one]) {
    other_share = other_shares.get(ancestor) else continue
    part_of_kinship = split.next_part(ancestor, share, other_share)
    shared.push(SharedAncestor { id: @pedigree.animals[ancestor].id, part_of_kinship })
  }

  shared.sort_with((a, b) => b.part_of_kinship.is_below(a.part_of_kinship))
  kinship = fraction.sum(shared.map(ancestor => ancestor.part_of_kinship))
  Relationship { kinship, shared_ancestors: shared }
}
