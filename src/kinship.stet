// Kinship is the chance that a gene picked from each of two animals is a copy of the same ancestral
// gene. Here it's averaged over the possible fathers, and split among the ancestors.
//
// The split is Henderson's factoring of the kinship matrix. An ancestor adds its share of one side,
// times its share of the other, times its weight. The weight leaves out what the ancestor's own
// parents account for, so nothing is counted twice.

import ./descent { ancestor_shares }
import ./fraction { Fraction }
import ./pedigree { Pedigree }
import ./tree { Tree }

pub data SharedAncestor { id: Int, part_of_kinship: Fraction }

// How two animals are expected to be related, if each listed father is as likely as the others.
pub data Relationship {
  // This is also the inbreeding that their cub would have. It's 1/4 for siblings.
  kinship: Fraction,
  // The largest part is first, and the parts add up to the kinship. If one of the two may descend
  // from the other, that other is listed too.
  shared_ancestors: List<SharedAncestor>,
}

// A pedigree, with each animal's weight as an ancestor.
pub type Ancestry { pub readonly pedigree: Pedigree, weights: List<Fraction> }

// An animal's weight is 1/2, less a quarter of each parent's kinship with itself. The possible
// fathers count together as one parent.
pub fn Ancestry.new(take pedigree: Pedigree) -> Ancestry {
  var weights = List<Fraction>(), known = Map<List<Size>, Fraction>()
  for parents in pedigree.tree.parents {
    var inherited = Fraction(0)
    for side in [parents.mothers(), parents.fathers] {
      kinship = known.get_or_insert_by(side, () => kinship_within(pedigree.tree, weights, side))
      inherited = inherited.plus(kinship.divided_by(4))
    }

    weights.push(Fraction(1, 2).minus(inherited) else panic("no kinship is above 1"))
  }

  Ancestry { pedigree, weights }
}

fn kinship_within(tree: Tree, weights: [Fraction], group: [Size]) -> Fraction {
  shares = ancestor_shares(tree, group)
  fraction.sum(shares.map((ancestor, share) => share.times(share).times(weights[ancestor])))
}

// What an ancestor adds to the kinship of two animals or groups, given its share of each.
pub fn Ancestry.part(self, ancestor: Size, one_share: Fraction, other_share: Fraction) -> Fraction {
  one_share.times(other_share).times(@weights[ancestor])
}

pub fn Ancestry.relationship(self, one: Size, other: Size) -> Relationship {
  other_shares = ancestor_shares(@pedigree.tree, [other])
  var shared = List<SharedAncestor>()
  for ancestor, share in ancestor_shares(@pedigree.tree, [one]) {
    other_share = other_shares.get(ancestor) else continue
    part_of_kinship = @part(ancestor, share, other_share)
    shared.push(SharedAncestor { id: @pedigree.animals[ancestor].id, part_of_kinship })
  }

  shared.sort_with((a, b) => b.part_of_kinship.is_below(a.part_of_kinship))
  kinship = fraction.sum(shared.map(ancestor => ancestor.part_of_kinship))
  Relationship { kinship, shared_ancestors: shared }
}
