// Traces genes back through a pedigree, to find how much of them came through each ancestor.

import big { Nat }
import ./fraction { Fraction, exact_quotient, sums_to }
import ./tree { Parents, Tree }

// A share of the genes that were traced, and the position of the animal that it belongs to.
pub data Share { animal: Size, fraction: Fraction }

// A cub that's expected, by its parents' positions. Each father is as likely as the others.
pub data Cub { mother: Size, fathers: List<Size> } where not fathers.is_empty()

// Returns the share of a group's genes that came through each ancestor, by position. The members
// count as ancestors too, and each counts as often as it's listed. The cubs are members who aren't
// born yet.
pub fn ancestor_shares(tree: Tree, group: [Size], cubs: [Cub] = []) -> Map<Size, Fraction> {
  var shares = Map<Size, Fraction>()
  if group.is_empty() and cubs.is_empty() { return shares }

  var genes = Genes.with_cubs(tree, group, cubs)
  for animal in reverse 0..genes.held.size {
    if genes.held[animal].is_zero() { continue }
    shares[animal] = genes.share_of(animal)
    genes.pass_to_parents(animal, tree.parents[animal])
  }

  shares
}

// Returns the share of a group's genes that can't be traced beyond each animal, for lack of one or
// both of its parents.
pub fn founder_shares(tree: Tree, group: [Size], cubs: [Cub]) -> List<Share> {
  require not (group.is_empty() and cubs.is_empty())

  claim sums_to(result.map(share => share.fraction), 1, 1)

  var genes = Genes.with_cubs(tree, group, cubs)
  for animal in reverse 0..genes.held.size {
    if not genes.held[animal].is_zero() { genes.pass_to_parents(animal, tree.parents[animal]) }
  }

  var shares = List<Share>()
  for animal, parts in genes.held {
    invariant sums_to(
      shares.map(share => share.fraction),
      total(genes.held[..animal]),
      genes.whole.value(),
    )

    if not parts.is_zero() {
      shares.push(Share { animal, fraction: genes.share_of(animal) })
    }
  }

  shares
}

// A group's genes, cut into `whole` equal parts, and how many have been traced to each animal so
// far.
type Genes { held: List<Nat>, whole: Nat }
  // Tracing neither loses a part nor invents one.
  claim total(@held) == @whole.value() and @whole.value() > 0

spec fn total(amounts: [Nat]) -> Int { amounts.sum(amount => amount.value()) }

fn Genes.new(group: [Size]) -> Genes {
  last = group.max() else panic("an empty group has no genes")
  var held = List.filled(last + 1, Nat.zero())
  for at, member in group {
    invariant total(held) == at

    held[member] = held[member].add(Nat.from_u64(1))
  }

  Genes { held, whole: Nat.from_u64(u64(group.size)) }
}

// The cubs take the positions after the tree's, and pass all that they hold to their parents.
fn Genes.with_cubs(tree: Tree, group: [Size], cubs: [Cub]) -> Genes {
  first = tree.parents.size
  var genes = Genes(group + List<Size>.filled_by(cubs.size, at => first + at))
  for at, cub in cubs {
    genes.pass_to_parents(first + at, Parents { mother: cub.mother, fathers: cub.fathers })
  }

  genes
}

fn Genes.share_of(self, animal: Size) -> Fraction { Fraction.reduced(@held[animal], @whole) }

// Half goes to the mother, and half is divided among the possible fathers. The half for an
// unrecorded parent stays where it is.
fn Genes.pass_to_parents(edit self, animal: Size, parents: Parents) {
  portions_per_parent = Nat.from_u64(u64(max(parents.fathers.size, 1)))
  portion = @cut(animal, portions_per_parent.shl(1))

  if parents.mother is some(mother) { @move(portion.mul(portions_per_parent), animal, mother) }
  for father in parents.fathers { @move(portion, animal, father) }
}

// Returns the size of an equal portion of what the animal holds. If that would leave a remainder,
// it first cuts everyone's parts finer, so nothing is ever rounded.
fn Genes.cut(edit self, animal: Size, portions: Nat) -> Nat {
  require not portions.is_zero()

  if exact_quotient(@held[animal], portions) is some(portion) { return portion }

  portion = @held[animal]
  var finer = List<Nat>()
  for at, parts in @held {
    invariant total(finer) == total(@held[..at]) * portions.value()

    finer.push(if parts.is_zero() { Nat.zero() } else { parts.mul(portions) })
  }

  self = Genes { held: finer, whole: @whole.mul(portions) }
  portion
}

fn Genes.move(edit self, parts: Nat, from: Size, to: Size) {
  @held[from] = @held[from].checked_sub(parts) else panic("an animal passes on only what it holds")
  @held[to] = @held[to].add(parts)
}
