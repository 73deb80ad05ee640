// An exact amount for each of some animals. They share one denominator, which makes adding them far
// cheaper than adding Fractions.

import big { Nat }
import ./fraction { Fraction, exact_quotient }

pub type Tally { parts: Map<Size, Nat>, whole: Nat } where not whole.is_zero()

pub fn Tally.new() -> Tally { Tally { parts: Map(), whole: Nat.from_u64(1) } }

// Returns the variance of each animal's amount over the samples. It has 0 in one that leaves it
// out.
pub fn Tally.of_variances(samples: [Map<Size, Fraction>]) -> Tally {
  require not samples.is_empty()

  var sums = Tally()
  for sample in samples {
    for animal, amount in sample { sums.add_parts(animal, sums.parts_in(amount)) }
  }

  // By now every amount is a whole number of parts, so the denominator stays as it is.
  count = Nat.from_u64(u64(samples.size))
  var parts = Map<Size, Nat>()
  for animal, sum in copy sums.parts {
    var squares = Nat.zero()
    for sample in samples {
      amount = sample.get(animal) else continue
      squares = squares.add(sums.parts_in(amount).pow(2))
    }

    spread = squares.mul(count).checked_sub(sum.pow(2)) else panic("no variance is negative")
    if not spread.is_zero() { parts[animal] = spread }
  }

  Tally { parts, whole: sums.whole.mul(count).pow(2) }
}

pub fn Tally.get(self, animal: Size) -> Fraction? {
  Fraction.reduced(try @parts.get(animal), @whole)
}

// Adds each of the other's amounts, times the factor.
pub fn Tally.add_times(edit self, other: Tally, factor: Fraction) {
  step = @parts_in(Fraction { ..factor, denominator: factor.denominator.mul(other.whole) })
  for animal, parts in other.parts { @add_parts(animal, parts.mul(step)) }
}

fn Tally.add_parts(edit self, animal: Size, parts: Nat) {
  edit held = @parts.get_or_insert(animal, Nat.zero())
  held = held.add(parts)
}

// Returns how many parts make up the amount. If that would leave a remainder, it first cuts
// everyone's parts finer.
fn Tally.parts_in(edit self, amount: Fraction) -> Nat {
  scaled = amount.numerator.mul(@whole)
  if exact_quotient(scaled, amount.denominator) is some(parts) { return parts }

  Fraction { numerator, denominator } = Fraction.reduced(scaled, amount.denominator)
  for _, edit parts in @parts { parts = parts.mul(denominator) }
  @whole = @whole.mul(denominator)
  numerator
}
