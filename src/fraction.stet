// Exact fractions that are zero or more. Their parts can be of any size, since each generation of a
// pedigree at least doubles a denominator.

import big { Nat }

// No machine could hold a part this long. It shows that the product of two parts fits in a list, so
// that a proof can rely on any two fractions being comparable.
const max_limbs = 1 << 46

// An exact fraction. Those that the library returns are in lowest terms.
pub data Fraction { numerator: Nat, denominator: Nat }
  where not denominator.is_zero() and max(numerator.limbs.size, denominator.limbs.size) <= max_limbs

pub Fraction is Shown {
  fn text(self) -> Text { @to_text() }
}

// Writes the fraction exactly, as in "3/16". A whole number has no denominator.
export fn Fraction.to_text(self) -> Text {
  if @denominator.to_u64() == 1 { "{@numerator}" } else { "{@numerator}/{@denominator}" }
}

// Returns the nearest floating-point number, for display.
export fn Fraction.to_double(self) -> F64 {
  @numerator.to_integer().divide_to_float(@denominator.to_integer()) else F64.infinity()
}

pub fn Fraction.new(numerator: Int, denominator: Int = 1) -> Fraction {
  require numerator >= 0, denominator > 0

  claim result.equals(numerator, denominator)

  Fraction.reduced(Nat.from_u64(u64(numerator)), Nat.from_u64(u64(denominator)))
}

// Returns the fraction in lowest terms, so that `==` compares values.
pub fn Fraction.reduced(numerator: Nat, denominator: Nat) -> Fraction {
  require not denominator.is_zero()

  claim result.numerator.value() * denominator.value()
    == numerator.value() * result.denominator.value()

  // Most fractions are small, and an Int is far quicker to divide than a Nat.
  if as_int(numerator) is some(above) and as_int(denominator) is some(below) {
    divisor = above.gcd(below)
    return Fraction {
      numerator: Nat.from_u64(u64(above / divisor)),
      denominator: Nat.from_u64(u64(below / divisor)),
    }
  }

  common = numerator.gcd(denominator)
  Fraction { numerator: cancel(numerator, common), denominator: cancel(denominator, common) }
}

fn as_int(number: Nat) -> Int? { Int.of(try number.to_u64()) }

fn cancel(number: Nat, factor: Nat) -> Nat {
  claim result.value() * factor.value() == number.value()

  exact_quotient(number, factor) else panic("a common divisor leaves no remainder")
}

// Returns none unless the divisor goes into the number evenly.
pub fn exact_quotient(number: Nat, divisor: Nat) -> Nat? {
  claim if result is some(quotient) { quotient.value() * divisor.value() == number.value() }

  division = try number.long_div_rem(divisor)
  if division.remainder.is_zero() { division.quotient } else { none }
}

pub fn Fraction.is_zero(self) -> Bool { @numerator.is_zero() }

pub fn Fraction.is_below(self, other: Fraction) -> Bool {
  claim result == not other.is_no_more_than(self)

  @compare(other) < 0
}

// Returns -1, 0 or 1 if this fraction is below, equal to or above the other.
pub fn Fraction.compare(self, other: Fraction) -> Int {
  claim (result <= 0) == @is_no_more_than(other) and (result >= 0) == other.is_no_more_than(self)

  if self == other { return 0 }  // Ties are common, and this is cheaper than multiplying.
  @numerator.mul(other.denominator).compare(other.numerator.mul(@denominator))
}

pub fn Fraction.plus(self, other: Fraction) -> Fraction {
  numerator = @numerator.mul(other.denominator).add(other.numerator.mul(@denominator))
  Fraction.reduced(numerator, @denominator.mul(other.denominator))
}

// Returns none if the difference would be negative.
pub fn Fraction.minus(self, other: Fraction) -> Fraction? {
  numerator = try @numerator.mul(other.denominator).checked_sub(other.numerator.mul(@denominator))
  Fraction.reduced(numerator, @denominator.mul(other.denominator))
}

pub fn Fraction.times(self, other: Fraction) -> Fraction {
  Fraction.reduced(@numerator.mul(other.numerator), @denominator.mul(other.denominator))
}

pub fn Fraction.divided_by(self, divisor: Int) -> Fraction {
  require divisor > 0

  Fraction.reduced(@numerator, @denominator.mul(Nat.from_u64(u64(divisor))))
}

pub fn sum(fractions: [Fraction]) -> Fraction {
  var total = Fraction(0)
  for fraction in fractions { total = total.plus(fraction) }
  total
}

pub spec fn Fraction.equals(self, numerator: Int, denominator: Int) -> Bool {
  @numerator.value() * denominator == numerator * @denominator.value()
}

pub spec fn Fraction.is_at_most(self, numerator: Int, denominator: Int) -> Bool {
  @numerator.value() * denominator <= numerator * @denominator.value()
}

pub spec fn Fraction.is_no_more_than(self, other: Fraction) -> Bool {
  opaque

  @is_at_most(other.numerator.value(), other.denominator.value())
}

pub proof fn order_is_transitive(a: Fraction, b: Fraction, c: Fraction) {
  about a.is_no_more_than(b), b.is_no_more_than(c)

  claim if a.is_no_more_than(b) and b.is_no_more_than(c) { a.is_no_more_than(c) }
}

pub proof fn order_is_total(a: Fraction, b: Fraction) {
  about a.is_no_more_than(b)

  claim a.is_no_more_than(b) or b.is_no_more_than(a)
}

// Whether the fractions add up to exactly `numerator / denominator`.
pub spec fn sums_to(fractions: [Fraction], numerator: Int, denominator: Int) -> Bool {
  (above, below) = unreduced_sum(fractions)
  above * denominator == numerator * below
}

// The numerator and the denominator of a sum, by the rule a/b + c/d = (ad + cb)/bd.
pub spec fn unreduced_sum(fractions: [Fraction]) -> (Int, Int) {
  claim result.1 > 0

  last = fractions.last() else return (0, 1)
  (above, below) = unreduced_sum(fractions[..fractions.size - 1])
  (
    above * last.denominator.value() + last.numerator.value() * below,
    below * last.denominator.value(),
  )
}
