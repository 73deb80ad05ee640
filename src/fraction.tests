type Denominator = u16 where it > 0

expect Fraction(6, 32).to_text() == "3/16"
expect Fraction(0, 7).to_text() == "0"
expect Fraction(3, 16).to_double() == 0.1875
expect sum([Fraction(1, 2), Fraction(1, 3), Fraction(1, 6)]).to_text() == "1"

test "arithmetic follows the rules from school" (a: u16, b: Denominator, c: u16, d: Denominator) {
  left = Fraction(a, b)
  right = Fraction(c, d)
  (ad, cb, bd) = (Int(a) * d, Int(c) * b, Int(b) * d)

  expect left.plus(right) == Fraction(ad + cb, bd)
  expect left.minus(right) == if ad < cb { none } else { Fraction(ad - cb, bd) }
  expect left.times(right) == Fraction(Int(a) * c, bd)
  expect left.divided_by(d) == Fraction(a, bd)
  expect left.is_below(right) == (ad < cb)
}

test "a fraction stays exact beyond 64 bits" {
  tiny = Fraction(1, 1 << 50).divided_by(1 << 50)
  expect tiny.to_text() == "1/1267650600228229401496703205376"
  expect Fraction(1).is_below(Fraction(1).plus(tiny))
}

test "a fraction has the same lowest terms, whether or not its parts fit an Int" (
  a: u16,
  b: Denominator,
) {
  shift = each(0, 47, 48, 49, 62, 63, 64)
  (above, below) = (Nat.from_u64(a), Nat.from_u64(b))
  expect Fraction.reduced(above.shl(shift), below.shl(shift))
    == Fraction.reduced(above.shl(100), below.shl(100))
}
