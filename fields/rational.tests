// With these as numerators and denominators, results fall on both sides of what an Int holds.
const edges = [1, -1, 6, -35, 1 << 31, 3_037_000_500, 1 << 62, Int.max_value(), Int.min_value()]

type NonZero = Int where it != 0

// The slow way to add or multiply is to use the school formula, and reduce afterward.
fn expect_school_arithmetic(a: Rational, b: Rational) {
  bottom = a.denominator().mul(b.denominator())
  top = a.numerator().mul(b.denominator()).add(b.numerator().mul(a.denominator()))
  expect a.add(b) == Rational.of(top, bottom)
  expect a.mul(b) == Rational.of(a.numerator().mul(b.numerator()), bottom)
  expect a.neg() == Rational.of(a.numerator().neg(), a.denominator())
  expect a.inverse() == Rational.of(a.denominator(), a.numerator())
  expect a.add(b).sub(b) == a
  expect a.sub(a).is_zero()
  expect a.mul(b).div(b) == if b.is_zero() { none } else { some(a) }
}

test "a fraction is kept in lowest terms, with its sign on top" {
  expect "{Rational(6, -4)}" == "-3/2"
  expect "{Rational(-6, -3)}" == "2"
  expect Rational(0, -5) == Rational.from_int(0)
  expect "{Rational(Int.min_value(), -1)}" == "9223372036854775808"
  expect Rational(Int.min_value(), Int.min_value()) == Rational.from_int(1)
  expect Rational(Int.min_value()) == Rational.from_int(Int.min_value())
  expect Rational.of(Integer.from_int(1), Integer.from_int(0)) is none
}

test "a tenth and two tenths make exactly three tenths" {
  expect Rational(1, 10).add(Rational(2, 10)) == Rational(3, 10)
}

test "arithmetic is exact where an Int overflows" {
  for a in edges {
    for b in edges {
      for c in edges {
        for d in edges { expect_school_arithmetic(Rational(a, b), Rational(c, d)) }
      }
    }
  }
}

test "arithmetic agrees with the school formulas" (a: Int, b: NonZero, c: Int, d: NonZero) {
  x = Rational(a, b)
  y = Rational(c, d)
  expect_school_arithmetic(x, y)
  expect_school_arithmetic(x.mul(x).mul(y), x.add(y))
}

test "a fraction becomes the nearest float, unless it's too large" {
  expect Rational(-1, 3).to_float() == -1.0 / 3.0
  huge = Rational.of(Integer.from_int(10).pow(400), Integer.from_int(3)) else never
  expect huge.to_float() is none

  // Neither part of this one fits in a float.
  expect (try huge.add(Rational(1)).div(huge)).to_float() == 1.0
}
