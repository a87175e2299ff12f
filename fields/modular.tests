type Wide = Modular<281_474_976_710_597>  // This is the largest prime that a size can be.

test "arithmetic modulo 7 is that of remainders" {
  for a in -8..=8 {
    x = Modular<7>.from_int(a)
    expect x.residue == (a + 14) % 7
    for b in -8..=8 {
      y = Modular<7>.from_int(b)
      expect x.add(y) == Modular<7>.from_int(a + b)
      expect x.sub(y) == Modular<7>.from_int(a - b)
      expect x.mul(y) == Modular<7>.from_int(a * b)
      expect x.mul(y).div(y) == if b % 7 == 0 { none } else { some(x) }
    }
  }
}

test "modulo 2, one is its own inverse and its own negative" {
  one = Modular<2>.from_int(1)
  expect one.inverse() == one and one.neg() == one and one.add(one).is_zero()
}

test "a prime of 48 bits doesn't overflow" (a: Int, b: Int) {
  x = Wide.from_int(a)
  y = Wide.from_int(b)
  expect x.add(y).sub(y) == x
  expect x.mul(y).div(y) == if y.is_zero() { none } else { some(x) }
}

test "the test for primes agrees with trial division" {
  for n in 0..3_000 {
    expect is_prime(n) == (n > 1 and every d in 2..n { n % d != 0 })
  }
}

test "composites that pass for many bases aren't taken for primes" {
  expect not is_prime(each(3_215_031_751, 341_550_071_728_321, 3_825_123_056_546_413_051))
}

test "the largest residues multiply exactly on either side of 2^31" {
  expect Modular<2_147_483_647>.from_int(-1).mul(Modular.from_int(-2)).residue == 2
  expect Modular<2_147_483_659>.from_int(-1).mul(Modular.from_int(-2)).residue == 2
  expect Modular<4_294_967_291>.from_int(-1).mul(Modular.from_int(-2)).residue == 2
}
