// Facts about greatest common divisors.
part of divisors

// Returns the factors with which `a` and `b` add up to their gcd.
pub spec fn weights(a: Int, b: Int) -> (Int, Int) {
  opaque

  decreases max(b, -b)
  claim result.0 * a + result.1 * b == gcd(a, b)

  if b == 0 {
    return (if a < 0 { -1 } else { 1 }, 0)
  }

  (u, v) = weights(b, a % b)
  (v, u - a / b * v)
}

// Returns what's left of `a` and `b` without their gcd.
pub spec fn cofactors(a: Int, b: Int) -> (Int, Int) {
  opaque

  decreases max(b, -b)
  claim result.0 * gcd(a, b) == a and result.1 * gcd(a, b) == b

  if b == 0 {
    return (if a < 0 { -1 } else { 1 }, 0)
  }

  (x, y) = cofactors(b, a % b)
  (a / b * x + y, x)
}

// What divides two numbers divides `u*a + v*b`.
pub proof fn divides_combination(a: Int, b: Int, u: Int, v: Int) {
  claim u * a + v * b == (u * cofactors(a, b).0 + v * cofactors(a, b).1) * gcd(a, b)
}

pub proof fn mutual_multiples_are_equal(a: Int, b: Int, m: Int, n: Int) {
  require a >= 0, b >= 0, a == m * b, b == n * a
  claim a == b
}

// Two pairs have the same gcd if each is a combination of the other.
proof fn reversible_steps_keep_gcd(a: Int, b: Int, p: Int, q: Int, r: Int, s: Int) {
  require p * s - q * r == 1 or p * s - q * r == -1
  claim gcd(p * a + q * b, r * a + s * b) == gcd(a, b)

  sign = p * s - q * r
  x = p * a + q * b
  y = r * a + s * b
  prove a == sign * (s * x - q * y) and b == sign * (p * y - r * x)
  (u, v) = weights(a, b)
  (m, n) = weights(x, y)
  divides_combination(x, y, sign * (u * s - v * r), sign * (v * p - u * q))
  mutual_multiples_are_equal(
    gcd(a, b),
    gcd(x, y),
    sign * (u * s - v * r) * cofactors(x, y).0 + sign * (v * p - u * q) * cofactors(x, y).1,
    (m * p + n * r) * cofactors(a, b).0 + (m * q + n * s) * cofactors(a, b).1,
  )
}

pub proof fn signs_are_ignored(a: Int, b: Int, x: Int, y: Int) {
  require x == a or x == -a, y == b or y == -b
  claim gcd(x, y) == gcd(a, b)
}

// This is all that std claims of `Int.gcd`.
proof fn is_greatest(a: Int, b: Int, factor: Int) {
  require Int.min_value() < a <= Int.max_value(), Int.min_value() < b <= Int.max_value()
  require 0 <= factor <= max(max(a, -a), max(b, -b))
  require if a != 0 or b != 0 { factor > 0 and a % factor == 0 and b % factor == 0 }
  require every d: Int {
    if d > 0 and a % d == 0 and b % d == 0 { factor % d == 0 }
  }

  claim factor == gcd(a, b)

  if a == 0 and b == 0 { return }
  d = gcd(a, b)
  (x, y) = cofactors(a, b)
  (u, v) = weights(a, b)
  mutual_multiples_are_equal(factor, d, factor / d, u * (a / factor) + v * (b / factor))
}

// The value of the lowest `count` limbs.
spec fn low_value(limbs: [u64], count: Size) -> Int { limbs_value(limbs[..min(count, limbs.size)]) }

proof fn low_value_step(n: Nat, at: Size) {
  require at < 1 << 56
  claim low_value(n.limbs, at + 1) == low_value(n.limbs, at) + place_value(2 * at) * limb(n, at)

  if at < n.limbs.size { prefix_value_step(n.limbs, at) }
}

proof fn remainder_is_shorter(a: Int, b: Int) {
  require a >= b > 0
  claim bit_size(a % b) < bit_size(a)

  // A remainder is at most half of what was divided.
  prove a / b >= 1 and a % b <= a / 2

  bit_sizes_grow(a % b, a / 2)
}

proof fn bit_sizes_grow(low: Int, high: Int) {
  require 0 <= low <= high
  decreases high
  claim bit_size(low) <= bit_size(high)

  if low > 0 { bit_sizes_grow(low / 2, high / 2) }
}
