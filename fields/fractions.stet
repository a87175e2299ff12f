// Facts about fractions in lowest terms. None of this runs.
import ./divisors { cofactors, divides_combination, gcd, mutual_multiples_are_equal, weights }

pub spec fn is_lowest(top: Int, bottom: Int) -> Bool { bottom > 0 and gcd(top, bottom) == 1 }

proof fn is_coprime_by(a: Int, b: Int, u: Int, v: Int) {
  require u * a + v * b == 1
  claim gcd(a, b) == 1

  divides_combination(a, b, u, v)
}

proof fn factors_are_coprime(a: Int, b: Int, m: Int, n: Int) {
  require gcd(a * m, b * n) == 1
  claim gcd(a, b) == 1 and gcd(b, a) == 1

  (u, v) = weights(a * m, b * n)
  is_coprime_by(a, b, u * m, v * n)
}

proof fn product_is_coprime(a: Int, b: Int, c: Int) {
  require gcd(a, b) == 1, gcd(a, c) == 1
  claim gcd(a, b * c) == 1 and gcd(b * c, a) == 1

  (u, v) = weights(a, b)
  (m, n) = weights(a, c)
  is_coprime_by(a, b * c, u * m * a + u * n * c + v * b * m, v * n)
  factors_are_coprime(a, b * c, 1, 1)
}

pub proof fn cancelling_gives_lowest_terms(a: Int, b: Int, top: Int, bottom: Int) {
  require b != 0, top * gcd(a, b) == a, bottom * gcd(a, b) == b
  claim gcd(top, bottom) == 1

  (u, v) = weights(a, b)
  is_coprime_by(top, bottom, u, v)
}

pub proof fn lowest_terms_are_unique(a: Int, b: Int, c: Int, d: Int) {
  require is_lowest(a, b), is_lowest(c, d), a * d == c * b
  claim a == c and b == d

  (u, v) = weights(a, b)
  (m, n) = weights(c, d)
  mutual_multiples_are_equal(b, d, m * a + n * b, u * c + v * d)
}

pub proof fn inverse_is_in_lowest_terms(a: Int, b: Int) {
  require is_lowest(a, b)
  claim gcd(b, a) == 1 and gcd(-b, -a) == 1

  factors_are_coprime(-a, -b, -1, -1)
}

// In a/b * c/d, it's enough to cancel each top against the other bottom.
pub proof fn product_is_in_lowest_terms(
  a: Int,
  b: Int,
  c: Int,
  d: Int,
  new_a: Int,
  new_b: Int,
  new_c: Int,
  new_d: Int,
) {
  require is_lowest(a, b), is_lowest(c, d)
  require new_a * gcd(a, d) == a, new_d * gcd(a, d) == d
  require new_c * gcd(c, b) == c, new_b * gcd(c, b) == b
  claim is_lowest(new_a * new_c, new_b * new_d)

  cancelling_gives_lowest_terms(a, d, new_a, new_d)
  cancelling_gives_lowest_terms(c, b, new_c, new_b)
  factors_are_coprime(new_a, new_b, gcd(a, d), gcd(c, b))
  factors_are_coprime(new_c, new_d, gcd(c, b), gcd(a, d))
  product_is_coprime(new_a, new_b, new_d)
  product_is_coprime(new_c, new_b, new_d)
}

// In a/b + c/d, only the factor that `b` and `d` share can cancel. The parts are what they have
// besides it, and `left_over` is what remains of it.
pub proof fn sum_is_in_lowest_terms(
  a: Int,
  b: Int,
  c: Int,
  d: Int,
  b_part: Int,
  d_part: Int,
  top: Int,
  left_over: Int,
) {
  spec shared = gcd(b, d)
  spec total = a * d_part + c * b_part

  require is_lowest(a, b), is_lowest(c, d), b_part * shared == b, d_part * shared == d
  require top * gcd(total, shared) == total, left_over * gcd(total, shared) == shared

  claim is_lowest(top, left_over * b_part * d_part)

  cancelling_gives_lowest_terms(b, d, b_part, d_part)
  cancelling_gives_lowest_terms(total, shared, top, left_over)
  factors_are_coprime(b_part, d_part, 1, 1)
  factors_are_coprime(a, b_part, 1, shared)
  factors_are_coprime(c, d_part, 1, shared)

  (u, v) = weights(a * d_part, b_part)
  is_coprime_by(top, b_part, u * gcd(total, shared), v - u * c)
  (m, n) = weights(c * b_part, d_part)
  is_coprime_by(top, d_part, m * gcd(total, shared), n - m * a)
  product_is_coprime(top, left_over * b_part, d_part)
}
