// Arithmetic on remainders. The modulus is an argument here, and not a size, so that each claim is
// proved for every modulus at once.

pub inline fn add_mod(a: Int, b: Int, modulus: Int) -> Int {
  require 0 <= a < modulus, 0 <= b < modulus
  claim result == (a + b) % modulus

  room = modulus - b
  if a < room { a + b } else { a - room }
}

pub inline fn neg_mod(a: Int, modulus: Int) -> Int {
  require 0 <= a < modulus
  claim 0 <= result < modulus and (result + a) % modulus == 0

  if a == 0 { 0 } else { modulus - a }
}

pub inline fn mul_mod(a: Int, b: Int, modulus: Int) -> Int {
  require 0 <= a < modulus, 0 <= b < modulus
  claim result == a * b % modulus

  // Dividing an i128 is several times slower.
  if modulus < 1 << 31 { a * b % modulus } else { Int(i128(a) * b % modulus) }
}

pub inline fn pow_mod(base: Int, exponent: Int, modulus: Int) -> Int {
  require 0 <= base < modulus, modulus > 1

  var power = 1, square = base, rest = exponent
  while rest > 0 {
    if rest % 2 == 1 { power = mul_mod(power, square, modulus) }
    square = mul_mod(square, square, modulus)
    rest /= 2
  }

  power
}

// Finds an inverse by Euclid's algorithm. There's always one if the modulus is prime.
pub fn inverse_mod(n: Int, modulus: Int) -> Int? {
  require 0 < n < modulus
  claim if result is some(inverse) { 0 <= inverse < modulus and inverse * n % modulus == 1 }
  claim if result is none {
    any factor in 2..modulus { modulus % factor == 0 }
  }

  var a = n, b = modulus, x = 1, y = 0
  spec var wraps = (0, -1), counts = (0, 1)
  while b != 0 {
    invariant 0 < a and 0 <= b and (a <= n or 0 < b <= n) and 0 <= x < modulus and 0 <= y < modulus

    // Both remainders are known multiples of `n`, and whatever divides both divides the modulus.
    invariant x * n == a + wraps.0 * modulus and y * n == b + wraps.1 * modulus
    invariant modulus == counts.0 * a + counts.1 * b
    decreases b

    quotient = a / b
    next = x - i128(quotient) * y
    spec wraps = (wraps.1, wraps.0 - quotient * wraps.1 - next.floor_div(modulus) * n)
    spec counts = (counts.0 * quotient + counts.1, counts.0)
    (a, b) = (b, a % b)
    (x, y) = (y, Int(next.floor_mod(modulus)))
  }

  prove modulus % a == 0
  if a == 1 { x } else { none }
}

// A modulus of 0 has no numbers, so it doesn't matter what this gives for it.
pub spec fn reduced(n: Int, modulus: Int) -> Int {
  if modulus > 0 { n.floor_mod(modulus) } else { 0 }
}

proof fn multiples_are_dropped(n: Int, times: Int, m: Int) {
  require m > 0
  claim reduced(n + times * m, m) == reduced(n, m)
}

proof fn reducing_early_is_harmless(a: Int, b: Int, m: Int) {
  claim reduced(reduced(a, m) + b, m) == reduced(a + b, m)
  claim reduced(reduced(a, m) * b, m) == reduced(a * b, m)

  if m <= 0 { return }
  multiples_are_dropped(reduced(a, m) + b, a.floor_div(m), m)
  multiples_are_dropped(reduced(a, m) * b, a.floor_div(m) * b, m)
}

pub proof fn remainders_obey_laws(a: Int, b: Int, c: Int, m: Int) {
  claim reduced(reduced(a + b, m) + c, m) == reduced(a + reduced(b + c, m), m)
  claim reduced(a + reduced(reduced(-1, m) * a, m), m) == 0
  claim reduced(reduced(a * b, m) * c, m) == reduced(a * reduced(b * c, m), m)
  claim reduced(a * reduced(b + c, m), m) == reduced(reduced(a * b, m) + reduced(a * c, m), m)
  claim reduced(a * reduced(1, m), m) == reduced(a, m)

  reducing_early_is_harmless(a + b, c, m)
  reducing_early_is_harmless(b + c, a, m)
  reducing_early_is_harmless(a * b, c, m)
  reducing_early_is_harmless(b * c, a, m)
  reducing_early_is_harmless(a * b, reduced(a * c, m), m)
  reducing_early_is_harmless(a * c, a * b, m)
  reducing_early_is_harmless(1, a, m)
}
