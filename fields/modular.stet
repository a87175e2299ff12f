// The integers modulo a prime.
import ./field { Field }

// An integer modulo the prime `p`. With any other `p` there's no field, so making one panics.
pub type Modular<p> { pub readonly residue: Int } where 0 <= residue < p

Modular is Equal

Modular<p> is Shown {
  fn text(self) -> Text { "{@residue}" }
}

pub Modular<p> is Field {
  fn from_int(n: Int) -> Modular<p> {
    claim result.residue == n.floor_mod(p)

    if not is_field<p> { panic("the modulus of a Modular has to be prime") }
    Modular { residue: n.floor_mod(p) }
  }

  fn is_zero(self) -> Bool {
    claim result == (@residue == 0)

    @residue == 0
  }

  fn add(self, other: Modular<p>) -> Modular<p> {
    claim result.residue == (@residue + other.residue) % p

    sum = @residue + other.residue
    Modular { residue: if sum < p { sum } else { sum - p } }
  }

  fn neg(self) -> Modular<p> {
    claim (result.residue + @residue) % p == 0

    Modular { residue: if @residue == 0 { 0 } else { p - @residue } }
  }

  fn mul(self, other: Modular<p>) -> Modular<p> {
    claim result.residue == @residue * other.residue % p

    Modular { residue: mul_mod(@residue, other.residue, p) }
  }

  fn inverse(self) -> Modular<p>? {
    if @residue == 0 { return none }
    Modular { residue: pow_mod(@residue, p - 2, p) }  // This is Fermat's little theorem.
  }
}

// This is worked out once, when the program is built.
const is_field<p>: Bool = is_prime(p)

// With these bases, the Miller-Rabin test is exact for every number of 64 bits.
const bases = [2, 3, 5, 7, 11, 13, 17, 19, 23, 29, 31, 37]

fn is_prime(n: Int) -> Bool {
  if n <= 37 { return bases.has(n) }
  bases.all(base => is_strong_probable_prime(n, base))
}

fn is_strong_probable_prime(n: Int, base: Int) -> Bool {
  require 1 < base < n

  var exponent = n - 1
  while exponent % 2 == 0 {
    invariant exponent > 0  // Halving stops at an odd number, so it never reaches 0.
    decreases exponent

    exponent /= 2
    if pow_mod(base, exponent, n) == n - 1 { return true }
  }

  pow_mod(base, exponent, n) == 1
}

inline fn mul_mod(a: Int, b: Int, modulus: Int) -> Int {
  // Dividing an i128 is several times slower.
  if modulus < 1 << 31 { a * b % modulus } else { Int(i128(a) * b % modulus) }
}

inline fn pow_mod(base: Int, exponent: Int, modulus: Int) -> Int {
  var power = 1, square = base, rest = exponent
  while rest > 0 {
    if rest % 2 == 1 { power = mul_mod(power, square, modulus) }
    square = mul_mod(square, square, modulus)
    rest /= 2
  }

  power
}
