// The integers modulo a prime.
import ./field { Field }
import ./residues { add_mod, inverse_mod, mul_mod, neg_mod, pow_mod, reduced, remainders_obey_laws }
import ./scalar { Scalar }

// An integer modulo the prime `p`. With any other `p` there's no field, so making one panics.
pub type Modular<p> { pub readonly residue: Int } where 0 <= residue < p

Modular is Equal

Modular<p> is Shown {
  fn text(self) -> Text { "{@residue}" }
}

pub Modular<p> is Field {
  fn from_int(n: Int) -> Modular<p> {
    claim result.residue == n.floor_mod(p)

    if not is_field<p> { panic("the modulus of a Modular has to be prime") }
    Modular { residue: n.floor_mod(p) }
  }

  fn is_zero(self) -> Bool {
    claim result == (@residue == 0)

    @residue == 0
  }

  fn add(self, other: Modular<p>) -> Modular<p> {
    claim result.residue == (@residue + other.residue) % p

    Modular { residue: add_mod(@residue, other.residue, p) }
  }

  fn neg(self) -> Modular<p> {
    claim (result.residue + @residue) % p == 0

    Modular { residue: neg_mod(@residue, p) }
  }

  fn mul(self, other: Modular<p>) -> Modular<p> {
    claim result.residue == @residue * other.residue % p

    Modular { residue: mul_mod(@residue, other.residue, p) }
  }

  fn inverse(self) -> Modular<p>? {
    claim (result is none) == (@residue == 0)
    claim if result is some(inverse) { inverse.residue * @residue % p == 1 }

    if @residue == 0 { return none }
    Modular { residue: inverse_mod(@residue, p) else panic("a prime has no factors") }
  }

  spec fn model(self) -> Scalar<Modular<p>> { Scalar { top: @residue, bottom: 1 } }

  spec fn model_of_int(n: Int) -> Scalar<Modular<p>> {
    opaque
    Scalar { top: reduced(n, p), bottom: 1 }
  }

  spec fn model_sum(a: Scalar<Modular<p>>, b: Scalar<Modular<p>>) -> Scalar<Modular<p>> {
    opaque
    Scalar { top: reduced(a.top + b.top, p), bottom: 1 }
  }

  spec fn model_product(a: Scalar<Modular<p>>, b: Scalar<Modular<p>>) -> Scalar<Modular<p>> {
    opaque
    Scalar { top: reduced(a.top * b.top, p), bottom: 1 }
  }

  spec fn model_is_lawful(
    a: Scalar<Modular<p>>,
    b: Scalar<Modular<p>>,
    c: Scalar<Modular<p>>,
  ) -> Bool {
    opaque
    remainders_obey_laws(a.top, b.top, c.top, p)
    true
  }

  spec fn is_faithful() -> Bool { p > 1 }
}

// This is worked out once, when the program is built.
const is_field<p>: Bool = is_prime(p)

// With these bases, the Miller-Rabin test is exact for every number of 64 bits.
const bases = [2, 3, 5, 7, 11, 13, 17, 19, 23, 29, 31, 37]

fn is_prime(n: Int) -> Bool {
  if n <= 37 { return bases.has(n) }
  bases.all(base => is_strong_probable_prime(n, base))
}

fn is_strong_probable_prime(n: Int, base: Int) -> Bool {
  require 1 < base < n

  var exponent = n - 1
  while exponent % 2 == 0 {
    invariant exponent > 0  // Halving stops at an odd number, so it never reaches 0.
    decreases exponent

    exponent /= 2
    if pow_mod(base, exponent, n) == n - 1 { return true }
  }

  pow_mod(base, exponent, n) == 1
}
