// A generic function is only proved for the types that it's called with. These calls choose them.
import ./fields/field { Field }
import ./fields/modular { Modular }

// The least and greatest primes that a Modular takes, and those on either side of 2^31, where its
// multiplication widens.
pub fn use_moduli(n: Int) {
  use_arithmetic<Modular<2>>(n)
  use_arithmetic<Modular<2_147_483_647>>(n)
  use_arithmetic<Modular<2_147_483_659>>(n)
  use_arithmetic<Modular<281_474_976_710_597>>(n)
}

fn use_arithmetic<F: Field>(n: Int) {
  number = F.from_int(n)
  _ = number.sub(number).div(number)?.is_zero()
}
