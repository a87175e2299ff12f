// What the package needs from its numbers.

// A type whose arithmetic is exact, and obeys the laws of a field. Each number must have only one
// stored form, since flats are compared by the numbers that they store. Floats won't do.
pub trait Field: Equal + Copy + Owned + Shown {
  // Returns the sum of `n` ones.
  from_int(n: Int) -> Self uses nothing
  is_zero(self) -> Bool uses nothing
  add(self, other: Self) -> Self uses nothing
  neg(self) -> Self uses nothing
  mul(self, other: Self) -> Self uses nothing

  // Returns 1 divided by this number, or none if it's 0.
  inverse(self) -> Self? uses nothing
}

pub fn Field.sub(self, other: Self) -> Self { @add(other.neg()) }

// Returns the quotient, or none if `divisor` is 0.
pub fn Field.div(self, divisor: Self) -> Self? { @mul(try divisor.inverse()) }
