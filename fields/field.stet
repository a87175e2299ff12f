// What the package needs from its numbers.
import ./scalar { Scalar, is_scalar, one, obey_laws, zero }

// A type whose arithmetic is exact, and obeys the laws of a field. Each number must have only one
// stored form, since flats are compared by the numbers that they store. Floats won't do.
pub trait Field: Equal + Copy + Owned + Shown {
  // Returns the sum of `n` ones.
  from_int(n: Int) -> Self uses nothing
    claim result.model() == Self.model_of_int(n)

  is_zero(self) -> Bool uses nothing
    claim if result { @model() == zero<Self>() }
    claim if Self.is_faithful() and not result { @model() != zero<Self>() }

  add(self, other: Self) -> Self uses nothing
    claim result.model() == @model().plus(other.model())

  neg(self) -> Self uses nothing
    claim result.model() == @model().negated()

  mul(self, other: Self) -> Self uses nothing
    claim result.model() == @model().times(other.model())

  // Returns 1 divided by this number, or none if it's 0.
  inverse(self) -> Self? uses nothing
    claim if result is some(number) { number.model().times(@model()) == one<Self>() }

  // The rest is only for proofs, and a field of your own can leave it out. It's the arithmetic that
  // the members above carry out, with no limit on size. By default every number is modeled by 0, so
  // the package's claims about values ask nothing of such a field, and say nothing about it.
  spec model(self) -> Scalar<Self> {
    claim is_scalar(result)

    Scalar { top: 0, bottom: 1 }
  }

  spec model_of_int(_n: Int) -> Scalar<Self> { Scalar { top: 0, bottom: 1 } }

  spec model_sum(_a: Scalar<Self>, _b: Scalar<Self>) -> Scalar<Self> {
    Scalar { top: 0, bottom: 1 }
  }

  spec model_product(_a: Scalar<Self>, _b: Scalar<Self>) -> Scalar<Self> {
    Scalar { top: 0, bottom: 1 }
  }

  // A field that has a model proves the laws here.
  spec model_is_lawful(a: Scalar<Self>, b: Scalar<Self>, c: Scalar<Self>) -> Bool {
    claim obey_laws(a, b, c)

    true
  }

  // Says that the model tells all of the numbers apart.
  spec is_faithful() -> Bool {
    claim if result { zero<Self>() != one<Self>() }
    claim if result {
      every a: Self {
        every b: Self {
          if a.model() == b.model() { identical(a, b) }
        }
      }
    }

    false
  }
}

pub fn Field.sub(self, other: Self) -> Self { @add(other.neg()) }

// Returns the quotient, or none if `divisor` is 0.
pub fn Field.div(self, divisor: Self) -> Self? { @mul(try divisor.inverse()) }
