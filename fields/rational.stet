// Fractions of any size.
part rational_proofs

import big { Integer }
import ./divisors { common_factor, cofactors, gcd, signs_are_ignored, small_common_factor }
import ./fractions {
  inverse_is_in_lowest_terms, cancelling_gives_lowest_terms, lowest_terms_are_unique,
  product_is_in_lowest_terms, sum_is_in_lowest_terms, is_lowest,
}
import ./field { Field }
import ./scalar { Scalar, is_scalar, obey_laws, one, zero }

// The least Int is left out, so that negating a small fraction can't overflow.
type Word = Int where it > Int.min_value()

data Small { top: Word, bottom: Word } where bottom > 0
data Large { top: Integer, bottom: Integer } where not top.is_zero(), bottom.sign() > 0

// Most coefficients are small, and arithmetic on those allocates nothing.
type Form = small(Small) | large(Frozen<Large>)

// An exact fraction. It's kept in lowest terms, and is `small` whenever it fits, so each number has
// one stored form.
pub type Rational { form: Form }
  claim match @form {
    :small(small) => is_lowest(small.top, small.bottom)
    :large(large) => is_lowest(large.top.value(), large.bottom.value())
      and not (is_word(large.top.value()) and is_word(large.bottom.value()))
  }

Rational is Equal

spec fn is_word(n: Int) -> Bool { Int.min_value() < n <= Int.max_value() }

spec fn Rational.top(self) -> Int {
  match @form {
    :small(small) => small.top
    :large(large) => large.top.value()
  }
}

spec fn Rational.bottom(self) -> Int {
  claim result > 0

  match @form {
    :small(small) => small.bottom
    :large(large) => large.bottom.value()
  }
}

// Says that the number's value is `top / bottom`, for a `bottom` that isn't 0.
spec fn Rational.is_ratio(self, top: Int, bottom: Int) -> Bool {
  @top() * bottom == top * @bottom()
}

// Fractions that have the same value are stored identically.
pub proof fn has_one_form(a: Rational, b: Rational) {
  require a.is_ratio(b.top(), b.bottom())
  claim identical(a, b) and a == b

  lowest_terms_are_unique(a.top(), a.bottom(), b.top(), b.bottom())
  if a.form is :large(x) and b.form is :large(y) {
    x.top.equals_by_value(y.top)
    x.bottom.equals_by_value(y.bottom)
  }
}

// Returns `numerator / denominator`.
pub fn Rational.new(numerator: Int, denominator: Int = 1) -> Rational {
  require denominator != 0
  claim result.is_ratio(numerator, denominator)

  Rational.of(Integer.from_int(numerator), Integer.from_int(denominator))
    else panic("only a denominator of 0 is refused")
}

// Returns `numerator / denominator`, or none if the denominator is 0.
pub fn Rational.of(numerator: Integer, denominator: Integer) -> Rational? {
  claim (result is none) == (denominator.value() == 0)
  claim if result is some(number) { number.is_ratio(numerator.value(), denominator.value()) }

  if denominator.is_zero() { return none }
  (top, bottom) = cancel(copy numerator, copy denominator)
  proof signs_are_ignored(top.value(), bottom.value(), -top.value(), -bottom.value())
  if bottom.negative { pack(top.neg(), bottom.neg()) } else { pack(top, bottom) }
}

// Returns the numerator in lowest terms, which has the number's sign.
pub fn Rational.numerator(self) -> Integer {
  claim result.value() == @top()

  match @form {
    :small(small) => Integer.from_int(small.top)
    :large(large) => large.top
  }
}

// Returns the denominator in lowest terms, which is positive.
pub fn Rational.denominator(self) -> Integer {
  claim result.value() == @bottom()

  match @form {
    :small(small) => Integer.from_int(small.bottom)
    :large(large) => large.bottom
  }
}

// Returns the nearest float, or none if that would be infinite.
pub fn Rational.to_float(self) -> F64? { @numerator().divide_to_float(@denominator()) }

Rational is Shown {
  fn text(self) -> Text {
    if @denominator().to_int() == 1 { "{@numerator()}" } else { "{@numerator()}/{@denominator()}" }
  }
}

pub Rational is Field {
  fn from_int(n: Int) -> Rational {
    claim result.is_ratio(n, 1)

    top = Word.of(n) else return pack(Integer.from_int(n), Integer.from_int(1))
    Rational { form: :small(Small { top, bottom: 1 }) }
  }

  fn is_zero(self) -> Bool {
    claim result == (@top() == 0)

    @form is :small(small) and small.top == 0
  }

  fn add(self, other: Rational) -> Rational {
    spec sum_top = @top() * other.bottom() + other.top() * @bottom()
    spec sum_bottom = @bottom() * other.bottom()

    claim result.is_ratio(sum_top, sum_bottom)
    claim result.model() == fraction(sum_top, sum_bottom) by {
      fraction_is(sum_top, sum_bottom, result.model())
    }

    if @form is :small(a) and other.form is :small(b) and a.sum(b) is some(sum) {
      return Rational { form: :small(sum) }
    }

    // Only a factor that the denominators share can cancel, which keeps the gcds short.
    (own_bottom, other_bottom) = (@denominator(), other.denominator())
    shared = common_factor(own_bottom, other_bottom)
    own_part = divide_exactly(own_bottom, shared)
    other_part = divide_exactly(other_bottom, shared)
    total = @numerator().mul(other_part).add(other.numerator().mul(own_part))
    (top, left_over) = cancel(total, shared)
    proof sum_is_in_lowest_terms(
      @top(),
      @bottom(),
      other.top(),
      other.bottom(),
      own_part.value(),
      other_part.value(),
      top.value(),
      left_over.value(),
    )
    pack(top, left_over.mul(own_part).mul(other_part))
  }

  fn neg(self) -> Rational {
    claim result.is_ratio(-@top(), @bottom())
    claim result.model() == fraction(-@top(), @bottom()) by {
      fraction_is(-@top(), @bottom(), result.model())
    }

    proof signs_are_ignored(@top(), @bottom(), -@top(), @bottom())
    match @form {
      :small(small) => Rational { form: :small(Small { ..small, top: -small.top }) }
      :large(large) => pack(large.top.neg(), copy large.bottom)
    }
  }

  fn mul(self, other: Rational) -> Rational {
    spec product_top = @top() * other.top()
    spec product_bottom = @bottom() * other.bottom()

    claim result.is_ratio(product_top, product_bottom)
    claim result.model() == fraction(product_top, product_bottom) by {
      fraction_is(product_top, product_bottom, result.model())
    }

    if @form is :small(a) and other.form is :small(b) and a.product(b) is some(product) {
      return Rational { form: :small(product) }
    }

    (own_top, other_bottom) = cancel(@numerator(), other.denominator())
    (other_top, own_bottom) = cancel(other.numerator(), @denominator())
    proof product_is_in_lowest_terms(
      @top(),
      @bottom(),
      other.top(),
      other.bottom(),
      own_top.value(),
      own_bottom.value(),
      other_top.value(),
      other_bottom.value(),
    )
    pack(own_top.mul(other_top), own_bottom.mul(other_bottom))
  }

  fn inverse(self) -> Rational? {
    claim (result is none) == (@top() == 0)
    claim if result is some(number) { number.is_ratio(@bottom(), @top()) }
    claim if result is some(number) { number.model().times(@model()) == one<Rational>() } by {
      if result is some(number) { reciprocals_multiply_to_one(number.model(), @model()) }
    }

    if @is_zero() { return none }
    proof inverse_is_in_lowest_terms(@top(), @bottom())
    match @form {
      :small(Small { top, bottom }) => Rational {
        form: :small(Small { top: top.sign() * bottom, bottom: top.abs() }),
      }
      :large(large) => pack(large.bottom.mul_int(large.top.sign()), large.top.abs())
    }
  }

  spec fn model(self) -> Scalar<Rational> {
    claim is_scalar(result) by { adding_zero_cancels(result) }

    Scalar { top: @top(), bottom: @bottom() }
  }

  spec fn model_of_int(n: Int) -> Scalar<Rational> { Scalar { top: n, bottom: 1 } }

  spec fn model_sum(a: Scalar<Rational>, b: Scalar<Rational>) -> Scalar<Rational> {
    fraction(a.top * b.bottom + b.top * a.bottom, a.bottom * b.bottom)
  }

  spec fn model_product(a: Scalar<Rational>, b: Scalar<Rational>) -> Scalar<Rational> {
    fraction(a.top * b.top, a.bottom * b.bottom)
  }

  spec fn model_is_lawful(a: Scalar<Rational>, b: Scalar<Rational>, c: Scalar<Rational>) -> Bool {
    opaque
    fractions_obey_laws(a, b, c)
    true
  }

  spec fn is_faithful() -> Bool {
    opaque

    claim result
    claim every a: Rational {
      every b: Rational {
        if a.model() == b.model() { identical(a, b) }
      }
    } by {
      has_one_form(a, b)
    }

    true
  }
}

// Returns none if a step would overflow.
fn Small.sum(self, other: Small) -> Small? {
  claim if result is some(sum) {
    sum.top * (@bottom * other.bottom) == (@top * other.bottom + other.top * @bottom) * sum.bottom
      and is_lowest(sum.top, sum.bottom)
  }

  top = try (try @top.checked_mul(other.bottom)).checked_add(try other.top.checked_mul(@bottom))
  Small.reduced(try Word.of(top), try @bottom.checked_mul(other.bottom))
}

// Returns none if a step would overflow.
fn Small.product(self, other: Small) -> Small? {
  claim if result is some(product) {
    product.top * (@bottom * other.bottom) == @top * other.top * product.bottom
      and is_lowest(product.top, product.bottom)
  }

  top = try @top.checked_mul(other.top)
  Small.reduced(try Word.of(top), try @bottom.checked_mul(other.bottom))
}

fn Small.reduced(top: Word, bottom: Int) -> Small {
  require bottom > 0
  claim result.top * bottom == top * result.bottom and is_lowest(result.top, result.bottom)

  if bottom == 1 { return Small { top, bottom } }
  factor = small_common_factor(top, bottom)
  proof cancelling_gives_lowest_terms(top, bottom, top / factor, bottom / factor)
  lowest = bottom / factor
  prove lowest > 0  // So the panic below is never reached.
  if lowest <= 0 { panic("a common factor is no larger than the denominator") }
  Small { top: top / factor, bottom: lowest }
}

// Chooses the stored form of a fraction that's in lowest terms.
fn pack(take top: Integer, take bottom: Integer) -> Rational {
  proved require is_lowest(top.value(), bottom.value())
  claim result.top() == top.value() and result.bottom() == bottom.value()

  if to_word(top) is some(small_top)
      and to_word(bottom) is some(small_bottom)
      and small_bottom > 0 {
    return Rational { form: :small(Small { top: small_top, bottom: small_bottom }) }
  }

  prove top.value() != 0 and bottom.value() > 0  // So the panic below is never reached.
  if top.is_zero() or bottom.sign() <= 0 { panic("a fraction is packed in lowest terms") }
  Rational { form: :large(Frozen.of(Large { top, bottom })) }
}

fn to_word(n: Integer) -> Word? { Word.of(try n.to_int()) }

// Divides both numbers by their gcd.
fn cancel(take top: Integer, take bottom: Integer) -> (Integer, Integer) {
  spec factor = gcd((old top).value(), (old bottom).value())

  claim result.0.value() * factor == top.value() and result.1.value() * factor == bottom.value()
  claim result.0.value() * bottom.value() == top.value() * result.1.value()
  claim if bottom.value() != 0 {
    result.1.value() != 0 and gcd(result.0.value(), result.1.value()) == 1
  }

  shared = common_factor(top, bottom)
  spec before = (top.value(), bottom.value())
  parts = (divide_exactly(top, shared), divide_exactly(bottom, shared))
  proof if before.1 != 0 {
    cancelling_gives_lowest_terms(before.0, before.1, parts.0.value(), parts.1.value())
  }

  parts
}

fn divide_exactly(take n: Integer, factor: Integer) -> Integer {
  claim result.value() * factor.value() == n.value()

  if factor.to_int() == 1 { return n }
  if n.div_rem_truncated(factor) is some(division) and division.remainder.is_zero() {
    return division.quotient
  }

  panic("a greatest common divisor divides both numbers")
}
