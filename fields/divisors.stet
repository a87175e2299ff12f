// Greatest common divisors of any size. `big` has one too, but it isn't proved, and fractions are
// only in lowest terms if it's right.
part divisors_proofs

import big {
  Integer, Nat, bit_size, limb_and_carry_value, limbs_value, place_value, prefix_value_step,
  value_after_push,
}

// Euclid's definition.
pub spec fn gcd(a: Int, b: Int) -> Int {
  opaque

  decreases max(b, -b)
  claim result >= 0 and (result == 0) == (a == 0 and b == 0)

  if b == 0 { max(a, -a) } else { gcd(b, a % b) }
}

// This is Lehmer's algorithm, which takes many of Euclid's steps at once.
pub fn common_factor(first: Integer, second: Integer) -> Integer {
  claim result.value() == gcd(first.value(), second.value())
  claim terminates

  var a = copy first.magnitude, b = copy second.magnitude
  proof signs_are_ignored(first.value(), second.value(), a.value(), b.value())
  var bits = total_bits(a, b)
  loop {
    invariant gcd(a.value(), b.value()) == gcd(first.value(), second.value())
    invariant bits == total_bits(a, b)
    decreases bits

    if to_int(a) is some(x) and to_int(b) is some(y) {
      return Integer.from_int(small_common_factor(x, y))
    }

    proof reversible_steps_keep_gcd(a.value(), b.value(), 0, 1, 1, 0)
    if a.compare(b) < 0 { swap(edit a, edit b) }
    (a, b) = leap(a, b) else {
      division = a.div_rem(b) else return a.to_integer()
      proof remainder_is_shorter(a.value(), b.value())
      (b, division.remainder)
    }

    left = total_bits(a, b)

    // The panic is never reached. It shows an importer's check, which reads no proofs, that this
    // ends.
    prove left < bits
    if left >= bits { panic("each step shortens the pair") }
    bits = left
  }
}

fn total_bits(a: Nat, b: Nat) -> Size { a.bit_length() + b.bit_length() }

fn to_int(n: Nat) -> Int? { Int.of(try n.to_u64()) }

pub inline fn small_common_factor(a: Int, b: Int) -> Int {
  require a > Int.min_value(), b > Int.min_value()
  claim result == gcd(a, b)

  factor = a.gcd(b)
  proof is_greatest(a, b, factor)
  factor
}

// Returns a shorter pair that has the same common factors, or none if the leading bits don't give
// one, as when one number is far larger than the other.
fn leap(a: Nat, b: Nat) -> (Nat, Nat)? {
  claim if result is some((x, y)) {
    total_bits(x, y) < total_bits(a, b) and gcd(x.value(), y.value()) == gcd(a.value(), b.value())
  }

  steps = guess_steps(a, b)
  if steps == no_steps or not steps.is_reversible() { return none }
  x = try combine(try Weight.of(steps.p), a, try Weight.of(steps.q), b)
  y = try combine(try Weight.of(steps.r), a, try Weight.of(steps.s), b)
  proof reversible_steps_keep_gcd(a.value(), b.value(), steps.p, steps.q, steps.r, steps.s)
  if total_bits(x, y) < total_bits(a, b) { (x, y) } else { none }
}

// Two limbs times such weights add up in an i128.
type Weight = Int where -(1 << 62) < it < 1 << 62

// Returns `p*a + q*b`, or none if that's negative or longer than both. With `big`'s own operations,
// which each allocate, this would take several passes.
fn combine(p: Weight, a: Nat, q: Weight, b: Nat) -> Nat? {
  claim if result is some(total) { total.value() == p * a.value() + q * b.value() }

  size = max(a.limbs.size, b.limbs.size)
  var limbs = List<u64>(), carry = 0
  limbs.reserve(size)
  for at in 0..size {
    invariant limbs.size == at
    invariant limbs_value(limbs) + place_value(2 * at) * carry
      == p * low_value(a.limbs, at) + q * low_value(b.limbs, at)

    total = i128(p) * i128(limb(a, at)) + i128(q) * i128(limb(b, at)) + carry
    proof {
      low_value_step(a, at)
      low_value_step(b, at)
      value_after_push(limbs, u64.wrap(total))
      limb_and_carry_value(at, u64.wrap(total), total >> 64, total)
    }

    limbs.push(u64.wrap(total))
    carry = Int(total >> 64)
  }

  if carry != 0 { return none }
  while limbs.last() == 0 {
    invariant limbs_value(limbs) == p * a.value() + q * b.value()

    proof prefix_value_step(limbs, limbs.size - 1)
    _ = limbs.pop()
  }

  Nat { limbs }
}

fn limb(n: Nat, at: Int) -> u64 { n.limbs.get(at) else 0 }

// Some of Euclid's steps, which together take (a, b) to (p*a + q*b, r*a + s*b).
data Steps { p: Int, q: Int, r: Int, s: Int }

const no_steps = Steps { p: 1, q: 0, r: 0, s: 1 }

fn Steps.is_reversible(self) -> Bool { (i128(@p) * @s).checked_sub(i128(@q) * @r) is some(1 | -1) }

// Runs Euclid's algorithm on the leading bits, in two rounds that each fit in an Int. This needs no
// proof, since `leap` tests the steps, and so a wrong guess only costs time.
fn guess_steps(a: Nat, b: Nat) -> Steps {
  shift = max(0, max(a.bit_length(), b.bit_length()) - 126)
  wide_a = bits_from(a, shift)
  wide_b = bits_from(b, shift)
  var steps = no_steps
  for _ in 0..2 {
    wide_x = wide_a *% i128(steps.p) +% wide_b *% i128(steps.q)
    wide_y = wide_a *% i128(steps.r) +% wide_b *% i128(steps.s)
    if wide_x < 0 or wide_y < 0 { break }
    spare = 64 - Int(u64.wrap(max(wide_x, wide_y) >> 64).leading_zeros())
    var x = u64.wrap(wide_x >> spare), y = u64.wrap(wide_y >> spare)
    while y > 1 << 34 {
      decreases y

      quotient = Int.wrap(x / y)
      Steps { p, q, r, s } = steps
      steps = Steps { p: r, q: s, r: p -% quotient *% r, s: q -% quotient *% s }
      (x, y) = (y, x % y)
    }
  }

  steps
}

// Returns the low 128 bits of `n / 2^shift`.
fn bits_from(n: Nat, shift: Size) -> i128 {
  at = shift / 64
  offset = shift % 64
  upper = (i128(limb(n, at + 2)) <<% 64) | i128(limb(n, at + 1))
  (upper <<% (64 - offset)) | i128(limb(n, at) >> offset)
}
