type Limbs = List<u64> where it.size <= 6

fn number(limbs: Limbs) -> Integer { Nat.from_limbs(limbs).to_integer() }

test "a common factor is the one that big finds" (a: Limbs, b: Limbs, shared: Limbs) {
  x = number(a).mul(number(shared))
  y = number(b).mul(number(shared)).neg()
  expect common_factor(x, y) == x.magnitude.gcd(y.magnitude).to_integer()
}

// The answer is proved whatever the guesses are, so only this would notice that they'd got slow.
test "a leap takes about a word off two long numbers" {
  a = Nat.from_u64(3).pow(each(500, 501, 520))
  b = Nat.from_u64(5).pow(340)
  (_, smaller) = try leap(a, b.shl(Size(a.bit_length() - b.bit_length())))
  expect smaller.bit_length() < a.bit_length() - 50
}
