test "a remainder has an inverse exactly when it shares no factor with the modulus" {
  for modulus in 2..60 {
    for n in 1..modulus {
      expect inverse_mod(n, modulus) == List.filled_by(modulus, x => x * n % modulus).find(1)
    }
  }
}
