import random { Rng }
import ./samples
import ./schoolbook

// Builds a dividend from a quotient and a remainder, and expects to get them back. An estimate is
// likeliest to be off when the remainder is nearly 0, or nearly the divisor.
fn expect_division_undoes_product(edit rng: Rng, quotient_size: Size, divisor_size: Size) {
  quotient = samples.any_limbs(edit rng, quotient_size)
  divisor = samples.full_limbs(edit rng, divisor_size)
  var almost_divisor = copy divisor
  _ = limbs.add_carry(edit almost_divisor, -1)

  for remainder in [limbs.zeros(0), almost_divisor, samples.any_limbs(edit rng, divisor_size - 1)] {
    dividend = schoolbook.multiply_add(quotient, divisor, remainder)
    found = quotient_and_remainder(dividend, divisor)
    expect limbs.trimmed(found.0) == limbs.trimmed(quotient)
    expect limbs.trimmed(found.1) == limbs.trimmed(remainder)
  }
}

test "a small division undoes a schoolbook product" (seed: Int) {
  var rng = random.new(seed)
  for _ in 0..50 {
    (quotient_size, divisor_size) = (rng.below(6), 1 + rng.below(6))
    expect_division_undoes_product(edit rng, quotient_size, divisor_size)
  }
}
