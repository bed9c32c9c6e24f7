import random { Rng }
import ./products { Workspace }
import ./samples
import ./schoolbook

// Builds a dividend from a quotient and a remainder, and expects to get them back. An estimate is
// likeliest to be off when the remainder is nearly 0, or nearly the divisor.
fn expect_division_undoes_product(edit rng: Rng, quotient_size: Size, divisor_size: Size) {
  quotient = samples.any_limbs(edit rng, quotient_size)
  divisor = samples.full_limbs(edit rng, divisor_size)
  var almost_divisor = copy divisor
  _ = limbs.add_carry(edit almost_divisor, -1)

  for remainder in [limbs.zeros(0), almost_divisor, samples.any_limbs(edit rng, divisor_size - 1)] {
    dividend = schoolbook.multiply_add(quotient, divisor, remainder)
    found = quotient_and_remainder(dividend, divisor)
    expect limbs.trimmed(found.0) == limbs.trimmed(quotient)
    expect limbs.trimmed(found.1) == limbs.trimmed(remainder)
  }
}

test "a small division undoes a schoolbook product" (seed: Int) {
  var rng = random.new(seed)
  for _ in 0..50 {
    (quotient_size, divisor_size) = (rng.below(6), 1 + rng.below(6))
    expect_division_undoes_product(edit rng, quotient_size, divisor_size)
  }
}

test "a large division undoes a schoolbook product" (seed: Int) {
  var rng = random.new(seed)
  (quotient_size, divisor_size) = (rng.below(400), 1 + rng.below(300))
  expect_division_undoes_product(edit rng, quotient_size, divisor_size)
}

test "division is right on both sides of the change of method" {
  var rng = random.new(1)
  quotient_size = each(min_shorter_size, min_longer_size) + each(-2, -1, 0, 1)
  divisor_size = each(min_shorter_size, min_longer_size) + each(-1, 0, 1)
  expect_division_undoes_product(edit rng, quotient_size, divisor_size)
}

// Tiny blocks give many more estimates for the time, and so more that fall on an edge.
test "division by a reciprocal of any precision agrees with long division" (seed: Int) {
  var rng = random.new(seed)
  for _ in 0..50 {
    (quotient_size, divisor_size) = (rng.below(9), 2 + rng.below(6))
    divisor = samples.full_limbs(edit rng, divisor_size)
    reciprocal = reciprocals.reciprocal(divisor, guard_limbs + rng.below(8))
    dividend = samples.any_limbs(edit rng, quotient_size + divisor_size - 1) + [0]

    var expected_quotient = limbs.zeros(quotient_size), expected_rest = copy dividend
    long_division.divide(edit expected_quotient, edit expected_rest, divisor)

    var quotient = samples.largest(quotient_size), rest = copy dividend
    var scratch = samples.largest(scratch_size(divisor_size, reciprocal.size))
    var workspace = Workspace()
    divide(edit quotient, edit rest, divisor, reciprocal, edit scratch, edit workspace)
    expect quotient == expected_quotient and rest == expected_rest
  }
}
