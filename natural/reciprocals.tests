import random
import ./samples
import ./schoolbook

fn power_of_base(exponent: Size) -> List<Limb> { limbs.zeros(exponent) + [1] }

fn expect_just_below_exact(divisor: [Limb], precision: Size) {
  found = reciprocal(divisor, precision)
  one = power_of_base(divisor.size + precision)
  three_more = schoolbook.multiply_add(found, [1], [3])
  expect found.size == precision + 1
  expect limbs.compare(schoolbook.multiply(found, divisor), one) < 0
  expect limbs.compare(schoolbook.multiply(three_more, divisor), one) > 0
}

test "a reciprocal falls short by more than 0 and less than 3" (seed: Int) {
  var rng = random.new(seed)
  for _ in 0..5 {
    size = 1 + rng.below(70)
    expect_just_below_exact(samples.full_limbs(edit rng, size), rng.below(70))
  }
}

test "so does that of the largest or the smallest divisor of a size" {
  size = each(1, 2, 16, 17, 40)
  precision = each(0, 1, max_direct_precision, max_direct_precision + 1, 26, 27, 60)
  expect_just_below_exact(samples.largest(size), precision)
  expect_just_below_exact(power_of_base(size - 1), precision)
  expect_just_below_exact([1] + power_of_base(size - 1), precision)
}
