import random
import ./samples
import ./schoolbook

test "sums and differences agree with schoolbook arithmetic, however far they carry" (seed: Int) {
  var rng = random.new(seed)
  for _ in 0..20 {
    size = rng.below(5 * lanes)
    a = samples.any_limbs(edit rng, size)
    b_size = rng.below(size + 1)
    b = samples.any_limbs(edit rng, b_size)

    var number = a + [0]
    expect add(edit number, b) == 0
    expect trimmed(number) == schoolbook.multiply_add(a, [1], b)
    expect subtract(edit number, b) == 0
    expect number == a + [0]

    negate(edit number)
    _ = add(edit number, a)
    expect used_size(number) == 0

    var distance = samples.largest(size)
    (larger, smaller) = if set_distance(edit distance, a, b) < 0 { (b, a) } else { (a, b) }
    expect schoolbook.multiply_add(distance, [1], smaller) == trimmed(larger)
  }
}

test "dividing by a limb undoes a schoolbook product" (seed: Int) {
  var rng = random.new(seed)
  for _ in 0..100 {
    size = rng.below(12)
    quotient = samples.any_limbs(edit rng, size)
    divisor = max(1, samples.full_limbs(edit rng, 1)[0] >> (rng.below(2) * rng.below(limb_bits)))
    for remainder in [0, divisor - 1, rng.below(divisor)] {
      var number = schoolbook.multiply_add(quotient, [divisor], [remainder])
      expect divide_by_limb(edit number, divisor) == remainder
      expect trimmed(number) == trimmed(quotient)
    }
  }
}
