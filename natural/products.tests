import random
import ./samples
import ./schoolbook

fn expect_schoolbook_product(a: [Limb], b: [Limb]) {
  var out = samples.largest(a.size + b.size)
  multiply(edit out, a, b)
  expect limbs.trimmed(out) == schoolbook.multiply(a, b)
}

test "small products agree with schoolbook arithmetic" (seed: Int) {
  var rng = random.new(seed)
  for _ in 0..10 {
    (a_size, b_size) = (rng.below(20), rng.below(20))
    expect_schoolbook_product(
      samples.any_limbs(edit rng, a_size),
      samples.any_limbs(edit rng, b_size),
    )
  }
}
