import random
import ./samples
import ./schoolbook

fn expect_schoolbook_product(a: [Limb], b: [Limb]) {
  var out = samples.largest(a.size + b.size)
  multiply(edit out, a, b)
  expect limbs.trimmed(out) == schoolbook.multiply(a, b)
}

test "vector products agree with schoolbook arithmetic" (seed: Int) {
  var rng = random.new(seed)
  (a_size, b_size) = (rng.below(max_size + 1), rng.below(max_size + 1))
  expect_schoolbook_product(
    samples.any_limbs(edit rng, a_size),
    samples.any_limbs(edit rng, b_size),
  )
}

test "the largest column sums don't overflow" {
  sizes = [0, 1, lanes - 1, lanes, lanes + 1, max_size - 1, max_size]
  expect_schoolbook_product(samples.largest(each(sizes)), samples.largest(each(sizes)))
}
