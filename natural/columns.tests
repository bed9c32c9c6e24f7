import random
import ./samples
import ./schoolbook

fn expect_schoolbook_product(a: [Limb], b: [Limb]) {
  var out = samples.largest(a.size + b.size)
  multiply(edit out, a, b)
  expect limbs.trimmed(out) == schoolbook.multiply(a, b)
}

test "vector products agree with schoolbook arithmetic" (seed: Int) {
  var rng = random.new(seed)
  (a_size, b_size) = (rng.below(max_size + 1), rng.below(max_size + 1))
  expect_schoolbook_product(
    samples.any_limbs(edit rng, a_size),
    samples.any_limbs(edit rng, b_size),
  )
}

test "the largest column sums don't overflow" {
  sizes = [
    0,
    1,
    lanes - 1,
    lanes,
    lanes + 1,
    max_small_size,
    max_small_size + 1,
    max_size - 1,
    max_size,
  ]
  expect_schoolbook_product(samples.largest(each(sizes)), samples.largest(each(sizes)))
}

test "a part of a product lacks only what the columns below it would carry" (seed: Int) {
  var rng = random.new(seed)
  (a_size, b_size) = (1 + rng.below(max_size), 1 + rng.below(max_size))
  (a, b) = (samples.any_limbs(edit rng, a_size), samples.any_limbs(edit rng, b_size))
  first = rng.below(a_size + b_size)
  var out = samples.largest(rng.below(a_size + b_size - first + 1))
  multiply(edit out, a, b, first)

  var expected = List<Limb>()
  for i, limb in a {
    shifted = limbs.zeros(max(0, i - first)) + b.last_items(max(0, b_size + i - first))
    expected = schoolbook.multiply_add(shifted, [limb], expected)
  }

  expect limbs.trimmed(out) == limbs.trimmed(expected.first_items(out.size))
}
