import random
import ./samples
import ./schoolbook

fn expect_schoolbook_product(a: [Limb], b: [Limb]) {
  var out = samples.largest(a.size + b.size)
  var scratch = samples.largest(scratch_size(a.size, b.size))
  multiply(edit out, a, b, edit scratch)
  expect limbs.trimmed(out) == schoolbook.multiply(a, b)
}

test "small products agree with schoolbook arithmetic" (seed: Int) {
  var rng = random.new(seed)
  for _ in 0..10 {
    (a_size, b_size) = (rng.below(20), rng.below(20))
    expect_schoolbook_product(
      samples.any_limbs(edit rng, a_size),
      samples.any_limbs(edit rng, b_size),
    )
  }
}

test "large products agree with schoolbook arithmetic" (seed: Int) {
  var rng = random.new(seed)
  (a_size, b_size) = (rng.below(5 * columns.max_size), rng.below(5 * columns.max_size))
  expect_schoolbook_product(
    samples.any_limbs(edit rng, a_size),
    samples.any_limbs(edit rng, b_size),
  )
}

test "products are right on both sides of each change of method" {
  limit = columns.max_size
  long = each(limit, limit + 1, limit + 2, 2 * limit + 1)
  half = long.ceil_div(2)
  short = each(0, min_vector_size - 1, min_vector_size, half, half + 1, long)
  expect_schoolbook_product(samples.largest(long), samples.largest(short))
}

// Tiny factors make rare carries common, such as one that runs through a whole quarter.
test "one step of Karatsuba's method is right at any size" (seed: Int) {
  var rng = random.new(seed)
  for _ in 0..100 {
    a_size = 2 + rng.below(8)
    a = samples.any_limbs(edit rng, a_size)
    b_size = a_size - rng.below(a_size / 2)
    b = samples.any_limbs(edit rng, b_size)
    var out = samples.largest(a_size + b_size), scratch = samples.largest(a_size + 1)
    karatsuba(edit out, a, b, edit scratch)
    expect limbs.trimmed(out) == schoolbook.multiply(a, b)
  }
}
