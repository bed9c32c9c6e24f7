import random
import ./samples
import ./schoolbook

fn expect_schoolbook_product(a: [Limb], b: [Limb]) {
  var out = samples.largest(a.size + b.size)
  var workspace = Workspace()
  workspace.make_room(a.size, b.size)
  workspace.scratch.fill(limbs.max_limb)
  workspace.multiply(edit out, a, b)
  expect limbs.trimmed(out) == schoolbook.multiply(a, b)
}

test "small products agree with schoolbook arithmetic" (seed: Int) {
  var rng = random.new(seed)
  for _ in 0..10 {
    (a_size, b_size) = (rng.below(20), rng.below(20))
    expect_schoolbook_product(
      samples.any_limbs(edit rng, a_size),
      samples.any_limbs(edit rng, b_size),
    )
  }
}

test "large products agree with schoolbook arithmetic" (seed: Int) {
  var rng = random.new(seed)
  (a_size, b_size) = (rng.below(600), rng.below(600))
  expect_schoolbook_product(
    samples.any_limbs(edit rng, a_size),
    samples.any_limbs(edit rng, b_size),
  )
}

test "products are right on both sides of each change of method" {
  long = each(min_quarters_size, 2 * min_quarters_size, columns.max_size, 2 * columns.max_size)
    + each(0, 1)
  (half, top) = (long.ceil_div(2), 3 * quarters.quarter_size(long))
  short =
    each(0, 1, 2, min_quarters_size - 1, min_quarters_size, half, half + 1, top, top + 1, long)
  expect_schoolbook_product(samples.largest(long), samples.largest(short))
}

test "so are products on both sides of the largest that's cut into quarters" {
  var rng = random.new(1)
  size = quarters.max_size + each(0, 1)
  expect_schoolbook_product(
    samples.any_limbs(edit rng, size),
    samples.any_limbs(edit rng, size * 2 / 3),
  )
}

// Tiny factors make rare carries common, such as one that runs through a whole quarter. They're
// outside the step's `proved require`, which is only there to bound the scratch space of long ones.
test "one step of Karatsuba's method is right at any size" (seed: Int) {
  var rng = random.new(seed)
  for _ in 0..100 {
    a_size = 2 + rng.below(8)
    a = samples.any_limbs(edit rng, a_size)
    b_size = a_size - rng.below(a_size / 2)
    b = samples.any_limbs(edit rng, b_size)
    var out = samples.largest(a_size + b_size), scratch = samples.largest(a_size + 1)
    var space = Space()
    karatsuba(edit out, a, b, edit scratch, edit space)
    expect limbs.trimmed(out) == schoolbook.multiply(a, b)
  }
}
