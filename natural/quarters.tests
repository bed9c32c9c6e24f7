import random
import ./samples
import ./schoolbook

// The space is shared, so each product finds what the one before left there.
fn expect_schoolbook_product(a: [Limb], b: [Limb], edit space: Space) {
  var out = samples.largest(a.size + b.size)
  top = 3 * quarter_size(a.size)
  if b.size > top {
    ninth = schoolbook.multiply(a[top..], b[top..])
    out[2 * top..].fill(0)
    out[2 * top..2 * top + ninth.size].copy_from(ninth)
  }

  space.make_room(a.size)
  multiply(edit out, a, b, edit space)
  expect limbs.trimmed(out) == schoolbook.multiply(a, b)
}

test "a product by quarters agrees with schoolbook arithmetic at any size" (seed: Int) {
  var rng = random.new(seed), space = Space()
  for _ in 0..10 {
    a_size = 1 + rng.below(100)
    b_size = a_size - rng.below(1 + rng.below(a_size))
    a = samples.any_limbs(edit rng, a_size)
    expect_schoolbook_product(a, samples.any_limbs(edit rng, b_size), edit space)
  }
}

test "the largest sums of quarters fit" {
  var space = Space()
  largest = samples.largest(each(1..70))
  expect_schoolbook_product(largest, largest, edit space)
}
