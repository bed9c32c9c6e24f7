import random
import ./products { Workspace }
import ./samples
import ./schoolbook

fn expect_nearly_top_half(a: [Limb], b: [Limb]) {
  var out = samples.largest(a.size + 1), scratch = samples.largest(scratch_for_top_half(a.size))
  var workspace = Workspace()
  workspace.make_room(a.size, a.size)
  top_half(edit out, a, b, edit scratch, edit workspace)

  whole = schoolbook.multiply(a, b)
  exact = whole[min(a.size - 1, whole.size)..]
  expect limbs.compare(out, exact) <= 0
  expect limbs.compare(schoolbook.multiply_add(out, [1], [0, a.size]), exact) > 0
}

test "a product's top half falls short by less than n * B" (seed: Int) {
  var rng = random.new(seed)
  size = 1 + rng.below(4 * columns.max_size)
  expect_nearly_top_half(samples.any_limbs(edit rng, size), samples.any_limbs(edit rng, size))
}

test "so does that of the largest factors, which lose the most" {
  largest =
    samples.largest(each(1, 2, columns.max_size, columns.max_size + 1, 4 * columns.max_size))
  expect_nearly_top_half(largest, largest)
}

test "subtracting a multiple leaves the remainder, even if that's zero" (seed: Int) {
  var rng = random.new(seed), workspace = Workspace()
  size = 1 + rng.below(3 * columns.max_size)
  factor_size = 1 + rng.below(size << rng.below(3))
  (factor, divisor) = (samples.any_limbs(edit rng, factor_size), samples.full_limbs(edit rng, size))
  workspace.make_room(size, size)
  for remainder in [
    limbs.zeros(0),
    schoolbook.multiply(divisor, [3]),
    samples.any_limbs(edit rng, size),
  ] {
    var rest = schoolbook.multiply_add(factor, divisor, remainder)
    var scratch = samples.largest(scratch_for_subtracting(factor_size, size))
    rest.grow_to(factor_size + size + 1, 0)
    subtract_multiple(edit rest, factor, divisor, edit scratch, edit workspace)
    expect limbs.trimmed(rest) == limbs.trimmed(remainder)
  }
}
