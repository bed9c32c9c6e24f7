import random
import ./samples
import ./schoolbook

test "a shared product agrees with schoolbook arithmetic, however many jobs it has" (seed: Int) {
  var rng = random.new(seed)
  (a_size, b_size) = (min_shared_size + rng.below(1500), min_shared_size + rng.below(300))
  (a, b) = (samples.any_limbs(edit rng, a_size), samples.any_limbs(edit rng, b_size))
  var out = samples.largest(a_size + b_size)
  multiply(edit out, a, b, Team { job_count: rng.below(20) })
  expect limbs.trimmed(out) == schoolbook.multiply(a, b)
}

test "so do the largest products at each change of method" {
  a = samples.largest(min_shared_size + each(-1, 0, 1))
  b = samples.largest(each(a.size, 2 * a.size - 2, 2 * a.size - 1))
  expect product(a, b) == schoolbook.multiply(a, b)
}
