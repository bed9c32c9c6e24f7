import random
import ./samples
import ./schoolbook

fn in_lanes(numbers: [List<Limb>]) -> List<Limbs> {
  List.filled_by(numbers[0].size, i => row<Limb>(lane => numbers[lane][i]))
}

fn expect_schoolbook_products(a: [List<Limb>], b: [List<Limb>]) {
  size = a[0].size
  var out = List<Limbs>.filled(2 * size, [max_limb; lanes])
  var scratch = List<Limbs>.filled(scratch_size(size), [max_limb; lanes])
  var words = List.filled(word_count(size), [u64.max_value(); lanes])
  multiply(edit out, in_lanes(a), in_lanes(b), edit scratch, edit words)
  for lane in 0..lanes {
    product = List<Limb>.filled_by(out.size, i => out[i][lane])
    expect limbs.trimmed(product) == schoolbook.multiply(a[lane], b[lane])
  }
}

test "each lane's product agrees with schoolbook arithmetic" (seed: Int) {
  var rng = random.new(seed), a = List<List<Limb>>(), b = List<List<Limb>>()
  size = 2 + 2 * rng.below(3 * max_leaf_size / 2)
  for _ in 0..lanes {
    a.push(samples.any_limbs(edit rng, size))
    b.push(samples.any_limbs(edit rng, size))
  }

  expect_schoolbook_products(a, b)
}

test "the largest sums don't overflow" {
  size = each(2, max_leaf_size, max_leaf_size + 2, 2 * max_leaf_size, 4 * max_leaf_size + 2)
  largest = List.filled(lanes, samples.largest(size))
  expect_schoolbook_products(largest, largest)
}
