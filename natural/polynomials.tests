import random

fn in_pairs(coefficients: [Words]) -> List<Words> {
  coefficients.chunks(2).map(pair => row(lane => packed(pair[0][lane], pair[1][lane])))
}

fn expect_schoolbook_product(a: [Words], b: [Words]) {
  var expected = List.filled(2 * a.size, [u64(0); lanes])
  for i, x in a {
    for j, y in b {
      for lane in 0..lanes { expected[i + j][lane] += x[lane] * y[lane] }
    }
  }

  junk = [u64.max_value(); lanes]
  var out = List.filled(2 * a.size, junk), scratch = List.filled(scratch_size(a.size / 2), junk)
  multiply(edit out, in_pairs(a), in_pairs(b), edit scratch)
  expect out == expected
}

test "products of every size agree with schoolbook arithmetic, up to the largest coefficients" {
  size = 4 * each(1..=max_size / 2)
  largest = (1 << coefficient_bits) - 1
  var rng = random.new(size), a = List<Words>(), b = List<Words>()
  for _ in 0..size {
    a.push(row(lane => u64(if lane % 2 == 0 { largest } else { rng.below(largest) })))
    b.push(row(lane => u64(if lane < 4 { largest } else { rng.below(largest) })))
  }

  expect_schoolbook_product(a, b)
}
