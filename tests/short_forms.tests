// Counts of digits and short forms, compared with what the full print says.

import fortunes { Fortune }
import random { Rng }
import ../natural/samples

fn ten_to(exponent: Int) -> Fortune { Fortune(10).pow(exponent) }

// Runs of zeros, of nines and of random digits, with either sign.
fn any_fortune(edit rng: Rng, max_digits: Size) -> Fortune {
  count = 1 + rng.below(max_digits)
  size = Fortune.parse(samples.any_digits(edit rng, count).utf8_lossy())
  if rng.below(2) == 0 { size } else { size.neg() }
}

test "a count leaves out the sign, and zero has one digit" {
  expect Fortune(0).digit_count() == 1
  expect Fortune(-999).digit_count() == 3
  expect Fortune(1000).digit_count() == 4
}

test "the count goes up at each power of ten" {
  for exponent in List.filled_by(500, i => i + 1) + [2000, 3000, 5000, 20_000] {
    expect ten_to(exponent).sub(Fortune(1)).digit_count() == exponent
    expect ten_to(exponent).digit_count() == exponent + 1
  }
}

test "the count is that of the full print" (seed: Int) {
  var rng = random.new(seed)
  for max_digits in [5, 50, 500, 8000] {
    fortune = any_fortune(edit rng, max_digits)
    expect fortune.digit_count() == fortune.abs().text().size
  }
}
