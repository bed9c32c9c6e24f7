// Multiplication and powers.

import ./columns
import ./limbs { Limb }

// Below this many limbs in the shorter factor, vectors aren't worth setting up.
const min_vector_size = 6

// Returns a * b, with no zeros on top.
pub fn product(a: [Limb], b: [Limb]) -> List<Limb> {
  var out = limbs.zeros(a.size + b.size)
  multiply(edit out, a, b)
  out.truncate(limbs.used_size(out))
  out
}

// Returns base^exponent, with no zeros on top.
pub fn power(base: [Limb], exponent: Int) -> List<Limb> {
  require exponent >= 0

  var result: List<Limb> = [1]
  for bit in reverse 0..u64(exponent).bit_width() {
    result = product(result, result)
    if (exponent >> bit) & 1 == 1 { result = product(result, base) }
  }

  result
}

// Sets `out` to a * b.
pub fn multiply(edit out: [Limb], a: [Limb], b: [Limb]) {
  require out.size == a.size + b.size

  (long, short) = if a.size < b.size { (b, a) } else { (a, b) }
  if short.size >= min_vector_size and long.size <= columns.max_size {
    columns.multiply(edit out, long, short)
  } else {
    multiply_by_rows(edit out, long, short)
  }
}

fn multiply_by_rows(edit out: [Limb], long: [Limb], short: [Limb]) {
  require out.size == long.size + short.size

  out[..long.size].fill(0)
  for row, factor in short {
    out[row + long.size] = limbs.add_multiple(edit out[row..row + long.size], long, factor)
  }
}
