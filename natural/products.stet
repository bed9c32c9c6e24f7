// Multiplication and powers.

import ./limbs { Limb }

// Returns a * b, with no zeros on top.
pub fn product(a: [Limb], b: [Limb]) -> List<Limb> {
  var out = limbs.zeros(a.size + b.size)
  multiply(edit out, a, b)
  out.truncate(limbs.used_size(out))
  out
}

// Returns base^exponent, with no zeros on top.
pub fn power(base: [Limb], exponent: Int) -> List<Limb> {
  require exponent >= 0

  var result: List<Limb> = [1]
  for bit in reverse 0..u64(exponent).bit_width() {
    result = product(result, result)
    if (exponent >> bit) & 1 == 1 { result = product(result, base) }
  }

  result
}

// Sets `out` to a * b.
pub fn multiply(edit out: [Limb], a: [Limb], b: [Limb]) {
  require out.size == a.size + b.size

  if a.size < b.size { multiply_by_rows(edit out, b, a) } else { multiply_by_rows(edit out, a, b) }
}

fn multiply_by_rows(edit out: [Limb], long: [Limb], short: [Limb]) {
  require out.size == long.size + short.size

  out[..long.size].fill(0)
  for row, factor in short {
    out[row + long.size] = limbs.add_multiple(edit out[row..row + long.size], long, factor)
  }
}
