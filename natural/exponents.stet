// Raising to a power.

import ./limbs { Limb }
import ./teams

// Returns base^exponent, with no zeros on top.
pub fn power(base: [Limb], exponent: Int) -> List<Limb> {
  require exponent >= 0

  var result: List<Limb> = [1]
  for bit in reverse 0..u64(exponent).bit_width() {
    result = teams.product(result, result)
    if (exponent >> bit) & 1 == 1 { result = teams.product(result, base) }
  }

  result
}
