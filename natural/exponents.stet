// Raising to a power.

import ./limbs { Limb, limb_bits }
import ./teams

// Returns base^exponent, with no zeros on top.
pub fn power(base: [Limb], exponent: Int) -> List<Limb> {
  require exponent >= 0

  if base.size != 1 or base[0] == 0 {
    return by_squaring([1], base, exponent, u64(exponent).bit_width())
  }

  // The base's factors of two only shift the result.
  twos = base[0].trailing_zeros()
  odd_power = power_of_limb(base[0] >> twos, exponent)
  if twos == 0 { return odd_power }

  (zero_limbs, bits) = (twos * exponent / limb_bits, twos * exponent % limb_bits)
  var shifted = limbs.zeros(zero_limbs + odd_power.size + 1)
  shifted[zero_limbs..zero_limbs + odd_power.size].copy_from(odd_power)
  _ = limbs.scale(edit shifted[zero_limbs..], 1 << bits, 0)
  shifted.truncate(limbs.used_size(shifted))
  shifted
}

// The exponent's leading bits give a power that fits in one limb.
fn power_of_limb(base: Limb, exponent: Int) -> List<Limb> {
  require base > 0, exponent >= 0

  fitting_bits = u64(limb_bits / u64(base).bit_width() + 1).bit_width() - 1
  bits_left = max(0, u64(exponent).bit_width() - fitting_bits)
  by_squaring([base.pow(exponent >> bits_left)], [base], exponent, bits_left)
}

// Goes on from the power for all but the lowest bits of the exponent.
fn by_squaring(take start: List<Limb>, base: [Limb], exponent: Int, bits_left: Int) -> List<Limb> {
  var result = start
  for bit in reverse 0..bits_left {
    result = teams.product(result, result)
    if (exponent >> bit) & 1 == 1 { result = teams.product(result, base) }
  }

  result
}
