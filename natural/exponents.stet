// Raising to a power.

part proofs/exponents

import ./limbs { Limb, limb_bits }
import ./teams
import ./values { value, weight }

// Returns base^exponent, with no zeros on top.
pub fn power(base: [Limb], exponent: Int) -> List<Limb> {
  require exponent >= 0
  claim value(result) == value(base).power(exponent)
  claim result.is_empty() or limbs.is_full(result)
  claim never panics except ["deep recursion"]
  claim terminates

  proof values.few_limbs(base)

  if base.size != 1 or base[0] == 0 {
    return by_squaring([1], base, exponent, u64(exponent).bit_width())
  }

  // The base's factors of two only shift the result.
  twos = base[0].trailing_zeros()
  prove base[0] == (base[0] >> twos) * (1 << twos)
  stop_if_too_large(base[0], twos, exponent)
  odd_power = power_of_limb(base[0] >> twos, exponent)
  if twos == 0 { return odd_power }

  proof twos_only_shift(base[0] >> twos, twos, exponent)
  shifted_up(odd_power, twos * exponent)
}

// Runs out of memory at once if the base's factors of two alone give a power that no list can hold.
fn stop_if_too_large(base: Limb, twos: Int, exponent: Int) {
  require 0 <= twos < limb_bits, exponent >= 0
  proved require base >= 1 << twos
  claim twos * exponent < limb_bits * Size.max_items()
  claim never panics

  if i128(twos) * exponent >= limb_bits * Size.max_items() {
    // `never panics` allows this stop anywhere, so it's proved that the answer wouldn't fit.
    prove base.power(exponent) >= weight(Size.max_items()) by {
      outgrows(base, twos, exponent, Size.max_items())
    }

    out_of_memory()
  }
}

// Returns number * 2^bit_count, with no zeros on top.
fn shifted_up(number: [Limb], bit_count: Int) -> List<Limb> {
  require 0 <= bit_count < limb_bits * Size.max_items()
  claim value(result) == value(number) * Int(2).power(bit_count)
  claim result.is_empty() or limbs.is_full(result)
  claim never panics

  (zero_limbs, bits) = (bit_count / limb_bits, bit_count % limb_bits)
  var shifted = limbs.zeros(zero_limbs + number.size + 1)
  shifted[zero_limbs..zero_limbs + number.size].copy_from(number)
  proof values.zeros_on_top(shifted[zero_limbs..], number.size)

  _overflow = limbs.scale(edit shifted[zero_limbs..], 1 << bits, 0)
  proof {
    values.in_range(number)
    prove value(number) * (1 << bits) < weight(number.size + 1) by {
      mul_monotonic(1 << bits, values.base, value(number))
    }

    values.carry_shows_range(shifted[zero_limbs..], _overflow)
    values.cut_at(shifted, zero_limbs)
    values.zeros_are_nothing(shifted[..zero_limbs])
    limbs_and_bits(zero_limbs, bits)
  }

  limbs.trim(edit shifted)
  shifted
}

// Returns base^exponent, with no zeros on top. The exponent's leading bits give a power that fits
// in one limb.
pub fn power_of_limb(base: Limb, exponent: Int) -> List<Limb> {
  require base > 0, exponent >= 0
  claim value(result) == base.power(exponent), limbs.is_full(result)
  claim never panics except ["deep recursion"]
  claim terminates

  fitting_bits = u64(limb_bits / u64(base).bit_width() + 1).bit_width() - 1
  bits_left = max(0, u64(exponent).bit_width() - fitting_bits)
  proof {
    prove exponent < 1 << u64(exponent).bit_width()
    prove 0 <= fitting_bits <= 5, (1 << fitting_bits) <= limb_bits / u64(base).bit_width() + 1
    prove exponent >> bits_left < 1 << fitting_bits
    power_fits_in_limb(base, exponent >> bits_left)
    values.few_limbs([base])
  }

  by_squaring([base.pow(exponent >> bits_left)], [base], exponent, bits_left)
}

// Goes on from the power for all but the lowest bits of the exponent.
fn by_squaring(take start: List<Limb>, base: [Limb], exponent: Int, bits_left: Int) -> List<Limb> {
  proved require exponent >= 0, 0 <= bits_left < 64, limbs.is_full(start)
  proved require value(start) == value(base).power(exponent >> bits_left)
  claim value(result) == value(base).power(exponent)
  claim result.is_empty() or limbs.is_full(result)
  claim never panics except ["deep recursion"]

  var found = start
  for bit in reverse 0..bits_left {
    invariant value(found) == value(base).power(exponent >> bit)

    found = teams.product(found, found)
    if (exponent >> bit) & 1 == 1 { found = teams.product(found, base) }
    proof next_bit(value(base), exponent, bit)
  }

  found
}
