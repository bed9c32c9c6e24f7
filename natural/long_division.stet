// Schoolbook division, which finds one limb of the quotient at a time.

import ./limbs { Limb, limb_bits }

// Sets `quotient` to rest / divisor, and leaves the remainder in `rest`. The quotient has to fit,
// which it always does if the top limb of `rest` is zero.
pub fn divide(edit quotient: [Limb], edit rest: [Limb], divisor: [Limb]) {
  require limbs.is_full(divisor), rest.size == quotient.size + divisor.size

  if divisor.size == 1 {
    remainder = limbs.divide_by_limb(edit rest, divisor[0])
    quotient.copy_from(rest[..quotient.size])
    rest.fill(0)
    rest[0] = remainder
    return
  }

  // Each limb is estimated from the divisor's first 57 to 63 bits, rounded up. That's never too
  // large and rarely too small, and neither number has to be shifted into a normal form.
  size = divisor.size
  dropped_bits = max(0, u64(divisor[size - 1]).bit_width() + limb_bits - 63)
  lead = u64(two_limbs(divisor[size - 1], divisor[size - 2]) >> dropped_bits) + 1
  for at in reverse 0..quotient.size {
    edit window = rest[at..at + size + 1]
    top = (two_limbs(window[size], window[size - 1]) << (limb_bits - dropped_bits))
      + (window[size - 2] >> dropped_bits)
    estimate = Int(u64(top >> 64).div_wide(u64.wrap(top), lead).0)

    window[size] -= limbs.subtract_multiple(edit window[..size], divisor, estimate)
    quotient[at] = estimate + finish(edit window, divisor)
  }
}

// Finishes a division whose quotient was estimated from below. Subtracts the divisor from `rest`
// until what's left is smaller, and returns how many times it did.
pub inline fn finish(edit rest: [Limb], divisor: [Limb]) -> Shortfall {
  var shortfall: Shortfall = 0
  while limbs.compare(rest, divisor) >= 0 {
    limbs.assert_fits(limbs.subtract(edit rest, divisor))
    shortfall += 1
  }

  shortfall
}

// The range makes a bad estimate panic, where it would otherwise loop almost forever.
type Shortfall = Int where 0 <= it <= 2

inline fn two_limbs(high: Limb, low: Limb) -> i128 { (i128(high) << limb_bits) + low }
