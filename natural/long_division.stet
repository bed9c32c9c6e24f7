// Schoolbook division, which finds one limb of the quotient at a time.

part proofs/long_division

import ./limbs { Limb, limb_bits }
import ./values { base, value, weight }

// Sets `quotient` to rest / divisor, and leaves the remainder in `rest`. The quotient has to fit,
// which it always does if the top limb of `rest` is zero.
// It has to stay `internal`. See "Keeping games releasable" in README.md.
internal fn divide(edit quotient: [Limb], edit rest: [Limb], divisor: [Limb]) {
  require limbs.is_full(divisor), rest.size == quotient.size + divisor.size
  proved require value(rest) < value(divisor) * weight(quotient.size)
  claim value(quotient) * value(divisor) + value(rest) == value(old rest),
    value(rest) < value(divisor)
  claim never panics

  if divisor.size == 1 {
    remainder = limbs.divide_by_limb(edit rest, divisor[0])
    proof {
      values.few_limbs(divisor)
      values.fits_in(rest, quotient.size)
    }

    quotient.copy_from(rest[..quotient.size])
    rest.fill(0)
    rest[0] = remainder
    proof values.zeros_on_top(rest, 1)

    return
  }

  // Each limb is estimated from the divisor's first 57 to 63 bits, rounded up. That's never too
  // large and rarely too small, and neither number has to be shifted into a normal form.
  size = divisor.size
  dropped_bits = max(0, u64(divisor[size - 1]).bit_width() + limb_bits - 63)
  lead = u64(two_limbs(divisor[size - 1], divisor[size - 2]) >> dropped_bits) + 1
  proof {
    prove divisor[size - 1] < 1 << (dropped_bits + 7),
      dropped_bits == 0 or divisor[size - 1] >= 1 << (dropped_bits + 6)
    leading = divisor[size - 1] * base + divisor[size - 2]
    prove base < lead <= 1 << 63,
      (lead - 1) * (1 << dropped_bits) <= leading < lead * (1 << dropped_bits)

    values.few_limbs(divisor[size - 2..])
    leading_bits(lead - 1, divisor, size - 2, dropped_bits)
    nothing_divided(quotient, rest, divisor)
  }

  for at in reverse 0..quotient.size {
    // The quotient so far, times the divisor, and `rest` still make up the dividend.
    invariant is_divided_to(quotient, rest, divisor, at, value(old rest))

    spec (old_quotient, old_rest) = (quotient, rest)
    proof {
      next_window(quotient, rest, divisor, at, at + 1, value(old rest))
      values.few_limbs([])
    }

    quotient[at] = next_limb(edit rest[at..at + size + 1], divisor, lead, dropped_bits)
    proof {
      window_divided(quotient, rest, old_quotient, old_rest, divisor, at, at + 1, value(old rest))
    }
  }

  proof all_divided(quotient, rest, divisor, value(old rest))
}

// Returns window / divisor, and leaves the remainder in the window.
inline fn next_limb(edit window: [Limb], divisor: [Limb], lead: u64, dropped_bits: Int) -> Limb {
  require divisor.size >= 2, window.size == divisor.size + 1, 0 <= dropped_bits <= limb_bits
  proved require base < lead <= 1 << 63,
    is_leading(lead - 1, divisor, divisor.size - 2, dropped_bits)
  proved require value(window) < value(divisor) * base
  claim result * value(divisor) + value(window) == value(old window), value(window) < value(divisor)
  claim never panics

  size = divisor.size
  proof estimate_is_close(window, divisor, lead, dropped_bits)
  top = (two_limbs(window[size], window[size - 1]) << (limb_bits - dropped_bits))
    + (window[size - 2] >> dropped_bits)
  estimate = Int(u64(top >> 64).div_wide(u64.wrap(top), lead).0)
  prove estimate == top / lead, estimate < base

  borrow = limbs.subtract_multiple(edit window[..size], divisor, estimate)
  spec low = window[..size]
  proof {
    values.next_limb(old window, size)
    values.carry_shows_range(low, window[size] - borrow)
  }

  window[size] -= borrow
  proof {
    prove window[..size] == low
    values.next_limb(window, size)
  }

  shortfall = finish(edit window, divisor)
  proof {
    values.in_range(window)
    quotient_is_below(estimate + shortfall, value(divisor), base)
  }

  estimate + shortfall
}

// Finishes a division whose quotient was estimated from below. Subtracts the divisor from `rest`
// until what's left is smaller, and returns how many times it did.
// It has to stay `internal`. See "Keeping games releasable" in README.md.
internal inline fn finish(edit rest: [Limb], divisor: [Limb]) -> Shortfall {
  require divisor.size <= rest.size
  proved require value(rest) < 3 * value(divisor)
  claim result * value(divisor) + value(rest) == value(old rest), value(rest) < value(divisor)
  claim never panics

  var shortfall: Shortfall = 0
  while limbs.compare(rest, divisor) >= 0 {
    invariant shortfall * value(divisor) + value(rest) == value(old rest)
    decreases 2 - shortfall

    limbs.assert_fits(limbs.subtract(edit rest, divisor))
    shortfall += 1
  }

  shortfall
}

// How many divisors an estimate may be short.
type Shortfall = Int where 0 <= it <= 2

inline fn two_limbs(high: Limb, low: Limb) -> i128 { (i128(high) << limb_bits) + low }
