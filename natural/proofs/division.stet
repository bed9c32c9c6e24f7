part of division

// `found` is the top half of the product of the window's and the reciprocal's top limbs.
proof fn estimate_is_close(found: [Limb], window: [Limb], reciprocal: [Limb], divisor: [Limb]) {
  spec size = found.size - 1

  require guard_limbs < size <= min(reciprocal.size, base - 4), divisor.size >= 2
  require window.size == size - guard_limbs + divisor.size, is_reciprocal(reciprocal, divisor)
  require value(window) < value(divisor) * weight(size - guard_limbs)

  spec (top, factor) = (window[window.size - size..], reciprocal[reciprocal.size - size..])

  require partial_products.is_top_half(value(found), value(top) * value(factor), size)

  spec estimate = value(found[guard_limbs..size])
  claim 0 <= value(window) - estimate * value(divisor) < 2 * value(divisor)

  (low, quotient) = (window.size - size, value(found[guard_limbs..]))
  values.in_range(top)
  values.in_range(factor)
  values.in_range(window[..low])
  reciprocals.top_is_reciprocal(reciprocal, divisor, reciprocal.size - size)
  values.weights_multiply(low, size + 1)
  prove 0
      <= value(top) * value(factor) - quotient * weight(size + 1)
      <= 2 * weight(size + 1) - 4 * weight(size) by {
    values.cut_at(found, guard_limbs)
    values.in_range(found[..guard_limbs])
    values.weights_multiply(guard_limbs, size - 1)
    prove 0 <= value(found[..guard_limbs]) * weight(size - 1) <= weight(size + 1)
    mul_monotonic(size, base - 4, weight(size))
  }

  values.cut_at(window, low)

  // The call needs this step in a game's proof. See "Keeping games releasable" in README.md.
  prove (value(top) + 1) * (value(factor) + 3) <= (quotient + 2) * weight(size + 1)
  times_reciprocal(
    value(window),
    value(divisor),
    value(top),
    value(factor),
    quotient,
    weight(low),
    weight(size + 1),
  )
  values.fits_in(found[guard_limbs..], size - guard_limbs)
}

// Barrett's estimate, as algebra. `top` is the window in units, and `factor` nearly unit * scale /
// divisor.
proof fn times_reciprocal(
  window: Int,
  divisor: Int,
  top: Int,
  factor: Int,
  quotient: Int,
  unit: Int,
  scale: Int,
) {
  require divisor > 0, top >= 0, scale > 0, top * unit <= window < (top + 1) * unit
  require factor * divisor < unit * scale < (factor + 3) * divisor
  require quotient * scale <= top * factor, (top + 1) * (factor + 3) <= (quotient + 2) * scale
  claim 0 <= window - quotient * divisor < 2 * divisor
}

// With a zero on top of the dividend, the quotient fits in the limbs that the divisor leaves.
pub proof fn quotient_fits(rest: [Limb], divisor: [Limb]) {
  require limbs.is_full(divisor), divisor.size <= rest.size, rest[rest.size - 1] == 0
  claim value(rest) < value(divisor) * weight(rest.size - divisor.size)

  values.in_range(rest[..rest.size - 1])
  values.at_least_limb(divisor, divisor.size - 1)
  values.weights_multiply(divisor.size - 1, rest.size - divisor.size)
}
