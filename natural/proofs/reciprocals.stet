part of reciprocals

// What either method gives, before 1 is taken off.
spec fn is_estimate(estimate: [Limb], divisor: [Limb], precision: Int) -> Bool {
  one = weight(divisor.size + precision)
  estimate.size == precision + 1
    and value(estimate) >= 1
    and value(estimate) * value(divisor) <= one < (value(estimate) + 2) * value(divisor)
}

// An estimate from the leading limbs, less 1, is a reciprocal of the whole divisor.
proof fn one_less(estimate: [Limb], divisor: [Limb], low: Int, precision: Int) {
  require precision >= 0, low == max(0, divisor.size - precision - 3), limbs.is_full(divisor)
  require is_estimate(estimate, divisor[low..], precision)

  spec one = weight(divisor.size + precision)
  claim (value(estimate) - 1) * value(divisor) < one < (value(estimate) + 2) * value(divisor)

  (x, leading) = (value(estimate), value(divisor[low..]))
  values.at_least_limb(divisor[low..], divisor.size - low - 1)
  if low > 0 {
    values.cut_at(divisor, low)
    values.in_range(divisor[..low])
    values.in_range(estimate)
    values.weights_multiply(low, divisor.size - low + precision)
    mul_monotonic((x - 1) * (leading + 1) + 1, weight(divisor.size - low + precision), weight(low))
  }
}

// A reciprocal's top limbs are a reciprocal too, with less precision.
pub proof fn top_is_reciprocal(reciprocal: [Limb], divisor: [Limb], low: Int) {
  require is_reciprocal(reciprocal, divisor), 0 <= low < reciprocal.size

  spec (top, one) = (value(reciprocal[low..]), weight(divisor.size + reciprocal.size - low - 1))
  claim top * value(divisor) < one < (top + 3) * value(divisor)

  values.cut_at(reciprocal, low)
  values.in_range(reciprocal[..low])
  values.weights_multiply(low, divisor.size + reciprocal.size - low - 1)
  mul_monotonic(weight(low) * top, value(reciprocal), value(divisor))
}

// The low limbs of divisor * rough, negated, are how far it falls short.
proof fn error_from_low_limbs(product: [Limb], low: [Limb], rough: [Limb], divisor: [Limb]) {
  require is_reciprocal(rough, divisor),
    rough.size >= 2,
    value(product) == value(divisor) * value(rough)
  require low.size == divisor.size + 1
  require every i in 0..low.size {
    low[i] == if i < product.size { product[i] } else { 0 }
  }

  spec error = weight(divisor.size + rough.size - 1) - value(rough) * value(divisor)
  claim 0 < error < 3 * value(divisor), value(low) != 0, weight(low.size) - value(low) == error

  values.in_range(divisor)
  values.weights_multiply(low.size, rough.size - 2)
  cut = min(low.size, product.size)
  values.cut_at(product, cut)
  values.zeros_on_top(low, cut)
  carry = value(product[cut..]) + 1 - weight(rough.size - 2)
  values.carry_shows_range(low, carry)
}

// The correction is rough * error / B^scale, rounded down by little more than 1.
proof fn correction_is_close(
  correction: [Limb],
  rough: [Limb],
  error: [Limb],
  ignored: Int,
  scale: Int,
) {
  require ignored == max(0, scale - rough.size - 1),
    ignored <= error.size,
    0 < scale <= ignored + correction.size
  require value(correction) == value(rough) * value(error[ignored..])

  spec found = value(correction[scale - ignored..])
  claim found >= 0,
    0 <= value(rough) * value(error) - found * weight(scale) < weight(scale) + weight(scale - 1)

  values.cut_at(error, ignored)
  values.cut_at(correction, scale - ignored)
  values.in_range(correction[..scale - ignored])
  values.product_fits(rough, error[..ignored])
  values.few_limbs(error[..ignored])
  values.weights_multiply(ignored, scale - ignored)
}

// Newton's step, as algebra. `one` is scale * shift, and is short by `error` of rough * divisor.
proof fn error_is_squared(
  rough: Int,
  divisor: Int,
  error: Int,
  correction: Int,
  shift: Int,
  scale: Int,
  slack: Int,
) {
  require divisor > 0, shift > 0, slack > 0, scale == base * slack, divisor < slack
  require error == scale * shift - rough * divisor, 0 < error < 3 * divisor
  require 0 <= rough * error - correction * scale < scale + slack

  spec estimate = rough * shift + correction
  claim estimate * divisor < scale * shift * shift < (estimate + 2) * divisor

  lost = rough * error - correction * scale
  shortfall = scale * shift * shift - estimate * divisor
  prove shortfall * scale == error * error + lost * divisor
  prove divisor * divisor <= slack * divisor
  prove 0 < shortfall * scale < 2 * divisor * scale
}

proof fn step_is_close(
  rough: [Limb],
  divisor: [Limb],
  error: Int,
  correction: Int,
  precision: Int,
) {
  spec added = precision + 1 - rough.size
  spec scale = divisor.size + rough.size - 1 - added

  require limbs.is_full(divisor), 0 <= added < rough.size - 1
  require error == weight(divisor.size + rough.size - 1) - value(rough) * value(divisor),
    0 < error < 3 * value(divisor)
  require 0 <= value(rough) * error - correction * weight(scale) < weight(scale) + weight(scale - 1)

  spec estimate = weight(added) * value(rough) + correction
  claim estimate * value(divisor)
    < weight(divisor.size + precision)
    < (estimate + 2) * value(divisor)
  claim 1 <= estimate < weight(precision + 1)

  values.in_range(divisor)
  values.at_least_limb(divisor, divisor.size - 1)
  values.weights_grow(divisor.size, scale - 1)
  values.weights_multiply(scale, added)
  values.weights_multiply(scale + added, added)
  error_is_squared(
    value(rough),
    value(divisor),
    error,
    correction,
    weight(added),
    weight(scale),
    weight(scale - 1),
  )
  values.weights_multiply(divisor.size - 1, precision + 1)
}
