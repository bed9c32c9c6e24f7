part of long_division

// Whether the quotient's limbs from `at` up have been found, and taken out of `rest`.
pub spec fn is_divided_to(
  quotient: [Limb],
  rest: [Limb],
  divisor: [Limb],
  at: Int,
  dividend: Int,
) -> Bool {
  opaque

  0 <= at <= quotient.size
    and rest.size == quotient.size + divisor.size
    and value(quotient[at..]) * weight(at) * value(divisor) + value(rest) == dividend
    and value(rest) < value(divisor) * weight(at)
}

pub proof fn nothing_divided(quotient: [Limb], rest: [Limb], divisor: [Limb]) {
  require rest.size == quotient.size + divisor.size,
    value(rest) < value(divisor) * weight(quotient.size)
  claim is_divided_to(quotient, rest, divisor, quotient.size, value(rest))
}

pub proof fn all_divided(quotient: [Limb], rest: [Limb], divisor: [Limb], dividend: Int) {
  require is_divided_to(quotient, rest, divisor, 0, dividend)
  claim value(quotient) * value(divisor) + value(rest) == dividend, value(rest) < value(divisor)
}

// The next limbs of the quotient depend only on a window of `rest`, and they fit.
pub proof fn next_window(
  quotient: [Limb],
  rest: [Limb],
  divisor: [Limb],
  start: Int,
  end: Int,
  dividend: Int,
) {
  require 0 <= start <= end <= quotient.size, rest.size == quotient.size + divisor.size
  require is_divided_to(quotient, rest, divisor, end, dividend)

  spec window = value(rest[start..end + divisor.size])
  claim window < value(divisor) * weight(end - start)
  claim value(rest) == value(rest[..start]) + weight(start) * window
  claim every i in end + divisor.size..rest.size { rest[i] == 0 }

  values.in_range(divisor)
  values.weights_multiply(end, divisor.size)
  values.fits_in(rest, end + divisor.size)
  values.cut_at(rest[..end + divisor.size], start)
  values.in_range(rest[..start])
  values.weights_multiply(start, end - start)
}

pub proof fn window_divided(
  quotient: [Limb],
  rest: [Limb],
  old_quotient: [Limb],
  old_rest: [Limb],
  divisor: [Limb],
  start: Int,
  end: Int,
  dividend: Int,
) {
  spec top = end + divisor.size

  require 0 <= start <= end <= quotient.size, rest.size == quotient.size + divisor.size
  require old_quotient.size == quotient.size, old_rest.size == rest.size
  require is_divided_to(old_quotient, old_rest, divisor, end, dividend)
  require quotient[end..] == old_quotient[end..],
    rest[..start] == old_rest[..start],
    rest[top..] == old_rest[top..]
  require value(quotient[start..end]) * value(divisor) + value(rest[start..top])
    == value(old_rest[start..top])
  require value(rest[start..top]) < value(divisor)

  claim is_divided_to(quotient, rest, divisor, start, dividend)

  next_window(old_quotient, old_rest, divisor, start, end, dividend)
  values.zeros_on_top(rest, top)
  values.cut_at(rest[..top], start)
  values.in_range(rest[..start])
  values.cut_at(quotient[start..], end - start)
  values.weights_multiply(start, end - start)
}

// Whether `lead` is the number in units of B^low * 2^bits, rounded down.
spec fn is_leading(lead: Int, number: [Limb], low: Int, bits: Int) -> Bool {
  require bits >= 0

  unit = weight(low) * (1 << bits)
  lead * unit <= value(number) < (lead + 1) * unit
}

proof fn leading_bits(lead: Int, number: [Limb], low: Int, bits: Int) {
  require 0 <= low <= number.size, bits >= 0
  require lead * (1 << bits) <= value(number[low..]) < (lead + 1) * (1 << bits)
  claim is_leading(lead, number, low, bits)

  values.cut_at(number, low)
  values.in_range(number[..low])
}

// The window's leading bits, which the code works out in an i128.
spec fn leading_of(window: [Limb], bits: Int) -> Int {
  require window.size >= 3, 0 <= bits <= limb_bits

  size = window.size - 1
  ((window[size] * base + window[size - 1]) << (limb_bits - bits)) + (window[size - 2] >> bits)
}

proof fn estimate_is_close(window: [Limb], divisor: [Limb], lead: Int, bits: Int) {
  require divisor.size >= 2, window.size == divisor.size + 1, 0 <= bits <= limb_bits, lead > base
  require is_leading(lead - 1, divisor, divisor.size - 2, bits),
    value(window) < value(divisor) * base

  spec top = leading_of(window, bits)
  claim 0 <= top < lead * base
  claim 0 <= value(window) - top / lead * value(divisor) < 2 * value(divisor)

  low = divisor.size - 2
  values.next_limb_down(window, low)
  values.few_limbs(window[low + 1..])
  prove top >= 0, top * (1 << bits) <= value(window[low..]) < (top + 1) * (1 << bits)

  leading_bits(top, window, low, bits)
  quotient_of_leads(value(window), value(divisor), top, lead, weight(low) * (1 << bits))
}

proof fn quotient_of_leads(window: Int, divisor: Int, top: Int, lead: Int, unit: Int) {
  require unit > 0, lead > base, top >= 0, window < divisor * base
  require top * unit <= window < (top + 1) * unit, (lead - 1) * unit <= divisor < lead * unit
  claim top < lead * base, 0 <= window - top / lead * divisor < 2 * divisor

  estimate = top / lead
  prove 0 <= estimate < base, estimate * lead <= top < (estimate + 1) * lead
}

// A quotient that's less than `limit` can be read off its product with the divisor.
pub proof fn quotient_is_below(quotient: Int, divisor: Int, limit: Int) {
  require divisor > 0, quotient * divisor < divisor * limit
  claim quotient < limit
}
