part of estimates

// Squaring the bounds of a power gives bounds of the power with twice the exponent.
proof fn squared(low: Int, high: Int, dropped: Int, exponent: Int, factor: Int) {
  require low >= 1, dropped >= 0, exponent >= 0, factor == if exponent % 2 == 1 { 10 } else { 1 }
  require low * weight(dropped) <= pow10(exponent / 2) <= high * weight(dropped)
  claim low * low * factor * weight(2 * dropped) <= pow10(exponent)
  claim pow10(exponent) <= high * high * factor * weight(2 * dropped)
  claim 1 <= low * low * factor <= high * high * factor

  (unit, root) = (weight(dropped), pow10(exponent / 2))
  values.weights_multiply(dropped, dropped)
  pow10_of_sum(exponent / 2, exponent / 2)
  prove pow10(exponent) == root * root * factor

  // Squaring keeps each bound on its own side.
  squares_grow(low * unit, root)
  squares_grow(root, high * unit)
}

proof fn squares_grow(a: Int, b: Int) {
  require 1 <= a <= b
  claim 1 <= a * a <= b * b
}

// Dropping a number's lowest limbs loses less than a 1 in the lowest that's left.
proof fn top_limbs(number: [Limb], cut: Int) {
  require 0 <= cut <= number.size
  claim value(number[cut..]) * weight(cut) <= value(number)
  claim value(number) < (value(number[cut..]) + 1) * weight(cut)

  values.cut_at(number, cut)
  values.in_range(number[..cut])
}

// The same holds for a number that has lost some limbs already.
proof fn dropped_more(number: [Limb], cut: Int, dropped: Int) {
  require 0 <= cut <= number.size, dropped >= 0
  claim value(number[cut..]) * weight(dropped + cut) <= value(number) * weight(dropped)
  claim value(number) * weight(dropped)
    <= (value(number[cut..]) + Int(cut > 0)) * weight(dropped + cut)

  top_limbs(number, cut)
}

// A power of ten can't have lost more limbs than it has.
proof fn few_dropped(low: Int, dropped: Int, exponent: Int, size: Int) {
  require low >= 1, low * weight(dropped) <= pow10(exponent)
  require 0 <= ratio_limbs * exponent <= ratio_digits * size
  claim dropped <= size

  numerals.digits_fit(exponent, size)
  if size < dropped { values.weights_grow(size, dropped) }
}

// Dividing by too much gives too little.
proof fn at_most(quotient: Int, divisor: Int, top: Int, unit: Int, power: Int) {
  require quotient >= 0, unit >= 1, quotient * divisor <= top, power <= divisor * unit
  claim quotient * power <= top * unit
}

// Dividing by too little gives too much.
proof fn at_least(quotient: Int, divisor: Int, top: Int, unit: Int, power: Int) {
  require quotient >= 0, unit >= 1, top <= quotient * divisor, divisor * unit <= power
  claim top * unit <= quotient * power
}

// The power of ten is shorter than the number by the limbs that were kept.
proof fn long_enough(high: Int, zeros: Int, size: Int, kept: Int, width: Int) {
  require 0 <= ratio_limbs * zeros <= ratio_digits * (size - kept)
  require 0 <= ratio_limbs * width <= ratio_digits * (kept - 1)
  require high >= 0, weight(size - 1) <= high * pow10(zeros)
  claim pow10(width) <= high

  numerals.digits_fit(zeros, size - kept)
  numerals.digits_fit(width, kept - 1)
  values.weights_multiply(kept - 1, size - kept)
}
