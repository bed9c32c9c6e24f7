// What it means to count a number's digits, and to round it to the first few. Only proofs use
// these.

import ./leading { Rounding }

// The size of the number's full print, without its sign.
pub spec fn digits_in(number: Int) -> Int {
  opaque

  claim result >= 1

  signed_decimal(number.abs()).size
}

pub proof fn has_at_most(number: Int, count: Int) {
  require number >= 0, count >= 1 or number >= 1
  claim (digits_in(number) <= count) == (number < pow10(count))
  decreases number

  if number >= 10 { has_at_most(number / 10, count - 1) }
}

pub proof fn in_range(number: Int) {
  require number >= 0
  claim number < pow10(digits_in(number))
  claim if number == 0 { digits_in(number) == 1 } else { pow10(digits_in(number) - 1) <= number }

  has_at_most(number, digits_in(number))
  if number > 0 { has_at_most(number, digits_in(number) - 1) }
}

pub proof fn counts_grow(low: Int, high: Int) {
  require 0 <= low <= high
  claim digits_in(low) <= digits_in(high)

  in_range(high)
  has_at_most(low, digits_in(high))
}

pub proof fn zeros_add_digits(number: Int, zeros: Int) {
  require number >= 1, zeros >= 0
  claim digits_in(number * pow10(zeros)) == digits_in(number) + zeros

  count = digits_in(number)
  in_range(number)
  pow10_of_sum(count, zeros)
  has_at_most(number * pow10(zeros), count + zeros)
  has_at_most(number * pow10(zeros), count + zeros - 1)
}

pub proof fn zeros_are_printed(number: Int, zeros: Int) {
  require number >= 1, zeros >= 0
  claim signed_decimal(number * pow10(zeros)) == signed_decimal(number) + repeated_byte('0', zeros)
  decreases zeros

  if zeros > 0 { zeros_are_printed(number, zeros - 1) }
}

// The number, rounded to this many significant digits.
pub spec fn to_width(number: Int, rounding: Rounding, width: Int) -> Int {
  to_multiple(number, pow10(max(0, digits_in(number) - width)), rounding)
}

// One of the two multiples of the unit that the number lies between.
pub spec fn to_multiple(number: Int, unit: Int, rounding: Rounding) -> Int {
  opaque

  require unit >= 1
  claim number - unit < result < number + unit
  claim match rounding {
    :down => result <= number
    :nearest => 2 * (result - number).abs() <= unit
    :up => result >= number
  }

  excess = number.floor_mod(unit)
  takes_higher = match rounding {
    :down => false
    :nearest => 2 * excess > unit or (2 * excess == unit and number > 0)
    :up => excess > 0
  }

  number - excess + if takes_higher { unit } else { 0 }
}

// How a remainder decides the rounding of a number that isn't negative.
pub spec fn goes_up(rest: Int, unit: Int, rounding: Rounding) -> Bool {
  (rounding == :nearest and 2 * rest >= unit) or (rounding == :up and rest > 0)
}

pub proof fn by_remainder(quotient: Int, rest: Int, unit: Int, rounding: Rounding) {
  require quotient >= 0, 0 <= rest < unit
  claim to_multiple(quotient * unit + rest, unit, rounding)
    == quotient * unit + if goes_up(rest, unit, rounding) { unit } else { 0 }
}

pub proof fn negatives_mirror(magnitude: Int, width: Int) {
  require magnitude >= 1
  claim to_width(-magnitude, :down, width) == -to_width(magnitude, :up, width)
  claim to_width(-magnitude, :nearest, width) == -to_width(magnitude, :nearest, width)
  claim to_width(-magnitude, :up, width) == -to_width(magnitude, :down, width)
}

// Rounding never passes a power of ten.
pub proof fn stays_in_range(number: Int, rounding: Rounding, width: Int) {
  require number >= 1, width >= 1

  spec count = digits_in(number)
  claim pow10(count - 1) <= to_width(number, rounding, width) <= pow10(count)

  zeros = max(0, count - width)
  in_range(number)
  pow10_of_sum(count - zeros, zeros)
}

pub proof fn gains_at_most_a_digit(number: Int, rounding: Rounding, width: Int) {
  require width >= 1

  spec rounded = to_width(number, rounding, width)
  claim digits_in(rounded.abs()) <= digits_in(number.abs()) + 1, rounded.sign() == number.sign()

  if number != 0 {
    stays_in_range(number.abs(), :down, width)
    has_at_most(rounded.abs(), digits_in(number.abs()) + 1)
  }
}

pub proof fn rounding_keeps_order(low: Int, high: Int, rounding: Rounding, width: Int) {
  require 1 <= low <= high, width >= 1
  claim to_width(low, rounding, width) <= to_width(high, rounding, width)

  counts_grow(low, high)
  if digits_in(low) < digits_in(high) {
    // A power of ten lies between them, and neither is rounded past it.
    stays_in_range(high, rounding, width)
    stays_in_range(low, rounding, width)
    pow10_grows(digits_in(low), digits_in(high) - 1)
  }
}

proof fn multiples_scale(number: Int, unit: Int, factor: Int, rounding: Rounding) {
  require number >= 0, unit >= 1, factor >= 1
  claim to_multiple(number * factor, unit * factor, rounding)
    == to_multiple(number, unit, rounding) * factor

  (quotient, rest) = (number / unit, number % unit)
  by_remainder(quotient, rest, unit, rounding)
}

pub proof fn rounding_ignores_zeros(number: Int, zeros: Int, rounding: Rounding, width: Int) {
  require number >= 1, zeros >= 0, 1 <= width <= digits_in(number)
  claim to_width(number * pow10(zeros), rounding, width)
    == to_width(number, rounding, width) * pow10(zeros)

  zeros_add_digits(number, zeros)
  pow10_of_sum(digits_in(number) - width, zeros)
  multiples_scale(number, pow10(digits_in(number) - width), pow10(zeros), rounding)
}
