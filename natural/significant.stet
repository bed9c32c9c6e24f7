// What it means to count a number's digits. Only proofs use these.

import ./numerals

// The size of the number's full print, without its sign.
pub spec fn digits_in(number: Int) -> Int {
  opaque

  claim result >= 1

  signed_decimal(number.abs()).size
}

pub proof fn has_at_most(number: Int, count: Int) {
  require number >= 0, count >= 1 or number >= 1
  claim (digits_in(number) <= count) == (number < pow10(count))
  decreases number

  if number >= 10 { has_at_most(number / 10, count - 1) }
}

pub proof fn in_range(number: Int) {
  require number >= 0
  claim number < pow10(digits_in(number))
  claim if number == 0 { digits_in(number) == 1 } else { pow10(digits_in(number) - 1) <= number }

  has_at_most(number, digits_in(number))
  if number > 0 { has_at_most(number, digits_in(number) - 1) }
}

pub proof fn counts_grow(low: Int, high: Int) {
  require 0 <= low <= high
  claim digits_in(low) <= digits_in(high)

  in_range(high)
  has_at_most(low, digits_in(high))
}

pub proof fn zeros_add_digits(number: Int, zeros: Int) {
  require number >= 1, zeros >= 0
  claim digits_in(number * pow10(zeros)) == digits_in(number) + zeros

  count = digits_in(number)
  in_range(number)
  pow10_of_sum(count, zeros)
  pow10_of_sum(count - 1, zeros)
  has_at_most(number * pow10(zeros), count + zeros)
  has_at_most(number * pow10(zeros), count + zeros - 1)
}
