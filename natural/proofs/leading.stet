part of leading

proof fn same_count_between(low: Int, number: Int, high: Int, zeros: Int) {
  require low >= 0, high >= 10, zeros >= 0, low * pow10(zeros) <= number <= high * pow10(zeros)
  claim if digits_in(low) == digits_in(high) { digits_in(number) == digits_in(high) + zeros }

  // Both bounds gain the same zeros, and the number's count is between theirs.
  significant.zeros_add_digits(high, zeros)
  if low > 0 { significant.zeros_add_digits(low, zeros) }
  significant.counts_grow(low * pow10(zeros), number)
  significant.counts_grow(number, high * pow10(zeros))
}

proof fn same_rounding_between(
  low: Int,
  number: Int,
  high: Int,
  zeros: Int,
  rounding: Rounding,
  width: Int,
) {
  require low >= 0, high >= 1, zeros >= 0, low * pow10(zeros) <= number <= high * pow10(zeros)
  require 1 <= width <= min(digits_in(low), digits_in(high))
  require to_width(low, rounding, width) == to_width(high, rounding, width)
  claim to_width(number, rounding, width) == to_width(high, rounding, width) * pow10(zeros)
  claim digits_in(low) + zeros <= digits_in(number)

  significant.stays_in_range(high, rounding, width)

  // With their zeros the bounds still round alike, and the number rounds to something between.
  significant.rounding_ignores_zeros(low, zeros, rounding, width)
  significant.rounding_ignores_zeros(high, zeros, rounding, width)
  significant.rounding_keeps_order(low * pow10(zeros), number, rounding, width)
  significant.rounding_keeps_order(number, high * pow10(zeros), rounding, width)
  significant.zeros_add_digits(low, zeros)
  significant.counts_grow(low * pow10(zeros), number)
}

// A head has the digits that were kept, unless it was rounded up to the next power of ten.
proof fn head_in_range(head: Int, zeros: Int, number: Int, rounding: Rounding, width: Int) {
  require number >= 0, width >= 1, zeros == max(0, digits_in(number) - width)
  require head * pow10(zeros) == to_width(number, rounding, width)
  claim digits_in(head) == min(width, digits_in(number))
    or (zeros > 0 and head == pow10(width) and digits_in(head) > width)
  claim digits_in(pow10(width - 1)) == width

  significant.has_at_most(pow10(width - 1), width)
  significant.has_at_most(pow10(width - 1), width - 1)
  if zeros > 0 {
    significant.in_range(number)
    pow10_of_sum(width, zeros)
    significant.has_at_most(head, width)
    significant.has_at_most(head, width - 1)
  }
}
