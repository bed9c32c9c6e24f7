part of leading

proof fn same_count_between(low: Int, number: Int, high: Int, zeros: Int) {
  require low >= 0, high >= 10, zeros >= 0, low * pow10(zeros) <= number <= high * pow10(zeros)
  claim if digits_in(low) == digits_in(high) { digits_in(number) == digits_in(high) + zeros }

  significant.has_at_most(high, 1)
  significant.has_at_most(low, 1)
  if low > 0 { significant.zeros_add_digits(low, zeros) }
  significant.zeros_add_digits(high, zeros)
  significant.counts_grow(low * pow10(zeros), number)
  significant.counts_grow(number, high * pow10(zeros))
}
