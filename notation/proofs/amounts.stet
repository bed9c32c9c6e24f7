part of amounts

spec fn are_zeros(digits: [u8]) -> Bool {
  every digit in digits { digit == '0' }
}

proof fn zeros_spell_zero(digits: [u8]) {
  require are_digits(digits)
  claim (spelled_by(digits) == 0) == are_zeros(digits)
}

// The exponent moves the point to the right, as far as `end` among the digits and then past zeros.
proof fn point_moves(whole: [u8], fraction: [u8], exponent: Int, end: Int) {
  spec digits = whole + fraction

  require are_digits(digits), exponent >= 0, end == min(whole.size + exponent, digits.size)

  claim (scaled(whole, fraction, exponent) is not none) == are_zeros(digits[end..])
  claim if scaled(whole, fraction, exponent) is some(magnitude) {
    magnitude == spelled_by(digits[..end]) * pow10(whole.size + exponent - end)
  }

  numerals.cut_at(digits, end)
  numerals.in_range(digits[end..])
  zeros_spell_zero(digits[end..])
  (above, below) = (spelled_by(digits) * pow10(exponent), pow10(fraction.size))
  if exponent >= fraction.size {
    pow10_of_sum(exponent - fraction.size, fraction.size)
    division_is_unique(above, below, spelled_by(digits) * pow10(exponent - fraction.size), 0)
  } else {
    pow10_of_sum(fraction.size - exponent, exponent)
  }
}

// The count starts at the first digit that isn't a zero.
proof fn counted_from(digits: [u8], first: Int, zeros: Int) {
  require are_digits(digits), 0 <= first < digits.size, zeros >= 0
  require are_zeros(digits[..first]), digits[first] != '0'
  claim spelled_by(digits[first..]) == spelled_by(digits)
  claim digits_in(spelled_by(digits) * pow10(zeros)) == digits.size - first + zeros

  numerals.shortest_spelling(digits, first)
  significant.zeros_add_digits(spelled_by(digits), zeros)
}
