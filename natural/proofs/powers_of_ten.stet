part of powers_of_ten

proof fn first_power(odd_part: [Limb]) {
  require limbs.is_full(odd_part), value(odd_part) == Int(5).power(leaf_digits)
  claim weight(leaf_digits / limb_bits) * value(odd_part) == pow10(leaf_digits)
  claim 2 <= odd_part.size <= max_leaf_limbs

  numerals.pow10_is_power(leaf_digits)
  power_of_product(2, 5, leaf_digits)
  values.at_least_limb(odd_part, odd_part.size - 1)
  if odd_part.size > max_leaf_limbs { values.weights_grow(max_leaf_limbs, odd_part.size - 1) }
}

proof fn square_is_next(power: Power, square: [Limb]) {
  require value(square) == value(power.odd_part) * value(power.odd_part)
  claim weight(2 * power.zero_limbs()) * value(square) == pow10(2 * power.digit_count)
  claim square.size >= 2

  values.weights_multiply(power.zero_limbs(), power.zero_limbs())
  pow10_of_sum(power.digit_count, power.digit_count)
  values.at_least_limb(power.odd_part, power.odd_part.size - 1)
  values.few_limbs(square)
}

// A power needs just `limb_count` limbs.
proof fn power_in_range(power: Power) {
  claim weight(power.limb_count() - 1) <= pow10(power.digit_count) < weight(power.limb_count())

  size = power.odd_part.size
  values.at_least_limb(power.odd_part, size - 1)
  values.in_range(power.odd_part)
  values.weights_multiply(power.zero_limbs(), size - 1)
  values.weights_multiply(power.zero_limbs(), size)
}

// Dividing the limbs above the power's zeros by its odd part divides the number by the power.
proof fn odd_part_divides(power: Power, after: [Limb], before: [Limb], end: Int, quotient: Int) {
  spec start = power.zero_limbs()

  require start <= end <= before.size, after.size == before.size
  require after[..start] == before[..start],
    after[end..] == before[end..],
    every i in end..before.size { before[i] == 0 }
  require quotient * value(power.odd_part) + value(after[start..end]) == value(before[start..end])
  require value(after[start..end]) < value(power.odd_part)

  claim quotient * pow10(power.digit_count) + value(after) == value(before)
  claim 0 <= value(after) < pow10(power.digit_count)

  values.zeros_on_top(before, end)
  values.cut_at(before[..end], start)
  values.cut_at(after[..end], start)
  values.in_range(after[..start])
}

// A number that's less than the power leaves the high half empty.
proof fn fits_in_low_half(power: Power, number: [Limb]) {
  require power.low_size() <= number.size, value(number) < pow10(power.digit_count)
  claim value(number[..power.low_size()]) == value(number), value(number[power.low_size()..]) == 0
  claim every i in power.low_size()..number.size { number[i] == 0 }

  power_in_range(power)
  values.fits_in(number, power.low_size())
}
