part of exponents

// Squaring doubles the exponent, and the next bit says whether it gains 1.
proof fn next_bit(base: Int, exponent: Int, bit: Int) {
  require exponent >= 0, 0 <= bit < 63

  spec half = base.power(exponent >> (bit + 1))
  claim base.power(exponent >> bit)
    == half * half * if (exponent >> bit) & 1 == 1 { base } else { 1 }

  prove exponent >> bit == 2 * (exponent >> (bit + 1)) + ((exponent >> bit) & 1)
  power_of_sum(base, exponent >> (bit + 1), exponent >> (bit + 1))
}

proof fn power_fits_in_limb(base: Limb, exponent: Int) {
  require exponent >= 0, exponent * u64(base).bit_width() <= limb_bits, base > 0
  claim 0 < base.power(exponent) <= limbs.max_limb

  width = u64(base).bit_width()
  if exponent > 0 {
    power_grows_with_base(base, 1 << width, exponent - 1)
    shift_is_power(width)
    power_of_power(2, width, exponent)
    power_grows_with_exponent(2, width * exponent, limb_bits)
  }
}

// Splits a power into that of the base's odd part, and one of two.
proof fn twos_only_shift(odd: Int, twos: Int, exponent: Int) {
  require twos >= 0, exponent >= 0
  claim (odd * (1 << twos)).power(exponent) == odd.power(exponent) * Int(2).power(twos * exponent)

  shift_is_power(twos)
  power_of_product(odd, 1 << twos, exponent)
  power_of_power(2, twos, exponent)
}

// Splits a power of two into some zero limbs, and some bits.
proof fn limbs_and_bits(zero_limbs: Int, bits: Int) {
  require zero_limbs >= 0, bits >= 0
  claim Int(2).power(zero_limbs * limb_bits + bits) == weight(zero_limbs) * (1 << bits)

  // Both factors are powers of two, so their exponents add.
  power_of_sum(2, zero_limbs * limb_bits, bits)
  shift_is_power(bits)  // This is the factor for the bits.
  values.weight_in_bits(zero_limbs)
}

// A base of at least 2^bits adds that many bits to its power with each step of the exponent.
proof fn outgrows(base: Int, bits: Int, exponent: Int, size: Int) {
  require bits >= 0,
    exponent >= 0,
    size >= 0,
    base >= 1 << bits,
    bits * exponent >= size * limb_bits
  claim base.power(exponent) >= weight(size)

  shift_is_power(bits)
  power_grows_with_base(1 << bits, base, exponent)
  power_of_power(2, bits, exponent)
  power_grows_with_exponent(2, size * limb_bits, bits * exponent)
  values.weight_in_bits(size)
}
