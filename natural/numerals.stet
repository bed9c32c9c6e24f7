// What a run of decimal digits is worth, and how powers of ten compare with powers of B. Only
// proofs use these.

import ./limbs { limb_bits, ratio_digits, ratio_limbs }
import ./values { weight }

pub spec fn are_digits(text: [u8]) -> Bool {
  every byte in text { '0' <= byte <= '9' }
}

// The number that the digits spell, by std's definition.
pub spec fn spelled_by(text: [u8]) -> Int {
  opaque

  claim result >= 0

  value_of_digits(text, 10)
}

pub proof fn in_range(text: [u8]) {
  require are_digits(text)
  claim spelled_by(text) < pow10(text.size)
  decreases text.size

  if text.size > 0 { in_range(text[..text.size - 1]) }
}

pub proof fn cut_at(text: [u8], cut: Int) {
  require are_digits(text), 0 <= cut <= text.size
  claim spelled_by(text)
    == spelled_by(text[..cut]) * pow10(text.size - cut) + spelled_by(text[cut..])
  decreases text.size

  if cut < text.size { cut_at(text[..text.size - 1], cut) }
}

// The digits spell a number that fits after `cut` just when those before it are zeros.
pub proof fn zeros_in_front(text: [u8], cut: Int) {
  require are_digits(text), 0 <= cut <= text.size

  spec fits = spelled_by(text) < pow10(text.size - cut)
  claim fits == every i in 0..cut { text[i] == '0' }
  claim if fits { spelled_by(text[cut..]) == spelled_by(text) }
}

// Without its leading zeros, a run of digits is the one way to write its number.
pub proof fn shortest_spelling(text: [u8], first: Int) {
  require are_digits(text), 0 <= first < text.size, every i in 0..first { text[i] == '0' }
  require first == text.size - 1 or text[first] != '0'
  claim text[first..] == signed_decimal(spelled_by(text))
}

pub proof fn pow10_is_power(n: Int) { claim pow10(n) == Int(10).power(n) }

// If x^p is at most y^q, then x^a is at most y^b whenever b / a is at least q / p.
pub proof fn powers_compare(x: Int, p: Int, y: Int, q: Int, a: Int, b: Int) {
  require x >= 1, y >= 1, p > 0, q >= 0, a >= 0, b >= 0, x.power(p) <= y.power(q), a * q <= b * p
  claim x.power(a) <= y.power(b)

  power_of_power(x, a, p)
  power_grows_with_base(x.power(p), y.power(q), a)
  power_grows_with_exponent(y, q * a, b * p)
  if y.power(b) < x.power(a) { larger_base_larger_power(y.power(b), x.power(a), p) }
}

proof fn larger_base_larger_power(low: Int, high: Int, n: Int) {
  require 1 <= low < high, n > 0
  claim low.power(n) < high.power(n)
}

// log10(2) is between 59 / 196 and 146 / 485.
pub proof fn bits_and_digits(bits: Int, digits: Int) {
  require bits >= 0, digits >= 0
  claim if 146 * bits <= 485 * digits { Int(2).power(bits) <= pow10(digits) }
  claim if 196 * digits <= 59 * bits { pow10(digits) <= Int(2).power(bits) }

  pow10_is_power(digits)
  if 146 * bits <= 485 * digits { powers_compare(2, 485, 10, 146, bits, digits) }
  if 196 * digits <= 59 * bits { powers_compare(10, 59, 2, 196, digits, bits) }
}

// A limb holds more than 16.8 digits.
pub proof fn digits_fit(digit_count: Int, limb_count: Int) {
  require digit_count >= 0, ratio_limbs * digit_count <= ratio_digits * limb_count
  claim pow10(digit_count) <= weight(limb_count)

  values.weight_in_bits(limb_count)
  bits_and_digits(limb_bits * limb_count, digit_count)
}
