// Which texts are amounts, and what they say. Only proofs use these.

import ../natural/numerals { are_digits, spelled_by }

pub spec fn is_amount(text: [u8]) -> Bool {
  whole_digits(text).size > 0
    and (fraction_digits(text).size > 0 or not has_point(text))
    and exponent_of(ending_of(text)) is not none
}

// The number that an amount says, or none if a fraction is left.
pub spec fn amount_value(text: [u8]) -> Int? {
  size = try scaled(whole_digits(text), fraction_digits(text), try exponent_of(ending_of(text)))
  if text.starts_with("-") { -size } else { size }
}

// whole.fraction * 10^exponent, if that's a whole number.
pub spec fn scaled(whole: [u8], fraction: [u8], exponent: Int) -> Int? {
  opaque

  claim if result is some(size) { size >= 0 }

  (above, below) = (spelled_by(whole + fraction) * pow10(exponent), pow10(fraction.size))
  if above % below == 0 { above / below } else { none }
}

// The power of ten that an amount's ending stands for.
pub spec fn exponent_of(ending: [u8]) -> Int? {
  opaque

  claim if result is some(exponent) { exponent >= 0 }

  if ending.size == 0 { return 0 }
  if ending[0] != 'e' and ending[0] != 'E' { return exponent_of_name(ending) }
  digits = ending[if ending.get(1) == '+' { 2 } else { 1 }..]
  if digits.size > 0 and are_digits(digits) { spelled_by(digits) } else { none }
}

// This doesn't use the code's list of names, so that a slip there breaks a proof.
pub spec fn exponent_of_name(name: [u8]) -> Int? {
  match name {
    ['K'] => 3
    ['M'] => 6
    ['B'] => 9
    ['T'] => 12
    ['Q', 'a'] => 15
    ['Q', 'i'] => 18
    ['S', 'x'] => 21
    ['S', 'p'] => 24
    ['O', 'c'] => 27
    ['N', 'o'] => 30
    ['D', 'c'] => 33
    else => none
  }
}

pub spec fn whole_digits(text: [u8]) -> [u8] { text[sign_end(text)..whole_end(text)] }

pub spec fn fraction_digits(text: [u8]) -> [u8] {
  text[whole_end(text) + Int(has_point(text))..fraction_end(text)]
}

pub spec fn ending_of(text: [u8]) -> [u8] { text[fraction_end(text)..] }

pub spec fn has_point(text: [u8]) -> Bool { text.get(whole_end(text)) == '.' }

pub spec fn sign_end(text: [u8]) -> Int { Int(text.starts_with("-") or text.starts_with("+")) }

pub spec fn whole_end(text: [u8]) -> Int { text.skip(sign_end(text), ascii_set("0123456789")) }

pub spec fn fraction_end(text: [u8]) -> Int {
  if not has_point(text) { return whole_end(text) }
  text.skip(whole_end(text) + 1, ascii_set("0123456789"))
}
