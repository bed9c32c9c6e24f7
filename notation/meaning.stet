// Which texts are amounts, and what they say. Only proofs use these.

import ../natural/numerals { are_digits, spelled_by }
import ./names { Names }

pub spec fn is_amount(text: [u8], names: Names) -> Bool {
  whole_digits(text).size > 0 and exponent_of(ending_of(text), names) is not none
}

// The number that an amount says, or none if a fraction is left.
pub spec fn amount_value(text: [u8], names: Names) -> Int? {
  magnitude =
    try scaled(whole_digits(text), fraction_digits(text), try exponent_of(ending_of(text), names))
  if text.starts_with("-") { -magnitude } else { magnitude }
}

// whole.fraction * 10^exponent, if that's a whole number.
pub spec fn scaled(whole: [u8], fraction: [u8], exponent: Int) -> Int? {
  opaque

  claim if result is some(magnitude) { magnitude >= 0 }

  (above, below) = (spelled_by(whole + fraction) * pow10(exponent), pow10(fraction.size))
  if above % below == 0 { above / below } else { none }
}

// The power of ten that an amount's ending stands for.
pub spec fn exponent_of(ending: [u8], names: Names) -> Int? {
  opaque

  claim if result is some(exponent) { exponent >= 0 }

  if ending.size == 0 { return 0 }
  exponent_in(ending) else exponent_of_name(ending, names)
}

// The exponent, if the ending is one.
pub spec fn exponent_in(ending: [u8]) -> Int? {
  if ending.get(0) is not some('e' | 'E') { return none }
  digits = ending[if ending.get(1) == '+' { 2 } else { 1 }..]
  if digits.size > 0 and are_digits(digits) { spelled_by(digits) } else { none }
}

pub spec fn exponent_of_name(name: [u8], names: Names) -> Int? {
  index = try names.list.find_where(listed => listed.bytes == name)
  3 * (index + 1)
}

// Whether a short form with this name of the list could be read as something else.
pub spec fn is_ambiguous(list: [Text], index: Int) -> Bool {
  opaque

  require 0 <= index < list.size

  name = list[index].bytes
  not ends_the_digits(name)
    or (exponent_in(name) is some(exponent) and exponent != 3 * (index + 1))
    or list[..index].has(list[index])
}

// Whether a number's digits plainly stop where this ending starts.
pub spec fn ends_the_digits(ending: [u8]) -> Bool {
  ending.size > 0 and ending.get(Int(ending[0] == '.')) is not some('0'..='9')
}

// This doesn't use the code's list of names, so that a slip there breaks a proof.
pub spec fn exponent_of_usual_name(name: [u8]) -> Int? {
  match name {
    ['K'] => 3
    ['M'] => 6
    ['B'] => 9
    ['T'] => 12
    ['Q', 'a'] => 15
    ['Q', 'i'] => 18
    ['S', 'x'] => 21
    ['S', 'p'] => 24
    ['O', 'c'] => 27
    ['N', 'o'] => 30
    ['D', 'c'] => 33
    else => none
  }
}

pub spec fn whole_digits(text: [u8]) -> [u8] { text[sign_end(text)..whole_end(text)] }

pub spec fn fraction_digits(text: [u8]) -> [u8] {
  text[whole_end(text) + Int(has_point(text))..fraction_end(text)]
}

pub spec fn ending_of(text: [u8]) -> [u8] { text[fraction_end(text)..] }

// A point with no digit after it belongs to the ending.
pub spec fn has_point(text: [u8]) -> Bool {
  text.get(whole_end(text)) == '.' and text.get(whole_end(text) + 1) is some('0'..='9')
}

pub spec fn sign_end(text: [u8]) -> Int { Int(text.starts_with("-") or text.starts_with("+")) }

pub spec fn whole_end(text: [u8]) -> Int { text.skip(sign_end(text), ascii_set("0123456789")) }

pub spec fn fraction_end(text: [u8]) -> Int {
  if not has_point(text) { return whole_end(text) }
  text.skip(whole_end(text) + 1, ascii_set("0123456789"))
}
