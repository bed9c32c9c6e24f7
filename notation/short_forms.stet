// Lays out a number that has already been rounded, as "1.20e7" or "12.0M".

part proofs/short_forms

import ../digit_runs { DigitRun }
import ../natural/numerals { are_digits, spelled_by }
import ./meaning { amount_value, exponent_of, is_amount }
import ./names { Names, name_reads_back }

pub type Style = scientific | named

// The short form of a number whose magnitude is at least 1000, given all of its digits.
pub spec fn layout(is_negative: Bool, full: [u8], style: Style, width: Int, names: Names) -> [u8] {
  require full.size >= 4, width >= 1

  has_name = style == :named and full.size <= 3 * (names.list.size + 1)
  thousands = (full.size - 1) / 3
  point = if has_name { full.size - 3 * thousands } else { 1 }
  end = max(point, min(width, full.size))
  ending: [u8] = if has_name {
    names.list[thousands - 1]
  } else {
    "e" + signed_decimal(full.size - 1)
  }

  joined(is_negative, full[..point], full[point..end], ending)
}

spec fn joined(is_negative: Bool, whole: [u8], fraction: [u8], ending: [u8]) -> [u8] {
  sign: [u8] = if is_negative { "-" } else { "" }
  point: [u8] = if fraction.size > 0 { "." } else { "" }
  sign + whole + point + fraction + ending
}

// The number's magnitude is the digits of `head` and then some zeros, and is at least 1000.
// `head` has to stay a DigitRun. See "Keeping games releasable" in README.md.
pub fn write(is_negative: Bool, head: DigitRun, zeros: Int, style: Style, names: Names) -> Text {
  require head.bytes.size >= 1, 0 <= zeros <= Size.largest(), head.bytes.size + zeros >= 4

  spec full = head.bytes + repeated_byte('0', zeros)
  claim result.bytes == layout(is_negative, full, style, head.bytes.size, names)
  claim is_amount(result, names)
  claim amount_value(result, names)
    == if is_negative { -spelled_by(full) } else { spelled_by(full) }
  claim never panics
  claim terminates

  proof layout_reads_back(is_negative, full, style, head.bytes.size, names)

  exponent = head.bytes.size - 1 + zeros
  has_name = style == :named and exponent / 3 <= names.list.size
  whole_size = if has_name { exponent % 3 + 1 } else { 1 }

  var bytes = List<u8>()
  if is_negative { bytes.push('-') }
  bytes.extend(head.bytes.first_items(whole_size))
  if head.bytes.size > whole_size {
    bytes.push('.')
    bytes.extend(head.bytes[whole_size..])
  } else {
    bytes.grow_by(whole_size - head.bytes.size, '0')
  }

  if has_name {
    name = names.list[exponent / 3 - 1]
    proof utf8_join(bytes, name)
    bytes.extend(name)
  } else {
    bytes.extend("e{exponent}")
  }

  bytes.into_text() else panic("a name is UTF-8, and the rest is ASCII")
}
