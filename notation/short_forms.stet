// Lays out a number that has already been rounded, as "1.20e7" or "12.0M".

import ../natural/numerals { are_digits }
import ./names { names }

pub type Style = scientific | named

// The short form of a number of at least 1000 in size, given all of its digits.
pub spec fn layout(is_negative: Bool, full: [u8], style: Style, width: Int) -> [u8] {
  require full.size >= 4, width >= 1

  has_name = style == :named and full.size <= 36
  thousands = (full.size - 1) / 3
  point = if has_name { full.size - 3 * thousands } else { 1 }
  end = min(width, full.size)
  sign: [u8] = if is_negative { "-" } else { "" }
  fraction: [u8] = if end > point { "." + full[point..end] } else { "" }
  ending: [u8] = if has_name { names[thousands - 1] } else { "e" + signed_decimal(full.size - 1) }
  sign + full[..point] + fraction + ending
}

// The number's size is written as the digits of `head` and then some zeros, and is at least 1000.
pub fn write(is_negative: Bool, head: [u8], zeros: Int, style: Style) -> Text {
  proved require are_digits(head),
    head.size >= 1,
    0 <= zeros <= Size.largest(),
    head.size + zeros >= 4
  claim result.bytes == layout(is_negative, head + repeated_byte('0', zeros), style, head.size)
  claim never panics
  claim terminates

  exponent = head.size - 1 + zeros
  has_name = style == :named and exponent / 3 <= names.size
  whole_size = if has_name { exponent % 3 + 1 } else { 1 }

  var bytes = List<u8>()
  if is_negative { bytes.push('-') }
  bytes.extend(head.first_items(whole_size))
  if head.size > whole_size {
    bytes.push('.')
    bytes.extend(head[whole_size..])
  } else {
    bytes.grow_by(whole_size - head.size, '0')
  }

  if has_name { bytes.extend(names[exponent / 3 - 1]) } else { bytes.extend("e{exponent}") }
  bytes.into_text() else panic("a short form is ASCII")
}
