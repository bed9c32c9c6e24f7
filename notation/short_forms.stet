// Lays out a number that has already been rounded, as "1.20e7" or "12.0M".

import ./names { names }

pub type Style = scientific | named

// The number's size is written as the digits of `head` and then some zeros, and is at least 1000.
pub fn write(is_negative: Bool, head: [u8], zeros: Int, style: Style) -> Text {
  exponent = head.size - 1 + zeros
  has_name = style == :named and exponent / 3 <= names.size
  whole_size = if has_name { exponent % 3 + 1 } else { 1 }

  var bytes = List<u8>()
  if is_negative { bytes.push('-') }
  bytes.extend(head.first_items(whole_size))
  if head.size > whole_size {
    bytes.push('.')
    bytes.extend(head[whole_size..])
  } else {
    bytes.grow_by(whole_size - head.size, '0')
  }

  if has_name { bytes.extend(names[exponent / 3 - 1]) } else { bytes.extend("e{exponent}") }
  bytes.into_text() else panic("a short form is ASCII")
}
