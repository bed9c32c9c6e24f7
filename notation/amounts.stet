// Reads amounts such as "2.5M" and "1e100", as far as their digits and a count of zeros.

import ./names { names }

pub type AmountError = malformed(Int) | not_whole | too_long

pub AmountError is Shown {
  fn text(self) -> Text {
    match self {
      :malformed(offset) => "the amount is malformed at offset {offset}"
      :not_whole => "the amount isn't a whole number"
      :too_long => "the amount has too many digits"
    }
  }
}

// A number that's written as these digits, and then some zeros.
pub data Whole { digits: List<u8>, zeros: Int }

// Returns the amount's size, without its sign. A refusal only looks through the text.
pub fn read(text: [u8], max_digits: Int) -> Whole fails AmountError {
  Parts { whole, fraction, exponent } = split(text)

  // These are positions among the digits, as if the text had no point.
  size = whole.size + fraction.size
  first = skip_zeros(whole, fraction, 0)
  if first == size {
    if max_digits < 1 { fail :too_long }
    return Whole { digits: ['0'], zeros: 0 }
  }

  point = i128(exponent) + whole.size
  end = Int(min(point, size))
  if skip_zeros(whole, fraction, end) < size { fail :not_whole }
  if point - first > max_digits { fail :too_long }
  Whole { digits: joined_range(whole, fraction, first, end), zeros: Int(point - end) }
}

// Skips zeros as if the two runs of digits were joined.
fn skip_zeros(whole: [u8], fraction: [u8], from: Int) -> Int {
  require 0 <= from <= whole.size + fraction.size

  at = whole.skip(min(from, whole.size), "0")
  if at < whole.size { at } else { at + fraction.skip(max(0, from - at), "0") }
}

// Copies just this range of the two runs, since there may be any number of zeros around it.
fn joined_range(whole: [u8], fraction: [u8], start: Int, end: Int) -> List<u8> {
  require 0 <= start <= end <= whole.size + fraction.size

  point = whole.size
  concat([
    whole[min(start, point)..min(end, point)],
    fraction[max(0, start - point)..max(0, end - point)],
  ])
}

// The digits on each side of the point, and the power of ten that follows them.
data Parts { whole: [u8], fraction: [u8], exponent: u64 }

fn split(text: [u8]) -> Parts fails AmountError {
  start = Int(text.starts_with("-") or text.starts_with("+"))
  point = digits_end(text, start)
  has_point = text.get(point) == '.'
  end = if has_point { digits_end(text, point + 1) } else { point }
  Parts {
    whole: text[start..point],
    fraction: text[point + Int(has_point)..end],
    exponent: match text.get(end) {
      none => 0
      some('e' | 'E') => written_exponent(text, end + 1)
      else => named_exponent(text, end)
    },
  }
}

const decimal_digits = ascii_set("0123456789")

// There has to be at least one digit.
fn digits_end(text: [u8], start: Int) -> Int fails AmountError {
  require 0 <= start <= text.size

  end = text.skip(start, decimal_digits)
  if end == start { fail :malformed(start) }
  end
}

// Reads all that follows an "e".
fn written_exponent(text: [u8], from: Int) -> u64 fails AmountError {
  require 0 <= from <= text.size

  start = from + Int(text.get(from) == '+')
  end = digits_end(text, start)
  if end < text.size { fail :malformed(end) }

  // From the largest u64 up, every exponent has the same effect: the amount is zero, or else it's
  // whole and has more digits than any Int allows.
  text[start..].parse_digits_u64(10) else u64.max_value()
}

// Reads the rest of the text as a name.
fn named_exponent(text: [u8], from: Int) -> u64 fails AmountError {
  require 0 <= from <= text.size

  var matched = 0
  for i, name in names {
    if text[from..] == name.bytes { return u64(3 * (i + 1)) }
    matched = max(matched, text[from..].common_prefix(name).size)
  }

  fail :malformed(from + matched)
}
