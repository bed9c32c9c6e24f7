// Reads amounts such as "2.5M" and "1e100", as far as their digits and a count of zeros.

part proofs/amounts

import ../natural/numerals { are_digits, spelled_by }
import ../natural/significant { digits_in }
import ./meaning { amount_value, exponent_in, exponent_of, exponent_of_name, is_amount, scaled }
import ./names { Names }
import ./offsets { good_exponent_size, good_name_size, good_size, is_first_bad_byte }
import ./scanning { skip_digits, skip_sign }

pub type AmountError = malformed(Int) | not_whole | too_long

pub AmountError is Shown {
  fn text(self) -> Text {
    match self {
      :malformed(offset) => "the amount is malformed at offset {offset}"
      :not_whole => "the amount isn't a whole number"
      :too_long => "the amount has too many digits"
    }
  }
}

// A number that's written as these digits, and then some zeros.
pub data Whole { digits: List<u8>, zeros: Int }

// Returns the amount's magnitude. A refusal only looks through the text and the names.
pub fn read(text: [u8], max_digits: Int, names: Names) -> Whole fails AmountError {
  claim (fails :malformed(_)) == not is_amount(text, names)
  claim if fails :malformed(offset) { is_first_bad_byte(text, offset, names) }
  claim (fails :not_whole) == (is_amount(text, names) and amount_value(text, names) is none)
  claim succeeds
    == (is_amount(text, names)
      and amount_value(text, names) is some(n)
      and digits_in(n.abs()) <= max_digits)
  claim if succeeds {
    amount_value(text, names) is some(n)
      and n.abs() == spelled_by(result.digits) * pow10(result.zeros)
  }

  // Nothing that's built from these can be over the limit.
  claim if succeeds {
    are_digits(result.digits)
      and 0 <= result.zeros <= max_digits - result.digits.size
      and result.digits.size >= 1
  }

  claim never panics
  claim terminates

  proof offsets.reader_stops_at_first_bad_byte(text, names)
  Parts { whole, fraction, exponent } = split(text, names)

  // These are positions among the digits, as if the text had no point.
  size = whole.size + fraction.size
  first = skip_zeros(whole, fraction, 0)
  spec digits = whole + fraction
  spec exact = exponent_of(meaning.ending_of(text), names) else 0
  spec cut = min(whole.size + exact, size)
  proof {
    point_moves(whole, fraction, exact, cut)
    zeros_spell_zero(digits[..cut])
    significant.in_range(0)
    if first < cut { counted_from(digits[..cut], first, whole.size + exact - cut) }
  }

  if first == size {
    if max_digits < 1 { fail :too_long }
    return Whole { digits: ['0'], zeros: 0 }
  }

  point = i128(exponent) + whole.size
  end = Int(min(point, size))
  if skip_zeros(whole, fraction, end) < size { fail :not_whole }
  if point - first > max_digits { fail :too_long }
  Whole { digits: joined_range(whole, fraction, first, end), zeros: Int(point - end) }
}

// Skips zeros as if the two runs of digits were joined.
fn skip_zeros(whole: [u8], fraction: [u8], from: Int) -> Int {
  require 0 <= from <= whole.size + fraction.size
  claim from <= result <= whole.size + fraction.size
  claim every i in from..result { (whole + fraction)[i] == '0' }
  claim result == whole.size + fraction.size or (whole + fraction)[result] != '0'
  claim never panics

  at = whole.skip(min(from, whole.size), "0")
  if at < whole.size { at } else { at + fraction.skip(max(0, from - at), "0") }
}

// Copies just this range of the two runs, since there may be any number of zeros around it.
fn joined_range(whole: [u8], fraction: [u8], start: Int, end: Int) -> List<u8> {
  require 0 <= start <= end <= whole.size + fraction.size
  claim result == (whole + fraction)[start..end]
  claim never panics

  point = whole.size
  concat([
    whole[min(start, point)..min(end, point)],
    fraction[max(0, start - point)..max(0, end - point)],
  ])
}

// The digits on each side of the point, and the power of ten that follows them.
data Parts { whole: [u8], fraction: [u8], exponent: u64 }

fn split(text: [u8], names: Names) -> Parts fails AmountError {
  claim if is_amount(text, names) { succeeds } else { fails :malformed(_) }
  claim if fails :malformed(offset) { offset == good_size(text, names) }
  claim if succeeds {
    result.whole == meaning.whole_digits(text) and are_digits(result.whole)
  }

  claim if succeeds {
    result.fraction == meaning.fraction_digits(text) and are_digits(result.fraction)
  }

  claim if succeeds {
    exponent_of(meaning.ending_of(text), names) is some(n)
      and result.exponent == min(n, u64.max_value())
  }

  claim never panics

  start = skip_sign(text)
  point = digits_end(text, start)
  has_point = text.get(point) == '.' and text.get(point + 1) is some('0'..='9')
  end = if has_point { digits_end(text, point + 1) } else { point }
  Parts {
    whole: text[start..point],
    fraction: text[point + Int(has_point)..end],
    exponent: match text.get(end) {
      none => 0
      // A name may start as an exponent or a fraction does.
      some('e' | 'E') => written_exponent(text, end + 1) catch :malformed(offset) {
        named_exponent(text, end, offset, names)
      }
      some('.') if not has_point => named_exponent(text, end, end + 1, names)
      else => named_exponent(text, end, end, names)
    },
  }
}

// There has to be at least one digit.
fn digits_end(text: [u8], start: Int) -> Int fails AmountError {
  require 0 <= start <= text.size

  end = skip_digits(text, start)
  if end == start { fail :malformed(start) }
  end
}

// Reads all that follows an "e".
fn written_exponent(text: [u8], from: Int) -> u64 fails AmountError {
  proved require 1 <= from <= text.size, text[from - 1] is 'e' | 'E'
  claim if exponent_in(text[from - 1..]) is some(n) {
    succeeds and result == min(n, u64.max_value())
  } else {
    fails :malformed(_)
  }

  claim if fails :malformed(offset) { offset == from - 1 + good_exponent_size(text[from - 1..]) }
  claim never panics

  start = from + Int(text.get(from) == '+')
  end = digits_end(text, start)
  if end < text.size { fail :malformed(end) }

  // From the largest u64 up, every exponent has the same effect: the amount is zero, or else it's
  // whole and has more digits than any Int allows.
  text[start..].parse_digits_u64(10) else u64.max_value()
}

// Reads the rest of the text as a name. Without one, the text goes wrong at `bad_offset`.
fn named_exponent(text: [u8], from: Int, bad_offset: Int, names: Names) -> u64 fails AmountError {
  require 0 <= from < text.size
  claim if exponent_of_name(text[from..], names) is some(n) {
    succeeds and result == n
  } else {
    fails :malformed(_)
  }

  claim if fails :malformed(offset) {
    offset == max(bad_offset, from + good_name_size(text[from..], names.list))
  }

  claim never panics

  var matched = 0
  for i, name in names.list {
    if name.get(0) != text[from] { continue }  // This is quicker than comparing every name.
    if text[from..] == name.bytes { return u64(3 * (i + 1)) }
    matched = max(matched, text[from..].common_prefix(name).size)
  }

  fail :malformed(max(bad_offset, from + matched))
}
