// Where a malformed amount goes wrong. Only proofs use these.

import ./meaning { ending_of, fraction_end, has_point, is_amount, sign_end, whole_digits }
import ./names { Names }

// The offset is that of the first byte that no amount could have there, or else the text's size.
pub spec fn is_first_bad_byte(text: [u8], offset: Int, names: Names) -> Bool {
  opaque

  0 <= offset <= text.size
    and starts_an_amount(text[..offset], names)
    and (offset == text.size or not starts_an_amount(text[..offset + 1], names))
}

spec fn starts_an_amount(start: [u8], names: Names) -> Bool {
  opaque

  any rest: List<u8> { is_amount(start + rest, names) }
}

// How far a reader gets.
pub spec fn good_size(text: [u8], names: Names) -> Int {
  if whole_digits(text).size == 0 { return sign_end(text) }
  fraction_end(text) + max(good_unnamed_size(text), good_name_size(ending_of(text), names.list))
}

// How much of the text's ending could be the start of a fraction or an exponent.
pub spec fn good_unnamed_size(text: [u8]) -> Int {
  ending = ending_of(text)
  if ending.get(0) == '.' { Int(not has_point(text)) } else { good_exponent_size(ending) }
}

pub spec fn good_exponent_size(ending: [u8]) -> Int {
  opaque

  claim 0 <= result <= ending.size

  if ending.get(0) is not some('e' | 'E') { return 0 }
  ending.skip(if ending.get(1) == '+' { 2 } else { 1 }, ascii_set("0123456789"))
}

// How much of the ending could be the start of one of these names.
pub spec fn good_name_size(ending: [u8], list: [Text]) -> Int {
  claim 0 <= result <= ending.size
  claim every name in list { shared_size(ending, name) <= result }
  claim result == 0 or any name in list { shared_size(ending, name) == result }

  last = list.last() else return 0
  max(good_name_size(ending, list[..list.size - 1]), shared_size(ending, last))
}

spec fn shared_size(a: [u8], b: [u8]) -> Int {
  opaque

  claim 0 <= result <= min(a.size, b.size)
  claim every i in 0..result { a[i] == b[i] }
  claim result == min(a.size, b.size) or a[result] != b[result]

  if a.size > 0 and b.size > 0 and a[0] == b[0] { 1 + shared_size(a[1..], b[1..]) } else { 0 }
}

pub proof fn reader_stops_at_first_bad_byte(text: [u8], names: Names) {
  claim is_first_bad_byte(text, good_size(text, names), names)

  offset = good_size(text, names)
  can_be_finished(text, names)
  if offset < text.size {
    prove every rest: List<u8> { not is_amount(text[..offset + 1] + rest, names) }
  }
}

proof fn can_be_finished(text: [u8], names: Names) {
  spec start = text[..good_size(text, names)]
  claim starts_an_amount(start, names)

  ending = ending_of(text)
  matched = good_name_size(ending, names.list)
  if whole_digits(text).size == 0 or matched <= good_unnamed_size(text) {
    finished_by(start, "0", names)
  } else if names.list.first_where(name => shared_size(ending, name) == matched) is some(name) {
    finished_by(start, name.bytes[matched..], names)
  }
}

proof fn finished_by(start: [u8], rest: [u8], names: Names) {
  require rest.size <= 1 << 48, is_amount(start + rest, names)
  claim starts_an_amount(start, names)
}
