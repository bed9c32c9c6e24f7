// Where a malformed amount goes wrong. Only proofs use these.

import ./meaning {
  ending_of, exponent_of, exponent_of_name, fraction_digits, fraction_end, has_point, is_amount,
  sign_end, whole_digits, whole_end,
}

// The offset is that of the first byte that no amount could have there, or else the text's size.
pub spec fn is_first_bad_byte(text: [u8], offset: Int) -> Bool {
  opaque

  0 <= offset <= text.size
    and starts_an_amount(text[..offset])
    and (offset == text.size or not starts_an_amount(text[..offset + 1]))
}

spec fn starts_an_amount(start: [u8]) -> Bool {
  opaque

  any rest: List<u8> { is_amount(start + rest) }
}

// How far a reader gets.
pub spec fn good_size(text: [u8]) -> Int {
  if whole_digits(text).size == 0 { return sign_end(text) }
  fraction_end(text) + if lacks_digits(text) { 0 } else { good_ending_size(ending_of(text)) }
}

spec fn lacks_digits(text: [u8]) -> Bool {
  whole_digits(text).size == 0 or (has_point(text) and fraction_digits(text).size == 0)
}

pub spec fn good_ending_size(ending: [u8]) -> Int {
  opaque

  claim 0 <= result <= ending.size

  if ending.size == 0 { return 0 }
  if ending[0] != 'e' and ending[0] != 'E' { return good_name_size(ending) }
  ending.skip(if ending.get(1) == '+' { 2 } else { 1 }, ascii_set("0123456789"))
}

pub spec fn good_name_size(name: [u8]) -> Int {
  if name.size >= 2 and exponent_of_name(name[..2]) is not none { return 2 }
  Int(name.get(0) is some('K' | 'M' | 'B' | 'T' | 'Q' | 'S' | 'O' | 'N' | 'D'))
}

pub proof fn reader_stops_at_first_bad_byte(text: [u8]) {
  claim is_first_bad_byte(text, good_size(text))

  offset = good_size(text)
  can_be_finished(text)
  if offset < text.size {
    prove every rest: List<u8> { not is_amount(text[..offset + 1] + rest) }
  }
}

// A byte that makes a whole ending of the good part of one, if it may need any.
spec fn missing_from(start: [u8]) -> [u8] {
  claim result.size <= 1

  match start {
    ['e' | 'E', ..] => "0"
    ['Q'] => "a"
    ['S'] => "x"
    ['N'] => "o"
    ['O' | 'D'] => "c"
    else => ""
  }
}

proof fn ending_can_be_finished(ending: [u8]) {
  spec start = ending[..good_ending_size(ending)]
  claim exponent_of(start + missing_from(start)) is not none
}

proof fn can_be_finished(text: [u8]) {
  spec start = text[..good_size(text)]
  claim starts_an_amount(start)

  if lacks_digits(text) {
    finished_by(start, "0")
  } else {
    ending = ending_of(text)[..good_ending_size(ending_of(text))]
    rest = missing_from(ending)
    ending_can_be_finished(ending_of(text))
    prove fraction_end(start + rest) == fraction_end(text)
  }
}

proof fn finished_by(start: [u8], rest: [u8]) {
  require rest.size <= 1, is_amount(start + rest)
  claim starts_an_amount(start)
}
