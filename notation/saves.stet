// Reads a save, which is an optional sign and then one or more digits, as far as those digits.

import ../natural/numerals { are_digits, spelled_by }
import ./scanning { skip_digits, skip_sign }

pub type ParseError = no_digits | not_a_digit(Int)

pub ParseError is Shown {
  fn text(self) -> Text {
    match self {
      :no_digits => "the text has no digits"
      :not_a_digit(offset) => "the byte at offset {offset} isn't a digit"
    }
  }
}

// The text ends in a digit, and anything that isn't a digit is a sign at its very start.
pub spec fn is_whole_number(text: [u8]) -> Bool {
  text.size > 0 and '0' <= text[text.size - 1] <= '9' and every i, byte in text {
    '0' <= byte <= '9' or (i == 0 and (byte == '+' or byte == '-'))
  }
}

// Whether this is what's wrong with the text. A bad byte has to be the first one.
pub spec fn is_first_problem(problem: ParseError, text: [u8]) -> Bool {
  match problem {
    :no_digits => text == "" or text == "+" or text == "-"
    :not_a_digit(offset) => 0 <= offset < text.size
      and not is_in_place(text, offset)
      and every i in 0..offset { is_in_place(text, i) }
  }
}

spec fn is_in_place(text: [u8], i: Int) -> Bool {
  require 0 <= i < text.size

  '0' <= text[i] <= '9' or (i == 0 and (text[i] == '+' or text[i] == '-'))
}

// Checks the whole text, and returns what follows its sign and its leading zeros.
pub fn significant_digits(text: [u8]) -> [u8] fails ParseError {
  claim succeeds == is_whole_number(text)
  claim if succeeds {
    are_digits(result)
      and parsed_int(text)
        == if text.starts_with("-") { -spelled_by(result) } else { spelled_by(result) }
  }

  claim if fails problem { is_first_problem(problem, text) }
  claim never panics

  start = skip_sign(text)
  end = skip_digits(text, start)
  if end < text.size { fail :not_a_digit(end) }
  if end == start { fail :no_digits }
  first = text.skip(start, "0")
  proof numerals.zeros_in_front(text[start..], first - start)

  text[first..]
}
