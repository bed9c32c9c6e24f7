// Rules about several calls. Each function makes the calls as a game would, and is proved to return
// true for every input.

import ./fortunes { Converter, Division, DivisionByZero, Fortune, ParseError, equal_worth_is_equal }

// Quotient times divisor plus remainder rebuilds the dividend, and the remainder is smaller in size
// than the divisor.
pub fn division_rebuilds_dividend(dividend: Fortune, divisor: Fortune) -> Bool
    fails DivisionByZero {
  claim if not divisor.is_zero() { succeeds and result }

  Division { quotient, remainder } = dividend.div_rem(divisor)
  rebuilt = quotient.mul(divisor).add(remainder)
  proof equal_worth_is_equal(rebuilt, dividend)
  rebuilt == dividend and remainder.abs().compare(divisor.abs()) < 0
}

// A fortune that's printed and loaded again is the same fortune, whatever either converter did
// before.
pub fn loads_as_saved(fortune: Fortune, edit saver: Converter, edit loader: Converter) -> Bool
    fails ParseError {
  claim succeeds and result

  saved = saver.print(fortune)
  loaded = loader.parse(saved)
  proof equal_worth_is_equal(loaded, fortune)
  loaded == fortune
}

// Two fortunes print alike just when they're `==`, whatever either converter did before.
pub fn print_alike_if_equal(
  a: Fortune,
  b: Fortune,
  edit first: Converter,
  edit second: Converter,
) -> Bool {
  claim result

  proof equal_worth_is_equal(a, b)

  (first.print(a) == second.print(b)) == (a == b)
}

// A text loads as the same fortune, whatever either converter did before.
pub fn parse_alike(text: Str, edit first: Converter, edit second: Converter) -> Bool
    fails ParseError {
  claim if fortunes.is_whole_number(text) { succeeds and result }

  (a, b) = (first.parse(text), second.parse(text))
  proof equal_worth_is_equal(a, b)
  a == b
}

// The count of digits is the number of digits in the full print.
pub fn counts_the_full_print(fortune: Fortune, edit converter: Converter) -> Bool {
  claim result

  fortune.digit_count() == converter.print(fortune).size - Int(fortune.sign() < 0)
}
