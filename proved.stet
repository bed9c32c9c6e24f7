// Rules about several calls. Each function makes the calls as a game would, and is proved to return
// true for every input.

import ./fortunes {
  AmountError, Converter, Division, DivisionByZero, Fortune, Names, ParseError, Rounding, Style,
  equal_worth_is_equal,
}
import ./natural/significant

// Quotient times divisor plus remainder rebuilds the dividend, and the remainder is smaller in
// magnitude than the divisor.
pub fn division_rebuilds_dividend(dividend: Fortune, divisor: Fortune) -> Bool
    fails DivisionByZero {
  claim if not divisor.is_zero() { succeeds and result }

  Division { quotient, remainder } = dividend.div_rem(divisor)
  rebuilt = quotient.mul(divisor).add(remainder)
  proof equal_worth_is_equal(rebuilt, dividend)
  rebuilt == dividend and remainder.abs().compare(divisor.abs()) < 0
}

// A fortune that's printed and loaded again is the same fortune, whatever either converter did
// before.
pub fn loads_as_saved(fortune: Fortune, edit saver: Converter, edit loader: Converter) -> Bool
    fails ParseError {
  claim succeeds and result

  saved = saver.print(fortune)
  loaded = loader.parse(saved)
  proof equal_worth_is_equal(loaded, fortune)
  loaded == fortune
}

// Two fortunes print alike just when they're `==`, whatever either converter did before.
pub fn print_alike_if_equal(
  a: Fortune,
  b: Fortune,
  edit first: Converter,
  edit second: Converter,
) -> Bool {
  claim result

  proof equal_worth_is_equal(a, b)

  (first.print(a) == second.print(b)) == (a == b)
}

// A text loads as the same fortune, whatever either converter did before.
pub fn parse_alike(text: Str, edit first: Converter, edit second: Converter) -> Bool
    fails ParseError {
  claim if fortunes.is_whole_number(text) { succeeds and result }

  (a, b) = (first.parse(text), second.parse(text))
  proof equal_worth_is_equal(a, b)
  a == b
}

// The count of digits is the number of digits in the full print.
pub fn counts_the_full_print(fortune: Fortune, edit converter: Converter) -> Bool {
  claim result

  fortune.digit_count() == converter.print(fortune).size - Int(fortune.sign() < 0)
}

// With any list, a short form reads back, under a limit of one more digit than the fortune has. A
// balance that's rounded down never shows more than there is, nor a price that's rounded up less.
pub fn short_form_never_misleads(
  fortune: Fortune,
  style: Style,
  rounding: Rounding,
  width: Int,
  names: Names,
) -> Bool fails AmountError {
  require width >= 1
  claim succeeds and result

  proof significant.gains_at_most_a_digit(fortune.worth(), rounding, width)
  text = fortune.short_form(style, rounding, width, names)
  shown = Fortune.parse_amount(text, fortune.digit_count() + 1, names)
  shown.sign() == fortune.sign()
    and (rounding != :down or shown.compare(fortune) <= 0)
    and (rounding != :up or shown.compare(fortune) >= 0)
}

// No text gives a fortune that's over the limit.
pub fn amount_is_within_limit(text: Str, max_digits: Int, names: Names) -> Bool fails AmountError {
  claim if succeeds { result }

  Fortune.parse_amount(text, max_digits, names).digit_count() <= max_digits
}
