// Rules about several calls. Each function makes the calls as a game would, and is proved to return
// true for every input.

import ./fortunes { Division, DivisionByZero, Fortune, equal_worth_is_equal }

// Quotient times divisor plus remainder rebuilds the dividend, and the remainder is smaller in size
// than the divisor.
pub fn division_rebuilds_dividend(dividend: Fortune, divisor: Fortune) -> Bool
    fails DivisionByZero {
  claim if not divisor.is_zero() { succeeds and result }

  Division { quotient, remainder } = dividend.div_rem(divisor)
  rebuilt = quotient.mul(divisor).add(remainder)
  proof equal_worth_is_equal(rebuilt, dividend)
  rebuilt == dividend and remainder.abs().compare(divisor.abs()) < 0
}
