// Reciprocals in fixed point, refined by Newton's method.
//
// The exact reciprocal of a divisor of m limbs, to a precision of p limbs, is B^(m + p) / divisor.
// The ones here have p + 1 limbs, and fall short of it by more than 0 and less than 3. Since they
// never overshoot, neither does a quotient that's estimated from one, and no step needs a sign.

part proofs/reciprocals

import ./limbs { Limb, max_limb }
import ./long_division
import ./teams
import ./values { base, value, weight }

// Up to this precision, long division is quicker than a step of Newton's method.
const max_direct_precision = 12

// Whether it falls short of the exact reciprocal by more than 0 and less than 3.
pub spec fn is_reciprocal(reciprocal: [Limb], divisor: [Limb]) -> Bool {
  opaque

  one = weight(divisor.size + reciprocal.size - 1)
  value(reciprocal) * value(divisor) < one < (value(reciprocal) + 3) * value(divisor)
}

pub fn reciprocal(divisor: [Limb], precision: Size) -> List<Limb> {
  require limbs.is_full(divisor), precision <= 2 * Size.max_items()
  claim result.size == precision + 1, is_reciprocal(result, divisor)
  claim never panics except ["deep recursion"]
  claim terminates
  decreases (precision, 1)

  // Leaving out the lower limbs raises the reciprocal by less than 1 / B, and taking 1 off at the
  // end makes up for that. Before then, either method falls short by little more than 1.
  leading = divisor.last_items(precision + 3)
  var estimate = if precision <= max_direct_precision {
    by_long_division(leading, precision)
  } else {
    // allow(deep-input): each level has about half the precision of the last.
    by_newton_step(leading, precision)
  }

  proof {
    one_less(estimate, divisor, divisor.size - leading.size, precision)
    values.in_range(estimate)
  }

  borrow = limbs.add_carry(edit estimate, -1)
  proof values.carry_shows_range(estimate, borrow)
  limbs.assert_fits(borrow)
  estimate
}

fn by_long_division(divisor: [Limb], precision: Size) -> List<Limb> {
  require limbs.is_full(divisor), precision <= max_direct_precision
  claim is_estimate(result, divisor, precision)
  claim never panics

  var dividend = List<Limb>.filled(divisor.size + precision, max_limb)
  proof values.largest_number(dividend)
  dividend.push(0)
  proof {
    values.at_least_limb(divisor, divisor.size - 1)
    values.in_range(divisor)
    values.weights_multiply(divisor.size - 1, precision + 1)
  }

  var estimate = limbs.zeros(precision + 1)
  long_division.divide(edit estimate, edit dividend, divisor)
  proof values.in_range(dividend)

  estimate
}

// If x is near 1 / d, then x + x * (1 - d * x) is right to twice as many limbs, and is still below
// it.
fn by_newton_step(divisor: [Limb], precision: Size) -> List<Limb> {
  require limbs.is_full(divisor), 3 <= precision <= 2 * Size.max_items()
  claim is_estimate(result, divisor, precision)
  claim never panics except ["deep recursion"]
  decreases (precision, 0)

  // With more than half of the precision, the square of the rough error is far below 1.
  rough_precision = precision / 2 + 1
  added_limbs = precision - rough_precision
  rough = reciprocal(divisor, rough_precision)

  // This is B^(m + rough_precision) - divisor * rough. It's less than 3 * divisor, so the product's
  // low limbs are enough to find it.
  var error = teams.product(divisor, rough)
  spec product = error
  error.truncate(divisor.size + 1)
  error.grow_to(divisor.size + 1, 0)
  proof error_from_low_limbs(product, error, rough, divisor)
  limbs.negate(edit error)

  // The correction is rough * error / B^scale. The error's lowest limbs would add under 1 / B to
  // it.
  scale = divisor.size + rough_precision - added_limbs
  ignored_limbs = max(0, scale - rough_precision - 2)
  var correction = teams.product(rough, error[ignored_limbs..])
  spec used = correction.size
  correction.grow_to(scale - ignored_limbs, 0)
  proof {
    values.zeros_on_top(correction, used)
    correction_is_close(correction, rough, error, ignored_limbs, scale)
    step_is_close(
      rough,
      divisor,
      value(error),
      value(correction[scale - ignored_limbs..]),
      precision,
    )
  }

  var estimate = limbs.zeros(added_limbs)
  estimate.extend(rough)
  proof {
    values.cut_at(estimate, added_limbs)
    values.zeros_are_nothing(estimate[..added_limbs])
  }

  carry = limbs.add(edit estimate, correction[scale - ignored_limbs..])
  proof values.carry_shows_range(estimate, carry)
  limbs.assert_fits(carry)
  estimate
}
