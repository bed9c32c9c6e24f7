// How many digits a number has, and what its leading ones round to, found without printing it.
//
// If both of a long number's bounds give the same answer, so does the number. They only disagree
// after a long run of zeros or nines, and then it takes a whole power of ten to decide.

part proofs/leading

import ./digits
import ./division
import ./estimates
import ./exponents
import ./limbs { Limb, max_limb_digits }
import ./numerals
import ./significant { digits_in, to_multiple, to_width }
import ./values { value }

// Zero has one digit.
pub fn digit_count(number: [Limb]) -> Int {
  claim result == digits_in(value(number)), result <= max_limb_digits * number.size + 1
  claim never panics except ["deep recursion"]
  claim terminates

  if estimates.bounds(number, 1) is some(bounds) {
    proof {
      same_count_between(value(bounds.low), value(number), value(bounds.high), bounds.zeros)
      significant.has_at_most(value(number), digits.max_count(number))
    }

    count = count_in_full(bounds.high)
    if count_in_full(bounds.low) == count { return count + bounds.zeros }
  }

  count_in_full(number)
}

fn count_in_full(number: [Limb]) -> Int {
  claim result == digits_in(value(number)), result <= max_limb_digits * number.size + 1
  claim never panics except ["deep recursion"]
  claim terminates

  var count = digits.max_count(limbs.trimmed(number))
  var smallest = ten_to(count - 1)
  while count > 1 and limbs.compare(number, smallest) < 0 {
    invariant value(smallest) == pow10(count - 1), value(number) < pow10(count)

    _ = limbs.divide_by_limb(edit smallest, 10)
    count -= 1
  }

  proof {
    significant.has_at_most(value(number), count)
    if count > 1 { significant.has_at_most(value(number), count - 1) }
  }

  count
}

// `down` is never above the number and `up` is never below it, even if it's negative. With
// `nearest`, a tie goes away from zero.
pub type Rounding = down | nearest | up

// A number that's written as the digits of `head`, and then some zeros.
pub data Rounded { head: List<Limb>, zeros: Int }

// Rounds to this many digits. The head has just that many, unless the number has fewer.
pub fn round(number: [Limb], rounding: Rounding, width: Int) -> Rounded {
  require width >= 1
  claim value(result.head) * pow10(result.zeros) == to_width(value(number), rounding, width)
  claim digits_in(value(result.head)) == min(width, digits_in(value(number)))
  claim 0 <= result.zeros <= max(0, digits_in(value(number)) - width + 1)
  claim never panics except ["deep recursion"]
  claim terminates

  if estimates.bounds(number, width) is some(bounds) {
    rounded = round_in_full(bounds.high, rounding, width)
    if round_in_full(bounds.low, rounding, width) == rounded {
      proof {
        significant.has_at_most(value(bounds.high), width)
        same_rounding_between(
          value(bounds.low),
          value(number),
          value(bounds.high),
          bounds.zeros,
          rounding,
          width,
        )
        significant.has_at_most(value(number), digits.max_count(number))
        pow10_of_sum(rounded.zeros, bounds.zeros)
      }

      return Rounded { head: rounded.head, zeros: rounded.zeros + bounds.zeros }
    }
  }

  round_in_full(number, rounding, width)
}

fn round_in_full(number: [Limb], rounding: Rounding, width: Int) -> Rounded {
  require width >= 1
  claim value(result.head) * pow10(result.zeros) == to_width(value(number), rounding, width)
  claim digits_in(value(result.head)) == min(width, digits_in(value(number)))
  claim 0 <= result.zeros <= max(0, digits_in(value(number)) - width + 1)
  claim never panics except ["deep recursion"]
  claim terminates

  zeros = max(0, digit_count(number) - width)
  head = rounded_quotient(number, ten_to(zeros), rounding)
  proof head_in_range(value(head), zeros, value(number), rounding, width)
  if digit_count(head) <= width { return Rounded { head, zeros } }

  // A run of nines was rounded up to a power of ten.
  Rounded { head: ten_to(width - 1), zeros: zeros + 1 }
}

fn ten_to(exponent: Int) -> List<Limb> {
  require exponent >= 0
  claim value(result) == pow10(exponent), limbs.is_full(result)
  claim never panics except ["deep recursion"]
  claim terminates

  proof numerals.pow10_is_power(exponent)
  exponents.power([10], exponent)
}

// The result has no zeros on top.
fn rounded_quotient(number: [Limb], unit: [Limb], rounding: Rounding) -> List<Limb> {
  require limbs.is_full(unit)
  proved require value(unit) >= 1
  claim value(result) * value(unit) == to_multiple(value(number), value(unit), rounding)
  claim never panics except ["deep recursion"]
  claim terminates

  (quotient, remainder) = division.quotient_and_remainder(number, unit)
  goes_up = match rounding {
    :down => false
    :nearest => limbs.compare(limbs.multiple(remainder, 2), unit) >= 0
    :up => limbs.used_size(remainder) > 0
  }

  proof {
    values.in_range(quotient)
    values.in_range(remainder)
  }

  limbs.plus(quotient, Int(goes_up))
}
