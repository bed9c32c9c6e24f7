// Traps a long number between two short ones times a power of ten. That reads only its top limbs,
// and works out only the top limbs of the power.

part proofs/estimates

import ./digits
import ./division
import ./limbs { Limb, max_limb_digits, ratio_digits, ratio_limbs }
import ./numerals
import ./teams
import ./values { value, weight }

// The bounds agree on a hundred digits or so beyond those that were asked for.
const guard_limbs = 9

// Bounds only save time on a number that's this many times their size.
const min_size_ratio = 16

// The number is between low * 10^zeros and high * 10^zeros.
pub data Bounds { low: List<Limb>, high: List<Limb>, zeros: Int }

// Returns bounds of more than `width` digits, or none if the number is too short to need them.
pub fn bounds(number: [Limb], width: Int) -> Bounds? {
  require width >= 1
  claim if result is some(Bounds { low, high, zeros }) {
    value(low) * pow10(zeros) <= value(number) <= value(high) * pow10(zeros)
      and pow10(width) <= value(high)
      and 0 <= zeros <= max_limb_digits * number.size
  }

  claim never panics except ["deep recursion"]
  claim terminates

  size = limbs.used_size(number)
  kept = digits.limbs_for(width) + guard_limbs
  if kept > size / min_size_ratio { return none }

  // This is about as many digits as the other limbs hold, and never more.
  zeros = (size - kept) * ratio_digits / ratio_limbs
  power = power_of_ten(zeros, kept)
  proof few_dropped(value(power.low), power.dropped, zeros, size - kept)
  top = number[power.dropped..]
  low = division.quotient_and_remainder(top, power.high).0
  high = limbs.plus(division.quotient_and_remainder(top, power.low).0, 1)
  proof {
    values.in_range(low)
    values.in_range(high)
    top_limbs(number, power.dropped)
    at_most(value(low), value(power.high), value(top), weight(power.dropped), pow10(zeros))
    at_least(value(high), value(power.low), value(top) + 1, weight(power.dropped), pow10(zeros))
    long_enough(value(high), zeros, size, kept, width)
  }

  Bounds { low, high, zeros }
}

// The power is between low * B^dropped and high * B^dropped.
data PowerBounds { low: List<Limb>, high: List<Limb>, dropped: Int }

// Raises by squaring, and keeps only the top limbs of each square.
// allow(deep-input): every level halves the exponent.
fn power_of_ten(exponent: Int, kept: Size) -> PowerBounds {
  require exponent >= 0, kept >= 1
  claim value(result.low) * weight(result.dropped) <= pow10(exponent)
  claim pow10(exponent) <= value(result.high) * weight(result.dropped)
  claim value(result.low) >= 1, limbs.is_full(result.low), limbs.is_full(result.high)
  claim 0 <= result.dropped <= exponent
  claim never panics except ["deep recursion"]
  claim terminates
  decreases exponent

  proof values.few_limbs([1])
  if exponent == 0 { return PowerBounds { low: [1], high: [1], dropped: 0 } }
  root = power_of_ten(exponent / 2, kept)
  factor: Limb = if exponent % 2 == 1 { 10 } else { 1 }
  low = teams.product(teams.product(root.low, root.low), [factor])
  high = teams.product(teams.product(root.high, root.high), [factor])
  cut = max(0, low.size - kept)
  proof {
    squared(value(root.low), value(root.high), root.dropped, exponent, factor)
    values.at_least_limb(low, low.size - 1)
    values.in_range(high)
    if high.size < low.size { values.weights_grow(high.size, low.size - 1) }
    dropped_more(low, cut, 2 * root.dropped)
    dropped_more(high, cut, 2 * root.dropped)
    values.at_least_limb(low[cut..], low.size - cut - 1)
    few_dropped(value(low[cut..]), 2 * root.dropped + cut, exponent, exponent)
  }

  PowerBounds {
    low: low[cut..],
    high: limbs.plus(high[cut..], Int(cut > 0)),
    dropped: 2 * root.dropped + cut,
  }
}
