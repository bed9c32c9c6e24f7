// Traps a long number between two short ones times a power of ten. That reads only its top limbs,
// and works out only the top limbs of the power.

import ./division
import ./limbs { Limb }
import ./teams

// The bounds agree on a hundred digits or so beyond those that were asked for.
const guard_limbs = 9

// Bounds only save time on a number that's this many times their size.
const min_size_ratio = 16

// The number is between low * 10^zeros and high * 10^zeros.
pub data Bounds { low: List<Limb>, high: List<Limb>, zeros: Int }

// Returns bounds of more than `width` digits, or none if the number is too short to need them.
pub fn bounds(number: [Limb], width: Int) -> Bounds? {
  require width >= 1

  size = limbs.used_size(number)
  kept = width.ceil_div(16) + guard_limbs
  if kept > size / min_size_ratio { return none }

  // A limb holds just over 118 / 7 digits.
  zeros = (size - kept) * 118 / 7
  power = power_of_ten(zeros, kept)
  top = number[power.dropped..]
  Bounds {
    low: division.quotient_and_remainder(top, power.high).0,
    high: limbs.plus(division.quotient_and_remainder(top, power.low).0, 1),
    zeros,
  }
}

// The power is between low * B^dropped and high * B^dropped.
data PowerBounds { low: List<Limb>, high: List<Limb>, dropped: Int }

// Raises by squaring, and keeps only the top limbs of each square.
// allow(deep-input): every level halves the exponent.
fn power_of_ten(exponent: Int, kept: Size) -> PowerBounds {
  if exponent == 0 { return PowerBounds { low: [1], high: [1], dropped: 0 } }
  root = power_of_ten(exponent / 2, kept)
  factor: Limb = if exponent % 2 == 1 { 10 } else { 1 }
  low = teams.product(teams.product(root.low, root.low), [factor])
  high = teams.product(teams.product(root.high, root.high), [factor])
  cut = max(0, low.size - kept)
  PowerBounds {
    low: low[cut..],
    high: limbs.plus(high[cut..], Int(cut > 0)),
    dropped: 2 * root.dropped + cut,
  }
}
