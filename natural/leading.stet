// How many digits a number has, found without printing it.

import ./digits
import ./exponents
import ./limbs { Limb }

// Zero has one digit.
pub fn digit_count(number: [Limb]) -> Int {
  var count = digits.max_count(limbs.trimmed(number))
  var smallest = exponents.power([10], count - 1)
  while count > 1 and limbs.compare(number, smallest) < 0 {
    _ = limbs.divide_by_limb(edit smallest, 10)
    count -= 1
  }

  count
}
