// Division of numbers of any size.

import ./limbs { Limb }
import ./long_division

// Either result may have zeros on top.
pub fn quotient_and_remainder(dividend: [Limb], divisor: [Limb]) -> (List<Limb>, List<Limb>) {
  require limbs.is_full(divisor)

  var rest = copy dividend
  if dividend.size < divisor.size { return ([], rest) }
  rest.push(0)

  var quotient = limbs.zeros(rest.size - divisor.size)
  long_division.divide(edit quotient, edit rest, divisor)

  // A small remainder shouldn't hold on to the memory of a large dividend.
  (quotient, copy rest[..divisor.size])
}
