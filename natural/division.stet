// Division of numbers of any size. A large one multiplies by the divisor's reciprocal, which finds
// a whole block of the quotient's limbs at a time (Barrett's method).

import ./limbs { Limb }
import ./long_division
import ./partial_products
import ./products { Multiplier }
import ./reciprocals
import ./teams { Team }

// A reciprocal pays for itself if the shorter and the longer of the divisor and the quotient have
// at least this many limbs.
const min_shorter_size = 8
const min_longer_size = 32

// Either result may have zeros on top.
pub fn quotient_and_remainder(dividend: [Limb], divisor: [Limb]) -> (List<Limb>, List<Limb>) {
  require limbs.is_full(divisor)

  if dividend.size < divisor.size { return ([], copy dividend) }
  if divisor.size == 1 {
    var number = copy dividend
    remainder = limbs.divide_by_limb(edit number, divisor[0])
    return (number, [remainder])
  }

  var rest = limbs.padded(dividend, dividend.size + 1)
  var quotient = limbs.zeros(rest.size - divisor.size)
  (shorter, longer) = (min(quotient.size, divisor.size), max(quotient.size, divisor.size))
  if shorter < min_shorter_size or longer < min_longer_size {
    long_division.divide(edit quotient, edit rest, divisor)
  } else {
    // Two blocks cost about as much as one of twice the size, and need a far cheaper reciprocal.
    block_count = max(2, quotient.size.ceil_div(divisor.size))
    reciprocal = reciprocal_for(divisor, quotient.size.ceil_div(block_count))
    var scratch = limbs.zeros(scratch_size(divisor.size, reciprocal.size))
    var team = Team()
    divide(edit quotient, edit rest, divisor, reciprocal, edit scratch, edit team)
  }

  // A small remainder shouldn't hold on to the memory of a large dividend.
  (quotient, copy rest[..divisor.size])
}

// A reciprocal has this many limbs more than the blocks that it can find.
const guard_limbs = 2

// Returns a reciprocal with which `divide` finds up to this many limbs of a quotient at a time.
pub fn reciprocal_for(divisor: [Limb], block_size: Size) -> List<Limb> {
  require limbs.is_full(divisor), block_size > 0

  reciprocals.reciprocal(divisor, block_size + guard_limbs - 1)
}

// How many limbs of scratch space `divide` needs.
pub fn scratch_size(divisor_size: Size, reciprocal_size: Size) -> Int {
  for_estimate = reciprocal_size + 1 + partial_products.scratch_for_top_half(reciprocal_size)
  max(for_estimate, partial_products.scratch_for_subtracting(reciprocal_size, divisor_size))
}

// Does what `long_division.divide` does, given a reciprocal of the divisor, and allocates nothing.
pub fn divide(
  edit quotient: [Limb],
  edit rest: [Limb],
  divisor: [Limb],
  reciprocal: [Limb],
  edit scratch: [Limb],
  edit multiplier: any Multiplier,
) {
  require divisor.size >= 2, rest.size == quotient.size + divisor.size
  require reciprocal.size > guard_limbs, scratch.size >= scratch_size(divisor.size, reciprocal.size)

  var end = quotient.size
  for blocks_left in reverse 1..=quotient.size.ceil_div(reciprocal.size - guard_limbs) {
    start = end - end / blocks_left
    edit block = quotient[start..end]
    edit window = rest[start..end + divisor.size]
    estimate_block(edit block, window, reciprocal, edit scratch, edit multiplier)
    partial_products.subtract_multiple(edit window, block, divisor, edit scratch, edit multiplier)
    shortfall = long_division.finish(edit window[..divisor.size + 1], divisor)
    limbs.assert_fits(limbs.add_carry(edit block, shortfall))
    end = start
  }
}

// Sets `block` to the window's quotient, or 1 less. Both factors and their product are cut short,
// and so rounded down, but the guard limbs keep what that loses far below 1.
fn estimate_block(
  edit block: [Limb],
  window: [Limb],
  reciprocal: [Limb],
  edit scratch: [Limb],
  edit multiplier: any Multiplier,
) {
  size = block.size + guard_limbs
  partial_products.top_half(
    edit scratch[..size + 1],
    window.last_items(size),
    reciprocal.last_items(size),
    edit scratch[size + 1..],
    edit multiplier,
  )
  block.copy_from(scratch[guard_limbs..size])
}
