// Division of numbers of any size. A large one multiplies by the divisor's reciprocal, which finds
// a whole block of the quotient's limbs at a time (Barrett's method).

part proofs/division

import ./limbs { Limb }
import ./long_division { is_divided_to }
import ./partial_products
import ./products { Multiplier }
import ./reciprocals { is_reciprocal }
import ./teams { Team }
import ./values { base, value, weight }

// A reciprocal pays for itself if the shorter and the longer of the divisor and the quotient have
// at least this many limbs.
const min_shorter_size = 8
const min_longer_size = 32

// Either result may have zeros on top.
pub fn quotient_and_remainder(dividend: [Limb], divisor: [Limb]) -> (List<Limb>, List<Limb>) {
  require limbs.is_full(divisor)
  claim value(result.0) * value(divisor) + value(result.1) == value(dividend)
  claim value(result.1) < value(divisor)
  claim never panics except ["deep recursion"]
  claim terminates

  proof {
    values.in_range(dividend)
    if dividend.size < divisor.size { values.weights_grow(dividend.size, divisor.size - 1) }
  }

  if dividend.size < divisor.size { return ([], copy dividend) }
  if divisor.size == 1 {
    var number = copy dividend
    remainder = limbs.divide_by_limb(edit number, divisor[0])
    return (number, [remainder])
  }

  var rest = limbs.padded(dividend, dividend.size + 1)
  var quotient = limbs.zeros(rest.size - divisor.size)
  proof quotient_fits(rest, divisor)
  (shorter, longer) = (min(quotient.size, divisor.size), max(quotient.size, divisor.size))
  if shorter < min_shorter_size or longer < min_longer_size {
    long_division.divide(edit quotient, edit rest, divisor)
  } else {
    // Two blocks cost about as much as one of twice the size, and need a far cheaper reciprocal.
    block_count = max(2, quotient.size.ceil_div(divisor.size))
    reciprocal = reciprocal_for(divisor, quotient.size.ceil_div(block_count))
    var scratch = limbs.zeros(scratch_size(divisor.size, reciprocal.size))
    var team = Team()
    divide(edit quotient, edit rest, divisor, reciprocal, edit scratch, edit team)
  }

  // A small remainder shouldn't hold on to the memory of a large dividend.
  proof {
    values.in_range(divisor)
    values.fits_in(rest, divisor.size)
  }

  (quotient, copy rest[..divisor.size])
}

// A reciprocal has this many limbs more than the blocks that it can find.
const guard_limbs = 2

// Returns a reciprocal with which `divide` finds up to this many limbs of a quotient at a time.
pub fn reciprocal_for(divisor: [Limb], block_size: Size) -> List<Limb> {
  require limbs.is_full(divisor), 0 < block_size <= Size.max_items() + 1
  claim result.size == block_size + guard_limbs, is_reciprocal(result, divisor)

  reciprocals.reciprocal(divisor, block_size + guard_limbs - 1)
}

// How many limbs of scratch space `divide` needs.
// It has to stay `inline`. See "Keeping games releasable" in README.md.
pub inline fn scratch_size(divisor_size: Size, reciprocal_size: Size) -> Int {
  for_estimate = reciprocal_size + 1 + partial_products.scratch_for_top_half(reciprocal_size)
  max(for_estimate, partial_products.scratch_for_subtracting(reciprocal_size, divisor_size))
}

// How much room its multiplier needs.
pub spec fn room_needed(divisor_size: Int, reciprocal_size: Int) -> Int {
  max(
    partial_products.room_for_top_half(reciprocal_size),
    partial_products.room_for_subtracting(divisor_size),
  )
}

// Does what `long_division.divide` does, given a reciprocal of the divisor. Only the multiplier may
// allocate: a Team does, and a Workspace doesn't.
// It has to stay `internal`. See "Keeping games releasable" in README.md.
internal fn divide(
  edit quotient: [Limb],
  edit rest: [Limb],
  divisor: [Limb],
  reciprocal: [Limb],
  edit scratch: [Limb],
  edit multiplier: any Multiplier,
) {
  require divisor.size >= 2, rest.size == quotient.size + divisor.size
  require reciprocal.size > guard_limbs, scratch.size >= scratch_size(divisor.size, reciprocal.size)
  proved require is_reciprocal(reciprocal, divisor),
    multiplier.room() >= room_needed(divisor.size, reciprocal.size)
  proved require value(rest) < value(divisor) * weight(quotient.size)
  claim value(quotient) * value(divisor) + value(rest) == value(old rest),
    value(rest) < value(divisor)
  claim multiplier.room() == (old multiplier).room()
  claim never panics except ["deep recursion"]

  longest = reciprocal.size - guard_limbs
  var end = quotient.size
  for blocks_below in reverse 0..quotient.size.ceil_div(longest) {
    // The quotient so far, times the divisor, and `rest` still make up the dividend.
    invariant is_divided_to(quotient, rest, divisor, end, value(old rest))
    invariant blocks_below <= end <= blocks_below * longest, end <= quotient.size

    start = end - end / (blocks_below + 1)
    spec (old_quotient, old_rest) = (quotient, rest)
    proof long_division.next_window(quotient, rest, divisor, start, end, value(old rest))
    divide_block(
      edit quotient[start..end],
      edit rest[start..end + divisor.size],
      divisor,
      reciprocal,
      edit scratch,
      edit multiplier,
    )
    proof long_division.window_divided(
      quotient,
      rest,
      old_quotient,
      old_rest,
      divisor,
      start,
      end,
      value(old rest),
    )
    end = start
  }

  proof long_division.all_divided(quotient, rest, divisor, value(old rest))
}

// Sets `block` to window / divisor, and leaves the remainder in the window.
fn divide_block(
  edit block: [Limb],
  edit window: [Limb],
  divisor: [Limb],
  reciprocal: [Limb],
  edit scratch: [Limb],
  edit multiplier: any Multiplier,
) {
  proved require divisor.size >= 2,
    window.size == block.size + divisor.size,
    0 < block.size <= reciprocal.size - guard_limbs
  proved require scratch.size >= scratch_size(divisor.size, reciprocal.size)
  proved require is_reciprocal(reciprocal, divisor),
    multiplier.room() >= room_needed(divisor.size, reciprocal.size)
  proved require value(window) < value(divisor) * weight(block.size)
  claim value(block) * value(divisor) + value(window) == value(old window),
    value(window) < value(divisor)
  claim multiplier.room() == (old multiplier).room()
  claim never panics except ["deep recursion"]

  // The estimate is the quotient, or 1 less. Both factors and their product are cut short, and so
  // rounded down, but the guard limbs keep what that loses far below 1.
  size = block.size + guard_limbs
  partial_products.top_half(
    edit scratch[..size + 1],
    window.last_items(size),
    reciprocal.last_items(size),
    edit scratch[size + 1..],
    edit multiplier,
  )

  proof estimate_is_close(scratch[..size + 1], window, reciprocal, divisor)
  block.copy_from(scratch[guard_limbs..size])
  partial_products.subtract_multiple(edit window, block, divisor, edit scratch, edit multiplier)

  kept = divisor.size + 1
  proof {
    values.in_range(divisor)
    values.fits_in(window, kept)
  }

  shortfall = long_division.finish(edit window[..kept], divisor)
  proof {
    values.zeros_on_top(window, kept)
    values.in_range(window)
    values.in_range(block)
    long_division.quotient_is_below(value(block) + shortfall, value(divisor), weight(block.size))
  }

  carry = limbs.add_carry(edit block, shortfall)
  proof values.carry_shows_range(block, carry)
  limbs.assert_fits(carry)
}
