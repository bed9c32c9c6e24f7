// Products of which division needs only the top or the bottom, and which cost less than whole ones.

part proofs/partial_products

import ./columns
import ./limbs { Limb, max_limb }
import ./products { Multiplier }
import ./values { congruent, differ_by, times_apart, value, weight }
import ./wrapped { wraps_to }

// How many limbs of scratch space `top_half` needs for factors of this size.
pub fn scratch_for_top_half(size: Size) -> Int { 2 * (size - corner_size(size)) }

// How much room its multiplier needs.
pub spec fn room_for_top_half(size: Int) -> Int {
  if size <= columns.max_size { 0 } else { size - 3 * size / 10 }
}

// Whether `found` falls short of product / B^(size - 1) by no more than size * B.
pub spec fn is_top_half(found: Int, product: Int, size: Int) -> Bool {
  0 <= product - found * weight(size - 1) <= size * weight(size)
}

// Sets `out` to a * b / B^(n - 1), where both have n limbs. It leaves out most of the lower
// columns, and so falls short, but by no more than n * B.
// It has to stay `internal`. See "Keeping games releasable" in README.md.
internal fn top_half(
  edit out: [Limb],
  a: [Limb],
  b: [Limb],
  edit scratch: [Limb],
  edit multiplier: any Multiplier,
) {
  require a.size > 0, b.size == a.size, out.size == a.size + 1
  proved require scratch.size >= scratch_for_top_half(a.size) or a.size <= columns.max_size
  proved require multiplier.room() >= room_for_top_half(a.size)
  claim is_top_half(value(out), value(a) * value(b), a.size)
  claim multiplier.room() == (old multiplier).room()
  claim never panics except ["deep recursion"]
  decreases a.size

  if a.size <= columns.max_size { return columns.multiply(edit out, a, b, a.size - 1) }

  // One whole product covers most of the upper columns. The two corners that it misses are smaller
  // cases of the same job (Mulders' method).
  corner = corner_size(a.size)
  rest = a.size - corner
  multiplier.multiply(edit scratch[..2 * rest], a[corner..], b[corner..])
  out.copy_from(scratch[..2 * rest].last_items(out.size))
  proof {
    all_but_corners(scratch[..2 * rest], a, b, corner)
    values.product_fits(b[rest..], a[..corner])
  }

  spec (first, second) = corners(a, b, corner)
  for side in 0..2 {
    spec to_come = (if side == 0 { first } else { 0 }) + if side < 2 { second } else { 0 }
    spec lost = value(a) * value(b) - value(out) * weight(a.size - 1) - weight(rest) * to_come

    invariant 0 <= lost <= (3 + side * corner) * weight(a.size)

    (top, bottom) = if side == 0 { (a[rest..], b[..corner]) } else { (b[rest..], a[..corner]) }

    // allow(deep-input): every level has under a third of the size.
    top_half(edit scratch[..corner + 1], top, bottom, edit scratch[corner + 1..], edit multiplier)
    proof {
      corner_counts(value(scratch[..corner + 1]), value(top) * value(bottom), corner, a.size)
      top_half_fits(value(out) + value(scratch[..corner + 1]), a, b)
    }

    carry = limbs.add(edit out, scratch[..corner + 1])
    proof values.carry_shows_range(out, carry)
    limbs.assert_fits(carry)
  }
}

fn corner_size(size: Size) -> Size { 3 * size / 10 }

// How many limbs of scratch space `subtract_multiple` needs for numbers of up to these sizes.
// It has to stay `inline`. See "Keeping games releasable" in README.md.
pub inline fn scratch_for_subtracting(factor_size: Size, divisor_size: Size) -> Int {
  size = wrapped.good_size(divisor_size + 1)
  if factor_size <= size / 2 { return factor_size + divisor_size }
  size + scratch_for_wrapped(factor_size, size)
}

// How many limbs of scratch space `multiply_wrapped` needs for a product of this size.
// It has to stay `inline`. See "Keeping games releasable" in README.md.
inline fn scratch_for_wrapped(factor_size: Size, size: Size) -> Int {
  wrapped.scratch_size(size) + if factor_size > size { size } else { 0 }
}

// How much room its multiplier needs, which is the most that `good_size(divisor_size + 1)` can be.
pub spec fn room_for_subtracting(divisor_size: Int) -> Int {
  if divisor_size < columns.max_size { 0 } else { divisor_size + wrapped.max_size_step }
}

// Subtracts factor * divisor from `rest`. That has to leave no more than a few times the divisor,
// since only so much of the product is worked out as that needs.
// It has to stay `internal`. See "Keeping games releasable" in README.md.
internal fn subtract_multiple(
  edit rest: [Limb],
  factor: [Limb],
  divisor: [Limb],
  edit scratch: [Limb],
  edit multiplier: any Multiplier,
) {
  require factor.size > 0, rest.size >= factor.size + divisor.size
  proved require scratch.size >= scratch_for_subtracting(factor.size, divisor.size)
  proved require multiplier.room() >= room_for_subtracting(divisor.size)
  proved require 0 <= value(rest) - value(factor) * value(divisor) <= 3 * value(divisor)
  claim value(rest) == value(old rest) - value(factor) * value(divisor)
  claim multiplier.room() == (old multiplier).room()
  claim never panics except ["deep recursion"]

  kept = divisor.size + 1
  size = wrapped.good_size(kept)
  low = factor.first_items(kept)
  spec product = value(factor) * value(divisor)
  proof {
    values.in_range(divisor)
    values.weights_grow(kept, size)
  }

  if kept <= columns.max_size {
    columns.multiply(edit scratch[..kept], low, divisor)
    proof low_factor_is_enough(value(scratch[..kept]), factor, value(divisor), kept)
  } else if factor.size <= size / 2 {
    multiplier.multiply(edit scratch[..factor.size + divisor.size], factor, divisor)
    proof {
      whole = scratch[..factor.size + divisor.size]
      values.cut_at(whole, kept)
    }
  } else {
    return subtract_wrapped(edit rest, size, factor, divisor, edit scratch, edit multiplier)
  }

  _borrow = limbs.subtract(edit rest[..kept], scratch[..kept])
  proof low_limbs_are_enough(rest[..kept], _borrow, old rest, value(scratch[..kept]), product)
  limbs.clear_from(edit rest, kept)
}

// Subtracts factor * divisor modulo B^size - 1, which is exact if what's left is less than that.
fn subtract_wrapped(
  edit rest: [Limb],
  size: Size,
  factor: [Limb],
  divisor: [Limb],
  edit scratch: [Limb],
  edit multiplier: any Multiplier,
) {
  require 0 < size <= rest.size
  spec left = value(old rest) - value(factor) * value(divisor)
  proved require size / 2 < factor.size, size / 2 < divisor.size <= size, multiplier.room() >= size
  proved require scratch.size >= size + scratch_for_wrapped(factor.size, size)
  proved require 0 <= left < weight(size) - 1
  claim value(rest) == left
  claim multiplier.room() == (old multiplier).room()
  claim never panics except ["deep recursion"]

  multiply_wrapped(edit scratch[..size], factor, divisor, edit scratch[size..], edit multiplier)
  product = scratch[..size]
  wrapped.add(edit rest[..size], rest[size..])
  spec folded = value(rest[..size])
  wrapped.subtract(edit rest[..size], product)
  proof {
    wrapped.top_wraps(old rest, size, folded)
    wrapped_is_enough(
      rest[..size],
      folded,
      value(old rest),
      value(product),
      value(factor) * value(divisor),
    )
  }

  // What's left is far smaller than all ones, so those are the other form of zero.
  is_zero = rest[..size].all(limb => limb == max_limb)
  limbs.clear_from(edit rest, if is_zero { 0 } else { size })
}

// Does what `wrapped.multiply` does, for a factor that may be longer than `out`.
fn multiply_wrapped(
  edit out: [Limb],
  factor: [Limb],
  divisor: [Limb],
  edit scratch: [Limb],
  edit multiplier: any Multiplier,
) {
  proved require out.size / 2 < factor.size, out.size / 2 < divisor.size <= out.size
  proved require scratch.size >= scratch_for_wrapped(factor.size, out.size)
  proved require multiplier.room() >= out.size
  claim wraps_to(value(out), value(factor) * value(divisor), out.size)
  claim multiplier.room() == (old multiplier).room()
  claim never panics except ["deep recursion"]

  size = out.size
  if factor.size <= size {
    return wrapped.multiply(edit out, factor, divisor, edit scratch, edit multiplier)
  }

  wrapped.set(edit scratch[..size], factor)
  spec short = value(scratch[..size])
  wrapped.multiply(edit out, scratch[..size], divisor, edit scratch[size..], edit multiplier)
  proof wrapped.factors_wrap(value(out), short, value(divisor), value(factor), value(divisor), size)
}
