// Products of which division needs only the top or the bottom, and which cost less than whole ones.

import ./columns
import ./limbs { Limb, max_limb }
import ./products { Multiplier }
import ./wrapped

// How many limbs of scratch space `top_half` needs for factors of this size.
pub fn scratch_for_top_half(size: Size) -> Int { 2 * (size - corner_size(size)) }

// Sets `out` to a * b / B^(n - 1), where both have n limbs. It leaves out most of the lower
// columns, and so falls short, but by less than n * B.
pub fn top_half(
  edit out: [Limb],
  a: [Limb],
  b: [Limb],
  edit scratch: [Limb],
  edit multiplier: any Multiplier,
) {
  require a.size > 0, b.size == a.size, out.size == a.size + 1
  decreases a.size

  if a.size <= columns.max_size { return columns.multiply(edit out, a, b, a.size - 1) }

  // One whole product covers most of the upper columns. The two corners that it misses are smaller
  // cases of the same job (Mulders' method).
  corner = corner_size(a.size)
  rest = a.size - corner
  multiplier.multiply(edit scratch[..2 * rest], a[corner..], b[corner..])
  out.copy_from(scratch[..2 * rest].last_items(out.size))
  for (top, bottom) in [(a[rest..], b[..corner]), (b[rest..], a[..corner])] {
    // allow(deep-input): every level has under a third of the size.
    top_half(edit scratch[..corner + 1], top, bottom, edit scratch[corner + 1..], edit multiplier)
    limbs.assert_fits(limbs.add(edit out, scratch[..corner + 1]))
  }
}

fn corner_size(size: Size) -> Size { 3 * size / 10 }

// How many limbs of scratch space `subtract_multiple` needs for numbers of up to these sizes.
pub fn scratch_for_subtracting(factor_size: Size, divisor_size: Size) -> Int {
  size = wrapped.good_size(divisor_size + 1)
  if factor_size <= size / 2 { return factor_size + divisor_size }
  size + wrapped.scratch_size(size) + if factor_size > size { size } else { 0 }
}

// Subtracts factor * divisor from `rest`. That has to leave no more than a few times the divisor,
// since only so much of the product is worked out as that needs.
pub fn subtract_multiple(
  edit rest: [Limb],
  factor: [Limb],
  divisor: [Limb],
  edit scratch: [Limb],
  edit multiplier: any Multiplier,
) {
  require factor.size > 0, rest.size >= factor.size + divisor.size

  kept = divisor.size + 1
  size = wrapped.good_size(kept)
  low = factor.first_items(kept)
  if kept <= columns.max_size {
    columns.multiply(edit scratch[..kept], low, divisor)
  } else if factor.size <= size / 2 {
    multiplier.multiply(edit scratch[..factor.size + divisor.size], factor, divisor)
  } else {
    return subtract_wrapped(edit rest, size, factor, divisor, edit scratch, edit multiplier)
  }

  _ = limbs.subtract(edit rest[..kept], scratch[..kept])
  rest[kept..].fill(0)
}

fn subtract_wrapped(
  edit rest: [Limb],
  size: Size,
  factor: [Limb],
  divisor: [Limb],
  edit scratch: [Limb],
  edit multiplier: any Multiplier,
) {
  require 0 < size <= rest.size
  decreases factor.size

  if factor.size > size {
    wrapped.set(edit scratch[..size], factor)

    // allow(deep-input): the factor is now short enough, so this happens once.
    return subtract_wrapped(
      edit rest,
      size,
      scratch[..size],
      divisor,
      edit scratch[size..],
      edit multiplier,
    )
  }

  wrapped.multiply(edit scratch[..size], factor, divisor, edit scratch[size..], edit multiplier)
  wrapped.add(edit rest[..size], rest[size..])
  wrapped.subtract(edit rest[..size], scratch[..size])
  rest[size..].fill(0)

  // What's left is far smaller than all ones, so those are the other form of zero.
  if rest[..size].all(limb => limb == max_limb) { rest.fill(0) }
}
