part of partial_products

// What's left of a * b for the corners, once the whole product and its dropped limbs are out.
spec fn corners(a: [Limb], b: [Limb], corner: Int) -> (Int, Int) {
  require 0 <= corner <= a.size, b.size == a.size

  rest = a.size - corner
  (value(a[rest..]) * value(b[..corner]), value(b[rest..]) * value(a[..corner]))
}

proof fn all_but_corners(whole: [Limb], a: [Limb], b: [Limb], corner: Int) {
  spec size = a.size
  spec rest = size - corner

  require b.size == size, 0 < corner < rest, whole.size == 2 * rest
  require value(whole) == value(a[corner..]) * value(b[corner..])

  spec kept = value(whole[whole.size - (size + 1)..]) * weight(size - 1)
  spec lost =
    value(a) * value(b) - kept - weight(rest) * (corners(a, b, corner).0 + corners(a, b, corner).1)
  claim 0 <= lost <= 3 * weight(size)

  dropped = whole.size - (size + 1)
  (a_low, b_low) = (value(a[..corner]), value(b[..corner]))
  values.cut_at(whole, dropped)
  values.weights_multiply(corner, corner)
  values.weights_multiply(2 * corner, dropped)
  prove value(a) * value(b)
    == weight(2 * corner) * value(whole) + value(a) * b_low + a_low * (value(b) - b_low)
  prove weight(2 * corner) * value(whole) == weight(2 * corner) * value(whole[..dropped]) + kept

  // Each factor's top is in a corner, so only the limbs below it are in what's lost.
  values.cut_at(a, rest)
  values.cut_at(b, rest)
  prove lost
    == weight(2 * corner) * value(whole[..dropped])
      + value(a[..rest]) * b_low
      + a_low * (value(b[..rest]) - b_low)

  values.in_range(whole[..dropped])
  values.product_fits(a[..rest], b[..corner])
  values.product_fits(a[..corner], b[..rest])
  values.in_range(a[..corner])
  prove value(b[..rest]) - b_low >= 0
}

// Adding a corner takes nearly all of it off what's lost. The total can't pass the whole product.
proof fn corner_counts(found: Int, top: Int, corner: Int, size: Int) {
  require 0 < corner <= size, is_top_half(found, top, corner)

  spec lost = weight(size - corner) * top - found * weight(size - 1)
  claim 0 <= lost <= corner * weight(size)
}

proof fn top_half_fits(total: Int, a: [Limb], b: [Limb]) {
  require a.size > 0, b.size == a.size, total * weight(a.size - 1) <= value(a) * value(b)
  claim total < weight(a.size + 1)

  values.product_fits(a, b)
  values.weights_multiply(a.size - 1, a.size + 1)
}

// A small difference can be found from the low limbs of both numbers.
proof fn low_limbs_are_enough(found: [Limb], borrow: Int, rest: [Limb], low: Int, product: Int) {
  require found.size <= rest.size, congruent(product, low, weight(found.size))
  require value(found) + borrow * weight(found.size) == value(rest[..found.size]) - low
  require 0 <= value(rest) - product < weight(found.size)
  claim value(found) == value(rest) - product

  values.cut_at(rest, found.size)
  values.carry_shows_range(
    found,
    borrow + value(rest[found.size..]) - times_apart(product, low, weight(found.size)),
  )
}

// A factor's limbs above `size` don't reach the product's first `size` limbs.
proof fn low_factor_is_enough(low: Int, factor: [Limb], divisor: Int, size: Int) {
  spec cut = min(size, factor.size)

  require size >= 0, congruent(value(factor[..cut]) * divisor, low, weight(size))

  claim congruent(value(factor) * divisor, low, weight(size))

  if cut < factor.size {
    values.cut_at(factor, size)
    times = times_apart(value(factor[..cut]) * divisor, low, weight(size))
      + value(factor[size..]) * divisor
    differ_by(value(factor) * divisor, low, weight(size), times)
  }
}

// A small difference is the wrapped one, unless that's all ones.
proof fn wrapped_is_enough(found: [Limb], folded: Int, rest: Int, low: Int, product: Int) {
  spec size = found.size

  require wraps_to(value(found), folded - low, size),
    wraps_to(folded, rest, size),
    wraps_to(low, product, size)
  require 0 <= rest - product < weight(size) - 1

  claim rest - product == if every limb in found { limb == max_limb } { 0 } else { value(found) }

  modulus = weight(size) - 1
  times = times_apart(value(found), folded - low, modulus)
    + times_apart(folded, rest, modulus)
    - times_apart(low, product, modulus)
  values.in_range(found)
  values.largest_number(found)
  prove value(found) - (rest - product) == times * modulus
}
