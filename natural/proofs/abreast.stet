part of abreast

// The value of a lane's limbs below row i.
pub spec fn below(numbers: [Limbs], i: Int, lane: Int) -> Int {
  require i >= 0, 0 <= lane < lanes

  lane_value(numbers[..min(i, numbers.size)], lane)
}

pub proof fn next_row(numbers: [Limbs], i: Int, lane: Int) {
  require i >= 0, 0 <= lane < lanes

  spec limb = if i < numbers.size { numbers[i][lane] } else { 0 }
  claim below(numbers, i + 1, lane) == below(numbers, i, lane) + limb * weight(i)
  claim weight(i + 1) == base * weight(i)
  claim 0 <= below(numbers, i, lane) < weight(i)

  low = in_lane(numbers[..min(i, numbers.size)], lane)
  values.in_range(low)
  if i < numbers.size { values.next_limb(in_lane(numbers[..i + 1], lane), i) }
}

pub proof fn no_rows(numbers: [Limbs]) {
  claim every lane in 0..lanes { below(numbers, 0, lane) == 0 }
  claim weight(0) == 1
}

proof fn cut_lane(numbers: [Limbs], at: Int, lane: Int) {
  require 0 <= at <= numbers.size, 0 <= lane < lanes

  spec (low, high) = (lane_value(numbers[..at], lane), lane_value(numbers[at..], lane))
  claim lane_value(numbers, lane) == low + weight(at) * high

  values.cut_at(in_lane(numbers, lane), at)
  prove in_lane(numbers, lane)[..at] == in_lane(numbers[..at], lane)
  prove in_lane(numbers, lane)[at..] == in_lane(numbers[at..], lane)
}

proof fn changed_row(before: [Limbs], after: [Limbs], i: Int, lane: Int) {
  require 0 <= i < before.size, 0 <= lane < lanes, after == before.with_item_at(i, after[i])

  spec change = after[i][lane] - before[i][lane]
  claim lane_value(after, lane) == lane_value(before, lane) + change * weight(i)
  claim weight(i + 1) == base * weight(i)

  values.changed_limb(in_lane(before, lane), in_lane(after, lane), i)
}

// The number, or its negative if the sign is negative.
spec fn signed(sign: Int, number: Int) -> Int {
  if sign < 0 { -number } else { number }
}

spec fn are_distances(out: [Limbs], a: [Limbs], b: [Limbs], signs: Row<Int>) -> Bool {
  every lane in 0..lanes {
    lane_value(out, lane) == signed(signs[lane], lane_value(a, lane) - lane_value(b, lane))
  }
}

// Whether each sign is that of a - b, or else is 0 and the two are alike from row i up.
spec fn is_compared(a: [Limbs], b: [Limbs], i: Int, sign: Int, lane: Int) -> Bool {
  require i >= 0, 0 <= lane < lanes

  difference = lane_value(a, lane) - lane_value(b, lane)
  if sign == 0 {
    difference == below(a, i, lane) - below(b, i, lane)
  } else {
    signed(sign, difference) > 0
  }
}

// `out` holds a0 * b0 and then a1 * b1, and `cross` the product of the distances.
spec fn has_three_products(
  out: [Limbs],
  cross: [Limbs],
  a: [Limbs],
  b: [Limbs],
  sign: Int,
  lane: Int,
) -> Bool {
  opaque

  require 0 <= lane < lanes, cross.size <= out.size, cross.size / 2 <= min(a.size, b.size)

  half = cross.size / 2
  (a0, a1) = (lane_value(a[..half], lane), lane_value(a[half..], lane))
  (b0, b1) = (lane_value(b[..half], lane), lane_value(b[half..], lane))
  lane_value(out[..cross.size], lane) == a0 * b0
    and lane_value(out[cross.size..], lane) == a1 * b1
    and signed(sign, lane_value(cross, lane)) == (a0 - a1) * (b0 - b1)
}

proof fn three_products_found(
  out: [Limbs],
  cross: [Limbs],
  a_distances: [Limbs],
  b_distances: [Limbs],
  a: [Limbs],
  b: [Limbs],
  a_signs: Row<Int>,
  b_signs: Row<Int>,
  sign: Int,
  lane: Int,
) {
  spec half = cross.size / 2

  require 0 <= lane < lanes, cross.size <= out.size, half <= min(a.size, b.size)
  require are_distances(a_distances, a[..half], a[half..], a_signs),
    are_distances(b_distances, b[..half], b[half..], b_signs)
  require are_products(cross, a_distances, b_distances)
  require are_products(out[..cross.size], a[..half], b[..half]),
    are_products(out[cross.size..], a[half..], b[half..])
  require (sign < 0) == ((a_signs[lane] < 0) != (b_signs[lane] < 0))

  claim has_three_products(out, cross, a, b, sign, lane)
}

// What `add_middle_terms` adds up for a quarter, from the rows below i.
spec fn middle_sum(
  second: [Limbs],
  third: [Limbs],
  outer: [Limbs],
  cross: [Limbs],
  sign: Int,
  i: Int,
  lane: Int,
) -> Int {
  require i >= 0, 0 <= lane < lanes

  below(second, i, lane)
    + below(third, i, lane)
    + below(outer, i, lane)
    - signed(sign, below(cross, i, lane))
}

proof fn next_middle_sum(
  out: [Limbs],
  second: [Limbs],
  third: [Limbs],
  outer: [Limbs],
  cross: [Limbs],
  sign: Int,
  carry_in: Int,
  carry_out: Int,
  i: Int,
  lane: Int,
) {
  require 0 <= lane < lanes,
    0 <= i < out.size,
    second.size == out.size,
    third.size == out.size,
    cross.size == out.size
  require below(out, i, lane) + carry_in * weight(i)
    == middle_sum(second, third, outer, cross, sign, i, lane)

  spec outer_limb = if i < outer.size { outer[i][lane] } else { 0 }

  require out[i][lane] + carry_out * base
    == second[i][lane] + third[i][lane] + outer_limb + carry_in - signed(sign, cross[i][lane])

  claim below(out, i + 1, lane) + carry_out * weight(i + 1)
    == middle_sum(second, third, outer, cross, sign, i + 1, lane)

  next_row(out, i, lane)
  next_row(second, i, lane)
  next_row(third, i, lane)
  next_row(outer, i, lane)
  next_row(cross, i, lane)
}

// After `add_middle_terms`, only its two carries are missing from the product.
proof fn middle_terms_added(
  out: [Limbs],
  before: [Limbs],
  cross: [Limbs],
  a: [Limbs],
  b: [Limbs],
  half: Int,
  sign: Int,
  low_carry: Int,
  high_carry: Int,
  lane: Int,
) {
  spec whole = 2 * half

  require 0 <= lane < lanes,
    half > 0,
    a.size == b.size,
    before.size == 2 * a.size,
    out.size == before.size
  require cross.size == whole, 3 * half <= out.size <= 4 * half
  require has_three_products(before, cross, a, b, sign, lane)

  spec (first, second) = (before[..half], before[half..whole])
  spec (third, fourth) = (before[whole..whole + half], before[whole + half..])

  require out[..half] == first, out[whole + half..] == fourth
  require lane_value(out[half..whole], lane) + low_carry * weight(half)
    == middle_sum(second, third, first, cross[..half], sign, half, lane)
  require lane_value(out[whole..whole + half], lane) + high_carry * weight(half)
    == middle_sum(second, third, fourth, cross[half..], sign, half, lane)

  claim lane_value(out, lane) + low_carry * weight(whole) + high_carry * weight(whole + half)
    == lane_value(a, lane) * lane_value(b, lane)

  values.weights_multiply(half, half)
  values.weights_multiply(whole, half)
  cut_lane(a, half, lane)
  cut_lane(b, half, lane)
  cut_lane(cross, half, lane)
  cut_lane(before[..whole], half, lane)
  cut_lane(before[whole..], half, lane)
  cut_lane(out, whole, lane)
  cut_lane(out[..whole], half, lane)
  cut_lane(out[whole..], half, lane)
  (a0, a1) = (lane_value(a[..half], lane), lane_value(a[half..], lane))
  (b0, b1) = (lane_value(b[..half], lane), lane_value(b[half..], lane))
  middle = lane_value(out[half..whole], lane)
    + low_carry * weight(half)
    + weight(half) * (lane_value(out[whole..whole + half], lane) + high_carry * weight(half))
  x = weight(half)
  (p0, p1, p2, p3) = (
    lane_value(first, lane),
    lane_value(second, lane),
    lane_value(third, lane),
    lane_value(fourth, lane),
  )
  (low, high) =
    (signed(sign, lane_value(cross[..half], lane)), signed(sign, lane_value(cross[half..], lane)))
  prove p0 + x * p1 == a0 * b0, p2 + x * p3 == a1 * b1
  prove low + x * high == (a0 - a1) * (b0 - b1)
  prove middle_sum(second, third, first, cross[..half], sign, half, lane) == p1 + p2 + p0 - low
  prove middle_sum(second, third, fourth, cross[half..], sign, half, lane) == p1 + p2 + p3 - high
  prove lane_value(out, lane) + low_carry * weight(whole) + high_carry * weight(whole + half)
    == p0 + x * middle + x * x * x * p3
}

// Adding a carry to the rows from `at` on adds it to the whole, at that row's weight.
proof fn carry_added(
  after: [Limbs],
  before: [Limbs],
  at: Int,
  carry_in: Int,
  carry_out: Int,
  lane: Int,
) {
  require 0 <= lane < lanes,
    0 <= at <= before.size,
    after.size == before.size,
    after[..at] == before[..at]
  require lane_value(after[at..], lane) + carry_out * weight(after.size - at)
    == lane_value(before[at..], lane) + carry_in
  claim lane_value(after, lane) + carry_out * weight(after.size)
    == lane_value(before, lane) + carry_in * weight(at)

  cut_lane(after, at, lane)
  cut_lane(before, at, lane)
  values.weights_multiply(at, after.size - at)
}

proof fn nothing_carried_out(out: [Limbs], a: [Limbs], b: [Limbs], carry: Int, lane: Int) {
  require 0 <= lane < lanes, out.size == a.size + b.size
  require lane_value(out, lane) + carry * weight(out.size)
    == lane_value(a, lane) * lane_value(b, lane)
  claim lane_value(out, lane) == lane_value(a, lane) * lane_value(b, lane)

  values.product_fits(in_lane(a, lane), in_lane(b, lane))
}

spec fn are_packed(words: [Words], numbers: [Limbs]) -> Bool {
  words.size == numbers.size and every i in 0..words.size {
    every lane in 0..lanes { words[i][lane] == packed_halves(numbers[i][lane]) }
  }
}

// The low or the high halves of a lane's limbs.
spec fn halves_in(numbers: [Limbs], is_high: Bool, lane: Int) -> [Int] {
  opaque

  require 0 <= lane < lanes
  claim result.size == numbers.size
  claim every i in 0..numbers.size { result[i] == half_of(numbers[i][lane], is_high) }

  numbers.map(limbs => half_of(limbs[lane], is_high))
}

spec fn half_of(limb: Int, is_high: Bool) -> Int {
  if is_high { limb / (1 << half_bits) } else { limb % (1 << half_bits) }
}

proof fn packed_is_halves(words: [Words], numbers: [Limbs], lane: Int) {
  require 0 <= lane < lanes, are_packed(words, numbers)

  spec (low, high) = (halves_in(numbers, false, lane), halves_in(numbers, true, lane))
  claim convolutions.interleaves(coefficients(words, lane), low, high)
  claim every x in coefficients(words, lane) { 0 <= x <= half_mask }
  claim lane_value(numbers, lane) == value(low) + (value(high) << half_bits)

  prove in_lane(numbers, lane) == combined(1, low, 1 << half_bits, high)
}

// Each pair of a product's coefficients, as one sum for a limb.
spec fn paired(product: [Words], lane: Int) -> [Int] {
  opaque

  require 0 <= lane < lanes
  claim result.size == product.size / 2
  claim every i in 0..result.size {
    result[i] == product[2 * i][lane] + (product[2 * i + 1][lane] << half_bits)
  }

  range_list(0, product.size / 2)
    .map(i => product[2 * i][lane] + (product[2 * i + 1][lane] << half_bits))
}

// Each coefficient is less than 2^63, so the one that's found modulo 2^64 is exact.
proof fn leaf_is_exact(
  product: [Words],
  a_words: [Words],
  b_words: [Words],
  a: [Limbs],
  b: [Limbs],
  lane: Int,
) {
  require 0 <= lane < lanes, a.size <= max_leaf_size, b.size == a.size
  require are_packed(a_words, a),
    are_packed(b_words, b),
    polynomials.is_product(product, a_words, b_words)
  claim every k in 0..product.size { product[k][lane] < 1 << 63 }
  claim value(paired(product, lane)) == lane_value(a, lane) * lane_value(b, lane)

  packed_is_halves(a_words, a, lane)
  packed_is_halves(b_words, b, lane)
  (x, y) = (coefficients(a_words, lane), coefficients(b_words, lane))
  prove every k in 0..product.size {
    product[k][lane] == column(x, y, k) and column(x, y, k) < 1 << 63
  } by {
    convolutions.column_in_range(x, y, k, half_mask)
  }

  (x0, x1) = (halves_in(a, false, lane), halves_in(a, true, lane))
  (y0, y1) = (halves_in(b, false, lane), halves_in(b, true, lane))
  size = 2 * a.size
  evens = combined(1, columns(x0, y0, 0, size), 1, columns(x1, y1, -1, size))
  odds = combined(1, columns(x0, y1, 0, size), 1, columns(x1, y0, 0, size))
  prove every i in 0..size {
    paired(product, lane)[i] == evens[i] + (odds[i] << half_bits)
  } by {
    convolutions.even_and_odd(x, x0, x1, y, y0, y1, i)
  }

  prove paired(product, lane) == combined(1, evens, 1 << half_bits, odds)
  convolutions.columns_make_product(x0, y0, size)
  convolutions.columns_make_product(x0, y1, size)
  convolutions.columns_make_product(x1, y0, size)
  convolutions.moved_columns_make_product(x1, y1)
}

// Whether these limbs and a carry make up the product's first pairs of coefficients.
spec fn is_carried_to(found: [Limbs], carry: Int, product: [Words], lane: Int) -> Bool {
  require 0 <= lane < lanes, found.size <= product.size / 2

  carry <= 1 << 36
    and lane_value(found, lane) + carry * weight(found.size)
      == value(paired(product, lane)[..found.size])
}

proof fn next_pair(
  out: [Limbs],
  i: Int,
  carry_in: Int,
  carry_out: Int,
  product: [Words],
  lane: Int,
) {
  require 0 <= lane < lanes, 0 <= i < out.size, out.size == product.size / 2
  require is_carried_to(out[..i], carry_in, product, lane)
  require carry_out <= 1 << 36,
    out[i][lane] + carry_out * base == paired(product, lane)[i] + carry_in
  claim is_carried_to(out[..i + 1], carry_out, product, lane)
}
