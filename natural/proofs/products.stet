part of products

// What `add_middle_term` makes of the three products.
pub spec fn with_middle_term(outer: [Limb], half: Int, cross: [Limb], sign: Int) -> Int {
  require 0 <= 2 * half <= outer.size

  middle = value(outer[..2 * half])
    + value(outer[2 * half..])
    + if sign < 0 { -value(cross) } else { value(cross) }
  value(outer) + weight(half) * middle
}

// Karatsuba's identity, for factors that are cut at `half`.
pub proof fn three_products(
  outer: [Limb],
  half: Int,
  cross: [Limb],
  sign: Int,
  a: [Limb],
  b: [Limb],
) {
  require 0 <= half <= min(a.size, b.size), outer.size == a.size + b.size

  spec (a0, a1, b0, b1) = (value(a[..half]), value(a[half..]), value(b[..half]), value(b[half..]))

  require value(outer[..2 * half]) == a0 * b0, value(outer[2 * half..]) == a1 * b1
  require (if sign < 0 { value(cross) } else { -value(cross) }) == (a0 - a1) * (b0 - b1)

  claim with_middle_term(outer, half, cross, sign) == value(a) * value(b)
  claim 0 <= value(a) * value(b) < weight(outer.size)

  values.product_fits(a, b)
  values.cut_at(a, half)
  values.cut_at(b, half)
  values.cut_at(outer, 2 * half)
  values.weights_multiply(half, half)
}

proof fn middle_added(
  after: [Limb],
  before: [Limb],
  half: Int,
  middle: Int,
  carry: Int,
  carry_out: Int,
) {
  require 0 <= 3 * half <= before.size, after.size == before.size, after[..half] == before[..half]
  require value(after[half..3 * half]) + carry * weight(2 * half)
    == value(before[half..3 * half]) + middle
  require value(after[3 * half..]) + carry_out * weight(after.size - 3 * half)
    == value(before[3 * half..]) + carry
  require 0 <= value(before) + weight(half) * middle < weight(after.size)
  claim carry_out == 0, value(after) == value(before) + weight(half) * middle

  values.parts_carried(
    after[half..],
    2 * half,
    value(before[half..3 * half]) + middle,
    value(before[3 * half..]),
    carry,
    carry_out,
  )
  values.cut_at(before[half..], 2 * half)
  values.cut_at(before, half)
  values.parts_carried(
    after,
    half,
    value(before[..half]),
    value(before[half..]) + middle,
    0,
    carry_out,
  )
  values.carry_shows_range(after, carry_out)
}

// Before a piece's product has the last one's top added back, the sum is known to fit.
proof fn piece_fits(done: [Limb], long: [Limb], short: [Limb], start: Int, end: Int) {
  require 0 <= start <= end <= long.size, done.size == start + short.size
  require value(done) == value(long[..start]) * value(short)

  spec total = value(long[start..end]) * value(short) + value(done[start..])
  claim 0 <= total < weight(end - start + short.size)
  claim value(done[..start]) + weight(start) * total == value(long[..end]) * value(short)

  values.cut_at(long[..end], start)
  values.in_range(long[start..end])
  values.in_range(short)
  values.in_range(done[start..])
  values.weights_multiply(end - start, short.size)
}

// A piece is at most a third longer than the shorter factor, or else `columns` can take it.
proof fn pieces_are_short(long: Int, short: Int, piece_count: Int, piece_size: Int) {
  require 1 < short <= (long + 1) / 2
  require piece_count == max(
    2,
    if short < min_quarters_size {
      (long + columns.max_size - 1) / columns.max_size
    } else {
      (long + short / 2) / short
    },
  )
  require (piece_size - 1) * piece_count < long <= piece_size * piece_count
  claim 0 < piece_size < long
  claim if short < min_quarters_size {
    piece_size <= columns.max_size
  } else {
    3 * piece_size <= 4 * short
  }
}
