part of columns

// One lane's sums after some terms. `boths` may have wrapped, but the cross terms that are taken
// from it haven't, and together they make up the column.
spec fn sums_hold(lows: u64, highs: u64, boths: u64, term_count: Int, total: Int) -> Bool {
  opaque

  cross = boths -% lows -% highs
  lows <= term_count * base
    and highs <= term_count * base
    and cross <= term_count * 2 * base
    and lows + (cross << half_bits) + highs * base == total
}

proof fn add_term(lows: u64, highs: u64, boths: u64, count: Int, total: Int, x: Limb, y: Limb) {
  require 0 <= count < max_size, sums_hold(lows, highs, boths, count, total)

  spec (x_low, x_high) = (u64(x) & half_mask, u64(x) >> half_bits)
  spec (y_low, y_high) = (u64(y) & half_mask, u64(y) >> half_bits)
  claim sums_hold(
    lows +% rows.narrow_product(x_low, y_low),
    highs +% rows.narrow_product(x_high, y_high),
    boths +% rows.narrow_product(x_low +% x_high, y_low +% y_high),
    count + 1,
    total + x * y,
  )
}

// `found` has whole rows of the product's limbs from `first` on, and `out` is the start of those.
proof fn columns_found(out: [Limb], found: [Int], carry: Int, a: [Limb], b: [Limb], first: Int) {
  require first >= 0, out.size <= found.size, found[..out.size] == out
  require value(found) + carry * weight(found.size) == value(columns(a, b, first, found.size))
  claim is_part_of_product(out, a, b, first)

  size = out.size
  all = columns(a, b, first, found.size)
  values.cut_at(found, size)
  values.cut_at(all, size)
  values.weights_multiply(size, found.size - size)
  prove all[..size] == columns(a, b, first, size)
  wraps = value(found[size..]) + carry * weight(found.size - size) - value(all[size..])
  if first == 0 { bottom_found(out, wraps, a, b) }
  if first + size == a.size + b.size { top_found(out, wraps, a, b, first) }
}

proof fn bottom_found(out: [Limb], wraps: Int, a: [Limb], b: [Limb]) {
  require value(columns(a, b, 0, out.size)) == value(out) + wraps * weight(out.size)
  claim congruent(value(a) * value(b), value(out), weight(out.size))

  all = columns(a, b, 0, a.size + b.size + out.size)
  convolutions.columns_make_product(a, b, all.size)
  values.cut_at(all, out.size)
  values.differ_by(
    value(a) * value(b),
    value(out),
    weight(out.size),
    wraps + value(all[out.size..]),
  )
}

proof fn top_found(out: [Limb], wraps: Int, a: [Limb], b: [Limb], first: Int) {
  require first >= 0, first + out.size == a.size + b.size
  require value(columns(a, b, first, out.size)) == value(out) + wraps * weight(out.size)

  spec lost = value(a) * value(b) - value(out) * weight(first)
  claim 0 <= lost <= b.size * (base - 1) * (weight(first) - 1)

  all = columns(a, b, 0, a.size + b.size)
  convolutions.columns_make_product(a, b, all.size)
  convolutions.lower_columns_are_small(a, b, first)
  values.cut_at(all, first)
  prove all[..first] == columns(a, b, 0, first), all[first..] == columns(a, b, first, out.size)
  prove every k in 0..all.size { all[k] >= 0 } by {
    convolutions.column_in_range(a, b, k, base - 1)
  }

  values.not_negative(all[first..])
  values.product_fits(a, b)
  values.weights_multiply(first, out.size)
  prove value(all[first..]) < weight(out.size)
  values.carry_shows_range(out, wraps)
}
