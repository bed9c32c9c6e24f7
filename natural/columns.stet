// Schoolbook multiplication on vectors, for factors that are too short to cut into quarters, and
// for products of which only a part is wanted.
//
// Vectors multiply 32-bit numbers, so each limb is cut into two halves of 28 bits. A column of the
// product then needs the sums of low * low, of high * high, and of the cross terms. The last comes
// from (low + high) * (low + high), as in Karatsuba's method, which makes three multiplies and not
// four. Each lane adds up one column, and nothing is carried until the column is complete.

part proofs/columns

import ./convolutions { columns }
import ./limbs { Carry, Limb, half_bits, half_mask, limb_bits, max_limb }
import ./rows { Row, lanes, plus_multiples, row }
import ./values { base, congruent, row_base, row_value, value, weight }

// The most limbs that a factor may have. Each adds nearly 2^57 to a column, so this has to be less
// than 128.
pub const max_size = 96

// Arrays are zeroed where they're declared, so factors of up to this size get smaller ones.
const max_small_size = 32

// From the bottom, `out` has the product's lowest limbs. Up to the top, it has the rest of them,
// apart from what the columns below `first` would carry.
pub spec fn is_part_of_product(out: [Limb], a: [Limb], b: [Limb], first: Int) -> Bool {
  product = value(a) * value(b)
  lost = product - value(out) * weight(first)
  (first != 0 or congruent(product, value(out), weight(out.size)))
    and (first + out.size != a.size + b.size
      or 0 <= lost <= b.size * (base - 1) * (weight(first) - 1))
}

// Sets `out` to the limbs of a * b from index `first` on. Nothing is carried in from the columns
// below that one.
pub fn multiply(edit out: [Limb], a: [Limb], b: [Limb], first: Size = 0) {
  require a.size <= max_size, b.size <= max_size, first + out.size <= a.size + b.size
  claim is_part_of_product(out, a, b, first)
  claim never panics

  if max(a.size, b.size) <= max_small_size {
    multiply_within<max_small_size>(edit out, a, b, first)
  } else {
    multiply_within<max_size>(edit out, a, b, first)
  }
}

simd fn multiply_within<capacity>(edit out: [Limb], a: [Limb], b: [Limb], first: Size) {
  require a.size <= capacity, b.size <= capacity, first + out.size <= a.size + b.size
  claim is_part_of_product(out, a, b, first)
  claim never panics

  // The halves of `a` have zeros on either side, so that a vector can hang over their ends. These
  // are separate arrays because a loop that fills a record's fields isn't vectorized.
  var a_low = [u64(0); capacity + 2 * lanes], a_high = [u64(0); capacity + 2 * lanes]
  var b_low = [u64(0); capacity], b_high = [u64(0); capacity], b_both = [u64(0); capacity]
  for i, limb in a {
    invariant every k in 0..a_low.size {
      (a_low[k], a_high[k]) == limbs.halves(if lanes <= k < lanes + i { a[k - lanes] } else { 0 })
    }

    (a_low[lanes + i], a_high[lanes + i]) = limbs.halves(limb)
  }

  for i, limb in b {
    invariant every k in 0..i {
      (b_low[k], b_high[k]) == limbs.halves(b[k]) and b_both[k] == b_low[k] + b_high[k]
    }

    (low, high) = limbs.halves(limb)
    (b_low[i], b_high[i], b_both[i]) = (low, high, low + high)
  }

  var carries: Row<Carry> = [0; lanes], parts_before = [u64(0); lanes]
  spec var all_found: [Int] = []
  for at in 0..out.size by lanes {
    invariant all_found.size == at, every k in 0..min(at, out.size) { out[k] == all_found[k] }
    invariant parts_before[lanes - 1] <= (max_size + 1) * base
    invariant value(all_found) + (carries[lanes - 1] + parts_before[lanes - 1]) * weight(at)
      == value(columns(a, b, first, at))

    // `boths` can wrap, which does no harm, since the cross terms that are taken from it fit. The
    // other sums can't, and use `+%` to keep overflow guards out of the vector loops.
    var lows = [u64(0); lanes], highs = [u64(0); lanes], boths = [u64(0); lanes]
    column = first + at
    (start, end) = (max(0, column + 1 - a.size), min(column + lanes, b.size))
    prove every lane in 0..lanes {
      sums_hold(0, 0, 0, start, convolutions.column(a, b[..start], column + lane))
    } by {
      convolutions.outside_is_zero(a, b[..start], column + lane)
    }

    for j in start..end {
      invariant every lane in 0..lanes {
        sums_hold(
          lows[lane],
          highs[lane],
          boths[lane],
          j,
          convolutions.column(a, b[..j], column + lane),
        )
      }

      spec (old_lows, old_highs, old_boths) = (lows, highs, boths)
      in_a = lanes + column - j
      (low, high) = (row(lane => a_low[in_a + lane]), row(lane => a_high[in_a + lane]))
      lows = plus_multiples(lows, low, b_low[j])
      highs = plus_multiples(highs, high, b_high[j])
      boths = plus_multiples(boths, row(lane => low[lane] +% high[lane]), b_both[j])
      prove every lane in 0..lanes {
        sums_hold(
          lows[lane],
          highs[lane],
          boths[lane],
          j + 1,
          convolutions.column(a, b[..j + 1], column + lane),
        )
      } by {
        total = convolutions.column(a, b[..j], column + lane)
        x = convolutions.at(a, column + lane - j)
        prove (low[lane], high[lane]) == limbs.halves(x)
        add_term(old_lows[lane], old_highs[lane], old_boths[lane], j, total, x, b[j])
        convolutions.next_term(a, b, j, column + lane)
      }
    }

    spec totals = columns(a, b, column, lanes)
    spec carry_in = carries[lanes - 1] + parts_before[lanes - 1]
    prove every lane in 0..lanes {
      sums_hold(lows[lane], highs[lane], boths[lane], end, totals[lane])
    } by {
      convolutions.later_terms_are_zero(a, b, end, column + lane)
    }

    // Each column gives a part to its own limb, and a part to the next.
    cross = row(lane => boths[lane] -% lows[lane] -% highs[lane])
    parts_out = row(lane => highs[lane] +% (cross[lane] >> half_bits))
    parts_in = rows.moved_up(parts_before, parts_out)
    sums = row(lane => lows[lane] +% ((cross[lane] & half_mask) << half_bits) +% parts_in[lane])
    prove every lane in 0..lanes {
      parts_out[lane] <= (max_size + 1) * base
        and parts_out[lane] * base + lows[lane] + ((cross[lane] & half_mask) << half_bits)
          == totals[lane]
        and lows[lane] <= max_size * base
    } by {
      unfold sums_hold(lows[lane], highs[lane], boths[lane], end, totals[lane])
    }

    prove every lane in 0..lanes {
      sums[lane] < 255 * base
        and sums[lane] + parts_out[lane] * base == totals[lane] + parts_in[lane]
    }

    prove row_value(sums) + parts_out[lanes - 1] * row_base()
      == row_value(totals) + parts_before[lanes - 1]
    parts_before = parts_out

    found = limbs.carry_along(
      edit carries,
      row<Carry>(lane => Int(sums[lane] >> limb_bits)),
      row<Limb>(lane => Int(sums[lane] & max_limb)),
    )

    if at + lanes <= out.size {
      for lane in 0..lanes { out[at + lane] = found[lane] }
    } else {
      for lane in 0..out.size - at { out[at + lane] = found[lane] }
    }

    proof {
      carry_out = carries[lanes - 1] + parts_before[lanes - 1]
      so_far = columns(a, b, first, at + lanes)
      prove row_value(found) + carry_out * row_base() == row_value(totals) + carry_in
      prove so_far[..at] == columns(a, b, first, at), so_far[at..] == totals
      values.row_carried(all_found, found, so_far, carry_in, carry_out)
    }

    spec all_found = all_found + found
  }

  proof columns_found(out, all_found, carries[lanes - 1] + parts_before[lanes - 1], a, b, first)
}
