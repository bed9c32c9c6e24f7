// Schoolbook multiplication on vectors, for factors that are too short to cut into quarters, and
// for products of which only a part is wanted.
//
// Vectors multiply 32-bit numbers, so each limb is cut into two halves of 28 bits. A column of the
// product then needs the sums of low * low, of high * high, and of the cross terms. The last comes
// from (low + high) * (low + high), as in Karatsuba's method, which makes three multiplies and not
// four. Each lane adds up one column, and nothing is carried until the column is complete.

import ./limbs { Carry, Limb, half_bits, half_mask, limb_bits, max_limb }
import ./rows { Row, lanes, plus_multiples, row }

// The most limbs that a factor may have. Each adds nearly 2^57 to a column, so this has to be less
// than 128.
pub const max_size = 96

// Arrays are zeroed where they're declared, so factors of up to this size get smaller ones.
const max_small_size = 32

// Sets `out` to the limbs of a * b from index `first` on. Nothing is carried in from the columns
// below that one.
pub fn multiply(edit out: [Limb], a: [Limb], b: [Limb], first: Size = 0) {
  require a.size <= max_size, b.size <= max_size, first + out.size <= a.size + b.size

  if max(a.size, b.size) <= max_small_size {
    multiply_within<max_small_size>(edit out, a, b, first)
  } else {
    multiply_within<max_size>(edit out, a, b, first)
  }
}

simd fn multiply_within<capacity>(edit out: [Limb], a: [Limb], b: [Limb], first: Size) {
  require a.size <= capacity, b.size <= capacity, first + out.size <= a.size + b.size

  // The halves of `a` have zeros on either side, so that a vector can hang over their ends. These
  // are separate arrays because a loop that fills a record's fields isn't vectorized.
  var a_low = [u64(0); capacity + 2 * lanes], a_high = [u64(0); capacity + 2 * lanes]
  var b_low = [u64(0); capacity], b_high = [u64(0); capacity], b_both = [u64(0); capacity]
  for i, limb in a { (a_low[lanes + i], a_high[lanes + i]) = limbs.halves(limb) }
  for i, limb in b {
    (low, high) = limbs.halves(limb)
    (b_low[i], b_high[i], b_both[i]) = (low, high, low + high)
  }

  var carries: Row<Carry> = [0; lanes], parts_before = [u64(0); lanes]
  for at in 0..out.size by lanes {
    // `boths` can wrap, which does no harm, since the cross terms that are taken from it fit. The
    // other sums can't, and use `+%` to keep overflow guards out of the vector loops.
    var lows = [u64(0); lanes], highs = [u64(0); lanes], boths = [u64(0); lanes]
    column = first + at
    for j in max(0, column + 1 - a.size)..min(column + lanes, b.size) {
      in_a = lanes + column - j
      (low, high) = (row(lane => a_low[in_a + lane]), row(lane => a_high[in_a + lane]))
      lows = plus_multiples(lows, low, b_low[j])
      highs = plus_multiples(highs, high, b_high[j])
      boths = plus_multiples(boths, row(lane => low[lane] +% high[lane]), b_both[j])
    }

    // Each column gives a part to its own limb, and a part to the next.
    cross = row(lane => boths[lane] -% lows[lane] -% highs[lane])
    parts_out = row(lane => highs[lane] +% (cross[lane] >> half_bits))
    parts_in = rows.moved_up(parts_before, parts_out)
    sums = row(lane => lows[lane] +% ((cross[lane] & half_mask) << half_bits) +% parts_in[lane])
    parts_before = parts_out

    found = limbs.carry_along(
      edit carries,
      row<Carry>(lane => Int(sums[lane] >> limb_bits)),
      row<Limb>(lane => Int(sums[lane] & max_limb)),
    )

    if at + lanes <= out.size {
      for lane in 0..lanes { out[at + lane] = found[lane] }
    } else {
      for lane in 0..out.size - at { out[at + lane] = found[lane] }
    }
  }
}
