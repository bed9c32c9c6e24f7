// Schoolbook multiplication on vectors, for factors that are too short to cut into quarters.
//
// Vectors multiply 32-bit numbers, so each limb is cut into two halves of 28 bits. A column of the
// product then needs the sums of low * low, of high * high, and of the cross terms. The last comes
// from (low + high) * (low + high), as in Karatsuba's method, which makes three multiplies and not
// four. Each lane adds up one column, and nothing is carried until the column is complete.

import ./limbs { Limb, limb_bits, max_limb }
import ./rows { lanes }

// The most limbs that a factor may have. A column's cross terms add up to less than 2^57 for each
// limb, so this can't be more than 128.
pub const max_size = 32

const half_bits = limb_bits / 2
const half_mask: u64 = (1 << half_bits) - 1

// A factor's halves have `lanes` zeros on either side, so that a vector can hang over their ends.
const padded_size = max_size + 2 * lanes

type Halves = [u32; padded_size]

inline fn split(number: [Limb], edit low: Halves, edit high: Halves, edit both: Halves) {
  require number.size <= max_size

  for i in 0..number.size {
    low_half = u32(u64(number[i]) & half_mask)
    high_half = u32(u64(number[i]) >> half_bits)
    low[lanes + i] = low_half
    high[lanes + i] = high_half
    both[lanes + i] = low_half + high_half
  }
}

// Sets `out` to a * b.
pub simd fn multiply(edit out: [Limb], a: [Limb], b: [Limb]) {
  require a.size <= max_size, b.size <= max_size, out.size == a.size + b.size

  // These are separate arrays because a loop that fills a record's fields isn't vectorized.
  var a_low = [u32(0); padded_size], a_high = [u32(0); padded_size], a_both = [u32(0); padded_size]
  var b_low = [u32(0); padded_size], b_high = [u32(0); padded_size], b_both = [u32(0); padded_size]
  split(a, edit a_low, edit a_high, edit a_both)
  split(b, edit b_low, edit b_high, edit b_both)

  var carry: u64 = 0
  for first in 0..out.size by lanes {
    // `boths` can wrap, which does no harm, since the cross terms that are taken from it fit. The
    // other sums can't, and use `+%` to keep overflow guards out of the vector loops.
    var lows = [u64(0); lanes], highs = [u64(0); lanes], boths = [u64(0); lanes]
    for j in max(0, first + 1 - a.size)..min(first + lanes, b.size) {
      (in_a, in_b) = (lanes + first - j, lanes + j)
      for k in 0..lanes {
        lows[k] = lows[k] +% u64(a_low[in_a + k]) * u64(b_low[in_b])
        highs[k] = highs[k] +% u64(a_high[in_a + k]) * u64(b_high[in_b])
        boths[k] = boths[k] +% u64(a_both[in_a + k]) * u64(b_both[in_b])
      }
    }

    // Each column gives a part to its own limb, and a part to the next.
    var own = [u64(0); lanes], next = [u64(0); lanes]
    for k in 0..lanes {
      cross = boths[k] -% lows[k] -% highs[k]
      own[k] = lows[k] +% ((cross & half_mask) << half_bits)
      next[k] = highs[k] +% (cross >> half_bits)
    }

    for k in 0..min(lanes, out.size - first) {
      sum = own[k] +% carry
      out[first + k] = Int(sum & max_limb)
      carry = (sum >> limb_bits) +% next[k]
    }
  }
}
