// Karatsuba's method on several pairs of numbers at once, with a pair in each lane.
//
// Row i of a factor holds limb i of all its numbers. Lanes never meet, so a carry goes from one row
// to the next, and every instruction does the work of a whole row.

import ./limbs { Carry, Limb, half_bits, half_mask, limb_bits, max_limb }
import ./polynomials { Words, lower_half }
import ./rows { Row, lanes, row }

pub type Limbs = Row<Limb>

// Up to this many rows, a product is left to `polynomials`. It could take up to 64, but its work
// wouldn't fit in the processor's first cache.
const max_leaf_size = 40

// How many rows of scratch space `multiply` needs. It keeps about n, then n / 2, and so on.
pub fn scratch_size(size: Size) -> Int {
  if size <= max_leaf_size { 0 } else { 2 * size }
}

// How many rows of words `multiply` needs.
pub fn word_count(size: Size) -> Int {
  leaf_size = min(size, max_leaf_size)
  6 * leaf_size + polynomials.scratch_size(leaf_size)
}

// Sets `out` to a * b, in each lane. The step is that of `products.karatsuba`.
pub simd fn multiply(
  edit out: [Limbs],
  a: [Limbs],
  b: [Limbs],
  edit scratch: [Limbs],
  edit words: [Words],
) {
  require a.size > 0, a.size % 2 == 0, b.size == a.size, out.size == 2 * a.size
  decreases a.size

  if a.size <= max_leaf_size { return multiply_leaves(edit out, a, b, edit words) }

  half = lower_half(a.size)
  whole = 2 * half
  a_signs = set_distances(edit out[..half], a[..half], a[half..])
  b_signs = set_distances(edit out[half..whole], b[..half], b[half..])

  // allow(deep-input): every level halves the size.
  multiply(edit scratch[..whole], out[..half], out[half..whole], edit scratch[whole..], edit words)
  multiply(edit out[..whole], a[..half], b[..half], edit scratch[whole..], edit words)
  multiply(edit out[whole..], a[half..], b[half..], edit scratch[whole..], edit words)

  (low_carries, high_carries) = add_middle_terms(
    out[..half],
    edit out[half..whole],
    edit out[whole..whole + half],
    out[whole + half..],
    scratch[..half],
    scratch[half..whole],
    row(lane => a_signs[lane] ^ b_signs[lane]),
  )

  // The whole product fits, so whatever these two carry out of its top cancels.
  add_carries(edit out[whole..], low_carries)
  add_carries(edit out[whole + half..], high_carries)
}

// Sets `out` to |a - b|. Returns a row that's negative in just the lanes where a - b is.
inline fn set_distances(edit out: [Limbs], a: [Limbs], b: [Limbs]) -> Row<Int> {
  require out.size == a.size, b.size <= a.size

  var signs = [0; lanes]
  for i in reverse 0..a.size {
    other = row_or_zeros(b, i)
    signs = row(lane => if signs[lane] == 0 { a[i][lane] - other[lane] } else { signs[lane] })
    if not rows.in_any_lane(lane => signs[lane] == 0) { break }
  }

  var carries: Row<Carry> = [0; lanes]
  for i in 0..a.size {
    (x, y) = (a[i], row_or_zeros(b, i))
    (carries, out[i]) = carried(row(lane => {
      carries[lane] + if signs[lane] < 0 { y[lane] - x[lane] } else { x[lane] - y[lane] }
    }))
  }

  signs
}

// The four quarters hold a0 * b0 and then a1 * b1. This adds both to the middle quarters, and
// subtracts the halves of the distances' product, or adds them where `signs` is negative. Returns
// the carries out of the two quarters.
inline fn add_middle_terms(
  first: [Limbs],
  edit second: [Limbs],
  edit third: [Limbs],
  fourth: [Limbs],
  low: [Limbs],
  high: [Limbs],
  signs: Row<Int>,
) -> (Row<Carry>, Row<Carry>) {
  require second.size == first.size, third.size == first.size, fourth.size <= first.size
  require low.size == first.size, high.size == first.size

  var low_carries: Row<Carry> = [0; lanes], high_carries: Row<Carry> = [0; lanes]
  for i in 0..first.size {
    in_both = row(lane => second[i][lane] + third[i][lane])
    (bottom, top, low_cross, high_cross) = (first[i], row_or_zeros(fourth, i), low[i], high[i])
    (low_carries, second[i]) = carried(row(lane => {
      sum = in_both[lane] + bottom[lane] + low_carries[lane]
      if signs[lane] < 0 { sum + low_cross[lane] } else { sum - low_cross[lane] }
    }))

    (high_carries, third[i]) = carried(row(lane => {
      sum = in_both[lane] + top[lane] + high_carries[lane]
      if signs[lane] < 0 { sum + high_cross[lane] } else { sum - high_cross[lane] }
    }))
  }

  (low_carries, high_carries)
}

inline fn add_carries(edit numbers: [Limbs], first_carries: Row<Carry>) {
  var carries = first_carries
  for i in 0..numbers.size {
    if not rows.in_any_lane(lane => carries[lane] != 0) { break }
    (carries, numbers[i]) = carried(row(lane => numbers[i][lane] + carries[lane]))
  }
}

// Splits sums into what's carried and what stays.
pub inline fn carried(sums: Row<Int>) -> (Row<Carry>, Limbs) {
  (row<Carry>(lane => sums[lane] >> limb_bits), row<Limb>(lane => sums[lane] & max_limb))
}

inline fn row_or_zeros(numbers: [Limbs], i: Size) -> Limbs {
  if i < numbers.size { numbers[i] } else { [0; lanes] }
}

// A limb is too wide to multiply, so its halves become two coefficients of a polynomial.
simd fn multiply_leaves(edit out: [Limbs], a: [Limbs], b: [Limbs], edit words: [Words]) {
  require 0 < a.size <= max_leaf_size, a.size % 2 == 0, b.size == a.size, out.size == 2 * a.size
  require words.size >= word_count(a.size)

  (a_start, b_start, end) = (4 * a.size, 5 * a.size, 6 * a.size)
  for i in 0..a.size {
    words[a_start + i] = row(lane => packed_halves(a[i][lane]))
    words[b_start + i] = row(lane => packed_halves(b[i][lane]))
  }

  polynomials.multiply(
    edit words[..a_start],
    words[a_start..b_start],
    words[b_start..end],
    edit words[end..],
  )

  // A coefficient is less than 2^63, so `+%` never wraps.
  var carries = [u64(0); lanes]
  for i in 0..out.size {
    (even, odd) = (words[2 * i], words[2 * i + 1])
    sums = row(lane => even[lane] +% ((odd[lane] & half_mask) << half_bits) +% carries[lane])
    out[i] = row<Limb>(lane => Int(sums[lane] & max_limb))
    carries = row(lane => (sums[lane] >> limb_bits) + (odd[lane] >> half_bits))
  }
}

inline fn packed_halves(limb: Limb) -> u64 {
  (low, high) = limbs.halves(limb)
  polynomials.packed(low, high)
}
