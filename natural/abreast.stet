// Karatsuba's method on several pairs of numbers at once, with a pair in each lane.
//
// Row i of a factor holds limb i of all its numbers. Lanes never meet, so a carry goes from one row
// to the next, and every instruction does the work of a whole row.

part proofs/abreast

import ./convolutions { column, columns }
import ./limbs { Carry, Limb, half_bits, half_mask, limb_bits, max_limb }
import ./polynomials { Words, coefficients, lower_half }
import ./rows { Row, lanes, row }
import ./values { base, combined, value, weight }

pub type Limbs = Row<Limb>

// The limbs of the number in one lane.
pub spec fn in_lane(numbers: [Limbs], lane: Int) -> [Int] {
  opaque

  require 0 <= lane < lanes
  claim result.size == numbers.size, every i in 0..numbers.size { result[i] == numbers[i][lane] }

  numbers.map(limbs => Int(limbs[lane]))
}

pub spec fn lane_value(numbers: [Limbs], lane: Int) -> Int {
  require 0 <= lane < lanes

  value(in_lane(numbers, lane))
}

// Whether `out` is a * b in each lane.
pub spec fn are_products(out: [Limbs], a: [Limbs], b: [Limbs]) -> Bool {
  opaque

  every lane in 0..lanes {
    lane_value(out, lane) == lane_value(a, lane) * lane_value(b, lane)
  }
}

// Up to this many rows, a product is left to `polynomials`. It could take up to 64, but its work
// wouldn't fit in the processor's first cache.
const max_leaf_size = 40

// How many rows of scratch space `multiply` needs. It keeps about n, then n / 2, and so on, and
// each of those may be rounded up.
pub fn scratch_size(size: Size) -> Int {
  if size <= max_leaf_size { 0 } else { 2 * size + size / 8 }
}

// How many rows of words `multiply` needs.
pub fn word_count(size: Size) -> Int {
  leaf_size = min(size, max_leaf_size)
  6 * leaf_size + polynomials.scratch_size(leaf_size)
}

// Sets `out` to a * b, in each lane. The step is that of `products.karatsuba`.
// It has to stay `internal`. See "Keeping games releasable" in README.md.
internal simd fn multiply(
  edit out: [Limbs],
  a: [Limbs],
  b: [Limbs],
  edit scratch: [Limbs],
  edit words: [Words],
) {
  require a.size > 0, a.size % 2 == 0, b.size == a.size, out.size == 2 * a.size
  proved require scratch.size >= scratch_size(a.size), words.size >= word_count(a.size)
  claim are_products(out, a, b)
  claim never panics except ["deep recursion"]
  decreases a.size

  if a.size <= max_leaf_size { return multiply_leaves(edit out, a, b, edit words) }

  half = lower_half(a.size)
  whole = 2 * half
  a_signs = set_distances(edit out[..half], a[..half], a[half..])
  b_signs = set_distances(edit out[half..whole], b[..half], b[half..])
  spec (a_distances, b_distances) = (out[..half], out[half..whole])

  // allow(deep-input): every level halves the size.
  multiply(edit scratch[..whole], out[..half], out[half..whole], edit scratch[whole..], edit words)
  multiply(edit out[..whole], a[..half], b[..half], edit scratch[whole..], edit words)
  multiply(edit out[whole..], a[half..], b[half..], edit scratch[whole..], edit words)

  signs = row(lane => a_signs[lane] ^ b_signs[lane])
  spec (products, cross) = (out, scratch[..whole])
  prove every lane in 0..lanes { has_three_products(products, cross, a, b, signs[lane], lane) } by {
    three_products_found(
      products,
      cross,
      a_distances,
      b_distances,
      a,
      b,
      a_signs,
      b_signs,
      signs[lane],
      lane,
    )
  }

  (low_carries, high_carries) = add_middle_terms(
    out[..half],
    edit out[half..whole],
    edit out[whole..whole + half],
    out[whole + half..],
    scratch[..half],
    scratch[half..whole],
    signs,
  )

  // The whole product fits, so whatever these two carry out of its top cancels.
  spec uncarried = out
  _low_out = add_carries(edit out[whole..], low_carries)
  spec half_carried = out
  _high_out = add_carries(edit out[whole + half..], high_carries)
  prove every lane in 0..lanes {
    lane_value(out, lane) == lane_value(a, lane) * lane_value(b, lane)
  } by {
    middle_terms_added(
      uncarried,
      products,
      cross,
      a,
      b,
      half,
      signs[lane],
      low_carries[lane],
      high_carries[lane],
      lane,
    )
    carry_added(half_carried, uncarried, whole, low_carries[lane], _low_out[lane], lane)
    carry_added(out, half_carried, whole + half, high_carries[lane], _high_out[lane], lane)
    nothing_carried_out(out, a, b, _low_out[lane] + _high_out[lane], lane)
  }
}

// Sets `out` to |a - b|. Returns a row that's negative in just the lanes where a - b is.
inline fn set_distances(edit out: [Limbs], a: [Limbs], b: [Limbs]) -> Row<Int> {
  require out.size == a.size, b.size <= a.size
  claim are_distances(out, a, b, result)
  claim never panics

  var signs = [0; lanes]
  for i in reverse 0..a.size {
    invariant every lane in 0..lanes { is_compared(a, b, i, signs[lane], lane) }

    other = row_or_zeros(b, i)
    signs = row(lane => if signs[lane] == 0 { a[i][lane] - other[lane] } else { signs[lane] })
    prove every lane in 0..lanes { is_compared(a, b, i, signs[lane], lane) } by {
      next_row(a, i, lane)
      next_row(b, i, lane)
    }

    if not rows.in_any_lane(lane => signs[lane] == 0) { break }
  }

  prove every lane in 0..lanes {
    signed(signs[lane], lane_value(a, lane) - lane_value(b, lane)) >= 0
  }

  var carries: Row<Carry> = [0; lanes]
  for i in 0..a.size {
    invariant every lane in 0..lanes {
      below(out, i, lane) + carries[lane] * weight(i)
        == signed(signs[lane], below(a, i, lane) - below(b, i, lane))
    }

    spec (before, carries_in) = (out, carries)
    (x, y) = (a[i], row_or_zeros(b, i))
    (carries, out[i]) = carried(row(lane => {
      carries[lane] + if signs[lane] < 0 { y[lane] - x[lane] } else { x[lane] - y[lane] }
    }))

    prove out[..i] == before[..i]
    prove every lane in 0..lanes {
      below(out, i + 1, lane) + carries[lane] * weight(i + 1)
        == signed(signs[lane], below(a, i + 1, lane) - below(b, i + 1, lane))
    } by {
      prove out[i][lane] + carries[lane] * base
        == carries_in[lane] + signed(signs[lane], x[lane] - y[lane])
      next_row(out, i, lane)
      next_row(a, i, lane)
      next_row(b, i, lane)
    }
  }

  prove every lane in 0..lanes { carries[lane] == 0 } by {
    next_row(a, a.size, lane)
    next_row(b, a.size, lane)
    values.carry_shows_range(in_lane(out, lane), carries[lane])
  }

  signs
}

// The four quarters hold a0 * b0 and then a1 * b1. This adds both to the middle quarters, and
// subtracts the halves of the distances' product, or adds them where `signs` is negative. Returns
// the carries out of the two quarters.
inline fn add_middle_terms(
  first: [Limbs],
  edit second: [Limbs],
  edit third: [Limbs],
  fourth: [Limbs],
  low: [Limbs],
  high: [Limbs],
  signs: Row<Int>,
) -> (Row<Carry>, Row<Carry>) {
  require second.size == first.size, third.size == first.size, fourth.size <= first.size
  require low.size == first.size, high.size == first.size
  spec size = first.size
  claim every lane in 0..lanes {
    lane_value(second, lane) + result.0[lane] * weight(size)
        == middle_sum(old second, old third, first, low, signs[lane], size, lane)
      and lane_value(third, lane) + result.1[lane] * weight(size)
        == middle_sum(old second, old third, fourth, high, signs[lane], size, lane)
  }

  claim never panics

  var low_carries: Row<Carry> = [0; lanes], high_carries: Row<Carry> = [0; lanes]
  for i in 0..first.size {
    invariant second[i..] == (old second)[i..], third[i..] == (old third)[i..]
    invariant every lane in 0..lanes {
      below(second, i, lane) + low_carries[lane] * weight(i)
        == middle_sum(old second, old third, first, low, signs[lane], i, lane)
    }

    invariant every lane in 0..lanes {
      below(third, i, lane) + high_carries[lane] * weight(i)
        == middle_sum(old second, old third, fourth, high, signs[lane], i, lane)
    }

    spec (second_before, third_before, low_in, high_in) = (second, third, low_carries, high_carries)
    in_both = row(lane => second[i][lane] + third[i][lane])
    (bottom, top, low_cross, high_cross) = (first[i], row_or_zeros(fourth, i), low[i], high[i])
    (low_carries, second[i]) = carried(row(lane => {
      sum = in_both[lane] + bottom[lane] + low_carries[lane]
      if signs[lane] < 0 { sum + low_cross[lane] } else { sum - low_cross[lane] }
    }))

    (high_carries, third[i]) = carried(row(lane => {
      sum = in_both[lane] + top[lane] + high_carries[lane]
      if signs[lane] < 0 { sum + high_cross[lane] } else { sum - high_cross[lane] }
    }))

    prove second[..i] == second_before[..i], third[..i] == third_before[..i]
    prove every lane in 0..lanes {
      below(second, i + 1, lane) + low_carries[lane] * weight(i + 1)
        == middle_sum(old second, old third, first, low, signs[lane], i + 1, lane)
    } by {
      next_middle_sum(
        second,
        old second,
        old third,
        first,
        low,
        signs[lane],
        low_in[lane],
        low_carries[lane],
        i,
        lane,
      )
    }

    prove every lane in 0..lanes {
      below(third, i + 1, lane) + high_carries[lane] * weight(i + 1)
        == middle_sum(old second, old third, fourth, high, signs[lane], i + 1, lane)
    } by {
      next_middle_sum(
        third,
        old second,
        old third,
        fourth,
        high,
        signs[lane],
        high_in[lane],
        high_carries[lane],
        i,
        lane,
      )
    }
  }

  (low_carries, high_carries)
}

// Returns the carries out of the top.
inline fn add_carries(edit numbers: [Limbs], first_carries: Row<Carry>) -> Row<Carry> {
  claim every lane in 0..lanes {
    lane_value(numbers, lane) + result[lane] * weight(numbers.size)
      == lane_value(old numbers, lane) + first_carries[lane]
  }

  claim never panics

  var carries = first_carries
  for i in 0..numbers.size {
    if not rows.in_any_lane(lane => carries[lane] != 0) { break }
    spec (before, carries_in) = (numbers, carries)
    (carries, numbers[i]) = carried(row(lane => numbers[i][lane] + carries[lane]))
    prove every lane in 0..lanes {
      lane_value(numbers, lane) + carries[lane] * weight(i + 1)
        == lane_value(old numbers, lane) + first_carries[lane]
    } by {
      changed_row(before, numbers, i, lane)
    }
  }

  carries
}

// Splits sums into what's carried and what stays.
pub inline fn carried(sums: Row<Int>) -> (Row<Carry>, Limbs) {
  claim every lane in 0..lanes { result.0[lane] * base + result.1[lane] == sums[lane] }

  (row<Carry>(lane => sums[lane] >> limb_bits), row<Limb>(lane => sums[lane] & max_limb))
}

inline fn row_or_zeros(numbers: [Limbs], i: Size) -> Limbs {
  if i < numbers.size { numbers[i] } else { [0; lanes] }
}

// A limb is too wide to multiply, so its halves become two coefficients of a polynomial.
simd fn multiply_leaves(edit out: [Limbs], a: [Limbs], b: [Limbs], edit words: [Words]) {
  require 0 < a.size <= max_leaf_size, a.size % 2 == 0, b.size == a.size, out.size == 2 * a.size
  require words.size >= word_count(a.size)
  claim are_products(out, a, b)
  claim never panics except ["deep recursion"]

  (a_start, b_start, end) = (4 * a.size, 5 * a.size, 6 * a.size)
  for i in 0..a.size {
    invariant are_packed(words[a_start..a_start + i], a[..i]),
      are_packed(words[b_start..b_start + i], b[..i])

    words[a_start + i] = row(lane => packed_halves(a[i][lane]))
    words[b_start + i] = row(lane => packed_halves(b[i][lane]))
  }

  spec (a_words, b_words) = (words[a_start..b_start], words[b_start..end])

  polynomials.multiply(
    edit words[..a_start],
    words[a_start..b_start],
    words[b_start..end],
    edit words[end..],
  )

  // A coefficient is less than 2^63, so `+%` never wraps.
  spec product = words[..a_start]
  prove every lane in 0..lanes {
    value(paired(product, lane)) == lane_value(a, lane) * lane_value(b, lane)
      and every k in 0..product.size { product[k][lane] < 1 << 63 }
  } by {
    leaf_is_exact(product, a_words, b_words, a, b, lane)
  }

  var carries = [u64(0); lanes]
  for i in 0..out.size {
    invariant every lane in 0..lanes { is_carried_to(out[..i], carries[lane], product, lane) }

    spec (before, carries_in) = (out, carries)
    (even, odd) = (words[2 * i], words[2 * i + 1])
    sums = row(lane => even[lane] +% ((odd[lane] & half_mask) << half_bits) +% carries[lane])
    out[i] = row<Limb>(lane => Int(sums[lane] & max_limb))
    carries = row(lane => (sums[lane] >> limb_bits) + (odd[lane] >> half_bits))
    prove every lane in 0..lanes { is_carried_to(out[..i + 1], carries[lane], product, lane) } by {
      prove carries[lane] <= 1 << 36,
        out[i][lane] + carries[lane] * base == paired(product, lane)[i] + carries_in[lane]
      next_pair(out, i, carries_in[lane], carries[lane], product, lane)
    }
  }

  prove every lane in 0..lanes {
    lane_value(out, lane) == lane_value(a, lane) * lane_value(b, lane)
  } by {
    nothing_carried_out(out, a, b, carries[lane], lane)
  }
}

inline fn packed_halves(limb: Limb) -> u64 {
  (low, high) = limbs.halves(limb)
  polynomials.packed(low, high)
}
