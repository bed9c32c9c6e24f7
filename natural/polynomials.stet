// Karatsuba's method on short polynomials, with a separate product in each lane. This is where
// large products and conversions spend most of their time.
//
// A factor has two coefficients in each word, and a product has one. Nothing is carried, and the
// arithmetic is modulo 2^64. Terms do wrap on the way, but a coefficient of the product is exact as
// long as it fits by itself. The factors' coefficients have to stay within the 32 bits that vectors
// can multiply, and each step of the method adds a bit to them.

part proofs/polynomials

import ./convolutions { column, is_sum }
import ./rows { Row, lanes, row }

pub type Words = Row<u64>

// Up to this many words in a factor, a product takes two steps and has no loops.
const max_unrolled_size = 16

const max_steps = 4

// The most words that a factor may have, and the most bits that each coefficient may have.
pub const max_size = max_unrolled_size << (max_steps - 2)
pub const coefficient_bits = 32 - max_steps

pub inline fn packed(even: u64, odd: u64) -> u64 { even | (odd << 32) }

// The coefficients of the factor in one lane.
pub spec fn coefficients(words: [Words], lane: Int) -> [Int] {
  opaque

  require 0 <= lane < lanes
  claim result.size == 2 * words.size
  claim every k in 0..result.size { result[k] == unpacked(words[k / 2][lane], k) }

  range_list(0, 2 * words.size).map(k => unpacked(words[k / 2][lane], k))
}

pub spec fn unpacked(word: u64, k: Int) -> Int {
  if k % 2 == 0 { word & 0xffff_ffff } else { word >> 32 }
}

pub spec fn are_below(words: [Words], limit: Int) -> Bool {
  every i in 0..words.size {
    every lane in 0..lanes {
      (words[i][lane] & 0xffff_ffff) < limit and (words[i][lane] >> 32) < limit
    }
  }
}

// What a factor's coefficients have to be below. It leaves a bit for each step that's still to
// come.
pub spec fn limit_for(size: Int) -> Int {
  bits_gained = if size <= max_unrolled_size {
    2
  } else if size <= 2 * max_unrolled_size {
    1
  } else {
    0
  }

  1 << (coefficient_bits + bits_gained)
}

// Whether the two are the same modulo 2^64.
pub spec fn truncates_to(exact: Int, word: Int) -> Bool { (exact - word) % (1 << 64) == 0 }

// Whether `out` is a * b in each lane, modulo 2^64.
pub spec fn is_product(out: [Words], a: [Words], b: [Words]) -> Bool {
  every lane in 0..lanes {
    holds_columns(out, lane, coefficients(a, lane), coefficients(b, lane))
  }
}

// Where a factor is cut in two. Sizes are always even, which halves the amount of unrolled code.
pub fn lower_half(size: Size) -> Size { (size + 3) / 4 * 2 }

// How many rows of scratch space `multiply` needs.
pub fn scratch_size(size: Size) -> Size { 4 * size }

// How many it really uses.
pub spec fn scratch_needed(size: Int) -> Int {
  if size <= max_unrolled_size {
    0
  } else if size <= 2 * max_unrolled_size {
    2 * size + 4
  } else {
    3 * size + 10
  }
}

// Sets `out` to a * b. Its last coefficient is always zero.
// It has to stay `internal`. See "Keeping games releasable" in README.md.
internal simd fn multiply(edit out: [Words], a: [Words], b: [Words], edit scratch: [Words]) {
  require 0 < a.size <= max_size, a.size % 2 == 0, b.size == a.size, out.size == 4 * a.size
  proved require scratch.size >= scratch_needed(a.size)
  proved require are_below(a, limit_for(a.size)), are_below(b, limit_for(a.size))
  claim is_product(out, a, b)
  claim never panics except ["deep recursion"]
  decreases a.size

  match a.size {
    2 => return multiply_unrolled<1>(edit out, a, b)
    4 => return multiply_unrolled<2>(edit out, a, b)
    6 => return multiply_unrolled<3>(edit out, a, b)
    8 => return multiply_unrolled<4>(edit out, a, b)
    10 => return multiply_unrolled<5>(edit out, a, b)
    12 => return multiply_unrolled<6>(edit out, a, b)
    14 => return multiply_unrolled<7>(edit out, a, b)
    16 => return multiply_unrolled<8>(edit out, a, b)
    else => {}
  }

  // The sums borrow `out`, which has no other use yet.
  half = lower_half(a.size)
  (quarter, middle) = (2 * half, 4 * half)
  add_halves(edit out[..half], a[..half], a[half..])
  add_halves(edit out[half..quarter], b[..half], b[half..])
  spec (a_sum, b_sum) = (out[..half], out[half..quarter])
  multiply(edit scratch[..middle], out[..half], out[half..quarter], edit scratch[middle..])
  spec of_sums = scratch[..middle]

  multiply(edit out[..middle], a[..half], b[..half], edit scratch[middle..])
  multiply(edit out[middle..], a[half..], b[half..], edit scratch[middle..])
  spec outer = out
  add_middle_term(
    out[..quarter],
    edit out[quarter..middle],
    edit out[middle..middle + quarter],
    out[middle + quarter..],
    scratch[..quarter],
    scratch[quarter..middle],
  )

  prove every lane in 0..lanes {
    holds_columns(out, lane, coefficients(a, lane), coefficients(b, lane))
  } by {
    halves_added(a_sum, a, lane)
    halves_added(b_sum, b, lane)

    karatsuba_step(
      out,
      outer,
      of_sums,
      lane,
      coefficients(a, lane),
      coefficients(b, lane),
      coefficients(a_sum, lane),
      coefficients(b_sum, lane),
    )
  }
}

inline fn add_halves(edit out: [Words], low: [Words], high: [Words]) {
  require out.size == low.size, high.size <= low.size
  claim every i in 0..out.size {
    every lane in 0..lanes {
      out[i][lane] == low[i][lane] +% if i < high.size { high[i][lane] } else { 0 }
    }
  }

  for i in 0..high.size { out[i] = plus(low[i], high[i]) }
  for i in high.size..low.size { out[i] = low[i] }
}

// The four quarters hold a0 * b0 and then a1 * b1. This takes both from the halves of
// (a0 + a1) * (b0 + b1), and adds what's left to the middle quarters.
inline fn add_middle_term(
  first: [Words],
  edit second: [Words],
  edit third: [Words],
  fourth: [Words],
  low: [Words],
  high: [Words],
) {
  require second.size == first.size, third.size == first.size, fourth.size <= first.size
  require low.size == first.size, high.size == first.size
  claim every i in 0..first.size {
    has_middle_terms(
      second[i],
      third[i],
      first[i],
      (old second)[i],
      (old third)[i],
      if i < fourth.size { fourth[i] } else { [0; lanes] },
      low[i],
      high[i],
    )
  }

  for i in 0..first.size {
    top = if i < fourth.size { fourth[i] } else { [0; lanes] }
    in_both = minus(second[i], third[i])
    second[i] = plus(minus(low[i], first[i]), in_both)
    third[i] = minus(minus(high[i], top), in_both)
  }
}

// This step splits each factor into its even and its odd coefficients.
simd fn multiply_unrolled<half>(edit out: [Words], a: [Words], b: [Words]) {
  require a.size == 2 * half, b.size == 2 * half, out.size == 8 * half
  proved require are_below(a, 1 << 30), are_below(b, 1 << 30)
  claim is_product(out, a, b)
  claim never panics

  evens = product_of_parts<half>(a, b, :even)
  odds = product_of_parts<half>(a, b, :odd)
  boths = product_of_parts<half>(a, b, :both)
  for i in 0..4 * half {
    invariant every k in 0..2 * i { is_coefficient(out[k], a, b, k) }

    out[2 * i] = if i == 0 { evens[i] } else { plus(evens[i], odds[i - 1]) }
    out[2 * i + 1] = minus(minus(boths[i], evens[i]), odds[i])
    proof coefficients_found(out[2 * i], out[2 * i + 1], evens, odds, boths, a, b, i)
  }

  proof all_coefficients_found(out, a, b)
}

// Which of a word's two coefficients is multiplied, or their sum.
type Part = even | odd | both

// Puts a part in the word's low 32 bits.
inline fn part_of(word: u64, part: Part) -> u64 {
  match part {
    :even => word
    :odd => word >> 32
    :both => word +% (word >> 32)
  }
}

// Multiplies one part of each word. It takes the same step as `multiply`, over three schoolbook
// products.
inline fn product_of_parts<half>(a: [Words], b: [Words], part: Part) -> [Words; 4 * half] {
  require a.size == 2 * half, b.size == 2 * half
  proved require are_below(a, 1 << 30), are_below(b, 1 << 30)
  claim is_product_of_parts(result, a, b, part)

  (a0, b0) = (parts<half>(a[..half], part), parts<half>(b[..half], part))
  var out = [[u64(0); lanes]; 4 * half]
  for i in 0..2 * half {
    invariant every k in 0..i { is_narrow_column(out[k], a0, b0, k) }

    out[i] = coefficient(a0, b0, i)
  }

  (a1, b1) = (parts<half>(a[half..], part), parts<half>(b[half..], part))
  for i in 0..2 * half {
    invariant every k in 0..2 * half { is_narrow_column(out[k], a0, b0, k) }
    invariant every k in 0..i { is_narrow_column(out[2 * half + k], a1, b1, k) }

    out[2 * half + i] = coefficient(a1, b1, i)
  }

  var a_sum = copy a0, b_sum = copy b0
  for i in 0..half {
    (a_sum[i], b_sum[i]) = (plus(a0[i], a1[i]), plus(b0[i], b1[i]))
  }

  spec outer = out
  proof {
    parts_added(a_sum, a0, a1, a, part)
    parts_added(b_sum, b0, b1, b, part)
  }

  for i in 0..half {
    invariant every k in 0..4 * half {
      if half <= k < half + i or 2 * half <= k < 2 * half + i {
        is_part_column(out[k], a, b, part, k)
      } else {
        out[k] == outer[k]
      }
    }

    (low, high) = (coefficient(a_sum, b_sum, i), coefficient(a_sum, b_sum, half + i))
    in_both = minus(out[half + i], out[2 * half + i])
    out[half + i] = plus(minus(low, out[i]), in_both)
    out[2 * half + i] = minus(minus(high, out[3 * half + i]), in_both)
    proof middle_columns_found(
      out[half + i],
      out[2 * half + i],
      outer,
      low,
      high,
      a,
      b,
      part,
      a0,
      a1,
      a_sum,
      b0,
      b1,
      b_sum,
      i,
    )
  }

  proof outer_columns_found(out, outer, a, b, part, a0, a1, a_sum, b0, b1, b_sum)
  out
}

inline fn parts<size>(words: [Words], part: Part) -> [Words; size] {
  require words.size == size
  claim are_parts(result, words, part)

  var found = [[u64(0); lanes]; size]
  for i in 0..size { found[i] = row(lane => part_of(words[i][lane], part)) }
  found
}

// One coefficient of a * b.
inline fn coefficient<size>(a: [Words; size], b: [Words; size], degree: Int) -> Words {
  claim is_narrow_column(result, a, b, degree) by { factors_swapped(result, a, b, degree) }

  var sum = [u64(0); lanes]
  for i in 0..size {
    proof next_narrow_term(sum, b, a, i, degree)
    if 0 <= degree - i < size { sum = plus(sum, times(a[i], b[degree - i])) }
  }

  sum
}

inline fn plus(a: Words, b: Words) -> Words { row(lane => a[lane] +% b[lane]) }

inline fn minus(a: Words, b: Words) -> Words { row(lane => a[lane] -% b[lane]) }

inline fn times(a: Words, b: Words) -> Words { row(lane => rows.narrow_product(a[lane], b[lane])) }
