// Karatsuba's method on short polynomials, with a separate product in each lane. This is where
// large products and conversions spend most of their time.
//
// A factor has two coefficients in each word, and a product has one. Nothing is carried, and the
// arithmetic is modulo 2^64. Terms do wrap on the way, but a coefficient of the product is exact as
// long as it fits by itself. The factors' coefficients have to stay within the 32 bits that vectors
// can multiply, and each step of the method adds a bit to them.

import ./rows { Row, lanes, row }

pub type Words = Row<u64>

// Up to this many words in a factor, a product takes two steps and has no loops.
const max_unrolled_size = 16

const max_steps = 4

// The most words that a factor may have, and the most bits that each coefficient may have.
pub const max_size = max_unrolled_size << (max_steps - 2)
pub const coefficient_bits = 32 - max_steps

pub inline fn packed(even: u64, odd: u64) -> u64 { even | (odd << 32) }

// Where a factor is cut in two. Sizes are always even, which halves the amount of unrolled code.
pub fn lower_half(size: Size) -> Size { (size + 3) / 4 * 2 }

// How many rows of scratch space `multiply` needs.
pub fn scratch_size(size: Size) -> Size { 4 * size }

// Sets `out` to a * b. Its last coefficient is always zero.
pub simd fn multiply(edit out: [Words], a: [Words], b: [Words], edit scratch: [Words]) {
  require 0 < a.size <= max_size, a.size % 2 == 0, b.size == a.size, out.size == 4 * a.size
  decreases a.size

  match a.size {
    2 => return multiply_unrolled<1>(edit out, a, b)
    4 => return multiply_unrolled<2>(edit out, a, b)
    6 => return multiply_unrolled<3>(edit out, a, b)
    8 => return multiply_unrolled<4>(edit out, a, b)
    10 => return multiply_unrolled<5>(edit out, a, b)
    12 => return multiply_unrolled<6>(edit out, a, b)
    14 => return multiply_unrolled<7>(edit out, a, b)
    16 => return multiply_unrolled<8>(edit out, a, b)
    else => {}
  }

  // The sums borrow `out`, which has no other use yet.
  half = lower_half(a.size)
  (quarter, middle) = (2 * half, 4 * half)
  add_halves(edit out[..half], a[..half], a[half..])
  add_halves(edit out[half..quarter], b[..half], b[half..])
  multiply(edit scratch[..middle], out[..half], out[half..quarter], edit scratch[middle..])

  multiply(edit out[..middle], a[..half], b[..half], edit scratch[middle..])
  multiply(edit out[middle..], a[half..], b[half..], edit scratch[middle..])
  add_middle_term(
    edit out[..quarter],
    edit out[quarter..middle],
    edit out[middle..middle + quarter],
    out[middle + quarter..],
    scratch[..quarter],
    scratch[quarter..middle],
  )
}

inline fn add_halves(edit out: [Words], low: [Words], high: [Words]) {
  require out.size == low.size, high.size <= low.size

  for i in 0..high.size { out[i] = plus(low[i], high[i]) }
  for i in high.size..low.size { out[i] = low[i] }
}

// The four quarters hold a0 * b0 and then a1 * b1. This takes both from the halves of
// (a0 + a1) * (b0 + b1), and adds what's left to the middle quarters.
inline fn add_middle_term(
  edit first: [Words],
  edit second: [Words],
  edit third: [Words],
  fourth: [Words],
  low: [Words],
  high: [Words],
) {
  require second.size == first.size, third.size == first.size, fourth.size <= first.size
  require low.size == first.size, high.size == first.size

  for i in 0..first.size {
    top = if i < fourth.size { fourth[i] } else { [0; lanes] }
    in_both = minus(second[i], third[i])
    second[i] = plus(minus(low[i], first[i]), in_both)
    third[i] = minus(minus(high[i], top), in_both)
  }
}

// This step splits each factor into its even and its odd coefficients.
simd fn multiply_unrolled<half>(edit out: [Words], a: [Words], b: [Words]) {
  require a.size == 2 * half, b.size == 2 * half, out.size == 8 * half

  evens = product_of_parts<half>(a, b, word => word)
  odds = product_of_parts<half>(a, b, word => word >> 32)
  boths = product_of_parts<half>(a, b, word => word +% (word >> 32))
  for i in 0..4 * half {
    out[2 * i] = if i == 0 { evens[i] } else { plus(evens[i], odds[i - 1]) }
    out[2 * i + 1] = minus(minus(boths[i], evens[i]), odds[i])
  }
}

// Multiplies the coefficients that `part_of` puts in each word's low 32 bits. It takes the same
// step as `multiply`, over three schoolbook products.
inline fn product_of_parts<half>(
  a: [Words],
  b: [Words],
  part_of: fn(u64) -> u64,
) -> [Words; 4 * half] {
  require a.size == 2 * half, b.size == 2 * half

  (a0, b0) = (parts<half>(a[..half], part_of), parts<half>(b[..half], part_of))
  var out = [[u64(0); lanes]; 4 * half]
  for i in 0..2 * half { out[i] = coefficient(a0, b0, i) }

  (a1, b1) = (parts<half>(a[half..], part_of), parts<half>(b[half..], part_of))
  for i in 0..2 * half { out[2 * half + i] = coefficient(a1, b1, i) }

  var a_sum = copy a0, b_sum = copy b0
  for i in 0..half {
    (a_sum[i], b_sum[i]) = (plus(a0[i], a1[i]), plus(b0[i], b1[i]))
  }

  for i in 0..half {
    (low, high) = (coefficient(a_sum, b_sum, i), coefficient(a_sum, b_sum, half + i))
    in_both = minus(out[half + i], out[2 * half + i])
    out[half + i] = plus(minus(low, out[i]), in_both)
    out[2 * half + i] = minus(minus(high, out[3 * half + i]), in_both)
  }

  out
}

inline fn parts<size>(words: [Words], part_of: fn(u64) -> u64) -> [Words; size] {
  require words.size == size

  var result = [[u64(0); lanes]; size]
  for i in 0..size { result[i] = row(lane => part_of(words[i][lane])) }
  result
}

// One coefficient of a * b.
inline fn coefficient<size>(a: [Words; size], b: [Words; size], degree: Int) -> Words {
  var sum = [u64(0); lanes]
  for i in 0..size {
    if 0 <= degree - i < size { sum = plus(sum, times(a[i], b[degree - i])) }
  }

  sum
}

inline fn plus(a: Words, b: Words) -> Words { row(lane => a[lane] +% b[lane]) }

inline fn minus(a: Words, b: Words) -> Words { row(lane => a[lane] -% b[lane]) }

inline fn times(a: Words, b: Words) -> Words { row(lane => rows.narrow_product(a[lane], b[lane])) }
