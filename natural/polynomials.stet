// Karatsuba's method on short polynomials, with a separate product in each lane. This is where
// large products and conversions spend most of their time.
//
// Nothing is carried, and the arithmetic is modulo 2^64. Terms do wrap on the way, but a
// coefficient of the product is exact as long as it fits by itself. The factors' coefficients have
// to stay within the 32 bits that vectors can multiply, and each step of the method adds a bit to
// them.

import ./rows { Row, lanes, row }

pub type Words = Row<u64>

// Up to this size, a product takes one step and has no loops.
const max_unrolled_size = 16

const max_steps = 3

// The most coefficients that a factor may have, and the most bits that each of them may have.
pub const max_size = max_unrolled_size << (max_steps - 1)
pub const coefficient_bits = 32 - max_steps

// Where a factor is cut in two. Sizes are always even, which halves the amount of unrolled code.
pub fn lower_half(size: Size) -> Size { (size + 3) / 4 * 2 }

// How many rows of scratch space `multiply` needs.
pub fn scratch_size(size: Size) -> Size { 2 * size }

// Sets `out` to a * b. Its last coefficient is always zero.
pub simd fn multiply(edit out: [Words], a: [Words], b: [Words], edit scratch: [Words]) {
  require 0 < a.size <= max_size, a.size % 2 == 0, b.size == a.size, out.size == 2 * a.size
  decreases a.size

  match a.size {
    2 => return multiply_unrolled<1>(edit out, a, b)
    4 => return multiply_unrolled<2>(edit out, a, b)
    6 => return multiply_unrolled<3>(edit out, a, b)
    8 => return multiply_unrolled<4>(edit out, a, b)
    10 => return multiply_unrolled<5>(edit out, a, b)
    12 => return multiply_unrolled<6>(edit out, a, b)
    14 => return multiply_unrolled<7>(edit out, a, b)
    16 => return multiply_unrolled<8>(edit out, a, b)
    else => {}
  }

  // The sums borrow `out`, which has no other use yet.
  half = lower_half(a.size)
  whole = 2 * half
  add_halves(edit out[..half], a[..half], a[half..])
  add_halves(edit out[half..whole], b[..half], b[half..])
  multiply(edit scratch[..whole], out[..half], out[half..whole], edit scratch[whole..])

  multiply(edit out[..whole], a[..half], b[..half], edit scratch[whole..])
  multiply(edit out[whole..], a[half..], b[half..], edit scratch[whole..])
  add_middle_term(
    edit out[..half],
    edit out[half..whole],
    edit out[whole..whole + half],
    out[whole + half..],
    scratch[..half],
    scratch[half..whole],
  )
}

inline fn add_halves(edit out: [Words], low: [Words], high: [Words]) {
  require out.size == low.size, high.size <= low.size

  for i in 0..high.size { out[i] = plus(low[i], high[i]) }
  for i in high.size..low.size { out[i] = low[i] }
}

// The four quarters hold a0 * b0 and then a1 * b1. This takes both from the halves of
// (a0 + a1) * (b0 + b1), and adds what's left to the middle quarters.
inline fn add_middle_term(
  edit first: [Words],
  edit second: [Words],
  edit third: [Words],
  fourth: [Words],
  low: [Words],
  high: [Words],
) {
  require second.size == first.size, third.size == first.size, fourth.size <= first.size
  require low.size == first.size, high.size == first.size

  for i in 0..first.size {
    top = if i < fourth.size { fourth[i] } else { [0; lanes] }
    in_both = minus(second[i], third[i])
    second[i] = plus(minus(low[i], first[i]), in_both)
    third[i] = minus(minus(high[i], top), in_both)
  }
}

// The same step as in `multiply`, over three schoolbook products.
simd fn multiply_unrolled<half>(edit out: [Words], a: [Words], b: [Words]) {
  require a.size == 2 * half, b.size == 2 * half, out.size == 4 * half

  var x = [[u64(0); lanes]; half], y = [[u64(0); lanes]; half]
  for i in 0..half { (x[i], y[i]) = (a[i], b[i]) }
  for i in 0..2 * half { out[i] = coefficient(x, y, i) }

  for i in 0..half { (x[i], y[i]) = (a[half + i], b[half + i]) }
  for i in 0..2 * half { out[2 * half + i] = coefficient(x, y, i) }

  for i in 0..half { (x[i], y[i]) = (plus(x[i], a[i]), plus(y[i], b[i])) }
  for i in 0..half {
    in_both = minus(out[half + i], out[2 * half + i])
    out[half + i] = plus(minus(coefficient(x, y, i), out[i]), in_both)
    out[2 * half + i] = minus(minus(coefficient(x, y, half + i), out[3 * half + i]), in_both)
  }
}

// One coefficient of a * b.
inline fn coefficient<size>(a: [Words; size], b: [Words; size], degree: Int) -> Words {
  var sum = [u64(0); lanes]
  for i in 0..size {
    if 0 <= degree - i < size { sum = plus(sum, times(a[i], b[degree - i])) }
  }

  sum
}

inline fn plus(a: Words, b: Words) -> Words { row(lane => a[lane] +% b[lane]) }

inline fn minus(a: Words, b: Words) -> Words { row(lane => a[lane] -% b[lane]) }

inline fn times(a: Words, b: Words) -> Words { row(lane => rows.narrow_product(a[lane], b[lane])) }
