// Two steps of Karatsuba's method at once. They turn a product into nine that are a quarter as
// long, and eight of those fill the lanes of `abreast`. The ninth, of the top quarters, is the
// caller's.
//
// With a = a0 + a1 * x + a2 * x^2 + a3 * x^3, the lanes hold these sums of a's quarters, and of
// b's:
//
//     a0,  a1,  a0 + a1,  a2,  a2 + a3,  a0 + a2,  a1 + a3,  a0 + a1 + a2 + a3

import ./abreast { Limbs }
import ./limbs { Carry, Limb, max_limb }
import ./polynomials { Words }
import ./rows { Row, lanes, row }

// For each quarter, a mask of the lanes whose sums it's in.
const in_lanes: [Limbs; 4] = [
  [max_limb, 0, max_limb, 0, 0, max_limb, 0, max_limb],
  [0, max_limb, max_limb, 0, 0, 0, max_limb, max_limb],
  [0, 0, 0, max_limb, max_limb, max_limb, 0, max_limb],
  [0, 0, 0, 0, max_limb, 0, max_limb, max_limb],
]

// The size of a quarter, given that of the longer factor. It's odd, so that a sum of quarters,
// which has one more limb, takes an even number of rows.
pub fn quarter_size(size: Size) -> Size { size.ceil_div(4) / 2 * 2 + 1 }

// The scratch space for products whose factors have up to a given number of limbs.
pub type Space { rows: List<Limbs> = [], words: List<Words> = [], sums: List<Int> = [] }

pub fn Space.new() -> Space { Space {} }

pub fn Space.make_room(edit self, size: Size) {
  row_count = quarter_size(size) + 1
  @rows.grow_to(2 * row_count + padded(2 * row_count) + abreast.scratch_size(row_count), [0; lanes])
  @words.grow_to(abreast.word_count(row_count), [0; lanes])
  @sums.grow_to(6 * row_count + padded(2 * row_count), 0)
}

fn padded(size: Size) -> Int { size.round_up(lanes) }

// Sets `out` to a * b. From its seventh quarter on, it has to hold a3 * b3 already, if b has a
// fourth quarter.
pub fn multiply(edit out: [Limb], a: [Limb], b: [Limb], edit space: Space) {
  require b.size <= a.size, out.size == a.size + b.size

  quarter = quarter_size(a.size)
  size = quarter + 1
  (factors_end, products_end) = (2 * size, 4 * size)
  padding_end = factors_end + padded(2 * size)

  edit held = space.rows[..]
  add_quarters(edit held[..size], a)
  add_quarters(edit held[size..factors_end], b)
  abreast.multiply(
    edit held[factors_end..padding_end][..2 * size],
    held[..factors_end][..size],
    held[..factors_end][size..],
    edit held[padding_end..],
    edit space.words,
  )

  held[products_end..padding_end].fill([0; lanes])
  ninth = if b.size > 3 * quarter { out[6 * quarter..] } else { out[..0] }
  add_products(edit space.sums, quarter, held[factors_end..padding_end], ninth)
  carry_sums(edit out, space.sums[..out.size])
}

// Sets each lane to its sum of the number's quarters.
simd fn add_quarters(edit out: [Limbs], number: [Limb]) {
  require out.size > 0, number.size <= 4 * (out.size - 1)

  quarter = out.size - 1
  var carries: Row<Carry> = [0; lanes]
  for i in 0..quarter {
    var sums = row<Int>(lane => carries[lane])
    for part in 0..4 {
      at = part * quarter + i
      if at < number.size {
        sums = row(lane => sums[lane] + (number[at] & in_lanes[part][lane]))
      }
    }

    (carries, out[i]) = abreast.carried(sums)
  }

  out[quarter] = row<Limb>(lane => carries[lane])
}

// Sets `sums` to the whole product, with nothing carried.
simd fn add_products(edit sums: [Int], quarter: Size, products: [Limbs], ninth: [Limb]) {
  require products.size % lanes == 0, sums.size >= 6 * quarter + products.size

  sums[..6 * quarter + products.size].fill(0)
  for at in 0..products.size by lanes {
    // Each of these is a row of limbs from one product, named for the quarters in its factors.
    [p0, p1, p01, p2, p23, p02, p13, p0123] = rows.transposed(products[at..at + lanes])
    p3 = limbs.row_at(ninth, at)

    // The inner step gives three products of halves, and the outer one adds those up.
    low = row(lane => p01[lane] - p0[lane] - p1[lane])
    high = row(lane => p23[lane] - p2[lane] - p3[lane])
    both = row(lane => p0123[lane] - p02[lane] - p13[lane])
    add_row(edit sums, at, lane => p0[lane])
    add_row(edit sums, at + quarter, lane => low[lane])
    add_row(edit sums, at + 2 * quarter, lane => p1[lane] + p02[lane] - p0[lane] - p2[lane])
    add_row(edit sums, at + 3 * quarter, lane => both[lane] - low[lane] - high[lane])
    add_row(edit sums, at + 4 * quarter, lane => p2[lane] + p13[lane] - p1[lane] - p3[lane])
    add_row(edit sums, at + 5 * quarter, lane => high[lane])
    add_row(edit sums, at + 6 * quarter, lane => p3[lane])
  }
}

// No sum has more than 17 limbs in it, so `+%` never wraps. It keeps a guard out of the loop.
inline fn add_row(edit sums: [Int], at: Size, amount_in: fn(Int) -> Int) {
  require at + lanes <= sums.size

  totals = row(lane => sums[at + lane] +% amount_in(lane))
  for lane in 0..lanes { sums[at + lane] = totals[lane] }
}

// The product fits, so what this carries out of its top cancels any sums above it.
simd fn carry_sums(edit out: [Limb], sums: [Int]) {
  require sums.size == out.size

  _ = limbs.set_sums(edit out, proof_only(sums), (i, _) => sums[i])
}
