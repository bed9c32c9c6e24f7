// Two steps of Karatsuba's method at once. They turn a product into nine that are a quarter as
// long, and eight of those fill the lanes of `abreast`. The ninth, of the top quarters, is the
// caller's.
//
// With a = a0 + a1 * x + a2 * x^2 + a3 * x^3, the lanes hold these sums of a's quarters, and of
// b's:
//
//     a0,  a1,  a0 + a1,  a2,  a2 + a3,  a0 + a2,  a1 + a3,  a0 + a1 + a2 + a3

part proofs/quarters

import ./abreast { Limbs, lane_value }
import ./convolutions { window }
import ./limbs { Carry, Limb, max_limb }
import ./polynomials { Words, truncates_to }
import ./rows { Row, lanes, row }
import ./values { base, combined, value, weight }

// Above this many limbs, the work wouldn't stay in the processor's cache.
pub const max_size = 2048

// For each quarter, a mask of the lanes whose sums it's in.
const in_lanes: [Limbs; 4] = [
  [max_limb, 0, max_limb, 0, 0, max_limb, 0, max_limb],
  [0, max_limb, max_limb, 0, 0, 0, max_limb, max_limb],
  [0, 0, 0, max_limb, max_limb, max_limb, 0, max_limb],
  [0, 0, 0, 0, max_limb, 0, max_limb, max_limb],
]

// The size of a quarter, given that of the longer factor. It's odd, so that a sum of quarters,
// which has one more limb, takes an even number of rows.
pub fn quarter_size(size: Size) -> Size { size.ceil_div(4) / 2 * 2 + 1 }

pub type Room = Size where it <= max_size

// The scratch space for products whose factors have up to `room` limbs.
pub type Space {
  pub readonly room: Room = 0,
  rows: List<Limbs> = [],
  words: List<Words> = [],
  sums: List<Int> = [],
}
  claim @room == 0 or (@rows.size >= row_count(@room) and @sums.size >= sum_count(@room))
  claim @room == 0 or @words.size >= abreast.word_count(quarter_size(@room) + 1)

pub fn Space.new() -> Space {
  claim result.room == 0

  Space {}
}

pub fn Space.make_room(edit self, size: Room) {
  claim @room == max(old @room, size)
  claim never panics

  if size <= @room { return }
  @rows.grow_to(row_count(size), [0; lanes])
  @words.grow_to(abreast.word_count(quarter_size(size) + 1), [0; lanes])
  @sums.grow_to(sum_count(size), 0)
  @room = size
}

// Both factors, their products, and the scratch space for finding those.
fn row_count(size: Size) -> Int {
  sum_size = quarter_size(size) + 1
  2 * sum_size + padded(2 * sum_size) + abreast.scratch_size(sum_size)
}

fn sum_count(size: Size) -> Int { 6 * quarter_size(size) + padded(2 * quarter_size(size) + 2) }

fn padded(size: Size) -> Int { size.round_up(lanes) }

// Sets `out` to a * b. From its seventh quarter on, it has to hold a3 * b3 already, if b has a
// fourth quarter.
// It has to stay `internal`. See "Keeping games releasable" in README.md.
internal fn multiply(edit out: [Limb], a: [Limb], b: [Limb], edit space: Space) {
  require b.size <= a.size, out.size == a.size + b.size
  spec top = 3 * quarter_size(a.size)
  proved require 0 < a.size <= space.room
  proved require b.size <= top or value(out[2 * top..]) == value(a[top..]) * value(b[top..])
  claim value(out) == value(a) * value(b)
  claim space.room == old space.room
  claim never panics except ["deep recursion"]

  quarter = quarter_size(a.size)
  size = quarter + 1
  (factors_end, products_end) = (2 * size, 4 * size)
  padding_end = factors_end + padded(2 * size)

  edit held = space.rows[..]
  add_quarters(edit held[..size], a)
  add_quarters(edit held[size..factors_end], b)
  spec (a_sums, b_sums) = (held[..factors_end][..size], held[..factors_end][size..])
  abreast.multiply(
    edit held[factors_end..padding_end][..2 * size],
    held[..factors_end][..size],
    held[..factors_end][size..],
    edit held[padding_end..],
    edit space.words,
  )

  held[products_end..padding_end].fill([0; lanes])
  spec products = held[factors_end..padding_end]
  ninth = if b.size > 3 * quarter { out[6 * quarter..] } else { out[..0] }
  proof lanes_make_product(products, a_sums, b_sums, ninth, a, b, quarter)
  add_products(edit space.sums, quarter, held[factors_end..padding_end], ninth)
  _carry = carry_sums(edit out, space.sums[..out.size])
  proof top_cancels(out, _carry, space.sums[..6 * quarter + products.size], a, b)
}

// Sets each lane to its sum of the number's quarters.
simd fn add_quarters(edit out: [Limbs], number: [Limb]) {
  require out.size > 0, number.size <= 4 * (out.size - 1)
  claim has_sums(out, number)
  claim never panics

  quarter = out.size - 1
  var carries: Row<Carry> = [0; lanes]
  for i in 0..quarter {
    spec (before, carries_in) = (out, carries)
    var sums = row<Int>(lane => carries[lane])
    for part in 0..4 {
      invariant every lane in 0..lanes {
        sums[lane] == carries[lane] + limb_sum(number, quarter, part, i, lane)
      }

      at = part * quarter + i
      if at < number.size {
        sums = row(lane => sums[lane] + (number[at] & in_lanes[part][lane]))
      }
    }

    (carries, out[i]) = abreast.carried(sums)
    prove every lane in 0..lanes {
      0 <= carries[lane] and is_summed_to(out[..i + 1], carries[lane], number, quarter, lane)
    } by {
      next_sum(out, i, carries_in[lane], carries[lane], number, quarter, lane)
    }
  }

  out[quarter] = row<Limb>(lane => carries[lane])
  prove every lane in 0..lanes {
    lane_value(out, lane) == lane_sum(number, quarter, quarter, lane)
  } by {
    abreast.next_row(out, quarter, lane)
  }
}

// Sets `sums` to the whole product, with nothing carried.
simd fn add_products(edit sums: [Int], quarter: Size, products: [Limbs], ninth: [Limb]) {
  require products.size % lanes == 0, sums.size >= 6 * quarter + products.size
  proved require ninth.size <= products.size
  claim value(sums[..6 * quarter + products.size])
    == polynomial(lane_values(products), value(ninth), weight(quarter))
  claim every k in 0..6 * quarter + products.size { -64 * base <= sums[k] <= 64 * base }
  claim never panics

  sums[..6 * quarter + products.size].fill(0)
  for at in 0..products.size by lanes {
    // Each sum has exactly the terms from the rows below this one.
    invariant at <= products.size, is_added_to(sums, products, ninth, quarter, at, 0)

    // Each of these is a row of limbs from one product, named for the quarters in its factors.
    [p0, p1, p01, p2, p23, p02, p13, p0123] = rows.transposed(products[at..at + lanes])
    p3 = limbs.row_at(ninth, at)
    prove every lane in 0..lanes {
      products[at + lane]
          == [p0[lane], p1[lane], p01[lane], p2[lane], p23[lane], p02[lane], p13[lane], p0123[lane]]
        and p3[lane] == convolutions.at(ninth, at + lane)
    }

    // The inner step gives three products of halves, and the outer one adds those up.
    low = row(lane => p01[lane] - p0[lane] - p1[lane])
    high = row(lane => p23[lane] - p2[lane] - p3[lane])
    both = row(lane => p0123[lane] - p02[lane] - p13[lane])
    found: ProofOnly<Products> = proof_only(Products { products, ninth })
    add_row(edit sums, quarter, at, 0, found, lane => p0[lane])
    add_row(edit sums, quarter, at, 1, found, lane => low[lane])
    add_row(edit sums, quarter, at, 2, found, lane => p1[lane] + p02[lane] - p0[lane] - p2[lane])
    add_row(edit sums, quarter, at, 3, found, lane => both[lane] - low[lane] - high[lane])
    add_row(edit sums, quarter, at, 4, found, lane => p2[lane] + p13[lane] - p1[lane] - p3[lane])
    add_row(edit sums, quarter, at, 5, found, lane => high[lane])
    add_row(edit sums, quarter, at, 6, found, lane => p3[lane])
  }

  proof all_rows_added(sums, products, ninth, quarter)
}

// Adds a row to the sums, moved up by `place` quarters. No sum has more than 17 limbs in it, so
// `+%` never wraps. It keeps a guard out of the loop.
inline fn add_row(
  edit sums: [Int],
  quarter: Size,
  at: Size,
  place: Size,
  found: ProofOnly<Products>,
  amount_in: fn(Int) -> Int,
) {
  require place < 7, at + place * quarter + lanes <= sums.size
  spec products = found.products
  spec ninth = found.ninth
  proved require at + lanes <= products.size, is_added_to(sums, products, ninth, quarter, at, place)
  proved require every lane in 0..lanes {
    amount_in(lane) == terms(products, ninth, place)[at + lane]
  }

  claim is_added_to(sums, products, ninth, quarter, at, place + 1) by {
    row_added(sums, old sums, products, ninth, quarter, at, place)
  }

  start = at + place * quarter
  totals = row(lane => sums[start + lane] +% amount_in(lane))
  for lane in 0..lanes { sums[start + lane] = totals[lane] }
}

// The product fits, so what this carries out of its top cancels any sums above it.
simd fn carry_sums(edit out: [Limb], sums: [Int]) -> Carry {
  require sums.size == out.size
  proved require every sum in sums { -64 * base <= sum <= 64 * base }
  claim never panics
  claim value(out) + result * weight(out.size) == value(sums)

  limbs.set_sums(edit out, proof_only(sums), (i, _) => sums[i])
}
