// The columns of a schoolbook product, before anything is carried. They're also the coefficients of
// a product of polynomials. Only proofs use these.

import ./values { are_limbs, base, combined, value, weight }

// A list has zeros on either side.
pub spec fn at(items: [Int], i: Int) -> Int {
  if 0 <= i < items.size { items[i] } else { 0 }
}

// The sum of a[i] * b[j], wherever i + j is k.
pub spec fn column(a: [Int], b: [Int], k: Int) -> Int {
  opaque

  top = b.size - 1
  if top < 0 { 0 } else { column(a, b[..top], k) + at(a, k - top) * b[top] }
}

// This many columns, starting with `first`.
pub spec fn columns(a: [Int], b: [Int], first: Int, count: Int) -> [Int] {
  opaque

  require count >= 0
  claim result.size == count, every i in 0..count { result[i] == column(a, b, first + i) }

  if count == 0 {
    []
  } else {
    columns(a, b, first, count - 1) + [column(a, b, first + count - 1)]
  }
}

pub proof fn next_term(a: [Int], b: [Int], j: Int, k: Int) {
  require 0 <= j < b.size
  claim column(a, b[..j + 1], k) == column(a, b[..j], k) + at(a, k - j) * b[j]
}

pub proof fn outside_is_zero(a: [Int], b: [Int], k: Int) {
  claim if k < 0 or k >= a.size + b.size - 1 or b.size == 0 { column(a, b, k) == 0 }
}

// The items of b above the column don't reach it.
pub proof fn later_terms_are_zero(a: [Int], b: [Int], j: Int, k: Int) {
  require 0 <= j <= b.size, k < j or j == b.size
  claim column(a, b, k) == column(a, b[..j], k)
  decreases b.size

  if j < b.size { later_terms_are_zero(a, b[..b.size - 1], j, k) }
}

pub proof fn column_in_range(a: [Int], b: [Int], k: Int, largest: Int) {
  require largest >= 0, every x in a { 0 <= x <= largest }, every y in b { 0 <= y <= largest }
  claim 0 <= column(a, b, k) <= b.size * (largest * largest)
  decreases b.size

  if b.size > 0 { column_in_range(a, b[..b.size - 1], k, largest) }
}

// This many items from `start` on, with zeros where the list has none.
pub spec fn window(items: [Int], start: Int, size: Int) -> [Int] {
  opaque

  require size >= 0
  claim result.size == size, every i in 0..size { result[i] == at(items, start + i) }

  if size == 0 {
    []
  } else {
    window(items, start, size - 1) + [at(items, start + size - 1)]
  }
}

pub proof fn window_cut(items: [Int], start: Int, low_size: Int, high_size: Int) {
  require low_size >= 0, high_size >= 0

  spec (low, high) = (window(items, start, low_size), window(items, start + low_size, high_size))
  claim value(window(items, start, low_size + high_size))
    == value(low) + weight(low_size) * value(high)
  claim if high_size == 1 { value(high) == at(items, start + low_size) }

  all = window(items, start, low_size + high_size)
  values.cut_at(all, low_size)
  prove all[..low_size] == low, all[low_size..] == high
}

pub proof fn window_to_top(items: [Int], start: Int, size: Int) {
  require start >= 0, size >= 0, start + size >= items.size

  spec rest = items[min(start, items.size)..]
  claim value(window(items, start, size)) == value(rest)
}

pub proof fn window_moves_up(items: [Int], places: Int, size: Int) {
  require places >= 0, size >= places + items.size
  claim value(window(items, -places, size)) == weight(places) * value(items)

  window_cut(items, -places, places, size - places)
  values.zeros_are_nothing(window(items, -places, places))
  window_to_top(items, 0, size - places)
}

// The columns add up to the product.
pub proof fn columns_make_product(a: [Int], b: [Int], count: Int) {
  require count >= a.size + b.size
  claim value(columns(a, b, 0, count)) == value(a) * value(b)
  decreases b.size

  if b.size == 0 {
    prove every k in 0..count { column(a, b, k) == 0 }
  } else {
    top = b.size - 1
    row = window(a, -top, count)
    columns_make_product(a, b[..top], count)

    prove columns(a, b, 0, count) == combined(1, columns(a, b[..top], 0, count), b[top], row)
    window_moves_up(a, top, count)
  }
}

// The top column is empty, so there's room to move them all up by one.
pub proof fn moved_columns_make_product(a: [Int], b: [Int]) {
  claim value(columns(a, b, -1, a.size + b.size)) == base * (value(a) * value(b))

  size = a.size + b.size
  all = columns(a, b, -1, size + 1)
  outside_is_zero(a, b, -1)
  columns_make_product(a, b, size)
  values.next_limb_down(all, 0)
  prove all[1..] == columns(a, b, 0, size), all[..size] == columns(a, b, -1, size)
}

// What the columns below `first` would carry into it is less than b.size * B.
pub proof fn lower_columns_are_small(a: [Int], b: [Int], first: Int) {
  require are_limbs(a), are_limbs(b), first >= 0
  claim 0 <= value(columns(a, b, 0, first)) <= b.size * (base - 1) * (weight(first) - 1)
  decreases first

  if first > 0 {
    lower_columns_are_small(a, b, first - 1)
    column_in_range(a, b, first - 1, base - 1)
  }
}

// Whether each item is the sum of two others. The second list may be shorter.
pub spec fn is_sum(sums: [Int], x: [Int], y: [Int]) -> Bool {
  y.size <= x.size and sums.size == x.size and every i in 0..x.size { sums[i] == x[i] + at(y, i) }
}

proof fn sum_on_left(sums: [Int], x: [Int], y: [Int], b: [Int], k: Int) {
  require is_sum(sums, x, y)
  claim column(sums, b, k) == column(x, b, k) + column(y, b, k)
  decreases b.size

  if b.size > 0 { sum_on_left(sums, x, y, b[..b.size - 1], k) }
}

proof fn sum_on_right(a: [Int], sums: [Int], x: [Int], y: [Int], k: Int) {
  require is_sum(sums, x, y)
  claim column(a, sums, k) == column(a, x, k) + column(a, y, k)
  decreases x.size

  if x.size > 0 {
    top = x.size - 1
    sum_on_right(a, sums[..top], x[..top], y[..min(top, y.size)], k)
  }
}

pub proof fn product_of_sums(
  a: [Int],
  a0: [Int],
  a1: [Int],
  b: [Int],
  b0: [Int],
  b1: [Int],
  k: Int,
) {
  require is_sum(a, a0, a1), is_sum(b, b0, b1)
  claim column(a, b, k)
    == column(a0, b0, k) + column(a0, b1, k) + column(a1, b0, k) + column(a1, b1, k)

  sum_on_right(a, b, b0, b1, k)
  sum_on_left(a, a0, a1, b0, k)
}

proof fn cut_left(a: [Int], b: [Int], cut: Int, k: Int) {
  require 0 <= cut <= a.size
  claim column(a, b, k) == column(a[..cut], b, k) + column(a[cut..], b, k - cut)
  decreases b.size

  if b.size > 0 {
    top = b.size - 1
    cut_left(a, b[..top], cut, k)
  }
}

proof fn cut_right(a: [Int], b: [Int], cut: Int, k: Int) {
  require 0 <= cut <= b.size
  claim column(a, b, k) == column(a, b[..cut], k) + column(a, b[cut..], k - cut)
  decreases b.size

  if cut < b.size {
    top = b.size - 1
    cut_right(a, b[..top], cut, k)
  }
}

pub proof fn either_order(a: [Int], b: [Int], k: Int) {
  claim column(a, b, k) == column(b, a, k)
  decreases b.size

  top = b.size - 1
  if top < 0 {} else {
    either_order(a, b[..top], k)
    cut_left(b, a, top, k)
    one_item(b[top..], a, k - top)
  }
}

proof fn one_item(a: [Int], b: [Int], k: Int) {
  require a.size <= 1
  claim column(a, b, k) == at(a, 0) * at(b, k)
  decreases b.size

  if b.size > 0 { one_item(a, b[..b.size - 1], k) }
}

// Karatsuba's method: three products of half the size give the whole one.
pub proof fn karatsuba(a: [Int], b: [Int], a_sum: [Int], b_sum: [Int], k: Int) {
  spec half = a_sum.size

  require half <= a.size, half <= b.size

  spec (a0, a1, b0, b1) = (a[..half], a[half..], b[..half], b[half..])

  require is_sum(a_sum, a0, a1), is_sum(b_sum, b0, b1)

  spec middle = column(a_sum, b_sum, k - half) - column(a0, b0, k - half) - column(a1, b1, k - half)
  claim column(a, b, k) == column(a0, b0, k) + middle + column(a1, b1, k - 2 * half)

  cut_right(a, b, half, k)
  cut_left(a, b0, half, k)
  product_of_sums(a_sum, a0, a1, b_sum, b0, b1, k - half)
}

pub spec fn interleaves(all: [Int], evens: [Int], odds: [Int]) -> Bool {
  all.size == 2 * evens.size
    and odds.size == evens.size
    and every i in 0..evens.size { evens[i] == all[2 * i] and odds[i] == all[2 * i + 1] }
}

// A product's columns, from the products of its factors' even and odd items.
pub proof fn even_and_odd(a: [Int], a0: [Int], a1: [Int], b: [Int], b0: [Int], b1: [Int], k: Int) {
  require interleaves(a, a0, a1), interleaves(b, b0, b1)
  claim column(a, b, 2 * k) == column(a0, b0, k) + column(a1, b1, k - 1)
  claim column(a, b, 2 * k + 1) == column(a0, b1, k) + column(a1, b0, k)
  decreases b.size

  if b0.size > 0 {
    top = b0.size - 1
    even_and_odd(a, a0, a1, b[..2 * top], b0[..top], b1[..top], k)
  }
}
