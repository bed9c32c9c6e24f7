// The columns of a schoolbook product, before anything is carried. They're also the coefficients of
// a product of polynomials. Only proofs use these.

import ./values { are_limbs, base, combined, value, weight }

// A list has zeros on either side.
pub spec fn at(items: [Int], i: Int) -> Int {
  if 0 <= i < items.size { items[i] } else { 0 }
}

// The sum of a[i] * b[j], wherever i + j is k.
pub spec fn column(a: [Int], b: [Int], k: Int) -> Int {
  opaque

  top = b.size - 1
  if top < 0 { 0 } else { column(a, b[..top], k) + at(a, k - top) * b[top] }
}

// This many columns, starting with `first`.
pub spec fn columns(a: [Int], b: [Int], first: Int, count: Int) -> [Int] {
  opaque

  require count >= 0
  claim result.size == count, every i in 0..count { result[i] == column(a, b, first + i) }

  if count == 0 {
    []
  } else {
    columns(a, b, first, count - 1) + [column(a, b, first + count - 1)]
  }
}

pub proof fn next_term(a: [Int], b: [Int], j: Int, k: Int) {
  require 0 <= j < b.size
  claim column(a, b[..j + 1], k) == column(a, b[..j], k) + at(a, k - j) * b[j]
}

pub proof fn outside_is_zero(a: [Int], b: [Int], k: Int) {
  claim if k < 0 or k >= a.size + b.size - 1 or b.size == 0 { column(a, b, k) == 0 }
}

// The items of b above the column don't reach it.
pub proof fn later_terms_are_zero(a: [Int], b: [Int], j: Int, k: Int) {
  require 0 <= j <= b.size, k < j or j == b.size
  claim column(a, b, k) == column(a, b[..j], k)
  decreases b.size

  if j < b.size { later_terms_are_zero(a, b[..b.size - 1], j, k) }
}

pub proof fn column_in_range(a: [Int], b: [Int], k: Int, largest: Int) {
  require largest >= 0, every x in a { 0 <= x <= largest }, every y in b { 0 <= y <= largest }
  claim 0 <= column(a, b, k) <= b.size * (largest * largest)
  decreases b.size

  if b.size > 0 {
    column_in_range(a, b[..b.size - 1], k, largest)
    prove 0 <= at(a, k - (b.size - 1)) * b[b.size - 1] <= largest * largest
  }
}

// The list, moved up by `by` places and cut or padded to a size.
spec fn moved(items: [Int], places: Int, size: Int) -> [Int] {
  opaque

  require places >= 0, size >= 0
  claim result.size == size, every i in 0..size { result[i] == at(items, i - places) }

  if size == 0 {
    []
  } else {
    moved(items, places, size - 1) + [at(items, size - 1 - places)]
  }
}

// The columns add up to the product.
pub proof fn columns_make_product(a: [Int], b: [Int], count: Int) {
  require count >= a.size + b.size
  claim value(columns(a, b, 0, count)) == value(a) * value(b)
  decreases b.size

  if b.size == 0 {
    prove every k in 0..count { column(a, b, k) == 0 }
    values.zeros_are_nothing(columns(a, b, 0, count))
    values.few_limbs(b)
  } else {
    top = b.size - 1
    row = moved(a, top, count)
    columns_make_product(a, b[..top], count)
    prove every k in 0..count { column(a, b, k) == column(a, b[..top], k) + row[k] * b[top] } by {
      next_term(a, b, top, k)
    }

    prove columns(a, b, 0, count) == combined(1, columns(a, b[..top], 0, count), b[top], row)
    values.cut_at(row, top)
    values.zeros_are_nothing(row[..top])
    values.zeros_on_top(row[top..], a.size)
    prove row[top..][..a.size] == a
    values.next_limb(b, top)
  }
}

// What the columns below `first` would carry into it is less than b.size * B.
pub proof fn lower_columns_are_small(a: [Int], b: [Int], first: Int) {
  require are_limbs(a), are_limbs(b), first >= 0
  claim 0 <= value(columns(a, b, 0, first)) <= b.size * (base - 1) * (weight(first) - 1)
  decreases first

  values.few_limbs(columns(a, b, 0, first))
  if first > 0 {
    lower_columns_are_small(a, b, first - 1)
    column_in_range(a, b, first - 1, base - 1)
    values.next_limb(columns(a, b, 0, first), first - 1)
    prove columns(a, b, 0, first)[..first - 1] == columns(a, b, 0, first - 1)
    mul_monotonic(column(a, b, first - 1), b.size * ((base - 1) * (base - 1)), weight(first - 1))
  }
}
