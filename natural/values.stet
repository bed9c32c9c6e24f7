// What a list of limbs is worth. Every claim about an answer is stated in these terms.
//
// Nothing here is compiled, and a proof's numbers have no limit.

import ./rows { lanes }

pub const base = 1 << 56

// B^index, which is what a 1 in this limb is worth.
pub spec fn weight(index: Int) -> Int {
  opaque

  claim result >= 1

  if index <= 0 { 1 } else { base * weight(index - 1) }
}

// The number that these limbs stand for. They may also be sums that haven't been carried yet.
pub spec fn value(limbs: [Int]) -> Int {
  opaque

  top = limbs.size - 1
  if top < 0 { 0 } else { value(limbs[..top]) + limbs[top] * weight(top) }
}

pub spec fn are_limbs(limbs: [Int]) -> Bool {
  every limb in limbs { 0 <= limb < base }
}

pub proof fn weights_multiply(m: Int, n: Int) {
  require m >= 0, n >= 0
  claim weight(m + n) == weight(m) * weight(n)
}

pub proof fn weight_in_bits(index: Int) {
  require index >= 0
  claim weight(index) == Int(2).power(index * 56)
  decreases index

  if index > 0 {
    weight_in_bits(index - 1)
    power_of_sum(2, (index - 1) * 56, 56)
  }
}

pub proof fn weights_grow(m: Int, n: Int) {
  require m <= n
  claim weight(m) <= weight(n)
  claim if 0 <= m < n { base * weight(m) <= weight(n) }
}

// Takes in one more limb from the bottom up, as a loop does.
pub proof fn next_limb(limbs: [Int], i: Int) {
  require 0 <= i < limbs.size
  claim value(limbs[..i + 1]) == value(limbs[..i]) + limbs[i] * weight(i)
  claim weight(i + 1) == base * weight(i)
}

pub proof fn cut_at(limbs: [Int], at: Int) {
  require 0 <= at <= limbs.size
  claim value(limbs) == value(limbs[..at]) + weight(at) * value(limbs[at..])
  decreases limbs.size

  if at < limbs.size {
    cut_at(limbs[..limbs.size - 1], at)
    weights_multiply(at, limbs.size - 1 - at)
  }
}

pub proof fn in_range(limbs: [Int]) {
  require are_limbs(limbs)
  claim 0 <= value(limbs) < weight(limbs.size)
}

pub proof fn zeros_are_nothing(limbs: [Int]) {
  require every limb in limbs { limb == 0 }
  claim value(limbs) == 0
}

pub proof fn changed_limb(before: [Int], after: [Int], i: Int) {
  require 0 <= i < before.size, after == before.with_item_at(i, after[i])
  claim value(after) == value(before) + (after[i] - before[i]) * weight(i)
  claim weight(i + 1) == base * weight(i)
}

pub proof fn largest_number(limbs: [Int]) {
  require are_limbs(limbs)
  claim (value(limbs) == weight(limbs.size) - 1) == every limb in limbs { limb == base - 1 }
  decreases limbs.size

  if limbs.size > 0 {
    largest_number(limbs[..limbs.size - 1])
    in_range(limbs[..limbs.size - 1])
  }
}

// The carry out of a sum or a difference shows on which side of the limbs' range it fell.
pub proof fn carry_shows_range(limbs: [Int], carry: Int) {
  require are_limbs(limbs)

  spec total = value(limbs) + carry * weight(limbs.size)
  claim (carry < 0) == (total < 0), (carry > 0) == (total >= weight(limbs.size))
  claim (carry < -1) == (total < -weight(limbs.size))
  claim (carry > 1) == (total >= 2 * weight(limbs.size))
}

// Sums of up to three limbs, with either sign, carry out no more than 3.
pub proof fn carry_is_small(limbs: [Int], carry: Int, sums: [Int]) {
  require are_limbs(limbs),
    sums.size == limbs.size,
    every sum in sums { -3 * (base - 1) <= sum <= 3 * (base - 1) }
  require value(limbs) + carry * weight(limbs.size) == value(sums)
  claim -3 <= carry <= 3

  in_range(limbs)
  sums_are_small(sums)
}

proof fn sums_are_small(sums: [Int]) {
  require every sum in sums { -3 * (base - 1) <= sum <= 3 * (base - 1) }
  claim -3 * (weight(sums.size) - 1) <= value(sums) <= 3 * (weight(sums.size) - 1)
  decreases sums.size

  if sums.size > 0 { sums_are_small(sums[..sums.size - 1]) }
}

// A carry out of the limbs below `at`, once it's added to the rest, becomes one out of the whole.
pub proof fn parts_carried(limbs: [Int], at: Int, low: Int, high: Int, low_carry: Int, carry: Int) {
  require 0 <= at <= limbs.size, value(limbs[..at]) + low_carry * weight(at) == low
  require value(limbs[at..]) + carry * weight(limbs.size - at) == high + low_carry
  claim value(limbs) + carry * weight(limbs.size) == low + weight(at) * high

  cut_at(limbs, at)
  weights_multiply(at, limbs.size - at)
}

// Zeros on top add nothing.
pub proof fn zeros_on_top(limbs: [Int], from: Int) {
  require 0 <= from <= limbs.size, every i in from..limbs.size { limbs[i] == 0 }
  claim value(limbs) == value(limbs[..from])
}

// A number is at least what any one of its limbs is worth.
pub proof fn at_least_limb(limbs: [Int], i: Int) {
  require are_limbs(limbs), 0 <= i < limbs.size
  claim value(limbs) >= limbs[i] * weight(i)
  claim if limbs[i] != 0 { value(limbs) >= weight(i) }
}

// A number that's less than B^size needs no more limbs than that.
pub proof fn fits_in(limbs: [Int], size: Int) {
  require are_limbs(limbs), 0 <= size <= limbs.size, value(limbs) < weight(size)
  claim every i in size..limbs.size { limbs[i] == 0 }
  claim value(limbs[..size]) == value(limbs)

  prove every i in size..limbs.size { limbs[i] == 0 } by {
    at_least_limb(limbs, i)
    weights_grow(size, i)
  }
}

pub proof fn few_limbs(limbs: [Int]) {
  claim if limbs.size == 0 { value(limbs) == 0 }
  claim if limbs.size == 1 { value(limbs) == limbs[0] }
  claim if limbs.size == 2 { value(limbs) == limbs[0] + base * limbs[1] }
  claim weight(0) == 1, weight(1) == base, weight(2) == base * base
}

// Takes in one more limb from the top down.
pub proof fn next_limb_down(limbs: [Int], i: Int) {
  require 0 <= i < limbs.size
  claim value(limbs[i..]) == limbs[i] + base * value(limbs[i + 1..])
}

// x * a + y * b, limb by limb and with nothing carried.
pub spec fn combined(x: Int, a: [Int], y: Int, b: [Int]) -> [Int] {
  opaque

  require a.size == b.size
  claim result.size == a.size, every i in 0..a.size { result[i] == x * a[i] + y * b[i] }
  claim value(result) == x * value(a) + y * value(b)

  top = a.size - 1
  if top < 0 {
    []
  } else {
    combined(x, a[..top], y, b[..top]) + [x * a[top] + y * b[top]]
  }
}

// The value of one row of limbs. It's written out, so that a row's carries are plain algebra.
pub spec fn row_value(row: [Int]) -> Int {
  require row.size == lanes

  upper = row[4] + base * (row[5] + base * (row[6] + base * row[7]))
  row[0] + base * (row[1] + base * (row[2] + base * (row[3] + base * upper)))
}

pub spec fn row_base() -> Int { base * base * base * base * base * base * base * base }

// Takes in one more row from the bottom up.
pub proof fn next_row(limbs: [Int], at: Int, row: [Int]) {
  require 0 <= at <= limbs.size - lanes, row.size == lanes
  require every lane in 0..lanes { limbs[at + lane] == row[lane] }
  claim value(limbs[..at + lanes]) == value(limbs[..at]) + weight(at) * row_value(row)
  claim weight(at + lanes) == row_base() * weight(at)

  next_limb(limbs, at)
  next_limb(limbs, at + 2)
  next_limb(limbs, at + 4)
  next_limb(limbs, at + 5)
  next_limb(limbs, at + 7)
}

// If a row of limbs and its carries match a row of sums, so does everything up to that row.
pub proof fn row_carried(found: [Int], row: [Int], sums: [Int], carry_in: Int, carry_out: Int) {
  spec at = found.size

  require row.size == lanes, sums.size == at + lanes
  require value(found) + carry_in * weight(at) == value(sums[..at])
  require row_value(row) + carry_out * row_base() == row_value(sums[at..]) + carry_in

  claim value(found + row) + carry_out * weight(at + lanes) == value(sums)

  next_row(found + row, at, row)
  next_row(sums, at, sums[at..])
}

// With no zeros on top, a number can be written in just one way.
pub proof fn one_form(a: [Int], b: [Int]) {
  require are_limbs(a), are_limbs(b), value(a) == value(b)
  require a.size == 0 or a[a.size - 1] != 0, b.size == 0 or b[b.size - 1] != 0
  claim a == b

  in_range(a)
  if a.size < b.size { fits_in(b, a.size) }
  if b.size < a.size { fits_in(a, b.size) }
  same_limbs(a, b)
}

pub proof fn same_limbs(a: [Int], b: [Int]) {
  require are_limbs(a), are_limbs(b), a.size == b.size, value(a) == value(b)
  claim a == b
  decreases a.size

  if a.size > 0 {
    next_limb_down(a, 0)
    next_limb_down(b, 0)
    same_limbs(a[1..], b[1..])
  }
}

pub proof fn not_negative(sums: [Int]) {
  require every sum in sums { sum >= 0 }
  claim value(sums) >= 0
}

pub proof fn product_fits(a: [Int], b: [Int]) {
  require are_limbs(a), are_limbs(b)
  claim 0 <= value(a) * value(b) < weight(a.size + b.size)

  in_range(a)
  weights_multiply(a.size, b.size)
}

// Whether x and y differ by a multiple of the modulus.
pub spec fn congruent(x: Int, y: Int, modulus: Int) -> Bool {
  opaque

  modulus > 0 and x - y == (x - y) / modulus * modulus
}

pub proof fn differ_by(x: Int, y: Int, modulus: Int, times: Int) {
  require modulus > 0, x - y == times * modulus
  claim congruent(x, y, modulus)
}

// How many times the modulus x is above y.
pub spec fn times_apart(x: Int, y: Int, modulus: Int) -> Int {
  opaque

  require congruent(x, y, modulus)
  claim modulus > 0, x - y == result * modulus

  (x - y) / modulus
}

pub proof fn power_of_negative(size: Int, exponent: Int) {
  require exponent >= 0
  claim (-size).power(exponent)
    == if exponent % 2 == 1 { -size.power(exponent) } else { size.power(exponent) }
}
