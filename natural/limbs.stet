// Natural numbers as slices of limbs, and the arithmetic that takes one pass over them.
//
// The least significant limb comes first. A slice may have zeros on top unless a function says
// otherwise. Comments in this folder write B for the base, 2^56.

import ./rows { Row, lanes, row }

// 56 bits leave room in a word to add several limbs before carrying. They also split into two
// halves whose products vector instructions can add up without overflow.
pub const limb_bits = 56
pub const max_limb = (1 << limb_bits) - 1

pub type Limb = Int where 0 <= it <= max_limb

pub const half_bits = limb_bits / 2
pub const half_mask: u64 = (1 << half_bits) - 1

// A limb's low half, and its high half.
pub inline fn halves(limb: Limb) -> (u64, u64) { (u64(limb) & half_mask, u64(limb) >> half_bits) }

// What passes from one limb to the next. A borrow is a negative carry.
pub type Carry = Int where -256 <= it <= 256

pub fn zeros(size: Size) -> List<Limb> { List<Limb>.filled(size, 0) }

// A copy of the number, with zeros on top up to this size.
pub fn padded(number: [Limb], size: Size) -> List<Limb> {
  require number.size <= size

  List<Limb>.filled_by(size, i => if i < number.size { number[i] } else { 0 })
}

// The size of the number without the zeros on top.
pub fn used_size(number: [Limb]) -> Size {
  claim result <= number.size
  claim result == 0 or number[result - 1] != 0

  var size: Size = number.size
  while size > 0 and number[size - 1] == 0 { size -= 1 }
  size
}

pub fn trimmed(number: [Limb]) -> [Limb] { number[..used_size(number)] }

// The row of limbs that starts at this index. A number's limbs above its top are zeros.
pub inline fn row_at(number: [Limb], at: Size) -> Row<Limb> {
  if at + lanes <= number.size { return row<Limb>(lane => number[at + lane]) }
  if at >= number.size { return [0; lanes] }
  row<Limb>(lane => if at + lane < number.size { number[at + lane] } else { 0 })
}

// Whether the number is positive, and has no zeros on top.
pub fn is_full(number: [Limb]) -> Bool { number.size > 0 and number[number.size - 1] != 0 }

// Returns -1, 0 or 1 as a is less than, equal to or greater than b.
pub fn compare(a: [Limb], b: [Limb]) -> Int {
  size = used_size(a)
  other_size = used_size(b)
  if size != other_size { return (size - other_size).sign() }
  for i in reverse 0..size {
    if a[i] != b[i] { return (a[i] - b[i]).sign() }
  }

  0
}

// Adds a carry to the number, and returns the carry out of its top.
pub fn add_carry(edit number: [Limb], first_carry: Carry) -> Carry {
  var carry: Carry = first_carry
  for edit limb in number {
    if carry == 0 { break }
    (carry, limb) = carried(limb + carry)
  }

  carry
}

// Replaces each limb with `sum_at(index, limb)`, and carries what doesn't fit. Returns the carry
// out of the top. Call it from a `simd fn`.
pub inline fn set_sums(edit number: [Limb], sum_at: fn(Int, Limb) -> Int) -> Carry {
  rows_end = number.size.round_down(lanes)
  var carries: Row<Carry> = [0; lanes]
  for at in 0..rows_end by lanes {
    sums = row(lane => sum_at(at + lane, number[at + lane]))
    found = carry_along(
      edit carries,
      row<Carry>(lane => sums[lane] >> limb_bits),
      row<Limb>(lane => sums[lane] & max_limb),
    )

    for lane in 0..lanes { number[at + lane] = found[lane] }
  }

  var carry: Carry = carries[lanes - 1]
  for i in rows_end..number.size { (carry, number[i]) = carried(sum_at(i, number[i]) + carry) }
  carry
}

// Adds the carry out of each lane to the limb in the next. The last of `carries` comes into the
// row, and is replaced with what leaves it.
pub inline fn carry_along(
  edit carries: Row<Carry>,
  carries_out: Row<Carry>,
  limbs: Row<Limb>,
) -> Row<Limb> {
  carries_in = rows.moved_up(carries, carries_out)
  totals = row(lane => limbs[lane] + carries_in[lane])
  carries = carries_out

  // A carry almost never goes any further, except through a run of zeros or of ones.
  var found = row<Limb>(lane => totals[lane] & max_limb)
  if rows.in_any_lane(lane => totals[lane] != found[lane]) {
    var carry: Carry = 0
    for lane in 0..lanes { (carry, found[lane]) = carried(totals[lane] + carry) }
    carries = [carries_out[lanes - 1] + carry; lanes]
  }

  found
}

// Splits a sum into what's carried and what stays.
inline fn carried(sum: Int) -> (Carry, Limb) { (sum >> limb_bits, sum & max_limb) }

// Adds `amount` to `number`, and returns the carry out of its top.
pub simd fn add(edit number: [Limb], amount: [Limb]) -> Carry {
  require amount.size <= number.size

  carry = set_sums(edit number[..amount.size], (i, limb) => limb + amount[i])
  add_carry(edit number[amount.size..], carry)
}

// Subtracts `amount` from `number`, and returns the carry out of its top, which is -1 if the
// result wrapped around.
pub simd fn subtract(edit number: [Limb], amount: [Limb]) -> Carry {
  require amount.size <= number.size

  carry = set_sums(edit number[..amount.size], (i, limb) => limb - amount[i])
  add_carry(edit number[amount.size..], carry)
}

// Replaces the number with its negative, modulo B^size.
pub simd fn negate(edit number: [Limb]) { _ = set_sums(edit number, (_, limb) => -limb) }

pub type Sign = Int where -1 <= it <= 1

// Sets `out` to |a - b|, and returns the sign of a - b, or 1 if they're equal.
pub simd fn set_distance(edit out: [Limb], a: [Limb], b: [Limb]) -> Sign {
  require out.size == a.size, b.size <= a.size

  // If b is the larger, the rest of a's limbs are zeros and nothing is borrowed from them.
  sign: Sign = if compare(a, b) < 0 { -1 } else { 1 }
  (larger, smaller) = if sign < 0 { (b, a[..b.size]) } else { (a[..b.size], b) }
  carry = set_sums(edit out[..b.size], (i, _) => larger[i] - smaller[i])
  out[b.size..].copy_from(a[b.size..])
  assert_fits(add_carry(edit out[b.size..], carry))
  sign
}

// Replaces the number with `number * factor + addend`, and returns the limb that overflows.
pub fn scale(edit number: [Limb], factor: Limb, addend: Limb) -> Limb {
  var carry: Limb = addend
  for edit limb in number { (carry, limb) = multiply_add(limb, factor, carry) }
  carry
}

// Returns number * factor, which may have a zero on top.
pub fn multiple(number: [Limb], factor: Limb) -> List<Limb> {
  var carry: Limb = 0
  List<Limb>.filled_by(number.size + 1, i => {
    (high, low) = if i < number.size { multiply_add(number[i], factor, carry) } else { (0, carry) }
    carry = high
    low
  })
}

// Adds `amount * factor` to `number`, and returns the limb that overflows.
pub fn add_multiple(edit number: [Limb], amount: [Limb], factor: Limb) -> Limb {
  require amount.size == number.size

  var carry: Limb = 0
  for i in 0..amount.size {
    (carry, number[i]) = multiply_add(amount[i], factor, number[i] + carry)
  }

  carry
}

// Subtracts `amount * factor` from `number`, and returns the limb that it has to borrow.
pub fn subtract_multiple(edit number: [Limb], amount: [Limb], factor: Limb) -> Limb {
  require amount.size == number.size

  // Flipping a number's bits before and after a sum turns the sum into a difference.
  var borrow: Limb = 0
  for i in 0..amount.size {
    (high, low) = multiply_add(amount[i], factor, max_limb - number[i] + borrow)
    (borrow, number[i]) = (high, max_limb - low)
  }

  borrow
}

// Divides the number in place, and returns the remainder.
//
// The processor's division is slow, and each one would wait for the last. So each limb of the
// quotient is estimated from below with a reciprocal, which leaves less than 3 divisors over. The
// next estimate goes on from that without waiting for the correction. The arithmetic is modulo
// 2^64, in which what's left over is exact.
pub fn divide_by_limb(edit number: [Limb], limb_divisor: Limb) -> Limb {
  require limb_divisor > 0

  // These are the whole part and 64 bits of the fraction of B / divisor, and nearly 2^64 / divisor.
  (divisor, base) = (u64(limb_divisor), u64(1 << limb_bits))
  (whole, fraction) = (base / divisor, (base % divisor).div_wide(0, divisor).0)
  reciprocal = u64.max_value() / divisor

  var rest: u64 = 0, shortfall: u64 = 0
  for i in reverse 0..number.size {
    limb = u64(number[i])
    estimate = (rest *% whole +% limb.mul_high(reciprocal)) +% rest.mul_high(fraction)
    rest = ((rest <<% limb_bits) +% limb) -% estimate *% divisor

    // The estimate includes B times the last limb's shortfall, which the mask takes off.
    shortfall = u64(rest >= divisor) + u64(rest >= 2 * divisor)
    number[i] = Int((estimate +% shortfall) & max_limb)
  }

  Int(rest - shortfall * divisor)
}

// Returns the high and the low limb of `a * b + addend`.
inline fn multiply_add(a: Limb, b: Limb, addend: Int) -> (Limb, Limb) {
  require 0 <= addend <= 2 * max_limb

  // The addend only meets the product's low limb, so a loop's carry doesn't wait for a multiply.
  high = Int((u64(a) << (64 - limb_bits)).mul_high(u64(b)))
  low = ((a *% b) & max_limb) + addend
  (high + (low >> limb_bits), low & max_limb)
}

// Takes the carry out of a sum or a difference that's known to fit.
pub fn assert_fits(carry: Carry) {
  if carry != 0 {
    panic("a result didn't fit in the limbs that were set aside for it")
  }
}
