// Natural numbers as slices of limbs, and the arithmetic that takes one pass over them.
//
// The least significant limb comes first. A slice may have zeros on top unless a function says
// otherwise. Comments in this folder write B for the base, 2^56.

part proofs/limbs

import ./rows { Row, lanes, row }
import ./values { base, combined, row_base, row_value, value, weight }

// 56 bits leave room in a word to add several limbs before carrying. They also split into two
// halves whose products vector instructions can add up without overflow.
pub const limb_bits = 56
pub const max_limb = (1 << limb_bits) - 1

pub type Limb = Int where 0 <= it <= max_limb

// Seven limbs hold just over 118 decimal digits, as `numerals.digits_fit` proves.
pub const ratio_limbs = 7
pub const ratio_digits = 118

// So any 16 digits fit in a limb, and no limb has more than 17.
pub const sure_limb_digits = ratio_digits / ratio_limbs
pub const max_limb_digits = sure_limb_digits + 1

pub const half_bits = limb_bits / 2
pub const half_mask: u64 = (1 << half_bits) - 1

// A limb's low half, and its high half.
pub inline fn halves(limb: Limb) -> (u64, u64) { (u64(limb) & half_mask, u64(limb) >> half_bits) }

// What passes from one limb to the next. A borrow is a negative carry.
pub type Carry = Int where -256 <= it <= 256

pub fn zeros(size: Size) -> List<Limb> {
  claim result.size == size, every limb in result { limb == 0 }
  claim value(result) == 0

  List<Limb>.filled(size, 0)
}

// A copy of the number, with zeros on top up to this size.
pub fn padded(number: [Limb], size: Size) -> List<Limb> {
  require number.size <= size
  claim result.size == size, every i in number.size..size { result[i] == 0 }
  claim value(result) == value(number)

  List<Limb>.filled_by(size, i => if i < number.size { number[i] } else { 0 })
}

// Sets the limbs from `start` up to zero.
pub inline fn clear_from(edit number: [Limb], start: Size) {
  require start <= number.size
  claim value(number) == value((old number)[..start])

  number[start..].fill(0)
}

// The size of the number without the zeros on top.
pub fn used_size(number: [Limb]) -> Size {
  claim result <= number.size
  claim result == 0 or number[result - 1] != 0
  claim every i in result..number.size { number[i] == 0 }
  claim value(number[..result]) == value(number)
  claim value(number) < weight(result) by { values.in_range(number[..result]) }
  claim result == 0 or weight(result - 1) <= value(number)

  var size: Size = number.size
  while size > 0 and number[size - 1] == 0 { size -= 1 }
  size
}

pub fn trimmed(number: [Limb]) -> [Limb] { number[..used_size(number)] }

// A list of fewer limbs than this has too little room to be worth giving back.
const min_shrunk_size = 32

// Drops the zeros on top, and gives their room back whenever the size falls below a power of two.
// So even a number that shrinks a limb at a time never holds more than a few times what it needs.
pub inline fn trim(edit number: List<Limb>) {
  claim value(number) == value(old number)
  claim number.size <= old number.size, number.is_empty() or is_full(number)
  claim never panics

  size = number.size
  number.truncate(used_size(number))
  if size >= min_shrunk_size and u64(number.size).bit_width() < u64(size).bit_width() {
    number.shrink_to_fit()
  }
}

// The row of limbs that starts at this index. A number's limbs above its top are zeros.
pub inline fn row_at(number: [Limb], at: Size) -> Row<Limb> {
  if at + lanes <= number.size { return row<Limb>(lane => number[at + lane]) }
  if at >= number.size { return [0; lanes] }
  row<Limb>(lane => if at + lane < number.size { number[at + lane] } else { 0 })
}

// Whether the number is positive, and has no zeros on top.
pub fn is_full(number: [Limb]) -> Bool { number.size > 0 and number[number.size - 1] != 0 }

// Returns -1, 0 or 1 as a is less than, equal to or greater than b.
pub fn compare(a: [Limb], b: [Limb]) -> Int {
  claim result == (value(a) - value(b)).sign()

  size = used_size(a)
  other_size = used_size(b)
  proof {
    if size < other_size { values.weights_grow(size, other_size - 1) }
    if other_size < size { values.weights_grow(other_size, size - 1) }
  }

  if size != other_size { return (size - other_size).sign() }
  for i in reverse 0..size {
    invariant value(a) - value(b) == value(a[..i]) - value(b[..i])

    proof {
      values.in_range(a[..i])
      values.in_range(b[..i])
    }

    if a[i] != b[i] { return (a[i] - b[i]).sign() }
  }

  0
}

// Adds a carry to the number, and returns the carry out of its top.
pub fn add_carry(edit number: [Limb], first_carry: Carry) -> Carry {
  claim value(number) + result * weight(number.size) == value(old number) + first_carry
  claim result.abs() <= first_carry.abs()
  claim never panics

  var carry: Carry = first_carry
  for i in 0..number.size {
    // What hasn't been added yet is in the carry.
    invariant value(number) + carry * weight(i) == value(old number) + first_carry

    if carry == 0 { break }
    spec before = number
    (carry, number[i]) = carried(number[i] + carry)
    proof values.changed_limb(before, number, i)
  }

  carry
}

// Replaces each limb with `sum_at(index, limb)`, and carries what doesn't fit. Returns the carry
// out of the top. Call it from a `simd fn`. `totals` lists those sums, for the proof.
// It has to stay `internal`. See "Keeping games releasable" in README.md.
internal inline fn set_sums(
  edit number: [Limb],
  totals: ProofOnly<[Int]>,
  sum_at: fn(Int, Limb) -> Int,
) -> Carry {
  proved require totals.size == number.size
  proved require every i in 0..number.size { sum_at(i, number[i]) == totals[i] }
  claim value(number) + result * weight(number.size) == value(totals)

  rows_end = number.size.round_down(lanes)
  var carries: Row<Carry> = [0; lanes]
  for at in 0..rows_end by lanes {
    invariant at <= rows_end, number[at..] == (old number)[at..]
    invariant value(number[..at]) + carries[lanes - 1] * weight(at) == value(totals[..at])

    spec before = number
    spec carry_in = carries[lanes - 1]
    sums = row(lane => sum_at(at + lane, number[at + lane]))
    found = carry_along(
      edit carries,
      row<Carry>(lane => sums[lane] >> limb_bits),
      row<Limb>(lane => sums[lane] & max_limb),
    )

    for lane in 0..lanes { number[at + lane] = found[lane] }
    proof {
      prove number[..at] == before[..at]
      values.next_row(number, at, found)
      values.next_row(totals, at, sums)
      prove row_value(found) + carries[lanes - 1] * row_base() == row_value(sums) + carry_in
    }
  }

  var carry: Carry = carries[lanes - 1]
  for i in rows_end..number.size {
    invariant number[i..] == (old number)[i..]
    invariant value(number[..i]) + carry * weight(i) == value(totals[..i])

    (carry, number[i]) = carried(sum_at(i, number[i]) + carry)
    proof {
      values.next_limb(number, i)
      values.next_limb(totals, i)
    }
  }

  carry
}

// Adds the carry out of each lane to the limb in the next. The last of `carries` comes into the
// row, and is replaced with what leaves it.
// It has to stay `internal`. See "Keeping games releasable" in README.md.
internal inline fn carry_along(
  edit carries: Row<Carry>,
  carries_out: Row<Carry>,
  limbs: Row<Limb>,
) -> Row<Limb> {
  proved require every carry in carries_out { -256 < carry < 256 }
  claim row_value(result) + carries[lanes - 1] * row_base()
    == row_value(limbs) + base * row_value(carries_out) + (old carries)[lanes - 1]
  claim never panics

  carries_in = rows.moved_up(carries, carries_out)
  totals = row(lane => limbs[lane] + carries_in[lane])
  carries = carries_out

  // A carry almost never goes any further, except through a run of zeros or of ones.
  var found = row<Limb>(lane => totals[lane] & max_limb)
  if rows.in_any_lane(lane => totals[lane] != found[lane]) {
    var carry: Carry = 0
    for lane in 0..lanes { (carry, found[lane]) = carried(totals[lane] + carry) }
    carries = [carries_out[lanes - 1] + carry; lanes]
  }

  found
}

// Splits a sum into what's carried and what stays.
inline fn carried(sum: Int) -> (Carry, Limb) { (sum >> limb_bits, sum & max_limb) }

// Adds `amount` to `number`, and returns the carry out of its top.
pub simd fn add(edit number: [Limb], amount: [Limb]) -> Carry {
  require amount.size <= number.size
  claim value(number) + result * weight(number.size) == value(old number) + value(amount)
  claim 0 <= result <= 1
  claim never panics

  carry = set_sums(
    edit number[..amount.size],
    proof_only(combined(1, number[..amount.size], 1, amount)),
    (i, limb) => limb + amount[i],
  )

  carry_out = add_carry(edit number[amount.size..], carry)
  proof carried_on(old number, number, amount, carry_out)
  carry_out
}

// Subtracts `amount` from `number`, and returns the carry out of its top, which is -1 if the
// result wrapped around.
pub simd fn subtract(edit number: [Limb], amount: [Limb]) -> Carry {
  require amount.size <= number.size
  claim value(number) + result * weight(number.size) == value(old number) - value(amount)
  claim result == if value(old number) < value(amount) { -1 } else { 0 }
  claim never panics

  carry = set_sums(
    edit number[..amount.size],
    proof_only(combined(1, number[..amount.size], -1, amount)),
    (i, limb) => limb - amount[i],
  )

  carry_out = add_carry(edit number[amount.size..], carry)
  proof carried_on(old number, number, amount, carry_out)
  carry_out
}

// Replaces the number with its negative, modulo B^size.
pub simd fn negate(edit number: [Limb]) {
  claim value(number)
    == if value(old number) == 0 { 0 } else { weight(number.size) - value(old number) }
  claim never panics

  _carry = set_sums(edit number, proof_only(combined(-1, number, 0, number)), (_, limb) => -limb)
  proof values.in_range(old number)
}

pub type Sign = Int where -1 <= it <= 1

// Sets `out` to |a - b|, and returns the sign of a - b, or 1 if they're equal.
pub simd fn set_distance(edit out: [Limb], a: [Limb], b: [Limb]) -> Sign {
  require out.size == a.size, b.size <= a.size
  claim result == if value(a) < value(b) { -1 } else { 1 }
  claim value(out) == result * (value(a) - value(b))
  claim never panics

  // If b is the larger, the rest of a's limbs are zeros and nothing is borrowed from them.
  sign: Sign = if compare(a, b) < 0 { -1 } else { 1 }
  (larger, smaller) = if sign < 0 { (b, a[..b.size]) } else { (a[..b.size], b) }
  carry = set_sums(
    edit out[..b.size],
    proof_only(combined(1, larger, -1, smaller)),
    (i, _) => larger[i] - smaller[i],
  )

  out[b.size..].copy_from(a[b.size..])
  prove out[b.size..] == a[b.size..]
  carry_out = add_carry(edit out[b.size..], carry)
  proof {
    carried_on(a, out, b, carry_out)
    values.in_range(b)
    if sign < 0 {
      values.fits_in(a, b.size)
      values.zeros_are_nothing(a[b.size..])
    }

    prove value(out) + carry_out * weight(a.size) == sign * (value(a) - value(b))
  }

  assert_fits(carry_out)
  sign
}

// Replaces the number with `number * factor + addend`, and returns the limb that overflows.
pub fn scale(edit number: [Limb], factor: Limb, addend: Limb) -> Limb {
  claim value(number) + result * weight(number.size) == value(old number) * factor + addend
  claim never panics

  var carry: Limb = addend
  for i in 0..number.size {
    invariant value(number[..i]) + carry * weight(i) == value((old number)[..i]) * factor + addend

    (carry, number[i]) = multiply_add(number[i], factor, carry)
  }

  carry
}

// Returns number + addend, with no zeros on top.
pub fn plus(take number: List<Limb>, addend: Limb) -> List<Limb> {
  claim value(result) == value(old number) + addend, result.is_empty() or is_full(result)
  claim never panics

  overflow = scale(edit number, 1, addend)
  if overflow != 0 { number.push(overflow) }
  trim(edit number)
  number
}

// Returns number * factor, which may have a zero on top.
pub fn multiple(number: [Limb], factor: Limb) -> List<Limb> {
  claim result.size == number.size + 1, value(result) == value(number) * factor
  claim never panics

  var carry: Limb = 0
  spec var found = number[..0]
  product = List<Limb>.filled_by(number.size + 1, i => {
    invariant found.size == i, i <= number.size or carry == 0
    invariant value(found) + carry * weight(i) == value(number[..min(i, number.size)]) * factor

    (high, low) = if i < number.size { multiply_add(number[i], factor, carry) } else { (0, carry) }
    carry = high
    spec found = found + [low]

    low
  })

  product
}

// Adds `amount * factor` to `number`, and returns the limb that overflows.
pub fn add_multiple(edit number: [Limb], amount: [Limb], factor: Limb) -> Limb {
  require amount.size == number.size
  claim value(number) + result * weight(number.size) == value(old number) + value(amount) * factor
  claim never panics

  var carry: Limb = 0
  for i in 0..amount.size {
    invariant value(number) + carry * weight(i) == value(old number) + value(amount[..i]) * factor

    spec before = number
    (carry, number[i]) = multiply_add(amount[i], factor, number[i] + carry)
    proof values.changed_limb(before, number, i)
  }

  carry
}

// Subtracts `amount * factor` from `number`, and returns the limb that it has to borrow.
pub fn subtract_multiple(edit number: [Limb], amount: [Limb], factor: Limb) -> Limb {
  require amount.size == number.size
  claim value(number) - result * weight(number.size) == value(old number) - value(amount) * factor
  claim never panics

  // Flipping a number's bits before and after a sum turns the sum into a difference.
  var borrow: Limb = 0
  for i in 0..amount.size {
    invariant value(number) - borrow * weight(i) == value(old number) - value(amount[..i]) * factor

    spec before = number
    (high, low) = multiply_add(amount[i], factor, max_limb - number[i] + borrow)
    (borrow, number[i]) = (high, max_limb - low)
    proof values.changed_limb(before, number, i)
  }

  borrow
}

// Divides the number in place, and returns the remainder.
//
// The processor's division is slow, and each one would wait for the last. So each limb of the
// quotient is estimated from below with a reciprocal, which leaves less than 3 divisors over. The
// next estimate goes on from that without waiting for the correction. The arithmetic is modulo
// 2^64, in which what's left over is exact.
pub fn divide_by_limb(edit number: [Limb], limb_divisor: Limb) -> Limb {
  require limb_divisor > 0
  claim value(number) * limb_divisor + result == value(old number), result < limb_divisor
  claim never panics

  // These are the whole part and 64 bits of the fraction of B / divisor, and nearly 2^64 / divisor.
  divisor = u64(limb_divisor)
  (whole, fraction) = (base / divisor, (base % divisor).div_wide(0, divisor).0)
  reciprocal = u64.max_value() / divisor

  var rest: u64 = 0, shortfall: u64 = 0
  for i in reverse 0..number.size {
    spec remainder = rest - shortfall * divisor

    invariant shortfall <= 2, 0 <= remainder < divisor, number[..i] == (old number)[..i]
    invariant value(number[i..]) * divisor + remainder == value((old number)[i..])

    spec (before, rest_in, shortfall_in) = (number, rest, shortfall)
    limb = u64(number[i])
    spec exact = rest * whole + limb.mul_high(reciprocal) + rest.mul_high(fraction)
    proof estimate_is_close(rest, limb, divisor, whole, fraction, reciprocal)
    estimate = (rest *% whole +% limb.mul_high(reciprocal)) +% rest.mul_high(fraction)
    rest = ((rest <<% limb_bits) +% limb) -% estimate *% divisor
    proof rest_is_exact(rest_in, limb, divisor, exact, estimate)

    // The estimate includes B times the last limb's shortfall, which the mask takes off.
    shortfall = u64(rest >= divisor) + u64(rest >= 2 * divisor)
    number[i] = Int((estimate +% shortfall) & max_limb)
    proof {
      limb_is_exact(rest_in, shortfall_in, rest, shortfall, limb, divisor, exact, estimate)
      prove number[i + 1..] == before[i + 1..]
      values.next_limb_down(number, i)
      values.next_limb_down(old number, i)
    }
  }

  Int(rest - shortfall * divisor)
}

// Returns the high and the low limb of `a * b + addend`.
inline fn multiply_add(a: Limb, b: Limb, addend: Int) -> (Limb, Limb) {
  require 0 <= addend <= 2 * max_limb
  claim result.0 * base + result.1 == a * b + addend
  claim never panics

  // The addend only meets the product's low limb, so a loop's carry doesn't wait for a multiply.
  high = Int((u64(a) << (64 - limb_bits)).mul_high(u64(b)))
  low = ((a *% b) & max_limb) + addend
  (high + (low >> limb_bits), low & max_limb)
}

// Takes the carry out of a sum or a difference that's known to fit.
pub fn assert_fits(carry: Carry) {
  if carry != 0 {
    panic("a result didn't fit in the limbs that were set aside for it")
  }
}
