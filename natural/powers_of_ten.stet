// The powers of ten at which decimal numbers are cut in two.
//
// They are 10^leaf_digits, its square, the square of that, and so on. A number is cut at the one
// that's nearest its middle, so the same few powers serve numbers of every size.

part proofs/powers_of_ten

import ./digits
import ./division
import ./exponents
import ./limbs { Limb, limb_bits }
import ./long_division
import ./numerals
import ./products { Multiplier }
import ./reciprocals { is_reciprocal }
import ./teams
import ./values { value, weight }

// Up to this many digits are converted by tables. It has to be a multiple of `limb_bits`.
pub const leaf_digits = digits.max_size

// How many limbs 5^leaf_digits has.
const max_leaf_limbs = 19

// From this many limbs, a quotient is as quick in two blocks as in one, and then the reciprocal is
// half as long.
const min_two_block_size = 1000

type DigitCount = Size where leaf_digits <= it <= Size.max_items()

// 10^n is 5^n * 2^n, and here 2^n is a whole number of zero limbs. Those aren't stored, which takes
// 30% off every multiplier and divisor.
pub type Power {
  pub readonly digit_count: DigitCount,
  pub readonly odd_part: List<Limb>,
  pub readonly reciprocal: List<Limb> = [],  // Of the odd part. It's empty until printing needs it.
}
  claim @digit_count % leaf_digits == 0
  claim weight(@digit_count / limb_bits) * value(@odd_part) == pow10(@digit_count)
  claim 2 <= @odd_part.size <= @digit_count / leaf_digits * max_leaf_limbs,
    @odd_part[@odd_part.size - 1] != 0
  claim @reciprocal.is_empty() or is_reciprocal(@reciprocal, @odd_part)
  claim @reciprocal.is_empty()
    or 2 < @reciprocal.size <= @digit_count / limb_bits + @odd_part.size + 3

fn Power.zero_limbs(self) -> Size { @digit_count / limb_bits }

fn Power.limb_count(self) -> Int { @zero_limbs() + @odd_part.size }

// How many limbs the low half of a cut gets. That's always at least one more than it needs.
pub fn Power.low_size(self) -> Size { digits.limbs_for(@digit_count) }

// What `join` makes of a low half and a product.
pub spec fn Power.joined(self, number: [Limb], product: [Limb]) -> Int {
  require @low_size() <= number.size

  value(number[..@low_size()]) + weight(@digit_count / limb_bits) * value(product)
}

// `number` starts with a low half. This sets it to high * power + low, given high * odd_part.
// It has to stay `internal`. See "Keeping games releasable" in README.md.
internal fn Power.join(self, edit number: [Limb], product: [Limb]) {
  proved require @low_size() <= number.size, @joined(number, product) < weight(number.size)
  claim value(number) == @joined(old number, product)
  claim never panics

  start = @zero_limbs()
  limbs.clear_from(edit number, @low_size())
  spec low = number
  added = limbs.trimmed(product)
  proof {
    values.weights_multiply(start, number.size - start)
    if added.size > number.size - start { values.weights_grow(number.size - start, added.size - 1) }
  }

  carry = limbs.add(edit number[start..], added)
  proof {
    values.cut_at(low, start)
    values.parts_carried(
      number,
      start,
      value(low[..start]),
      value(low[start..]) + value(product),
      0,
      carry,
    )
  }

  limbs.assert_fits(carry)
}

// How many limbs of scratch space `split` needs for a number of up to this size.
pub fn Power.scratch_size(self, size: Size) -> Int {
  size - @limb_count() + division.scratch_size(@odd_part.size, @reciprocal.size)
}

// Whether the halves hold the total's remainder and its quotient by this power.
pub spec fn Power.is_split(self, halves: [Limb], total: Int) -> Bool {
  require @low_size() <= halves.size

  (low, high) = (value(halves[..@low_size()]), value(halves[@low_size()..]))
  low < pow10(@digit_count) and high * pow10(@digit_count) + low == total
}

// Undoes `join`: leaves number % power in the low half, and number / power in the high half.
// Division needs a zero on top of the number, and each half gets one too.
// It has to stay `internal`. See "Keeping games releasable" in README.md.
internal fn Power.split(
  self,
  edit number: [Limb],
  edit scratch: [Limb],
  edit multiplier: any Multiplier,
) {
  require number.last() == 0
  proved require @low_size() <= number.size,
    value(number) < pow10(@digit_count) * weight(number.size - @low_size())
  proved require not @reciprocal.is_empty()
  proved require scratch.size >= @scratch_size(number.size), multiplier.room() >= @low_size()
  claim @is_split(number, value(old number))
  claim multiplier.room() == (old multiplier).room()
  claim never panics except ["deep recursion"]

  end = limbs.used_size(number) + 1
  size = end - @limb_count()
  if size <= 0 {
    proof {
      power_in_range(self)
      values.weights_grow(end - 1, @limb_count() - 1)
      fits_in_low_half(self, number)
    }

    return
  }

  proof division.quotient_fits(number[@zero_limbs()..end], @odd_part)
  division.divide(
    edit scratch[..size],
    edit number[@zero_limbs()..end],
    @odd_part,
    @reciprocal,
    edit scratch[size..],
    edit multiplier,
  )

  quotient = limbs.trimmed(scratch[..size])
  spec low = number
  proof {
    odd_part_divides(self, low, old number, end, value(quotient))
    fits_in_low_half(self, low)
    long_division.quotient_is_below(
      value(quotient),
      pow10(@digit_count),
      weight(number.size - @low_size()),
    )
    if quotient.size > number.size - @low_size() {
      values.weights_grow(number.size - @low_size(), quotient.size - 1)
    }
  }

  number[@low_size()..@low_size() + quotient.size].copy_from(quotient)
  proof {
    prove number[..@low_size()] == low[..@low_size()],
      number[@low_size()..][..quotient.size] == quotient
    values.zeros_on_top(number[@low_size()..], quotient.size)
  }
}

// A cut takes at most two thirds of the digits, unless it's the smallest that there is.
fn can_cut(cut: Size, digit_count: Size) -> Bool {
  claim result == is_cut(cut, digit_count)

  cut < digit_count and (cut == leaf_digits or 3 * cut <= 2 * digit_count)
}

// The same for proofs, whose preconditions can't call code.
pub spec fn is_cut(cut: Int, digit_count: Int) -> Bool {
  cut < digit_count and (cut == leaf_digits or 3 * cut <= 2 * digit_count)
}

// Whether a number of this many digits can be cut at this power.
pub fn Power.cuts(self, digit_count: Size) -> Bool { can_cut(@digit_count, digit_count) }

// Whether a number of this many digits, and each of its parts, has a power to be cut at if it's too
// long for the tables.
pub spec fn can_read(powers: [Power], digit_count: Int) -> Bool {
  if powers.is_empty() { digit_count <= leaf_digits } else { powers[0].digit_count == leaf_digits }
}

// The same, and each of those powers has its reciprocal.
pub spec fn can_print(powers: [Power], digit_count: Int) -> Bool {
  can_read(powers, digit_count) and every power in powers {
    not is_cut(power.digit_count, digit_count) or not power.reciprocal.is_empty()
  }
}

// The powers at which a number of this many digits, or a part of it, can be cut.
pub fn powers_for(powers: [Power], digit_count: Size) -> [Power] {
  claim result.size <= powers.size, result == powers[..result.size]
  claim result.is_empty() or result[result.size - 1].cuts(digit_count)
  claim if can_read(powers, digit_count) and result.is_empty() { digit_count <= leaf_digits }

  largest = powers.find_last_where(power => power.cuts(digit_count)) else return []
  powers[..largest + 1]
}

// Adds any powers that a number of this many digits needs.
// It has to stay `internal`. See "Keeping games releasable" in README.md.
internal fn add_powers(edit powers: List<Power>, digit_count: Size) {
  require digit_count <= Size.max_items()
  proved require can_read(powers, 0)
  claim can_read(powers, digit_count)
  claim never panics except ["deep recursion"]
  claim terminates

  if powers.is_empty() and leaf_digits < digit_count {
    odd_part = exponents.power_of_limb(5, leaf_digits)
    proof first_power(odd_part)
    powers.push(Power { digit_count: leaf_digits, odd_part })
  }

  while powers.last() is some(power) and can_cut(2 * power.digit_count, digit_count) {
    decreases max(0, digit_count - powers[powers.size - 1].digit_count)

    powers.push(power.squared())
  }
}

fn Power.squared(self) -> Power {
  require 2 * @digit_count <= Size.max_items()
  claim result.digit_count == 2 * @digit_count
  claim never panics except ["deep recursion"]

  odd_part = teams.product(@odd_part, @odd_part)
  proof square_is_next(self, odd_part)
  Power { digit_count: 2 * @digit_count, odd_part }
}

// Adds any reciprocals that printing a number of this many digits needs.
// It has to stay `internal`. See "Keeping games releasable" in README.md.
internal fn add_reciprocals(edit powers: [Power], digit_count: Size) {
  proved require can_read(powers, digit_count)
  claim can_print(powers, digit_count)
  claim never panics except ["deep recursion"]
  claim terminates

  for i in 0..powers.size {
    if powers[i].cuts(digit_count) { powers[i].add_reciprocal() }
  }
}

fn Power.add_reciprocal(edit self) {
  claim not @reciprocal.is_empty(), @digit_count == old @digit_count
  claim never panics except ["deep recursion"]

  if @reciprocal.is_empty() {
    @reciprocal = division.reciprocal_for(@odd_part, @block_size())
  }
}

// How many limbs of a quotient are found at a time.
fn Power.block_size(self) -> Int {
  quotient_size = @limb_count() + 1
  if quotient_size < min_two_block_size { quotient_size } else { quotient_size.ceil_div(2) }
}
