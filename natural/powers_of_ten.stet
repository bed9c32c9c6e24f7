// The powers of ten at which decimal numbers are cut in two.
//
// They are 10^leaf_digits, its square, the square of that, and so on. A number is cut at the one
// that's nearest its middle, so the same few powers serve numbers of every size.

import ./digits
import ./division
import ./exponents
import ./limbs { Limb, limb_bits }
import ./products { Multiplier }
import ./teams

// Up to this many digits are converted by tables. It has to be a multiple of `limb_bits`.
pub const leaf_digits = digits.max_size

type DigitCount = Size where it >= leaf_digits

// 10^n is 5^n * 2^n, and here 2^n is a whole number of zero limbs. Those aren't stored, which takes
// 30% off every multiplier and divisor.
pub type Power {
  pub readonly digit_count: DigitCount,
  odd_part: List<Limb>,
  pub readonly reciprocal: List<Limb> = [],  // Of the odd part. It's empty until printing needs it.
}

fn Power.zero_limbs(self) -> Size { @digit_count / limb_bits }

pub fn Power.limb_count(self) -> Int { @zero_limbs() + @odd_part.size }

// Sets `out` to factor * power.
pub fn Power.multiply(self, edit out: [Limb], factor: [Limb], edit multiplier: any Multiplier) {
  used = limbs.trimmed(factor)
  (start, end) = (@zero_limbs(), @limb_count() + used.size)
  out[..start].fill(0)
  multiplier.multiply(edit out[start..end], used, @odd_part)
  out[end..].fill(0)
}

// How many limbs of scratch space `divide` needs.
pub fn Power.scratch_size(self) -> Int { division.scratch_size(@odd_part.size, @reciprocal.size) }

// How many limbs `divide` needs for this number's quotient.
pub fn Power.quotient_size(self, number: [Limb]) -> Size {
  max(0, limbs.used_size(number) + 1 - @limb_count()) + 1
}

// Sets `quotient` to number / power, and leaves the remainder in `number`. Division needs a zero on
// top of the number, and leaves one on top of both results.
pub fn Power.divide(
  self,
  edit quotient: [Limb],
  edit number: [Limb],
  edit scratch: [Limb],
  edit multiplier: any Multiplier,
) {
  require number.last() == 0, quotient.size > 0

  size = quotient.size - 1
  quotient[size] = 0
  if size == 0 { return }
  edit rest = number[@zero_limbs()..@limb_count() + size]
  division.divide(
    edit quotient[..size],
    edit rest,
    @odd_part,
    @reciprocal,
    edit scratch,
    edit multiplier,
  )
}

// A cut takes at most two thirds of the digits, unless it's the smallest that there is.
fn can_cut(cut: Size, digit_count: Size) -> Bool {
  cut < digit_count and (cut == leaf_digits or 3 * cut <= 2 * digit_count)
}

// The powers at which a number of this many digits, or a part of it, can be cut.
pub fn powers_for(powers: [Power], digit_count: Size) -> [Power] {
  claim result.is_empty() or result[result.size - 1].digit_count < digit_count

  largest = powers.find_last_where(power => can_cut(power.digit_count, digit_count)) else return []
  powers[..largest + 1]
}

// Adds any powers that a number of this many digits needs.
pub fn add_powers(edit powers: List<Power>, digit_count: Size) {
  if powers.is_empty() and leaf_digits < digit_count {
    powers.push(Power { digit_count: leaf_digits, odd_part: exponents.power([5], leaf_digits) })
  }

  while powers.last() is some(power) and can_cut(2 * power.digit_count, digit_count) {
    decreases max(0, digit_count - powers[powers.size - 1].digit_count)

    powers.push(power.squared())
  }
}

fn Power.squared(self) -> Power {
  Power { digit_count: 2 * @digit_count, odd_part: teams.product(@odd_part, @odd_part) }
}

// Adds any reciprocals that printing a number of this many digits needs.
pub fn add_reciprocals(edit powers: [Power], digit_count: Size) {
  for edit power in powers {
    if can_cut(power.digit_count, digit_count) and power.reciprocal.is_empty() {
      power.reciprocal = division.reciprocal_for(power.odd_part, power.block_size())
    }
  }
}

// How many limbs of a quotient are found at a time. A long quotient is as quick in two blocks as in
// one, and then the reciprocal is half as long.
fn Power.block_size(self) -> Int {
  quotient_size = @limb_count() + 1
  if quotient_size < 1000 { quotient_size } else { quotient_size.ceil_div(2) }
}
