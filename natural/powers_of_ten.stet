// The powers of ten at which decimal numbers are cut in two.
//
// They are 10^leaf_digits, its square, the square of that, and so on. A number is cut at the one
// that's nearest its middle, so the same few powers serve numbers of every size.

import ./digits
import ./division
import ./exponents
import ./limbs { Limb, limb_bits }
import ./products { Multiplier }
import ./teams

// Up to this many digits are converted by tables. It has to be a multiple of `limb_bits`.
pub const leaf_digits = digits.max_size

type DigitCount = Size where it >= leaf_digits

// 10^n is 5^n * 2^n, and here 2^n is a whole number of zero limbs. Those aren't stored, which takes
// 30% off every multiplier and divisor.
pub type Power {
  pub readonly digit_count: DigitCount,
  pub readonly odd_part: List<Limb>,
  pub readonly reciprocal: List<Limb> = [],  // Of the odd part. It's empty until printing needs it.
}

fn Power.zero_limbs(self) -> Size { @digit_count / limb_bits }

fn Power.limb_count(self) -> Int { @zero_limbs() + @odd_part.size }

// How many limbs the low half of a cut gets. That's always at least one more than it needs.
pub fn Power.room(self) -> Size { digits.room_for(@digit_count) }

// `number` starts with a low half. This sets it to high * power + low, given high * odd_part.
pub fn Power.join(self, edit number: [Limb], product: [Limb]) {
  number[@room()..].fill(0)
  limbs.assert_fits(limbs.add(edit number[@zero_limbs()..], limbs.trimmed(product)))
}

// How many limbs of scratch space `split` needs for a number of up to this size.
pub fn Power.scratch_size(self, size: Size) -> Int {
  size - @limb_count() + division.scratch_size(@odd_part.size, @reciprocal.size)
}

// Undoes `join`: leaves number % power in the low half, and number / power in the high half.
// Division needs a zero on top of the number, and each half gets one too.
pub fn Power.split(
  self,
  edit number: [Limb],
  edit scratch: [Limb],
  edit multiplier: any Multiplier,
) {
  require number.last() == 0

  size = limbs.used_size(number) + 1 - @limb_count()
  if size <= 0 { return }
  division.divide(
    edit scratch[..size],
    edit number[@zero_limbs()..@limb_count() + size],
    @odd_part,
    @reciprocal,
    edit scratch[size..],
    edit multiplier,
  )

  quotient = limbs.trimmed(scratch[..size])
  number[@room()..@room() + quotient.size].copy_from(quotient)
}

// A cut takes at most two thirds of the digits, unless it's the smallest that there is.
fn can_cut(cut: Size, digit_count: Size) -> Bool {
  cut < digit_count and (cut == leaf_digits or 3 * cut <= 2 * digit_count)
}

// The powers at which a number of this many digits, or a part of it, can be cut.
pub fn powers_for(powers: [Power], digit_count: Size) -> [Power] {
  claim result.is_empty() or result[result.size - 1].digit_count < digit_count

  largest = powers.find_last_where(power => can_cut(power.digit_count, digit_count)) else return []
  powers[..largest + 1]
}

// Adds any powers that a number of this many digits needs.
pub fn add_powers(edit powers: List<Power>, digit_count: Size) {
  if powers.is_empty() and leaf_digits < digit_count {
    powers.push(Power { digit_count: leaf_digits, odd_part: exponents.power([5], leaf_digits) })
  }

  while powers.last() is some(power) and can_cut(2 * power.digit_count, digit_count) {
    decreases max(0, digit_count - powers[powers.size - 1].digit_count)

    powers.push(power.squared())
  }
}

fn Power.squared(self) -> Power {
  Power { digit_count: 2 * @digit_count, odd_part: teams.product(@odd_part, @odd_part) }
}

// Adds any reciprocals that printing a number of this many digits needs.
pub fn add_reciprocals(edit powers: [Power], digit_count: Size) {
  for edit power in powers {
    if can_cut(power.digit_count, digit_count) and power.reciprocal.is_empty() {
      power.reciprocal = division.reciprocal_for(power.odd_part, power.block_size())
    }
  }
}

// How many limbs of a quotient are found at a time. A long quotient is as quick in two blocks as in
// one, and then the reciprocal is half as long.
fn Power.block_size(self) -> Int {
  quotient_size = @limb_count() + 1
  if quotient_size < 1000 { quotient_size } else { quotient_size.ceil_div(2) }
}
