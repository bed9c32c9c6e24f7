// Decimal conversion of long numbers, by cutting them in two at a power of ten.
//
// The powers are 10^leaf_digits, its square, the square of that, and so on. A number is cut at the
// one that's nearest its middle, so the same few powers serve numbers of every size.

import ./digits
import ./division
import ./limbs { Limb, limb_bits }
import ./exponents
import ./products { Workspace }
import ./teams

// Up to this many digits are converted by tables. It has to be a multiple of `limb_bits`.
const leaf_digits = digits.max_size

type DigitCount = Size where it >= leaf_digits

// 10^n is 5^n * 2^n, and here 2^n is a whole number of zero limbs. Those aren't stored, which takes
// 30% off every multiplier and divisor.
type Power {
  digit_count: DigitCount,
  odd_part: List<Limb>,
  reciprocal: List<Limb> = [],  // Of the odd part. It's empty until printing needs it.
}

fn Power.zero_limbs(self) -> Size { @digit_count / limb_bits }

fn Power.limb_count(self) -> Int { @zero_limbs() + @odd_part.size }

// How many limbs of a quotient are found at a time. A long quotient is as quick in two blocks as in
// one, and then the reciprocal is half as long.
fn Power.block_size(self) -> Int {
  quotient_size = @limb_count() + 1
  if quotient_size < 1000 { quotient_size } else { quotient_size.ceil_div(2) }
}

fn first_power() -> Power {
  Power { digit_count: leaf_digits, odd_part: exponents.power([5], leaf_digits) }
}

fn Power.squared(self) -> Power {
  Power { digit_count: 2 * @digit_count, odd_part: teams.product(@odd_part, @odd_part) }
}

// A cut takes at most two thirds of the digits, unless it's the smallest that there is.
fn can_cut(cut: Size, digit_count: Size) -> Bool {
  cut < digit_count and (cut == leaf_digits or 3 * cut <= 2 * digit_count)
}

// The powers at which a number of this many digits, or a part of it, can be cut.
fn powers_for(powers: [Power], digit_count: Size) -> [Power] {
  claim result.is_empty() or result[result.size - 1].digit_count < digit_count

  largest = powers.find_last_where(power => can_cut(power.digit_count, digit_count)) else return []
  powers[..largest + 1]
}

// What's kept from one conversion to the next. Both lists only grow.
pub type Cache {
  powers: List<Power> = [],
  scratch: List<Limb> = [],
  workspace: Workspace = Workspace(),
}

pub fn Cache.new() -> Cache { Cache {} }

fn Cache.add_powers_for(edit self, digit_count: Size) {
  if @powers.is_empty() and leaf_digits < digit_count { @powers.push(first_power()) }
  while @powers.last() is some(power) and can_cut(2 * power.digit_count, digit_count) {
    decreases max(0, digit_count - @powers[@powers.size - 1].digit_count)

    @powers.push(power.squared())
  }
}

// Returns the number that the digits spell, which may have zeros on top.
pub fn Cache.read(edit self, text: [u8]) -> List<Limb> {
  require every byte in text { '0' <= byte <= '9' }

  @add_powers_for(text.size)
  powers = powers_for(@powers, text.size)
  @scratch.grow_to(scratch_for_halves(text.size), 0)
  if powers.last() is some(top) {
    @workspace.make_room(2 * top.limb_count(), 2 * top.limb_count())
  }

  var number = limbs.zeros(digits.room_for(text.size))
  read_halves(edit number, text, powers, edit @scratch, edit @workspace)
  number
}

// Each level of the recursion holds one half, which has at most two thirds of the digits.
fn scratch_for_halves(digit_count: Size) -> Int {
  if digit_count <= leaf_digits { return 0 }
  half = max(2 * digit_count / 3, leaf_digits)
  digits.room_for(half) + 1 + scratch_for_halves(half)
}

// Sets `out` to high * power + low, where high and low are the two halves of the text.
fn read_halves(
  edit out: [Limb],
  text: [u8],
  all_powers: [Power],
  edit scratch: [Limb],
  edit workspace: Workspace,
) {
  require out.size >= digits.room_for(text.size)
  claim never allocates
  decreases text.size

  powers = powers_for(all_powers, text.size)
  power = powers.last() else return digits.read(edit out, text)
  cut = text.size - power.digit_count
  room = digits.room_for(max(cut, power.digit_count))

  // allow(deep-input): each level has at most two thirds of the digits.
  read_halves(edit scratch[..room], text[..cut], powers, edit scratch[room..], edit workspace)
  high_size = limbs.used_size(scratch[..room])
  out.fill(0)
  edit product = out[power.zero_limbs()..power.limb_count() + high_size]
  workspace.multiply(edit product, scratch[..room][..high_size], power.odd_part)

  read_halves(edit scratch[..room], text[cut..], powers, edit scratch[room..], edit workspace)
  limbs.assert_fits(limbs.add(edit out, scratch[..power.limb_count()]))
}

// Fills `out` with the number's digits, padded with zeros in front.
pub fn Cache.write(edit self, edit out: [u8], number: [Limb]) {
  @add_powers_for(out.size)
  @add_reciprocals_for(out.size)
  powers = powers_for(@powers, out.size)
  size = number.size + 1
  @scratch.grow_to(size + scratch_for_halves(out.size) + scratch_for_dividing(powers), 0)
  if powers.last() is some(top) {
    @workspace.make_room(2 * top.limb_count(), 2 * top.limb_count())
  }

  @scratch[..number.size].copy_from(number)
  @scratch[number.size] = 0
  write_halves(edit out, edit @scratch[..size], powers, edit @scratch[size..], edit @workspace)
}

fn Cache.add_reciprocals_for(edit self, digit_count: Size) {
  for edit power in @powers {
    if can_cut(power.digit_count, digit_count) and power.reciprocal.is_empty() {
      power.reciprocal = division.reciprocal_for(power.odd_part, power.block_size())
    }
  }
}

fn scratch_for_dividing(powers: [Power]) -> Int {
  top = powers.last() else return 0
  division.scratch_size(top.odd_part.size, top.reciprocal.size)
}

// Writes number / power as the first half of `out`, and the remainder as the second. Each half is
// padded to its exact width, which is what keeps the zeros where they meet. This uses the number
// up.
fn write_halves(
  edit out: [u8],
  edit number: [Limb],
  all_powers: [Power],
  edit scratch: [Limb],
  edit workspace: Workspace,
) {
  require number.last() == 0  // Division needs a zero on top.
  claim never allocates
  decreases out.size

  powers = powers_for(all_powers, out.size)
  power = powers.last() else return digits.write(edit out, number)
  cut = out.size - power.digit_count
  size = limbs.used_size(number) + 1

  if size <= power.limb_count() {
    out[..cut].fill('0')
  } else {
    quotient_size = size - power.limb_count()
    edit rest = number[power.zero_limbs()..size]
    division.divide(
      edit scratch[..quotient_size],
      edit rest,
      power.odd_part,
      power.reciprocal,
      edit scratch[quotient_size..],
      edit workspace,
    )

    high_size = quotient_size + 1
    scratch[quotient_size] = 0

    // allow(deep-input): each level has at most two thirds of the digits.
    write_halves(
      edit out[..cut],
      edit scratch[..high_size],
      powers,
      edit scratch[high_size..],
      edit workspace,
    )
  }

  low_size = min(size, power.limb_count() + 1)
  write_halves(edit out[cut..], edit number[..low_size], powers, edit scratch, edit workspace)
}
