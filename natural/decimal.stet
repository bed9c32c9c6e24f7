// Decimal conversion of long numbers, by cutting them in two at a power of ten.
//
// The powers are 10^leaf_digits, its square, the square of that, and so on. A number is cut at the
// largest one that has fewer digits, so the same few powers serve numbers of every size.

import ./digits
import ./limbs { Limb, limb_bits }
import ./products

// Up to this many digits are converted the schoolbook way. It has to be a multiple of `limb_bits`.
const leaf_digits = 8 * limb_bits

// 10^n is 5^n * 2^n, and here 2^n is a whole number of zero limbs. Those aren't stored, which takes
// 30% off every multiplier and divisor.
type Power { digit_count: Size, odd_part: List<Limb> }

fn Power.zero_limbs(self) -> Size { @digit_count / limb_bits }

fn Power.limb_count(self) -> Int { @zero_limbs() + @odd_part.size }

fn first_power() -> Power {
  Power { digit_count: leaf_digits, odd_part: products.power([5], leaf_digits) }
}

fn Power.squared(self) -> Power {
  Power { digit_count: 2 * @digit_count, odd_part: products.product(@odd_part, @odd_part) }
}

// The powers at which a number of this many digits, or a part of it, can be cut.
fn powers_below(powers: [Power], digit_count: Size) -> [Power] {
  powers[..powers.partition_point(power => power.digit_count < digit_count)]
}

// What's kept from one conversion to the next. Both lists only grow.
pub type Cache { powers: List<Power> = [], scratch: List<Limb> = [] }

pub fn Cache.new() -> Cache { Cache {} }

fn Cache.add_powers_below(edit self, digit_count: Size) {
  if @powers.is_empty() and leaf_digits < digit_count { @powers.push(first_power()) }
  while @powers.last() is some(power) and 2 * power.digit_count < digit_count {
    @powers.push(power.squared())
  }
}

// Returns the number that the digits spell, which may have zeros on top.
pub fn Cache.read(edit self, text: [u8]) -> List<Limb> {
  @add_powers_below(text.size)
  powers = powers_below(@powers, text.size)
  @scratch.grow_to(scratch_for_reading(powers), 0)

  var number = limbs.zeros(digits.room_for(text.size))
  read_halves(edit number, text, powers, edit @scratch)
  number
}

// Each level of the recursion holds one half, and multiplies in the space after it.
fn scratch_for_reading(powers: [Power]) -> Int {
  top = powers.last() else return 0
  powers.sum(power => digits.room_for(power.digit_count))
    + products.scratch_size(top.limb_count(), top.odd_part.size)
}

// Sets `out` to high * power + low, where high and low are the two halves of the text.
fn read_halves(edit out: [Limb], text: [u8], all_powers: [Power], edit scratch: [Limb]) {
  require out.size >= digits.room_for(text.size)

  powers = powers_below(all_powers, text.size)
  power = powers.last() else return digits.read(edit out, text)
  cut = text.size - power.digit_count
  room = digits.room_for(power.digit_count)

  read_halves(edit scratch[..room], text[..cut], powers, edit scratch[room..])
  high_size = limbs.used_size(scratch[..room])
  out.fill(0)
  edit product = out[power.zero_limbs()..power.limb_count() + high_size]
  products.multiply(
    edit product,
    scratch[..room][..high_size],
    power.odd_part,
    edit scratch[room..],
  )

  read_halves(edit scratch[..room], text[cut..], powers, edit scratch[room..])
  limbs.assert_fits(limbs.add(edit out, scratch[..room]))
}
