// Decimal conversion of long numbers, by cutting them in two at a power of ten.
//
// The first few cuts of a very long number share its halves among the cores. Each job then converts
// its part on one core, in scratch space that it reuses through the rest of the recursion.

import parallel
import ./digits
import ./limbs { Limb }
import ./powers_of_ten { Power, leaf_digits, powers_for }
import ./products { Workspace }
import ./teams { Team }

// With fewer digits than this, a conversion is too quick to share.
const min_shared_digits = 12_000

fn is_shared(digit_count: Size, team: Team) -> Bool {
  digit_count >= min_shared_digits and team.can_split()
}

// What's kept from one conversion to the next. It only grows.
pub type Cache { powers: List<Power> = [], scratch: Scratch = Scratch {} }

pub fn Cache.new() -> Cache { Cache {} }

// Returns the number that the digits spell, which may have zeros on top.
pub fn Cache.read(edit self, text: [u8], team: Team = Team()) -> List<Limb> {
  proved require every byte in text { '0' <= byte <= '9' }

  powers_of_ten.add_powers(edit @powers, text.size)
  if is_shared(text.size, team) {
    read_shared(text, @powers, team)
  } else {
    @scratch.read(text, @powers)
  }
}

// Fills `out` with the number's digits, padded with zeros in front.
pub fn Cache.write(edit self, edit out: [u8], number: [Limb], team: Team = Team()) {
  if out.size <= leaf_digits { return digits.write(edit out, number) }

  powers_of_ten.add_powers(edit @powers, out.size)
  powers_of_ten.add_reciprocals(edit @powers, out.size)
  var rest = limbs.zeros(number.size + 1)
  rest[..number.size].copy_from(number)
  if is_shared(out.size, team) {
    write_shared(edit out, edit rest, @powers, team)
  } else {
    @scratch.write(edit out, edit rest, @powers)
  }
}

// The space in which one core converts a number.
type Scratch { limbs: List<Limb> = [], workspace: Workspace = Workspace() }

fn Scratch.make_room(edit self, digit_count: Size, top: Power, for_dividing: Size) {
  @limbs.grow_to(room_for_halves(digit_count) + for_dividing, 0)
  @workspace.make_room(
    max(top.limb_count(), digits.room_for(digit_count - top.digit_count)),
    top.limb_count(),
  )
}

// Each level of the recursion holds one half, which has at most two thirds of the digits.
fn room_for_halves(digit_count: Size) -> Int {
  var room = 0, size = digit_count
  while size > leaf_digits {
    size = max(2 * size / 3, leaf_digits)
    room += digits.room_for(size) + 1
  }

  room
}

fn Scratch.read(edit self, text: [u8], powers: [Power]) -> List<Limb> {
  if powers_for(powers, text.size).last() is some(top) { @make_room(text.size, top, 0) }
  var number = limbs.zeros(digits.room_for(text.size))
  read_halves(edit number, text, powers, edit @limbs, edit @workspace)
  number
}

// Sets `out` to high * power + low, where high and low are the two halves of the text.
fn read_halves(
  edit out: [Limb],
  text: [u8],
  all_powers: [Power],
  edit scratch: [Limb],
  edit workspace: Workspace,
) {
  require out.size >= digits.room_for(text.size)
  claim never allocates
  decreases text.size

  powers = powers_for(all_powers, text.size)
  power = powers.last() else return digits.read(edit out, text)
  cut = text.size - power.digit_count
  (high_size, low_size) = (digits.room_for(cut), digits.room_for(power.digit_count))

  // allow(deep-input): each level has at most two thirds of the digits.
  read_halves(
    edit scratch[..high_size],
    text[..cut],
    powers,
    edit scratch[high_size..],
    edit workspace,
  )
  power.multiply(edit out, scratch[..high_size], edit workspace)
  read_halves(
    edit scratch[..low_size],
    text[cut..],
    powers,
    edit scratch[low_size..],
    edit workspace,
  )
  limbs.assert_fits(limbs.add(edit out, scratch[..power.limb_count()]))
}

// Takes the same step as `read_halves`, with a job for each half.
fn read_shared(text: [u8], powers: [Power], team: Team) -> List<Limb> {
  if not is_shared(text.size, team) {
    var scratch = Scratch {}
    return scratch.read(text, powers)
  }

  power = powers_for(powers, text.size).last() else panic("a long number has a power to cut at")
  cut = text.size - power.digit_count
  var (number, low) = parallel.both_complete(
    () => {
      high = read_shared(text[..cut], powers, team.share(cut, text.size))
      var product = limbs.zeros(digits.room_for(text.size)), multiplier = copy team
      power.multiply(edit product, high, edit multiplier)
      product
    },
    () => read_shared(text[cut..], powers, team.share(power.digit_count, text.size)),
  )

  limbs.assert_fits(limbs.add(edit number, low[..power.limb_count()]))
  number
}

fn Scratch.write(edit self, edit out: [u8], edit number: [Limb], powers: [Power]) {
  if powers_for(powers, out.size).last() is some(top) {
    @make_room(out.size, top, top.scratch_size())
  }

  write_halves(edit out, edit number, powers, edit @limbs, edit @workspace)
}

// Writes number / power as the first half of `out`, and the remainder as the second. Each half is
// padded to its exact width, which is what keeps the zeros where they meet. This uses the number
// up, and needs a zero on top of it.
fn write_halves(
  edit out: [u8],
  edit number: [Limb],
  all_powers: [Power],
  edit scratch: [Limb],
  edit workspace: Workspace,
) {
  claim never allocates
  decreases out.size

  powers = powers_for(all_powers, out.size)
  power = powers.last() else return digits.write(edit out, number)
  cut = out.size - power.digit_count
  (high_size, low_size) = (power.quotient_size(number), min(number.size, power.limb_count() + 1))
  power.divide(edit scratch[..high_size], edit number, edit scratch[high_size..], edit workspace)

  // allow(deep-input): each level has at most two thirds of the digits.
  write_halves(
    edit out[..cut],
    edit scratch[..high_size],
    powers,
    edit scratch[high_size..],
    edit workspace,
  )
  write_halves(edit out[cut..], edit number[..low_size], powers, edit scratch, edit workspace)
}

// Takes the same step as `write_halves`, with a job for each half.
fn write_shared(edit out: [u8], edit number: [Limb], powers: [Power], team: Team) {
  if not is_shared(out.size, team) {
    var scratch = Scratch {}
    return scratch.write(edit out, edit number, powers)
  }

  power = powers_for(powers, out.size).last() else panic("a long number has a power to cut at")
  cut = out.size - power.digit_count
  var high = take_quotient(edit number, power, team)
  edit low = number[..min(number.size, power.limb_count() + 1)]
  write_both(edit out[..cut], edit high, edit out[cut..], edit low, powers, team)
}

fn write_both(
  edit first: [u8],
  edit high: [Limb],
  edit second: [u8],
  edit low: [Limb],
  powers: [Power],
  team: Team,
) {
  size = first.size + second.size
  (first_team, second_team) = (team.share(first.size, size), team.share(second.size, size))
  _ = parallel.both_complete(
    () => write_shared(edit first, edit high, powers, first_team),
    () => write_shared(edit second, edit low, powers, second_team),
  )
}

// Leaves the remainder in `number`.
fn take_quotient(edit number: [Limb], power: Power, team: Team) -> List<Limb> {
  var quotient = limbs.zeros(power.quotient_size(number))
  var scratch = limbs.zeros(power.scratch_size())
  var multiplier = copy team
  power.divide(edit quotient, edit number, edit scratch, edit multiplier)
  quotient
}
