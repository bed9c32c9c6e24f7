// Decimal conversion of long numbers, by cutting them in two at a power of ten.
//
// It works in place. Each part of the text has its own part of the limbs, with one limb for every
// 16 digits, and scratch space is only needed while two halves are joined or split.
//
// The first few cuts of a very long number share its halves among the cores. Each job then converts
// its part on one core, in scratch space that it reuses through the rest of the recursion.

import parallel
import ./digits { room_for }
import ./limbs { Limb }
import ./powers_of_ten { Power, leaf_digits, powers_for }
import ./products { Workspace }
import ./teams { Team }

// With fewer digits than this, a conversion is too quick to share.
const min_shared_digits = 12_000

fn is_shared(digit_count: Size, team: Team) -> Bool {
  digit_count >= min_shared_digits and team.can_split()
}

// What's kept from one conversion to the next. It only grows.
pub type Cache { powers: List<Power> = [], scratch: Scratch = Scratch {} }

pub fn Cache.new() -> Cache { Cache {} }

// Returns the number that the digits spell, which may have zeros on top.
pub fn Cache.read(edit self, text: [u8], team: Team = Team()) -> List<Limb> {
  proved require every byte in text { '0' <= byte <= '9' }

  var number = limbs.zeros(room_for(text.size))
  if text.size <= leaf_digits {
    digits.read(edit number, text)
    return number
  }

  powers_of_ten.add_powers(edit @powers, text.size)
  if is_shared(text.size, team) {
    read_shared(edit number, text, @powers, team)
  } else {
    @scratch.read(edit number, text, @powers)
  }

  number
}

// Fills `out` with the number's digits, padded with zeros in front.
pub fn Cache.write(edit self, edit out: [u8], number: [Limb], team: Team = Team()) {
  if out.size <= leaf_digits { return digits.write(edit out, number) }

  powers_of_ten.add_powers(edit @powers, out.size)
  powers_of_ten.add_reciprocals(edit @powers, out.size)
  var rest = limbs.padded(limbs.trimmed(number), room_for(out.size) + 1)
  if is_shared(out.size, team) {
    write_shared(edit out, edit rest, @powers, team)
  } else {
    @scratch.write(edit out, edit rest, @powers)
  }
}

// The space in which one core converts a number. The first cut needs the most.
type Scratch { limbs: List<Limb> = [], workspace: Workspace = Workspace() }

fn Scratch.read(edit self, edit out: [Limb], text: [u8], powers: [Power]) {
  if powers_for(powers, text.size).last() is some(top) {
    @limbs.grow_to(out.size, 0)
    @workspace.make_room(max(top.room(), out.size - top.room()), top.room())
  }

  read_halves(edit out, text, powers, edit @limbs, edit @workspace)
}

fn Scratch.write(edit self, edit out: [u8], edit number: [Limb], powers: [Power]) {
  if powers_for(powers, out.size).last() is some(top) {
    // A half that's cut at the next power down can have a quotient as long as this one.
    @limbs.grow_to(top.scratch_size(max(number.size, 2 * top.room())), 0)
    @workspace.make_room(top.room(), top.room())
  }

  write_halves(edit out, edit number, powers, edit @limbs, edit @workspace)
}

// Sets `out` to high * power + low, where high and low are the two halves of the text.
fn read_halves(
  edit out: [Limb],
  text: [u8],
  all_powers: [Power],
  edit scratch: [Limb],
  edit workspace: Workspace,
) {
  require out.size == room_for(text.size)
  claim never allocates
  claim terminates
  decreases text.size

  powers = powers_for(all_powers, text.size)
  power = powers.last() else return digits.read(edit out, text)
  (cut, room) = (text.size - power.digit_count, power.room())

  // allow(deep-input): each level has at most two thirds of the digits.
  read_halves(edit out[room..], text[..cut], powers, edit scratch, edit workspace)
  read_halves(edit out[..room], text[cut..], powers, edit scratch, edit workspace)

  high = limbs.trimmed(out[room..])
  edit product = scratch[..high.size + power.odd_part.size]
  workspace.multiply(edit product, high, power.odd_part)
  power.join(edit out, product)
}

// Takes the same step as `read_halves`, with a job for each half.
fn read_shared(edit out: [Limb], text: [u8], powers: [Power], team: Team) {
  decreases (text.size, 1)

  if not is_shared(text.size, team) {
    var scratch = Scratch {}
    return scratch.read(edit out, text, powers)
  }

  power = powers_for(powers, text.size).last() else panic("a long number has a power to cut at")
  room = power.room()

  // allow(deep-input): each level has at most two thirds of the digits.
  product = read_both(edit out[room..], edit out[..room], text, power, powers, team)
  power.join(edit out, product)
}

// Returns the high half times the power's odd part, which needn't wait for the low half.
fn read_both(
  edit high: [Limb],
  edit low: [Limb],
  text: [u8],
  power: Power,
  powers: [Power],
  team: Team,
) -> List<Limb> {
  require power.digit_count < text.size
  decreases (text.size, 0)

  cut = text.size - power.digit_count
  (product, _) = parallel.both_complete(
    () => {
      read_shared(edit high, text[..cut], powers, team.share(cut, text.size))
      teams.product(limbs.trimmed(high), power.odd_part, team)
    },
    () => read_shared(edit low, text[cut..], powers, team.share(power.digit_count, text.size)),
  )

  product
}

// Writes number / power as the first half of `out`, and the remainder as the second. Each half is
// padded to its exact width, which is what keeps the zeros where they meet. This uses the number
// up, and needs a zero on top of it.
fn write_halves(
  edit out: [u8],
  edit number: [Limb],
  all_powers: [Power],
  edit scratch: [Limb],
  edit workspace: Workspace,
) {
  claim never allocates
  claim terminates
  decreases out.size

  powers = powers_for(all_powers, out.size)
  power = powers.last() else return digits.write(edit out, number)
  (cut, room) = (out.size - power.digit_count, power.room())
  power.split(edit number, edit scratch, edit workspace)

  // allow(deep-input): each level has at most two thirds of the digits.
  write_halves(edit out[..cut], edit number[room..], powers, edit scratch, edit workspace)
  write_halves(edit out[cut..], edit number[..room], powers, edit scratch, edit workspace)
}

// Takes the same step as `write_halves`, with a job for each half.
fn write_shared(edit out: [u8], edit number: [Limb], powers: [Power], team: Team) {
  decreases (out.size, 0)

  if not is_shared(out.size, team) {
    var scratch = Scratch {}
    return scratch.write(edit out, edit number, powers)
  }

  power = powers_for(powers, out.size).last() else panic("a long number has a power to cut at")
  (cut, room) = (out.size - power.digit_count, power.room())
  split_shared(edit number, power, team)

  // allow(deep-input): each level has at most two thirds of the digits.
  write_both(
    edit out[..cut],
    edit number[room..],
    edit out[cut..],
    edit number[..room],
    powers,
    team,
  )
}

// Its scratch space is freed before the halves are written.
fn split_shared(edit number: [Limb], power: Power, team: Team) {
  var scratch = limbs.zeros(power.scratch_size(number.size)), multiplier = copy team
  power.split(edit number, edit scratch, edit multiplier)
}

fn write_both(
  edit first: [u8],
  edit high: [Limb],
  edit second: [u8],
  edit low: [Limb],
  powers: [Power],
  team: Team,
) {
  decreases (max(first.size, second.size), 1)

  size = first.size + second.size
  (first_team, second_team) = (team.share(first.size, size), team.share(second.size, size))
  _ = parallel.both_complete(
    () => write_shared(edit first, edit high, powers, first_team),
    () => write_shared(edit second, edit low, powers, second_team),
  )
}
