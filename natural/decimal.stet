// Decimal conversion of long numbers, by cutting them in two at a power of ten.
//
// It works in place. Each part of the text has its own part of the limbs, with one limb for every
// 16 digits, and scratch space is only needed while two halves are joined or split.
//
// The first few cuts of a very long number share its halves among the cores. Each job then converts
// its part on one core, in scratch space that it reuses through the rest of the recursion.

part proofs/decimal

import parallel
import ../digit_runs { DigitRun }
import ./digits { limbs_for }
import ./limbs { Limb, sure_limb_digits }
import ./numerals { are_digits, spelled_by }
import ./powers_of_ten { Power, can_print, can_read, leaf_digits, powers_for }
import ./products { Workspace }
import ./teams { Team }
import ./values { value, weight }

// With fewer digits than this, a conversion is too quick to share.
const min_shared_digits = 12_000

// How many times a number may be cut for sharing. Each cut leaves at most two thirds of a team's
// jobs, so they run out by then. It's counted in a type parameter because the prover can't follow a
// `proved require` through a parallel loop that's part of a recursion.
const max_shared_cuts = 8

fn is_shared(digit_count: Size, team: Team) -> Bool {
  digit_count >= min_shared_digits and team.can_split()
}

// What's kept from one conversion to the next. It only grows.
pub type Cache { powers: List<Power> = [], scratch: Scratch = Scratch {} }
  claim can_read(@powers, 0)

pub fn Cache.new() -> Cache { Cache {} }

// Returns the number that the digits spell, which may have zeros on top.
pub fn Cache.read(edit self, text: DigitRun, team: Team = Team()) -> List<Limb> {
  claim value(result) == spelled_by(text.bytes)
  claim never panics except ["deep recursion"]
  claim terminates

  var number = limbs.zeros(limbs_for(text.bytes.size))
  if text.bytes.size <= leaf_digits {
    digits.read(edit number, text.bytes)
    return number
  }

  powers_of_ten.add_powers(edit @powers, text.bytes.size)
  if is_shared(text.bytes.size, team) {
    read_shared<max_shared_cuts>(edit number, text.bytes, @powers, team)
  } else {
    @scratch.read(edit number, text.bytes, @powers)
  }

  number
}

// Like `write`, for an `out` that's sure to be long enough. It exists because `write` has a
// `proved require`, and so can't be `pub`. See "Keeping games releasable" in README.md.
pub inline fn Cache.write_in_full(edit self, edit out: [u8], number: [Limb]) {
  require out.size == digits.max_count(number)
  claim are_digits(out), spelled_by(out) == value(number)
  claim never panics except ["deep recursion"]
  claim terminates

  @write(edit out, number)
}

// Fills `out` with the number's digits, padded with zeros in front.
fn Cache.write(edit self, edit out: [u8], number: [Limb], team: Team = Team()) {
  proved require value(number) < pow10(out.size)
  claim are_digits(out), spelled_by(out) == value(number)
  claim never panics except ["deep recursion"]
  claim terminates

  if out.size <= leaf_digits { return digits.write(edit out, number) }

  powers_of_ten.add_powers(edit @powers, out.size)
  powers_of_ten.add_reciprocals(edit @powers, out.size)
  used = limbs.trimmed(number)
  proof {
    numerals.digits_fit(out.size, limbs_for(out.size))
    if used.size > limbs_for(out.size) { values.weights_grow(limbs_for(out.size), used.size - 1) }
  }

  var rest = limbs.padded(used, limbs_for(out.size) + 1)
  if is_shared(out.size, team) {
    write_shared<max_shared_cuts>(edit out, edit rest, @powers, team)
  } else {
    @scratch.write(edit out, edit rest, @powers)
  }
}

// The space in which one core converts a number.
type Scratch { limbs: List<Limb> = [], workspace: Workspace = Workspace() }

fn Scratch.read(edit self, edit out: [Limb], text: [u8], powers: [Power]) {
  require out.size == limbs_for(text.size)
  proved require are_digits(text), can_read(powers, text.size)
  claim value(out) == spelled_by(text)
  claim never panics except ["deep recursion"]

  // The largest power needs the most, so it goes first.
  @limbs.grow_to(out.size, 0)
  for i in reverse 0..powers.size {
    power = powers[i]
    if power.cuts(text.size) {
      @workspace.make_room(out.size - power.low_size(), power.odd_part.size)
    }
  }

  read_halves(edit out, text, powers, edit @limbs, edit @workspace)
}

fn Scratch.write(edit self, edit out: [u8], edit number: [Limb], powers: [Power]) {
  proved require can_write(number, out.size), can_print(powers, out.size)
  claim are_digits(out), spelled_by(out) == value(old number)
  claim never panics except ["deep recursion"]

  for i in reverse 0..powers.size {
    invariant has_room_to_write(@limbs, @workspace, powers[i..], number.size, out.size)

    power = powers[i]
    if power.cuts(out.size) {
      @limbs.grow_to(power.scratch_size(number.size), 0)

      // A split multiplies nothing that's longer than the low half.
      @workspace.make_room(power.low_size(), power.low_size())
    }
  }

  write_halves(edit out, edit number, powers, edit @limbs, edit @workspace)
}

// Sets `out` to high * power + low, where high and low are the two halves of the text.
fn read_halves(
  edit out: [Limb],
  text: [u8],
  all_powers: [Power],
  edit scratch: [Limb],
  edit workspace: Workspace,
) {
  require out.size == limbs_for(text.size)
  proved require are_digits(text), can_read(all_powers, text.size)
  proved require has_room_to_read(scratch, workspace, all_powers, out.size, text.size)
  claim value(out) == spelled_by(text)
  claim workspace.room() == (old workspace).room()
  claim never panics except ["deep recursion"]
  claim never allocates
  claim terminates
  decreases text.size

  powers = powers_for(all_powers, text.size)
  power = powers.last() else return digits.read(edit out, text)
  (cut, low_size) = (text.size - power.digit_count, power.low_size())

  // allow(deep-input): each level has at most two thirds of the digits.
  read_halves(edit out[low_size..], text[..cut], powers, edit scratch, edit workspace)
  read_halves(edit out[..low_size], text[cut..], powers, edit scratch, edit workspace)

  high = limbs.trimmed(out[low_size..])
  edit product = scratch[..high.size + power.odd_part.size]
  workspace.multiply(edit product, high, power.odd_part)
  proof can_join(out, product, text, power)
  power.join(edit out, product)
}

// Takes the same step as `read_halves`, with a job for each half.
fn read_shared<cuts>(edit out: [Limb], text: [u8], powers: [Power], team: Team) {
  require out.size == limbs_for(text.size)
  proved require are_digits(text), can_read(powers, text.size)
  claim value(out) == spelled_by(text)
  claim never panics except ["deep recursion"]
  claim terminates

  if cuts > 0 {
    if is_shared(text.size, team) {
      power = powers_for(powers, text.size).last() else panic("a long number has a power to cut at")
      low_size = power.low_size()
      product =
        read_both<cuts - 1>(edit out[low_size..], edit out[..low_size], text, power, powers, team)
      proof can_join(out, product, text, power)
      return power.join(edit out, product)
    }
  }

  var scratch = Scratch {}
  scratch.read(edit out, text, powers)
}

// Returns the high half times the power's odd part, which needn't wait for the low half.
fn read_both<cuts>(
  edit high: [Limb],
  edit low: [Limb],
  text: [u8],
  power: Power,
  powers: [Power],
  team: Team,
) -> List<Limb> {
  require power.digit_count < text.size
  require high.size == limbs_for(text.size - power.digit_count), low.size == power.low_size()
  spec high_digits = text[..text.size - power.digit_count]
  proved require are_digits(text), can_read(powers, text.size)
  claim value(low) == spelled_by(text[high_digits.size..])
  claim value(result) == spelled_by(high_digits) * value(power.odd_part)
  claim never panics except ["deep recursion"]
  claim terminates

  cut = text.size - power.digit_count
  (product, _) = parallel.both_complete(
    () => {
      read_shared<cuts>(edit high, text[..cut], powers, team.share(cut, text.size))
      teams.product(limbs.trimmed(high), power.odd_part, team)
    },
    () => read_shared<cuts>(
      edit low,
      text[cut..],
      powers,
      team.share(power.digit_count, text.size),
    ),
  )

  product
}

// Writes number / power as the first half of `out`, and the remainder as the second. Each half is
// padded to its exact width, which is what keeps the zeros where they meet. This uses the number
// up, and needs a zero on top of it.
fn write_halves(
  edit out: [u8],
  edit number: [Limb],
  all_powers: [Power],
  edit scratch: [Limb],
  edit workspace: Workspace,
) {
  proved require can_write(number, out.size), can_print(all_powers, out.size)
  proved require has_room_to_write(scratch, workspace, all_powers, number.size, out.size)
  claim are_digits(out), spelled_by(out) == value(old number)
  claim workspace.room() == (old workspace).room()
  claim never panics except ["deep recursion"]
  claim never allocates
  claim terminates
  decreases out.size

  powers = powers_for(all_powers, out.size)
  power = powers.last() else return digits.write(edit out, number)
  (cut, low_size) = (out.size - power.digit_count, power.low_size())
  proof can_split(number, out.size, power)
  power.split(edit number, edit scratch, edit workspace)
  proof can_write_halves(number, old number, out.size, power)

  // allow(deep-input): each level has at most two thirds of the digits.
  write_halves(edit out[..cut], edit number[low_size..], powers, edit scratch, edit workspace)
  write_halves(edit out[cut..], edit number[..low_size], powers, edit scratch, edit workspace)
  proof halves_written(out, cut)
}

// Takes the same step as `write_halves`, with a job for each half.
fn write_shared<cuts>(edit out: [u8], edit number: [Limb], powers: [Power], team: Team) {
  proved require can_write(number, out.size), can_print(powers, out.size)
  claim are_digits(out), spelled_by(out) == value(old number)
  claim never panics except ["deep recursion"]
  claim terminates

  if cuts > 0 {
    if is_shared(out.size, team) {
      power = powers_for(powers, out.size).last() else panic("a long number has a power to cut at")
      (cut, low_size) = (out.size - power.digit_count, power.low_size())
      proof can_split(number, out.size, power)
      split_shared(edit number, power, team)
      proof can_write_halves(number, old number, out.size, power)
      write_both<cuts - 1>(
        edit out[..cut],
        edit number[low_size..],
        edit out[cut..],
        edit number[..low_size],
        powers,
        team,
      )
      proof halves_written(out, cut)
      return
    }
  }

  var scratch = Scratch {}
  scratch.write(edit out, edit number, powers)
}

// Its scratch space is freed before the halves are written.
fn split_shared(edit number: [Limb], power: Power, team: Team) {
  proved require power.low_size() < number.size,
    number[number.size - 1] == 0,
    not power.reciprocal.is_empty()
  proved require value(number) < pow10(power.digit_count) * weight(number.size - power.low_size())
  claim power.is_split(number, value(old number))
  claim never panics except ["deep recursion"]

  var scratch = limbs.zeros(power.scratch_size(number.size)), multiplier = copy team
  power.split(edit number, edit scratch, edit multiplier)
}

fn write_both<cuts>(
  edit first: [u8],
  edit high: [Limb],
  edit second: [u8],
  edit low: [Limb],
  powers: [Power],
  team: Team,
) {
  proved require first.size > 0, can_write(high, first.size), can_print(powers, first.size)
  proved require second.size > 0, can_write(low, second.size), can_print(powers, second.size)
  claim are_digits(first), spelled_by(first) == value(old high)
  claim are_digits(second), spelled_by(second) == value(old low)
  claim never panics except ["deep recursion"]
  claim terminates

  size = first.size + second.size
  (first_team, second_team) = (team.share(first.size, size), team.share(second.size, size))
  _ = parallel.both_complete(
    () => write_shared<cuts>(edit first, edit high, powers, first_team),
    () => write_shared<cuts>(edit second, edit low, powers, second_team),
  )
}
