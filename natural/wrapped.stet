// Arithmetic modulo B^n - 1, in which what's carried out of the top limb comes back in at the
// bottom. A product then costs half as much as a whole one. Zero has two forms: all zeros, and all
// ones.

part proofs/wrapped

import ./limbs { Carry, Limb, limb_bits }
import ./products { Multiplier }
import ./values { base, combined, congruent, differ_by, times_apart, value, weight }

// Below this size, a whole product is as quick.
const min_halved_size = 96

// A size is rounded up so that it can be halved up to this many times, and so to a multiple of at
// most `max_size_step`.
const max_halvings = 5
pub const max_size_step = 1 << max_halvings

// Whether x and y are the same modulo B^size - 1.
pub spec fn wraps_to(x: Int, y: Int, size: Int) -> Bool { congruent(x, y, weight(size) - 1) }

// A size that's a little above this one, and can be halved as often as pays.
pub fn good_size(least: Size) -> Int {
  claim least <= result < least + max_size_step
  claim never panics

  least.round_up(1 << min(max_halvings, u64(least / min_halved_size).bit_width()))
}

// How many limbs of scratch space `multiply` needs.
pub fn scratch_size(size: Size) -> Int {
  if is_halved(size) { 3 * size / 2 } else { 2 * size }
}

fn is_halved(size: Size) -> Bool { size >= min_halved_size and size % 2 == 0 }

// Adds a number of any size.
pub fn add(edit number: [Limb], amount: [Limb]) {
  require number.size > 0
  claim wraps_to(value(number), value(old number) + value(amount), number.size)
  claim never panics

  for start in 0..amount.size by number.size {
    spec before = value(number)
    end = min(start + number.size, amount.size)
    carry = limbs.add(edit number, amount[start..end])
    carry_around(edit number, carry)
    proof piece_added(value(number), before, value(old number), amount, start, end, number.size)
  }
}

pub fn subtract(edit number: [Limb], amount: [Limb]) {
  require number.size > 0, amount.size <= number.size
  claim wraps_to(value(number), value(old number) - value(amount), number.size)
  claim never panics

  carry_around(edit number, limbs.subtract(edit number, amount))
}

// A carry that goes all the way around leaves too small or too large a number to do so again.
fn carry_around(edit number: [Limb], carry: Carry) {
  require number.size > 0
  spec whole = value(old number) + carry * weight(number.size)
  claim wraps_to(value(number), whole, number.size)
  claim never panics

  proof values.in_range(number)

  second_carry = limbs.add_carry(edit number, carry)
  proof values.carry_shows_range(number, second_carry)

  third_carry = limbs.add_carry(edit number, second_carry)
  proof values.carry_shows_range(number, third_carry)

  limbs.assert_fits(third_carry)
}

// Sets `out` to a * b. With h for half the size, that follows from the product modulo B^h - 1,
// which is found the same way, and the one modulo B^h + 1.
// It has to stay `internal`. See "Keeping games releasable" in README.md.
internal fn multiply(
  edit out: [Limb],
  a: [Limb],
  b: [Limb],
  edit scratch: [Limb],
  edit multiplier: any Multiplier,
) {
  require out.size / 2 < a.size <= out.size, out.size / 2 < b.size <= out.size
  proved require scratch.size >= scratch_size(out.size), multiplier.room() >= out.size
  claim wraps_to(value(out), value(a) * value(b), out.size)
  claim multiplier.room() == (old multiplier).room()
  claim never panics except ["deep recursion"]
  decreases out.size

  if not is_halved(out.size) {
    multiplier.multiply(edit scratch[..a.size + b.size], a, b)
    return set(edit out, scratch[..a.size + b.size])
  }

  // The factors' remainders borrow `out`, which has no other use yet.
  half = out.size / 2
  set(edit out[..half], a)
  set(edit out[half..], b)

  // allow(deep-input): every level halves the size.
  multiply(edit scratch[..half], out[..half], out[half..], edit scratch[half..], edit multiplier)
  spec x = value(scratch[..half])
  proof factors_wrap(x, value(out[..half]), value(out[half..]), value(a), value(b), half)

  a_sign = limbs.set_distance(edit out[..half], a[..half], a[half..])
  b_sign = limbs.set_distance(edit out[half..], b[..half], b[half..])
  edit product = scratch[half..3 * half]
  multiplier.multiply(edit product, out[..half], out[half..])

  (low, high) = (scratch[half..2 * half], scratch[2 * half..3 * half])
  (added, taken) = if a_sign == b_sign { (low, high) } else { (high, low) }
  proof distances_multiplied(scratch[half..3 * half], a, b, half, a_sign * b_sign)
  join(edit out, scratch[..half], added, taken)
  proof remainders_joined(value(out), x, value(added) - value(taken), value(a) * value(b), half)
}

// Sets `out` to a number that's at least as long.
pub fn set(edit out: [Limb], number: [Limb]) {
  require 0 < out.size <= number.size
  claim wraps_to(value(out), value(number), out.size) by { top_wraps(number, out.size, value(out)) }
  claim never panics

  out.copy_from(number[..out.size])
  add(edit out, number[out.size..])
}

// The number that's x modulo B^h - 1, and y = added - taken modulo B^h + 1, is half of
// (x + y) + (x - y) * B^h.
simd fn join(edit out: [Limb], x: [Limb], added: [Limb], taken: [Limb]) {
  require x.size > 0, out.size == 2 * x.size, added.size == x.size, taken.size == x.size
  spec whole = doubled(value(x), value(added) - value(taken), x.size)
  claim wraps_to(2 * value(out), whole, out.size)
  claim never panics

  carry = set_doubled(edit out, x, added, taken)
  carry_around(edit out, carry)
  spec unhalved = value(out)
  halve(edit out)
  proof wraps_on(2 * value(out), unhalved, whole, 0, out.size)
}

// Sets `out` to (x + y) + (x - y) * B^h, and returns the carry out of its top.
inline fn set_doubled(edit out: [Limb], x: [Limb], added: [Limb], taken: [Limb]) -> Int {
  require out.size == 2 * x.size, added.size == x.size, taken.size == x.size
  claim value(out) + result * weight(out.size)
    == doubled(value(x), value(added) - value(taken), x.size)
  claim -6 <= result <= 6
  claim never panics

  spec y = combined(1, added, -1, taken)
  spec (sum, difference) = (combined(1, x, 1, y), combined(1, x, -1, y))
  low_carry =
    limbs.set_sums(edit out[..x.size], proof_only(sum), (i, _) => x[i] + added[i] - taken[i])
  var carry =
    limbs.set_sums(edit out[x.size..], proof_only(difference), (i, _) => x[i] - added[i] + taken[i])
  proof {
    values.carry_is_small(out[..x.size], low_carry, sum)
    values.carry_is_small(out[x.size..], carry, difference)
  }

  carry += limbs.add_carry(edit out[x.size..], low_carry)
  proof values.parts_carried(out, x.size, value(sum), value(difference), low_carry, carry)
  carry
}

// Halving moves the lowest bit around to the top.
inline fn halve(edit number: [Limb]) {
  require number.size > 0
  claim wraps_to(2 * value(number), value(old number), number.size)
  claim never panics

  (bottom, last) = (number[0], number.size - 1)
  for i in 0..last {
    invariant number[i..] == (old number)[i..]
    invariant 2 * value(number[..i]) + (bottom & 1)
      == value((old number)[..i]) + ((old number)[i] & 1) * weight(i)

    number[i] = halved(number[i], number[i + 1])
  }

  number[last] = halved(number[last], bottom)
  proof {
    values.next_limb(number, last)
    values.next_limb(old number, last)
    differ_by(2 * value(number), value(old number), weight(number.size) - 1, bottom & 1)
  }
}

inline fn halved(limb: Limb, next: Limb) -> Limb {
  claim 2 * result + (limb & 1) == limb + (next & 1) * base

  (limb >> 1) + ((next & 1) << (limb_bits - 1))
}
