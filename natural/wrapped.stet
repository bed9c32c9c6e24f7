// Arithmetic modulo B^n - 1, in which what's carried out of the top limb comes back in at the
// bottom. A product then costs half as much as a whole one. Zero has two forms: all zeros, and all
// ones.

import ./limbs { Carry, Limb, limb_bits }
import ./products { Multiplier }
import ./values { combined }

// Below this size, a whole product is as quick.
const min_halved_size = 96

// A size that's a little above this one, and can be halved as often as pays.
pub fn good_size(least: Size) -> Int {
  least.round_up(1 << min(5, u64(least / min_halved_size).bit_width()))
}

// How many limbs of scratch space `multiply` needs.
pub fn scratch_size(size: Size) -> Int {
  if is_halved(size) { 3 * size / 2 } else { 2 * size }
}

fn is_halved(size: Size) -> Bool { size >= min_halved_size and size % 2 == 0 }

// Adds a number of any size.
pub fn add(edit number: [Limb], amount: [Limb]) {
  require number.size > 0

  for piece in amount.chunks(number.size) {
    carry_around(edit number, limbs.add(edit number, piece))
  }
}

pub fn subtract(edit number: [Limb], amount: [Limb]) {
  require amount.size <= number.size

  carry_around(edit number, limbs.subtract(edit number, amount))
}

// A carry that goes all the way around leaves too small or too large a number to do so again.
fn carry_around(edit number: [Limb], carry: Carry) {
  second_carry = limbs.add_carry(edit number, carry)
  limbs.assert_fits(limbs.add_carry(edit number, second_carry))
}

// Sets `out` to a * b. With h for half the size, that follows from the product modulo B^h - 1,
// which is found the same way, and the one modulo B^h + 1.
pub fn multiply(
  edit out: [Limb],
  a: [Limb],
  b: [Limb],
  edit scratch: [Limb],
  edit multiplier: any Multiplier,
) {
  require out.size / 2 < a.size <= out.size, out.size / 2 < b.size <= out.size
  decreases out.size

  if not is_halved(out.size) {
    multiplier.multiply(edit scratch[..a.size + b.size], a, b)
    return set(edit out, scratch[..a.size + b.size])
  }

  // The factors' remainders borrow `out`, which has no other use yet.
  half = out.size / 2
  set(edit out[..half], a)
  set(edit out[half..], b)

  // allow(deep-input): every level halves the size.
  multiply(edit scratch[..half], out[..half], out[half..], edit scratch[half..], edit multiplier)

  a_sign = limbs.set_distance(edit out[..half], a[..half], a[half..])
  b_sign = limbs.set_distance(edit out[half..], b[..half], b[half..])
  edit product = scratch[half..3 * half]
  multiplier.multiply(edit product, out[..half], out[half..])

  (low, high) = (scratch[half..2 * half], scratch[2 * half..3 * half])
  (added, taken) = if a_sign == b_sign { (low, high) } else { (high, low) }
  join(edit out, scratch[..half], added, taken)
}

// Sets `out` to a number that's at least as long.
pub fn set(edit out: [Limb], number: [Limb]) {
  require 0 < out.size <= number.size

  out.copy_from(number[..out.size])
  add(edit out, number[out.size..])
}

// The number that's x modulo B^h - 1, and y = added - taken modulo B^h + 1, is half of
// (x + y) + (x - y) * B^h.
simd fn join(edit out: [Limb], x: [Limb], added: [Limb], taken: [Limb]) {
  require x.size > 0, out.size == 2 * x.size, added.size == x.size, taken.size == x.size

  spec y = combined(1, added, -1, taken)
  spec (sum, difference) = (combined(1, x, 1, y), combined(1, x, -1, y))
  low_carry =
    limbs.set_sums(edit out[..x.size], proof_only(sum), (i, _) => x[i] + added[i] - taken[i])
  var carry =
    limbs.set_sums(edit out[x.size..], proof_only(difference), (i, _) => x[i] - added[i] + taken[i])
  carry += limbs.add_carry(edit out[x.size..], low_carry)
  carry_around(edit out, carry)

  // Halving moves the lowest bit around to the top.
  (bottom, last) = (out[0], out.size - 1)
  for i in 0..last { out[i] = halved(out[i], out[i + 1]) }
  out[last] = halved(out[last], bottom)
}

inline fn halved(limb: Limb, next: Limb) -> Limb { (limb >> 1) + ((next & 1) << (limb_bits - 1)) }
