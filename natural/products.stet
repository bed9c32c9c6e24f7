// Multiplication on one core.

part proofs/products

import ./columns
import ./limbs { Limb, Sign }
import ./quarters { Space }
import ./values { combined, value, weight }

// With fewer pairs of limbs than this to multiply, vectors aren't worth setting up.
const min_vector_work = 32

// From this many limbs in the shorter factor, Karatsuba's method is quicker than schoolbook's.
const min_quarters_size = 28

// How much room a product needs. A lopsided one is cut into pieces that are nearly square, so only
// so much of its longer factor counts.
pub fn room_needed(a_size: Size, b_size: Size) -> Size {
  (long, short) = (max(a_size, b_size), min(a_size, b_size))
  if short < min_quarters_size { short } else { min(long, 2 * short) }
}

// A way to multiply: a Workspace on one core, or a `teams.Team` on several.
// It has to stay `internal`. See "Keeping games releasable" in README.md.
internal trait Multiplier {
  // The most that `room_needed` may be, for its products.
  room(self) -> Size

  // Sets `out` to a * b.
  multiply(edit self, edit out: [Limb], a: [Limb], b: [Limb])
    proved require out.size == a.size + b.size, room_needed(a.size, b.size) <= @room()
    claim value(out) == value(a) * value(b)
    claim @room() == (old self).room()
}

// The scratch space in which products are worked out.
pub type Workspace { largest: Size = 0, scratch: List<Limb> = [], space: Space = Space() }
  claim @scratch.size >= scratch_size(@largest), @space.room >= space_size(@largest)

pub fn Workspace.new() -> Workspace { Workspace {} }

// How many limbs of scratch space go with this much room. Cutting into pieces keeps fewer than n
// limbs. `karatsuba` keeps about n, then n / 2, and so on.
fn scratch_size(room: Size) -> Int {
  if room <= quarters.max_size { 2 * room } else { 3 * room }
}

fn space_size(room: Size) -> quarters.Room {
  if room < min_quarters_size { 0 } else { min(room, quarters.max_size) }
}

// Makes room for factors of up to these sizes.
pub fn Workspace.make_room(edit self, a_size: Size, b_size: Size) {
  claim @room() == max((old self).room(), room_needed(a_size, b_size))
  claim never panics

  largest = max(@largest, room_needed(a_size, b_size))
  @scratch.grow_to(scratch_size(largest), 0)
  @space.make_room(space_size(largest))
  @largest = largest
}

pub Workspace is Multiplier {
  fn room(self) -> Size { @largest }

  fn multiply(edit self, edit out: [Limb], a: [Limb], b: [Limb]) {
    multiply(edit out, a, b, edit @scratch, edit @space)
  }
}

// Whether the scratch space is enough for this product, and for every one that it leads to.
spec fn has_room(a: [Limb], b: [Limb], scratch: [Limb], space: Space) -> Bool {
  room = room_needed(a.size, b.size)
  is_schoolbook(max(a.size, b.size), min(a.size, b.size))
    or (scratch.size >= scratch_size(room) and space.room >= space_size(room))
}

// Sets `out` to a * b, in a workspace of its own.
pub fn multiply_once(edit out: [Limb], a: [Limb], b: [Limb]) {
  require out.size == a.size + b.size
  claim value(out) == value(a) * value(b)
  claim never panics except ["deep recursion"]

  (long, short) = if a.size < b.size { (b, a) } else { (a, b) }
  if is_schoolbook(long.size, short.size) { return multiply_directly(edit out, long, short) }

  var workspace = Workspace()
  workspace.make_room(a.size, b.size)
  workspace.multiply(edit out, a, b)
}

fn multiply(edit out: [Limb], a: [Limb], b: [Limb], edit scratch: [Limb], edit space: Space) {
  require out.size == a.size + b.size
  proved require has_room(a, b, scratch, space)
  claim value(out) == value(a) * value(b)
  claim space.room == old space.room
  claim never panics except ["deep recursion"]
  claim never allocates
  claim terminates
  decreases (out.size, 1)

  (long, short) = if a.size < b.size { (b, a) } else { (a, b) }
  if is_schoolbook(long.size, short.size) {
    multiply_directly(edit out, long, short)
  } else if short.size <= long.size.ceil_div(2) {
    // allow(deep-input): every level at least halves the longer factor, or ends the recursion.
    multiply_in_pieces(edit out, long, short, edit scratch, edit space)
  } else if long.size <= quarters.max_size {
    multiply_by_quarters(edit out, long, short, edit scratch, edit space)
  } else {
    karatsuba(edit out, long, short, edit scratch, edit space)
  }
}

fn is_schoolbook(long_size: Size, short_size: Size) -> Bool {
  short_size <= 1 or (short_size < min_quarters_size and long_size <= columns.max_size)
}

// Multiplies the schoolbook way, which needs no scratch space.
fn multiply_directly(edit out: [Limb], long: [Limb], short: [Limb]) {
  require out.size == long.size + short.size
  proved require short.size <= long.size, is_schoolbook(long.size, short.size)
  claim value(out) == value(long) * value(short)
  claim never panics

  if short.size > 1 and long.size * short.size >= min_vector_work {
    columns.multiply(edit out, long, short)
    return
  }

  out[..long.size].fill(0)

  for row, factor in short {
    invariant value(out[..row + long.size]) == value(long) * value(short[..row])

    spec before = out[..row + long.size]
    carry = limbs.add_multiple(edit out[row..row + long.size], long, factor)
    out[row + long.size] = carry
    proof {
      values.cut_at(before, row)
      values.cut_at(out[..row + 1 + long.size], row)
      values.next_limb(out[row..], long.size)
      values.next_limb(short, row)
    }
  }
}

// Cuts a lopsided product into ones that are nearly square, or that `columns` can do.
fn multiply_in_pieces(
  edit out: [Limb],
  long: [Limb],
  short: [Limb],
  edit scratch: [Limb],
  edit space: Space,
) {
  require out.size == long.size + short.size, 0 < short.size < long.size
  proved require short.size <= long.size.ceil_div(2), not is_schoolbook(long.size, short.size)
  proved require has_room(long, short, scratch, space)
  claim value(out) == value(long) * value(short)
  claim space.room == old space.room
  claim never panics except ["deep recursion"]
  decreases (out.size, 0)

  piece_count = if short.size < min_quarters_size {
    long.size.ceil_div(columns.max_size)
  } else {
    (long.size + short.size / 2) / short.size
  }

  piece_size = long.size.ceil_div(max(2, piece_count))
  out[..short.size].fill(0)
  proof {
    pieces_are_short(long.size, short.size, max(2, piece_count), piece_size)
    values.zeros_are_nothing(out[..short.size])
    values.few_limbs(long[..0])
  }

  for start in 0..long.size by piece_size {
    spec done = min(start, long.size)

    invariant value(out[..done + short.size]) == value(long[..done]) * value(short)
    invariant space.room == old space.room

    spec before = out[..start + short.size]
    piece = long[start..min(start + piece_size, long.size)]
    edit target = out[start..start + piece.size + short.size]

    // This piece's product overwrites the top of the last one's, which is put aside and added back.
    scratch[..short.size].copy_from(target[..short.size])
    multiply(edit target, piece, short, edit scratch[short.size..], edit space)
    prove scratch[..short.size] == before[start..]
    carry = limbs.add(edit target, scratch[..short.size])
    proof {
      piece_fits(before, long, short, start, start + piece.size)
      values.carry_shows_range(target, carry)
    }

    limbs.assert_fits(carry)
    proof {
      prove out[..start] == before[..start]
      values.cut_at(out[..start + piece.size + short.size], start)
    }
  }
}

fn multiply_by_quarters(
  edit out: [Limb],
  long: [Limb],
  short: [Limb],
  edit scratch: [Limb],
  edit space: Space,
) {
  require out.size == long.size + short.size, short.size <= long.size
  proved require min_quarters_size <= short.size,
    long.size < 2 * short.size,
    long.size <= quarters.max_size
  proved require has_room(long, short, scratch, space)
  claim value(out) == value(long) * value(short)
  claim space.room == old space.room
  claim never panics except ["deep recursion"]
  decreases (out.size, 0)

  top = 3 * quarters.quarter_size(long.size)
  if short.size > top {
    multiply(edit out[2 * top..], long[top..], short[top..], edit scratch, edit space)
  }

  quarters.multiply(edit out, long, short, edit space)
}

// With a = a0 + a1 * B^half, and b split alike, the product's middle term a0 * b1 + a1 * b0 equals
// a0 * b0 + a1 * b1 - (a0 - a1) * (b0 - b1). So three products of half the size are enough.
fn karatsuba(edit out: [Limb], a: [Limb], b: [Limb], edit scratch: [Limb], edit space: Space) {
  require out.size == a.size + b.size, a.size.ceil_div(2) < b.size <= a.size
  proved require a.size > quarters.max_size
  proved require has_room(a, b, scratch, space)
  claim value(out) == value(a) * value(b)
  claim space.room == old space.room
  claim never panics except ["deep recursion"]
  decreases (out.size, 0)

  half = a.size.ceil_div(2)
  whole = 2 * half

  // The differences borrow `out`, which has no other use yet.
  a_sign = limbs.set_distance(edit out[..half], a[..half], a[half..])
  b_sign = limbs.set_distance(edit out[half..whole], b[..half], b[half..])
  multiply(edit scratch[..whole], out[..half], out[half..whole], edit scratch[whole..], edit space)

  multiply(edit out[..whole], a[..half], b[..half], edit scratch[whole..], edit space)
  multiply(edit out[whole..], a[half..], b[half..], edit scratch[whole..], edit space)
  proof three_products(out, half, scratch[..whole], -a_sign * b_sign, a, b)
  add_middle_term(edit out, half, edit scratch[..whole], -a_sign * b_sign)
}

// `out` holds a0 * b0 and then a1 * b1. This adds (a0 * b0 + a1 * b1 + sign * cross) * B^half to
// it, and uses `cross` up.
// It has to stay `internal`. See "Keeping games releasable" in README.md.
internal simd fn add_middle_term(edit out: [Limb], half: Size, edit cross: [Limb], sign: Sign) {
  require cross.size == 2 * half, 3 * half <= out.size <= 4 * half
  proved require 0 <= with_middle_term(out, half, cross, sign) < weight(out.size)
  claim value(out) == with_middle_term(old out, half, old cross, sign)
  claim never panics

  var carry = set_middle_term(edit cross, out[..cross.size], out[cross.size..], sign)
  spec middle = value(cross) + carry * weight(cross.size)
  carry += limbs.add(edit out[half..3 * half], cross)
  carry_out = limbs.add_carry(edit out[3 * half..], carry)
  proof middle_added(out, old out, half, middle, carry, carry_out)
  limbs.assert_fits(carry_out)
}

// Replaces `cross` with low + high + sign * cross, and returns the carry out of its top.
inline fn set_middle_term(edit cross: [Limb], low: [Limb], high: [Limb], sign: Sign) -> Int {
  require low.size == cross.size, high.size <= cross.size
  spec factor = if sign < 0 { -1 } else { 1 }
  claim value(cross) + result * weight(cross.size)
    == value(low) + value(high) + factor * value(old cross)
  claim result.abs() <= 6
  claim never panics

  spec shared = combined(1, combined(1, low[..high.size], 1, high), factor, cross[..high.size])
  shared_carry = limbs.set_sums(edit cross[..high.size], proof_only(shared), (i, limb) => {
    low[i] + high[i] + if sign < 0 { -limb } else { limb }
  })

  proof values.carry_is_small(cross[..high.size], shared_carry, shared)
  rest = low[high.size..]
  spec unshared = combined(1, rest, factor, (old cross)[high.size..])
  var carry = limbs.set_sums(edit cross[high.size..], proof_only(unshared), (i, limb) => {
    rest[i] + if sign < 0 { -limb } else { limb }
  })

  proof values.carry_is_small(cross[high.size..], carry, unshared)
  carry += limbs.add_carry(edit cross[high.size..], shared_carry)
  proof {
    values.parts_carried(cross, high.size, value(shared), value(unshared), shared_carry, carry)
    values.cut_at(low, high.size)
    values.cut_at(old cross, high.size)
  }

  carry
}
