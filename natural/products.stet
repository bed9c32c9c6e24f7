// Multiplication on one core.

import ./columns
import ./limbs { Limb, Sign }
import ./quarters { Space }
import ./values { combined }

// With fewer pairs of limbs than this to multiply, vectors aren't worth setting up.
const min_vector_work = 32

// From this many limbs in the shorter factor, Karatsuba's method is quicker than schoolbook's.
const min_quarters_size = 28

// A way to multiply: a Workspace on one core, or a `teams.Team` on several.
pub trait Multiplier {
  // Sets `out` to a * b.
  multiply(edit self, edit out: [Limb], a: [Limb], b: [Limb])
}

// The scratch space in which products are worked out.
pub type Workspace { scratch: List<Limb> = [], space: Space = Space() }

pub fn Workspace.new() -> Workspace { Workspace {} }

// Makes room for factors of up to these sizes.
pub fn Workspace.make_room(edit self, a_size: Size, b_size: Size) {
  (long, short) = (max(a_size, b_size), min(a_size, b_size))
  if short < min_quarters_size { return @scratch.grow_to(short, 0) }

  // A lopsided product is cut into pieces, and keeps fewer than n limbs. `karatsuba` keeps about n,
  // then n / 2, and so on, which stays well under 3 * n.
  size = min(long, 2 * short)
  @scratch.grow_to(if size <= quarters.max_size { size } else { 3 * size }, 0)
  @space.make_room(min(size, quarters.max_size))
}

pub Workspace is Multiplier {
  fn multiply(edit self, edit out: [Limb], a: [Limb], b: [Limb]) {
    multiply(edit out, a, b, edit @scratch, edit @space)
  }
}

// Sets `out` to a * b, in a workspace of its own.
pub fn multiply_once(edit out: [Limb], a: [Limb], b: [Limb]) {
  (long, short) = if a.size < b.size { (b, a) } else { (a, b) }
  if is_schoolbook(long.size, short.size) { return multiply_directly(edit out, long, short) }

  var workspace = Workspace()
  workspace.make_room(a.size, b.size)
  workspace.multiply(edit out, a, b)
}

fn multiply(edit out: [Limb], a: [Limb], b: [Limb], edit scratch: [Limb], edit space: Space) {
  require out.size == a.size + b.size
  claim never allocates
  claim terminates
  decreases (out.size, 1)

  (long, short) = if a.size < b.size { (b, a) } else { (a, b) }
  if is_schoolbook(long.size, short.size) {
    multiply_directly(edit out, long, short)
  } else if short.size <= long.size.ceil_div(2) {
    // allow(deep-input): every level at least halves the longer factor, or ends the recursion.
    multiply_in_pieces(edit out, long, short, edit scratch, edit space)
  } else if long.size <= quarters.max_size {
    multiply_by_quarters(edit out, long, short, edit scratch, edit space)
  } else {
    karatsuba(edit out, long, short, edit scratch, edit space)
  }
}

fn is_schoolbook(long_size: Size, short_size: Size) -> Bool {
  short_size <= 1 or (short_size < min_quarters_size and long_size <= columns.max_size)
}

// Multiplies the schoolbook way, which needs no scratch space.
fn multiply_directly(edit out: [Limb], long: [Limb], short: [Limb]) {
  require out.size == long.size + short.size

  if short.size > 1 and long.size * short.size >= min_vector_work {
    return columns.multiply(edit out, long, short)
  }

  out[..long.size].fill(0)
  for row, factor in short {
    out[row + long.size] = limbs.add_multiple(edit out[row..row + long.size], long, factor)
  }
}

// Cuts a lopsided product into ones that are nearly square, or that `columns` can do.
fn multiply_in_pieces(
  edit out: [Limb],
  long: [Limb],
  short: [Limb],
  edit scratch: [Limb],
  edit space: Space,
) {
  require out.size == long.size + short.size, 0 < short.size < long.size
  decreases (out.size, 0)

  piece_count = if short.size < min_quarters_size {
    long.size.ceil_div(columns.max_size)
  } else {
    (long.size + short.size / 2) / short.size
  }

  piece_size = long.size.ceil_div(max(2, piece_count))
  out[..short.size].fill(0)
  for start in 0..long.size by piece_size {
    piece = long[start..min(start + piece_size, long.size)]
    edit target = out[start..start + piece.size + short.size]

    // This piece's product overwrites the top of the last one's, which is put aside and added back.
    scratch[..short.size].copy_from(target[..short.size])
    multiply(edit target, piece, short, edit scratch[short.size..], edit space)
    limbs.assert_fits(limbs.add(edit target, scratch[..short.size]))
  }
}

fn multiply_by_quarters(
  edit out: [Limb],
  long: [Limb],
  short: [Limb],
  edit scratch: [Limb],
  edit space: Space,
) {
  require out.size == long.size + short.size, short.size <= long.size
  decreases (out.size, 0)

  top = 3 * quarters.quarter_size(long.size)
  if short.size > top {
    multiply(edit out[2 * top..], long[top..], short[top..], edit scratch, edit space)
  }

  quarters.multiply(edit out, long, short, edit space)
}

// With a = a0 + a1 * B^half, and b split alike, the product's middle term a0 * b1 + a1 * b0 equals
// a0 * b0 + a1 * b1 - (a0 - a1) * (b0 - b1). So three products of half the size are enough.
fn karatsuba(edit out: [Limb], a: [Limb], b: [Limb], edit scratch: [Limb], edit space: Space) {
  require out.size == a.size + b.size, a.size.ceil_div(2) < b.size <= a.size
  decreases (out.size, 0)

  half = a.size.ceil_div(2)
  whole = 2 * half

  // The differences borrow `out`, which has no other use yet.
  a_sign = limbs.set_distance(edit out[..half], a[..half], a[half..])
  b_sign = limbs.set_distance(edit out[half..whole], b[..half], b[half..])
  multiply(edit scratch[..whole], out[..half], out[half..whole], edit scratch[whole..], edit space)

  multiply(edit out[..whole], a[..half], b[..half], edit scratch[whole..], edit space)
  multiply(edit out[whole..], a[half..], b[half..], edit scratch[whole..], edit space)
  add_middle_term(edit out, half, edit scratch[..whole], -a_sign * b_sign)
}

// `out` holds a0 * b0 and then a1 * b1. This adds (a0 * b0 + a1 * b1 + sign * cross) * B^half to
// it, and uses `cross` up.
pub simd fn add_middle_term(edit out: [Limb], half: Size, edit cross: [Limb], sign: Sign) {
  require cross.size == 2 * half, 3 * half <= out.size <= 4 * half

  (low, high) = (out[..cross.size], out[cross.size..])
  spec factor = if sign < 0 { -1 } else { 1 }
  spec shared = combined(1, combined(1, low[..high.size], 1, high), factor, cross[..high.size])
  shared_carry = limbs.set_sums(edit cross[..high.size], proof_only(shared), (i, limb) => {
    low[i] + high[i] + if sign < 0 { -limb } else { limb }
  })

  rest = low[high.size..]
  spec unshared = combined(1, rest, factor, cross[high.size..])
  var carry = limbs.set_sums(edit cross[high.size..], proof_only(unshared), (i, limb) => {
    rest[i] + if sign < 0 { -limb } else { limb }
  })

  carry += limbs.add_carry(edit cross[high.size..], shared_carry)
  carry += limbs.add(edit out[half..3 * half], cross)
  limbs.assert_fits(limbs.add_carry(edit out[3 * half..], carry))
}
