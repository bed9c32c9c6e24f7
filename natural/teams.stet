// Long products on several cores.
//
// The first steps of Karatsuba's method are shared out as jobs, which idle cores pick up. Jobs
// can't share scratch space, so each sets aside its own, and reuses it through the rest of the
// recursion.

import parallel
import ./limbs { Limb }
import ./products { Multiplier }
import ./values { value, weight }

// With fewer limbs than this in the shorter factor, a product is too quick to share.
const min_shared_size = 600

const max_job_count = 48

type JobCount = Size where it <= max_job_count

// A share of the cores, which is about how many jobs a piece of work should be split into. There
// are more jobs than cores, so that they finish together.
pub type Team { job_count: JobCount = max_job_count }

pub fn Team.new() -> Team { Team {} }

pub fn Team.can_split(self) -> Bool { @job_count > 1 }

// The team for a part of the work.
pub fn Team.share(self, part: Size, whole: Size) -> Team {
  require part < whole
  claim never panics

  Team { job_count: @job_count * part / whole }
}

pub Team is Multiplier {
  // Its jobs set aside whatever they need.
  fn room(self) -> Size { 2 * Size.max_items() }

  fn multiply(edit self, edit out: [Limb], a: [Limb], b: [Limb]) { multiply(edit out, a, b, self) }
}

// Returns a * b, with no zeros on top.
pub fn product(a: [Limb], b: [Limb], team: Team = Team()) -> List<Limb> {
  claim value(result) == value(a) * value(b)
  claim result.size <= a.size + b.size, result.is_empty() or limbs.is_full(result)
  claim never panics except ["deep recursion"]
  claim terminates

  (long, short) = if a.size < b.size { (b, a) } else { (a, b) }
  var out = if short.size == 1 {
    limbs.multiple(long, short[0])
  } else {
    var whole = limbs.zeros(a.size + b.size)
    multiply(edit whole, long, short, team)
    whole
  }

  limbs.trim(edit out)
  out
}

// Sets `out` to a * b.
fn multiply(edit out: [Limb], a: [Limb], b: [Limb], team: Team) {
  require out.size == a.size + b.size
  claim value(out) == value(a) * value(b)
  claim never panics except ["deep recursion"]
  claim terminates
  decreases (out.size, 1)

  (long, short) = if a.size < b.size { (b, a) } else { (a, b) }
  if short.size < min_shared_size or not team.can_split() {
    products.multiply_once(edit out, long, short)
  } else if short.size <= long.size.ceil_div(2) {
    multiply_in_halves(edit out, long, short, team)
  } else {
    karatsuba(edit out, long, short, team)
  }
}

// Cuts a lopsided product's longer factor in two, with a job for each half.
fn multiply_in_halves(edit out: [Limb], long: [Limb], short: [Limb], team: Team) {
  require out.size == long.size + short.size, long.size >= 2
  claim value(out) == value(long) * value(short)
  claim never panics except ["deep recursion"]
  claim terminates
  decreases (out.size, 0)

  half = long.size.ceil_div(2)
  var high = limbs.zeros(out.size - half)
  _ = parallel.both_complete(
    () => multiply(edit out[..half + short.size], long[..half], short, team.share(1, 2)),
    () => multiply(edit high, long[half..], short, team.share(1, 2)),
  )

  spec low = out[..half + short.size]
  out[half + short.size..].fill(0)
  spec before = out
  carry = limbs.add(edit out[half..], high)
  proof {
    values.zeros_on_top(before, low.size)
    values.cut_at(before, half)
    values.cut_at(long, half)
    values.parts_carried(
      out,
      half,
      value(before[..half]),
      value(before[half..]) + value(high),
      0,
      carry,
    )
    prove value(out) + carry * weight(out.size) == value(long) * value(short)
    values.product_fits(long, short)
    values.carry_shows_range(out, carry)
  }

  limbs.assert_fits(carry)
}

// Takes the same step as `products.karatsuba`, with a job for each of the three products.
fn karatsuba(edit out: [Limb], long: [Limb], short: [Limb], team: Team) {
  require out.size == long.size + short.size, long.size.ceil_div(2) < short.size <= long.size
  claim value(out) == value(long) * value(short)
  claim never panics except ["deep recursion"]
  claim terminates
  decreases (out.size, 0)

  half = long.size.ceil_div(2)
  third = team.share(1, 3)

  // Each core has its own heap, which stays as large as it has ever been, so the lists are made
  // here and not in the jobs.
  var cross = limbs.zeros(2 * half), a_distance = limbs.zeros(half), b_distance = limbs.zeros(half)
  (_, sign) = parallel.both_complete(
    () => parallel.parts(edit out, [0, 2 * half, out.size], (part, edit target) => {
      if part == 0 {
        // allow(deep-input): every level halves the longer factor.
        multiply(edit target, long[..half], short[..half], third)
      } else {
        multiply(edit target, long[half..], short[half..], third)
      }
    }),
    () => {
      a_sign = limbs.set_distance(edit a_distance, long[..half], long[half..])
      b_sign = limbs.set_distance(edit b_distance, short[..half], short[half..])
      multiply(edit cross, a_distance, b_distance, third)
      -a_sign * b_sign
    },
  )

  proof products.three_products(out, half, cross, sign, long, short)
  products.add_middle_term(edit out, half, edit cross, sign)
}
