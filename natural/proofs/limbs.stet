part of limbs

// What `add` and `subtract` both need to know, to join the part that the amount reaches to the
// rest.
proof fn carried_on(before: [Limb], after: [Limb], amount: [Limb], carry: Int) {
  require amount.size <= before.size, after.size == before.size

  spec (low, size) = (amount.size, before.size)
  spec total = value(after) + carry * weight(size)
  claim value(before) == value(before[..low]) + weight(low) * value(before[low..])
  claim value(after) == value(after[..low]) + weight(low) * value(after[low..])
  claim weight(size) == weight(low) * weight(size - low)
  claim 0 <= value(before) < weight(size), 0 <= value(amount) < weight(size)
  claim (carry < 0) == (total < 0), (carry > 0) == (total >= weight(size))
  claim (carry < -1) == (total < -weight(size)), (carry > 1) == (total >= 2 * weight(size))

  values.in_range(before)
  values.in_range(amount)
  values.carry_shows_range(after, carry)
}

// `divide_by_limb` estimates from below, and leaves less than 3 divisors over.
proof fn estimate_is_close(
  rest: u64,
  limb: u64,
  divisor: u64,
  whole: u64,
  fraction: u64,
  reciprocal: u64,
) {
  require 0 < divisor < base, rest < 3 * divisor, limb < base
  require whole == base / divisor, reciprocal == u64.max_value() / divisor
  require 0 <= ((base % divisor) << 64) - fraction * divisor < divisor

  spec estimate = rest * whole + limb.mul_high(reciprocal) + rest.mul_high(fraction)
  claim 0 <= rest * base + limb - estimate * divisor < 3 * divisor

  part_is_close(limb, 1, reciprocal, divisor, limb.mul_high(reciprocal))
  part_is_close(rest, base % divisor, fraction, divisor, rest.mul_high(fraction))
}

// x * numerator / divisor, from 64 bits of the fraction.
proof fn part_is_close(x: Int, numerator: Int, fraction: Int, divisor: Int, found: Int) {
  require 0 <= x <= 3 * base, divisor > 0, 0 <= (numerator << 64) - fraction * divisor <= divisor
  require 0 <= x * fraction - (found << 64) < 1 << 64
  claim 0 <= 2 * (x * numerator - found * divisor) < 3 * divisor

  (error, lost) = ((numerator << 64) - fraction * divisor, x * fraction - (found << 64))
  prove 0 <= lost * divisor <= divisor << 64
}

proof fn rest_is_exact(rest: u64, limb: u64, divisor: u64, exact: Int, estimate: u64) {
  require exact >= 0,
    estimate == exact % (1 << 64),
    0 <= rest * base + limb - exact * divisor < 1 << 64
  claim ((rest <<% limb_bits) +% limb) -% estimate *% divisor
    == rest * base + limb - exact * divisor
}

proof fn limb_is_exact(
  rest_in: Int,
  shortfall_in: Int,
  rest: Int,
  shortfall: u64,
  limb: Int,
  divisor: Int,
  exact: Int,
  estimate: u64,
) {
  require 0 <= rest_in - shortfall_in * divisor < divisor, 0 <= rest - shortfall * divisor < divisor
  require 0 <= limb < base,
    exact >= 0,
    estimate == exact % (1 << 64),
    rest == rest_in * base + limb - exact * divisor
  claim ((estimate +% shortfall) & max_limb) * divisor + (rest - shortfall * divisor)
    == (rest_in - shortfall_in * divisor) * base + limb

  quotient = exact + shortfall - shortfall_in * base
  prove -divisor < quotient * divisor < base * divisor
}
