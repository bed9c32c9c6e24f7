// Conversion of short numbers between limbs and decimal digits, with vector instructions.
//
// Digits are taken in groups of eight, one to a lane. Tables hold what each limb is worth in
// groups, and what each group is worth in limbs, so converting either way is a sum of rows of a
// table. Its time grows with the square of the size.

part proofs/digits_read, proofs/digits_write

import ./limbs { Limb, half_bits, half_mask, limb_bits, max_limb_digits, sure_limb_digits }
import ./numerals { are_digits, spelled_by }
import ./rows { Row, lanes, narrow_product, plus_multiples, row }
import ./values { base, row_base, row_value, value, weight }

// The most digits that are converted at once.
pub const max_size = 8 * limb_bits

const group_size = 8
const group_base: u64 = 100_000_000

// A row of groups is a block.
const block_size = group_size * lanes

// At least as many digits as the number has. log10(2) is just under 146 / 485.
pub fn max_count(number: [Limb]) -> Int {
  claim value(number) < pow10(result), 1 <= result <= max_limb_digits * number.size + 1
  claim if limbs.is_full(number) and 2 <= result <= printed_size {
    pow10(result - 2) <= value(number)
  }

  claim never panics

  top = number.last() else return 1
  bits = (number.size - 1) * limb_bits + u64(top).bit_width()
  count = bits * 146 / 485 + 1
  proof count_is_close(number, bits, count)
  count
}

// Enough limbs for any number of this many digits. It takes an Int, since a short form's width may
// be more than any Size.
pub fn limbs_for(digit_count: Int) -> Int { digit_count.ceil_div(sure_limb_digits) }

// How many limbs a number of `max_size` digits can have.
const max_limb_count = max_size * limbs.ratio_limbs / limbs.ratio_digits + 1

// The count of a number's digits is an estimate, so printing needs one block to spare.
const printed_blocks = max_size / block_size + 1
const printed_size = printed_blocks * block_size

type Block = Size where it < printed_blocks

// A limb is multiplied in two parts: its low 32 bits, and the rest.
type LimbWeights { low: Row<u64>, high: Row<u64> }

// Item [block][i] has that block of the digits of B^i, and of B^i * 2^32.
const limb_weights = all_limb_weights()

fn all_limb_weights() -> [[LimbWeights; max_limb_count]; printed_blocks] {
  var weights =
    [[LimbWeights { low: [0; lanes], high: [0; lanes] }; max_limb_count]; printed_blocks]
  var power = [u64(0); printed_blocks * lanes]
  power[0] = 1
  for i in 0..max_limb_count {
    for at, group in power { weights[at / lanes][i].low[at % lanes] = group }
    shift_groups(edit power, 32)
    for at, group in power { weights[at / lanes][i].high[at % lanes] = group }
    shift_groups(edit power, limb_bits - 32)
  }

  weights
}

fn shift_groups(edit groups: [u64], bits: Int) {
  var carry: u64 = 0
  for edit group in groups {
    sum = (group << bits) + carry
    (carry, group) = (sum / group_base, sum % group_base)
  }
}

// Fills `out` with the number's digits, padded with zeros in front.
// It has to stay `internal`. See "Keeping games releasable" in README.md.
internal simd fn write(edit out: [u8], padded_number: [Limb]) {
  require out.size <= max_size
  proved require value(padded_number) < pow10(out.size)
  claim are_digits(out), spelled_by(out) == value(padded_number)
  claim never panics

  number = limbs.trimmed(padded_number)
  proof {
    numerals.digits_fit(out.size, max_limb_count)
    if number.size > max_limb_count { values.weights_grow(max_limb_count, number.size - 1) }
  }

  if number.size > max_limb_count { panic("a number has more digits than were set aside for it") }

  digit_count = max_count(number)
  block_count = digit_count.ceil_div(block_size)
  var text = [u8('0'); printed_size], carries = Carries {}
  proof nothing_written(text, number)
  for block in 0..block_count {
    // The digits so far, the carries and the blocks to come make up the number.
    invariant carries.are_small(), is_written_to(text, block, carries.total(), number)

    spec (before, carry_in) = (text, carries.total())
    groups = carries.settle(block_sums(number, block))
    start = printed_size - (block + 1) * block_size
    spell_block(edit text[start..start + block_size], groups)
    proof block_written(text, before, block, carry_in, carries.total(), number)
  }

  proof {
    pow10_grows(digit_count, block_count * block_size)
    all_written(text, block_count, carries.total(), number)
    numerals.zeros_in_front(text, printed_size - out.size)
    if digit_count > out.size + 1 { pow10_grows(out.size, digit_count - 2) }
  }

  // The estimate is at most 1 too high, so one digit shows whether the rest fit.
  start = printed_size - out.size
  if digit_count > out.size + 1 or text[start - 1] != '0' {
    panic("a number has more digits than were set aside for it")
  }

  out.copy_from(text[start..])
}

inline fn spell_block(edit text: [u8], groups: Row<u64>) {
  require text.size == block_size
  proved require every group in groups { group < group_base }
  claim are_digits(text), spelled_by(text) == block_value(groups)
  claim never panics

  spelled = row(lane => spelling(groups[lanes - 1 - lane]))
  for lane in 0..lanes {
    invariant every done in 0..lane { has_group(text, group_size * done, groups[lanes - 1 - done]) }

    text.store_le64(group_size * lane, spelled[lane])
    proof group_is_spelled(text, group_size * lane, spelled[lane])
  }

  proof block_is_spelled(text, groups)
}

// A block's digits take over 212 bits, so the limbs before this one don't reach it.
inline fn first_limb(block: Block) -> Int { (212 * block + limb_bits - 32) / limb_bits }

// One block of the number's groups, with nothing carried. A limb adds less than 2^59 to each, so
// `+%` never wraps.
inline fn block_sums(number: [Limb], block: Block) -> Row<u64> {
  require number.size <= max_limb_count
  claim result == group_sums(number, block),
    every sum in result { sum <= max_limb_count * max_term() }
  claim never panics

  first = min(first_limb(block), number.size)
  var sums = [u64(0); lanes]
  prove every lane in 0..lanes { group_sum(number[..first], block, lane) == 0 } by {
    early_limbs_add_nothing(number[..first], block, lane)
  }

  for i in first..number.size {
    invariant every lane in 0..lanes {
      sums[lane] <= i * max_term() and sums[lane] == group_sum(number[..i], block, lane)
    }

    spec before = sums
    (parts, weights) = ([u64(number[i]); lanes], limb_weights[block][i])
    sums = row(lane => {
      low = narrow_product(parts[lane], weights.low[lane])
      sums[lane] +% (low +% narrow_product(parts[lane] >> 32, weights.high[lane]))
    })

    prove every lane in 0..lanes {
      sums[lane] <= (i + 1) * max_term() and sums[lane] == group_sum(number[..i + 1], block, lane)
    } by {
      next_term(before[lane], number, i, block, lane)
    }
  }

  sums
}

// What one block of groups carries to the next. Vectors can't divide, so it's found in two rounds
// that each multiply by a reciprocal, and may fall a little short.
type Carries { rough: Row<u64> = [0; lanes], fine: Row<u64> = [0; lanes] }

spec fn Carries.total(self) -> Int { Int(@rough[lanes - 1]) + @fine[lanes - 1] }

spec fn Carries.are_small(self) -> Bool {
  @rough[lanes - 1] < 120_000_000_000 and @fine[lanes - 1] <= 2000
}

const base_reciprocal: u64 = (1 << 58) / group_base

// Turns a block's sums into its groups.
inline fn Carries.settle(edit self, sums: Row<u64>) -> Row<u64> {
  proved require @are_small(), every sum in sums { sum <= max_limb_count * max_term() }
  claim block_value(result) + @total() * block_base() == block_value(sums) + (old self).total()
  claim @are_small(), every group in result { group < group_base }
  claim never panics

  rough = row(lane => rough_quotient(sums[lane]))
  rough_in = rows.moved_up(@rough, rough)
  rests = row(lane => sums[lane] - rough[lane] * group_base + rough_in[lane])
  prove every rest in rests { rest < 1 << 37 }

  fine = row(lane => fine_quotient(rests[lane]))
  fine_in = rows.moved_up(@fine, fine)
  groups = row(lane => rests[lane] - fine[lane] * group_base + fine_in[lane])
  (@rough, @fine) = (rough, fine)
  prove every group in groups { group < group_base + 3000 }
  prove block_value(groups) + @total() * block_base() == block_value(sums) + (old self).total()
  if not rows.in_any_lane(lane => groups[lane] >= group_base) { return groups }

  // That usually takes a run of zeros.
  var settled = groups, carry: u64 = 0
  for lane in 0..lanes {
    sum = groups[lane] + carry
    (carry, settled[lane]) = (sum / group_base, sum % group_base)
  }

  prove carry <= 1, block_value(settled) + carry * block_base() == block_value(groups)
  @fine = [fine[lanes - 1] + carry; lanes]
  settled
}

inline fn rough_quotient(sum: u64) -> u64 {
  claim result * group_base <= sum, sum - result * group_base < 1 << 33

  narrow_product(sum >> 32, base_reciprocal) >> 26
}

inline fn fine_quotient(rest: u64) -> u64 {
  claim if rest < 1 << 37 { 0 <= rest - result * group_base < group_base + 100 }

  narrow_product(rest >> 6, base_reciprocal) >> 52
}

// The group's eight digits, with the first in the lowest byte. It divides by multiplying, and finds
// all four pairs of digits side by side, so that no multiply waits long for another. None of this
// can overflow, but guards would keep it out of the vectors.
inline fn spelling(group: u64) -> u64 {
  claim if group < group_base { has_digits(result) and group_in(result) == group }
  claim never panics

  first_two = narrow_product(group, 2_251_799_814) >> 51
  first_four = narrow_product(group, 3_518_437_209) >> 45
  first_six = narrow_product(group, 1_374_389_535) >> 37
  second_two = first_four -% narrow_product(first_two, 100)
  third_two = first_six -% narrow_product(first_four, 100)
  last_two = group -% narrow_product(first_six, 100)

  prove if group < group_base {
    first_two == group / 1_000_000 and first_four == group / 10_000 and first_six == group / 100
  }

  spelled_pairs(first_two, second_two, third_two, last_two)
}

// Each pair of digits gets 16 bits, and is cut into its tens and its ones.
inline fn spelled_pairs(first_two: u64, second_two: u64, third_two: u64, last_two: u64) -> u64 {
  claim if first_two < 100 and second_two < 100 and third_two < 100 and last_two < 100 {
    has_pair(result, 0, first_two)
      and has_pair(result, 2, second_two)
      and has_pair(result, 4, third_two)
      and has_pair(result, 6, last_two)
  }

  (front, back) = (first_two | (second_two <<% 16), third_two | (last_two <<% 16))
  tenths = (narrow_product(front, 103) >> 10) | (narrow_product(back, 103) <<% 22)
  tens = tenths & 0x000f_000f_000f_000f
  ones = (front | (back <<% 32)) -% (tens <<% 3) -% (tens <<% 1)
  tens | (ones <<% 8) | 0x3030_3030_3030_3030
}

const max_group_count = max_size / group_size
const limb_row_count = (max_size / sure_limb_digits + lanes - 1) / lanes

// Item [r][i] has row r of the limbs of 10^(8 * i), with each limb's high half moved to bit 32.
const group_weights = all_group_weights()

fn all_group_weights() -> [[Row<u64>; max_group_count]; limb_row_count] {
  var weights = [[[u64(0); lanes]; max_group_count]; limb_row_count]
  var power = limbs.zeros(limb_row_count * lanes)
  power[0] = 1
  for i in 0..max_group_count {
    for at, limb in power {
      weights[at / lanes][i][at % lanes] =
        (u64(limb) & half_mask) | ((u64(limb) >> half_bits) << 32)
    }

    _ = limbs.scale(edit power, Int(group_base), 0)
  }

  weights
}

// Sets `out` to the number that the digits spell.
// It has to stay `internal`. See "Keeping games releasable" in README.md.
internal simd fn read(edit out: [Limb], digits: [u8]) {
  require digits.size <= max_size, out.size == limbs_for(digits.size)
  proved require are_digits(digits)
  claim value(out) == spelled_by(digits)
  claim never panics

  proof {
    numerals.in_range(digits)
    numerals.digits_fit(digits.size, out.size)
  }

  if out.size == 1 {
    proof {
      values.few_limbs(out)
      unfold spelled_by(digits)
    }

    out[0] = digits.parse_digits(10) else panic("the caller has checked the digits")
    proof values.few_limbs(out)
    return
  }

  var groups = [u64(0); max_group_count]
  set_groups(edit groups, digits)
  count = digits.size.ceil_div(group_size)

  var sums = [0; limb_row_count * lanes], before = [u64(0); lanes]
  spec var done = 0
  proof nothing_read(sums, groups[..count])
  for at in 0..out.size by lanes {
    invariant done == at,
      done <= sums.size,
      before[lanes - 1] < 1 << 40,
      every sum in sums { 0 <= sum < 1 << 62 }
    invariant is_read_to(sums[..done], before[lanes - 1], groups[..count])

    spec (old_sums, carry_in) = (sums, before[lanes - 1])
    own = row_sums(edit before, groups, count, at)
    for lane in 0..lanes { sums[at + lane] = Int(own[lane]) }
    spec done = at + lanes
    proof {
      prove sums[..at] == old_sums[..at]
      row_read(sums, at, own, carry_in, before[lanes - 1], groups[..count])
    }
  }

  proof all_read(sums[..done], before[lanes - 1], groups[..count], out.size)
  carry = limbs.set_sums(edit out, proof_only(sums[..out.size]), (i, _) => sums[i])
  proof values.carry_shows_range(out, carry)
  limbs.assert_fits(carry)
}

// Cuts the digits into groups, with the least significant first.
inline fn set_groups(edit groups: [u64; max_group_count], digits: [u8]) {
  require digits.size <= max_size
  proved require are_digits(digits)
  spec count = digits.size.ceil_div(group_size)
  claim grouped(groups[..count]) == spelled_by(digits),
    every i in 0..count { groups[i] < group_base }
  claim never panics

  var text = [u8('0'); max_size]
  text[max_size - digits.size..].copy_from(digits)
  for block in 0..digits.size.ceil_div(block_size) {
    start = max_size - (block + 1) * block_size
    found = row(lane => group_at(text, start + group_size * lane))

    for lane in 0..lanes { groups[lanes * block + lane] = found[lanes - 1 - lane] }
  }

  proof {
    groups_spell(groups[..count], text)
    numerals.zeros_in_front(text[max_size - group_size * count..], group_size * count - digits.size)
  }
}

inline fn group_at(text: [u8], start: Size) -> u64 {
  require start + group_size <= text.size
  proved require are_digits(text)
  claim result == spelled_by(text[start..start + group_size]), result < group_base

  word = text.load_le64(start)
  proof group_is_spelled(text, start, word)
  value_of(word)
}

// One row of the number's limbs, from index `at`, with nothing carried. `before` passes what
// belongs to the next row.
inline fn row_sums(
  edit before: Row<u64>,
  groups: [u64; max_group_count],
  count: Size,
  at: Size,
) -> Row<u64> {
  require count <= max_group_count, at < limb_row_count * lanes
  proved require at % lanes == 0,
    2 * at <= count,
    before[lanes - 1] < 1 << 40,
    every i in 0..count { groups[i] < group_base }
  claim row_value(result) + before[lanes - 1] * row_base()
    == row_value(limb_sums(groups[..count], at / lanes)) + (old before)[lanes - 1]
  claim before[lanes - 1] < 1 << 40, every sum in result { sum < 1 << 62 }
  claim never panics

  // A group takes less than half a limb, so the groups before this one don't reach the row. One
  // adds less than 2^55 to each sum, so they never wrap.
  var lows = [u64(0); lanes], highs = [u64(0); lanes]
  prove every lane in 0..lanes { has_limb_sum(0, 0, groups[..2 * at], at / lanes, lane) } by {
    early_groups_add_nothing(groups[..2 * at], at / lanes, lane)
  }

  for i in 2 * at..count {
    invariant every lane in 0..lanes {
      has_limb_sum(lows[lane], highs[lane], groups[..i], at / lanes, lane)
    }

    spec (old_lows, old_highs) = (lows, highs)
    weights = group_weights[at / lanes][i]
    lows = plus_multiples(lows, weights, groups[i])
    highs = plus_multiples(highs, row(lane => weights[lane] >> 32), groups[i])
    prove every lane in 0..lanes {
      has_limb_sum(lows[lane], highs[lane], groups[..i + 1], at / lanes, lane)
    } by {
      next_group(old_lows[lane], old_highs[lane], groups, i, at / lanes, lane)
    }
  }

  prove every lane in 0..lanes {
    lows[lane] < 1 << 61
      and highs[lane] < 1 << 61
      and lows[lane] + (highs[lane] << half_bits) == limb_sum(groups[..count], at / lanes, lane)
  } by {
    unfold has_limb_sum(lows[lane], highs[lane], groups[..count], at / lanes, lane)
  }

  // Half of each high part belongs to the next limb.
  next = row(lane => highs[lane] >> half_bits)
  moved = rows.moved_up(before, next)
  own = row(lane => lows[lane] +% ((highs[lane] & half_mask) << half_bits) +% moved[lane])
  prove every lane in 0..lanes {
    own[lane] < 1 << 62
      and own[lane] + next[lane] * base == limb_sum(groups[..count], at / lanes, lane) + moved[lane]
  }

  before = next
  own
}

// Undoes `spelling`. Each step joins neighboring fields.
inline fn value_of(spelled: u64) -> u64 {
  claim if has_digits(spelled) { result == group_in(spelled) }
  claim never panics

  ones = spelled & 0x0f0f_0f0f_0f0f_0f0f
  twos = ((ones << 3) + (ones << 1) + (ones >> 8)) & 0x00ff_00ff_00ff_00ff
  first_four = (narrow_product(twos, (100 << 16) + 1) >> 16) & 0xffff
  last_four = (narrow_product(twos >> 32, (100 << 16) + 1) >> 16) & 0xffff
  narrow_product(first_four, 10_000) + last_four
}
