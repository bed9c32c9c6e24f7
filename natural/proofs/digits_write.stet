part of digits

// Each of `max_count`'s bits is in the number, if its top limb isn't zero.
proof fn count_is_close(number: [Limb], bits: Int, count: Int) {
  require number.size > 0, count == bits * 146 / 485 + 1

  spec top = number.size - 1

  require bits == top * limb_bits + u64(number[top]).bit_width()

  claim value(number) < pow10(count)
  claim if number[top] != 0 and 2 <= count <= printed_size { pow10(count - 2) <= value(number) }

  width = u64(number[top]).bit_width()
  values.in_range(number[..top])
  values.weight_in_bits(top)
  power_of_sum(2, top * limb_bits, width)
  shift_is_power(width)
  numerals.bits_and_digits(bits, count)
  if number[top] != 0 and 2 <= count <= printed_size {
    numerals.bits_and_digits(bits - 1, count - 2)
  }
}

// The value of a block of groups. It's written out, so that its carries are plain algebra.
spec fn block_value(groups: [Int]) -> Int {
  require groups.size == lanes

  upper = groups[4] + group_base * (groups[5] + group_base * (groups[6] + group_base * groups[7]))
  groups[0] + group_base * (
    groups[1] + group_base * (groups[2] + group_base * (groups[3] + group_base * upper))
  )
}

spec fn block_base() -> Int {
  group_base * group_base * group_base * group_base * group_base * group_base * group_base
    * group_base
}

spec fn table_block(block: Int, i: Int, is_high: Bool) -> Int {
  opaque

  require 0 <= block < printed_blocks, 0 <= i < max_limb_count
  claim result >= 0

  if is_high {
    block_value(limb_weights[block][i].high)
  } else {
    block_value(limb_weights[block][i].low)
  }
}

// What the blocks from this one up of B^i are worth, by the table, or those of B^i * 2^32.
spec fn digits_from(block: Int, i: Int, is_high: Bool) -> Int {
  opaque

  require block >= 0, 0 <= i < max_limb_count
  claim result >= 0
  decreases max(0, printed_blocks - block)

  if block >= printed_blocks { return 0 }
  table_block(block, i, is_high) + block_base() * digits_from(block + 1, i, is_high)
}

// The same from block 0, with no recursion.
spec fn table_entry(i: Int, is_high: Bool) -> Int {
  require 0 <= i < max_limb_count

  x = block_base()
  upper = table_block(4, i, is_high) + x * (
    table_block(5, i, is_high) + x * (table_block(6, i, is_high) + x * table_block(7, i, is_high))
  )
  table_block(0, i, is_high) + x * (
    table_block(1, i, is_high)
      + x * (table_block(2, i, is_high) + x * (table_block(3, i, is_high) + x * upper))
  )
}

proof fn table_entry_is_whole(i: Int, is_high: Bool) {
  require 0 <= i < max_limb_count
  claim digits_from(0, i, is_high) == table_entry(i, is_high)

  unfold digits_from(0, i, is_high)
  unfold digits_from(1, i, is_high)
  unfold digits_from(2, i, is_high)
  unfold digits_from(3, i, is_high)
  unfold digits_from(4, i, is_high)
  unfold digits_from(5, i, is_high)
  unfold digits_from(6, i, is_high)
  unfold digits_from(7, i, is_high)
  unfold digits_from(8, i, is_high)
}

// This works out each of the table's entries.
proof fn each_entry_is_right(i: Int) {
  require 0 <= i < max_limb_count
  claim table_entry(i, false) == 1 << (limb_bits * i) by { cases i }
  claim table_entry(i, true) == 1 << (limb_bits * i + 32) by { cases i }
}

// The table has the powers of B.
proof fn limb_weights_are_right(i: Int) {
  require 0 <= i < max_limb_count
  claim digits_from(0, i, false) == weight(i), digits_from(0, i, true) == weight(i) << 32

  each_entry_is_right(i)
  table_entry_is_whole(i, false)
  values.weight_in_bits(i)
  shift_is_power(limb_bits * i)
}

proof fn limb_weights_are_small(block: Int, i: Int, lane: Int) {
  require 0 <= block < printed_blocks, 0 <= i < max_limb_count, 0 <= lane < lanes

  spec (low, high) = (limb_weights[block][i].low[lane], limb_weights[block][i].high[lane])
  claim low < group_base, high < group_base, i >= first_limb(block) or (low == 0 and high == 0)
}

// What a limb adds to one group.
spec fn group_term(limb: Limb, i: Int, block: Int, lane: Int) -> Int {
  require 0 <= block < printed_blocks, 0 <= i < max_limb_count, 0 <= lane < lanes

  weights = limb_weights[block][i]
  (limb & 0xffff_ffff) * weights.low[lane] + (limb >> 32) * weights.high[lane]
}

// One group of the number, with nothing carried.
spec fn group_sum(number: [Limb], block: Int, lane: Int) -> Int {
  opaque

  require number.size <= max_limb_count, 0 <= block < printed_blocks, 0 <= lane < lanes

  top = number.size - 1
  if top < 0 {
    0
  } else {
    group_sum(number[..top], block, lane) + group_term(number[top], top, block, lane)
  }
}

spec fn group_sums(number: [Limb], block: Int) -> [Int] {
  require number.size <= max_limb_count, 0 <= block < printed_blocks

  [
    group_sum(number, block, 0),
    group_sum(number, block, 1),
    group_sum(number, block, 2),
    group_sum(number, block, 3),
    group_sum(number, block, 4),
    group_sum(number, block, 5),
    group_sum(number, block, 6),
    group_sum(number, block, 7),
  ]
}

// The most that a limb adds to a group's sum.
spec fn max_term() -> Int { ((1 << 32) + (1 << 24)) * group_base }

proof fn early_limbs_add_nothing(number: [Limb], block: Int, lane: Int) {
  require 0 <= block < printed_blocks, number.size <= first_limb(block), 0 <= lane < lanes
  claim group_sum(number, block, lane) == 0
  decreases number.size

  if number.size > 0 {
    early_limbs_add_nothing(number[..number.size - 1], block, lane)
  }
}

proof fn next_term(sum: u64, number: [Limb], i: Int, block: Int, lane: Int) {
  require 0 <= i < number.size <= max_limb_count, 0 <= block < printed_blocks, 0 <= lane < lanes
  require sum <= i * max_term(), sum == group_sum(number[..i], block, lane)

  spec (limb, weights) = (u64(number[i]), limb_weights[block][i])
  spec next = sum
    +% (narrow_product(limb, weights.low[lane]) +% narrow_product(limb >> 32, weights.high[lane]))
  claim next <= (i + 1) * max_term(), next == group_sum(number[..i + 1], block, lane)

  limb_weights_are_small(block, i, lane)
  prove narrow_product(limb >> 32, weights.high[lane]) == (limb >> 32) * weights.high[lane]
}

// What the blocks of those sums from this one up are worth.
spec fn groups_from(number: [Limb], block: Int) -> Int {
  opaque

  require number.size <= max_limb_count, block >= 0
  claim result >= 0

  top = number.size - 1
  if top < 0 { return 0 }
  groups_from(number[..top], block)
    + (number[top] & 0xffff_ffff) * digits_from(block, top, false)
    + (number[top] >> 32) * digits_from(block, top, true)
}

proof fn all_groups(number: [Limb]) {
  require number.size <= max_limb_count
  claim groups_from(number, 0) == value(number)
  decreases number.size

  if number.size > 0 {
    top = number.size - 1
    all_groups(number[..top])
    limb_weights_are_right(top)
  }
}

proof fn next_groups(number: [Limb], block: Int) {
  require number.size <= max_limb_count, 0 <= block < printed_blocks
  claim groups_from(number, block)
    == block_value(group_sums(number, block)) + block_base() * groups_from(number, block + 1)
  decreases number.size

  unfold groups_from(number, block)
  unfold groups_from(number, block + 1)
  if number.size == 0 {} else {
    top = number.size - 1
    next_groups(number[..top], block)
    unfold digits_from(block, top, false)
    unfold digits_from(block, top, true)
    unfold table_block(block, top, false)
    unfold table_block(block, top, true)
    prove every lane in 0..lanes {
      group_sum(number, block, lane)
        == group_sum(number[..top], block, lane) + group_term(number[top], top, block, lane)
    }
  }
}

spec fn has_pair(word: u64, i: Int, pair: Int) -> Bool {
  require 0 <= i < group_size - 1

  0 <= digit_in(word, i) <= 9
    and 0 <= digit_in(word, i + 1) <= 9
    and 10 * digit_in(word, i) + digit_in(word, i + 1) == pair
}

// Whether these eight bytes of the text spell the group.
spec fn has_group(text: [u8], start: Int, group: Int) -> Bool {
  0 <= start <= text.size - group_size
    and are_digits(text[start..start + group_size])
    and spelled_by(text[start..start + group_size]) == group
}

proof fn block_is_spelled(text: [u8], groups: [Int]) {
  require text.size == block_size, groups.size == lanes
  require every lane in 0..lanes { has_group(text, group_size * lane, groups[lanes - 1 - lane]) }
  claim are_digits(text), spelled_by(text) == block_value(groups)

  prove every lane in 0..lanes {
    spelled_by(text[..group_size * (lane + 1)])
      == spelled_by(text[..group_size * lane]) * group_base + groups[lanes - 1 - lane]
  } by {
    numerals.cut_at(text[..group_size * (lane + 1)], group_size * lane)
  }
}

// Whether the text's last blocks, a carry and the blocks above them make up the number.
spec fn is_written_to(text: [u8], block: Int, carry: Int, number: [Limb]) -> Bool {
  opaque

  require number.size <= max_limb_count, 0 <= block, block * block_size <= text.size

  start = text.size - block * block_size
  are_digits(text)
    and (every i in 0..start { text[i] == '0' })
    and spelled_by(text[start..]) + (carry + groups_from(number, block)) * pow10(block * block_size)
      == value(number)
}

proof fn nothing_written(text: [u8], number: [Limb]) {
  require number.size <= max_limb_count, every byte in text { byte == '0' }
  claim is_written_to(text, 0, 0, number)

  all_groups(number)
}

proof fn block_written(
  text: [u8],
  before: [u8],
  block: Int,
  carry_in: Int,
  carry_out: Int,
  number: [Limb],
) {
  spec start = printed_size - (block + 1) * block_size
  spec end = start + block_size

  require number.size <= max_limb_count,
    0 <= block < printed_blocks,
    text.size == printed_size,
    before.size == printed_size
  require is_written_to(before, block, carry_in, number),
    text[..start] == before[..start],
    text[end..] == before[end..]
  require are_digits(text[start..end])
  require spelled_by(text[start..end]) + carry_out * block_base()
    == block_value(group_sums(number, block)) + carry_in

  claim is_written_to(text, block + 1, carry_out, number)

  unfold is_written_to(before, block, carry_in, number)
  next_groups(number, block)
  numerals.cut_at(text[start..], block_size)
  pow10_of_sum(block * block_size, block_size)
  prove pow10(block_size) == block_base()
  prove spelled_by(text[start..])
      + (carry_out + groups_from(number, block + 1)) * pow10((block + 1) * block_size)
    == value(number)
}

// The number has no more digits than these blocks, so nothing is left above them.
proof fn all_written(text: [u8], block: Int, carry: Int, number: [Limb]) {
  require number.size <= max_limb_count, 0 <= block, block * block_size <= text.size, carry >= 0
  require is_written_to(text, block, carry, number), value(number) < pow10(block * block_size)
  claim are_digits(text), spelled_by(text) == value(number)

  numerals.zeros_in_front(text, text.size - block * block_size)
}
