part of digits

// The number that eight digits spell, when the first is in a word's lowest byte.
spec fn group_in(word: u64) -> Int {
  first =
    1000 * digit_in(word, 0) + 100 * digit_in(word, 1) + 10 * digit_in(word, 2) + digit_in(word, 3)
  last =
    1000 * digit_in(word, 4) + 100 * digit_in(word, 5) + 10 * digit_in(word, 6) + digit_in(word, 7)
  10_000 * first + last
}

spec fn digit_in(word: u64, i: Int) -> Int {
  require 0 <= i < group_size

  Int((word >> (8 * i)) & 0xff) - '0'
}

spec fn has_digits(word: u64) -> Bool {
  every i in 0..8 { 0 <= digit_in(word, i) <= 9 }
}

proof fn group_is_spelled(text: [u8], start: Int, word: u64) {
  require 0 <= start <= text.size - group_size
  require every i in 0..8 { text[start + i] == (word >> (8 * i)) & 0xff }

  spec group = text[start..start + group_size]
  claim has_digits(word) == are_digits(group)
  claim if has_digits(word) { spelled_by(group) == group_in(word) }
}

// Whether this is the text's group i, counting from its end.
spec fn is_group(group: Int, text: [u8], i: Int) -> Bool {
  opaque

  end = text.size - group_size * i
  group_size <= end <= text.size
    and 0 <= group < group_base
    and group == spelled_by(text[end - group_size..end])
}

// The number that groups stand for, with the least significant first.
spec fn grouped(groups: [Int]) -> Int {
  opaque

  top = groups.size - 1
  if top < 0 {
    0
  } else {
    grouped(groups[..top]) + groups[top] * pow10(group_size * top)
  }
}

proof fn groups_spell(groups: [Int], text: [u8]) {
  require are_digits(text), group_size * groups.size <= text.size
  require every i in 0..groups.size { is_group(groups[i], text, i) }
  claim grouped(groups) == spelled_by(text[text.size - group_size * groups.size..])
  decreases groups.size

  if groups.size > 0 {
    top = groups.size - 1
    groups_spell(groups[..top], text)
    numerals.cut_at(text[text.size - group_size * groups.size..], group_size)
  }
}

// A limb of a power of ten in `group_weights`, from its two halves.
spec fn weight_limb(word: u64) -> Int { (word & 0xffff_ffff) + ((word >> 32) << half_bits) }

spec fn weight_row(r: Int, i: Int) -> Int {
  opaque

  require 0 <= r < limb_row_count, 0 <= i < max_group_count
  claim result >= 0

  w = group_weights[r][i]
  row_value([
    weight_limb(w[0]),
    weight_limb(w[1]),
    weight_limb(w[2]),
    weight_limb(w[3]),
    weight_limb(w[4]),
    weight_limb(w[5]),
    weight_limb(w[6]),
    weight_limb(w[7]),
  ])
}

// What rows r and up of 10^(8 * i) are worth, by the table.
spec fn weight_from(r: Int, i: Int) -> Int {
  opaque

  require r >= 0, 0 <= i < max_group_count
  claim result >= 0
  decreases max(0, limb_row_count - r)

  if r >= limb_row_count { 0 } else { weight_row(r, i) + row_base() * weight_from(r + 1, i) }
}

// The table has the powers of ten. This works out each of its entries.
proof fn group_weights_are_right(i: Int) {
  require 0 <= i < max_group_count
  claim weight_from(0, i) == pow10(group_size * i)
  decreases i

  if i == 0 {
    unfold weight_from(0, 0) 6
  } else {
    group_weights_are_right(i - 1)
    pow10_of_sum(group_size, group_size * (i - 1))
    prove weight_from(0, i) == group_base * weight_from(0, i - 1) by {
      unfold weight_from(0, i) 6
      unfold weight_from(0, i - 1) 6
      cases i
    }
  }
}

proof fn group_weights_are_small(r: Int, i: Int, lane: Int) {
  require 0 <= r < limb_row_count, 0 <= i < max_group_count, 0 <= lane < lanes

  spec word = group_weights[r][i][lane]
  claim (word & 0xffff_ffff) <= half_mask, (word >> 32) <= half_mask, i >= 16 * r or word == 0
}

// One limb of the groups' number, with nothing carried.
spec fn limb_sum(groups: [Int], r: Int, lane: Int) -> Int {
  opaque

  require groups.size <= max_group_count, 0 <= r < limb_row_count, 0 <= lane < lanes

  top = groups.size - 1
  if top < 0 {
    0
  } else {
    limb_sum(groups[..top], r, lane) + groups[top] * weight_limb(group_weights[r][top][lane])
  }
}

spec fn limb_sums(groups: [Int], r: Int) -> [Int] {
  require groups.size <= max_group_count, 0 <= r < limb_row_count

  [
    limb_sum(groups, r, 0),
    limb_sum(groups, r, 1),
    limb_sum(groups, r, 2),
    limb_sum(groups, r, 3),
    limb_sum(groups, r, 4),
    limb_sum(groups, r, 5),
    limb_sum(groups, r, 6),
    limb_sum(groups, r, 7),
  ]
}

// What rows r and up of those sums are worth.
spec fn limbs_from(groups: [Int], r: Int) -> Int {
  opaque

  require groups.size <= max_group_count, r >= 0
  claim if every group in groups { group >= 0 } { result >= 0 }

  top = groups.size - 1
  if top < 0 {
    0
  } else {
    limbs_from(groups[..top], r) + groups[top] * weight_from(r, top)
  }
}

proof fn all_limbs(groups: [Int]) {
  require groups.size <= max_group_count
  claim limbs_from(groups, 0) == grouped(groups)
  decreases groups.size

  if groups.size > 0 {
    all_limbs(groups[..groups.size - 1])
    group_weights_are_right(groups.size - 1)
  }
}

proof fn next_limbs(groups: [Int], r: Int) {
  require groups.size <= max_group_count, 0 <= r < limb_row_count
  claim limbs_from(groups, r)
    == row_value(limb_sums(groups, r)) + row_base() * limbs_from(groups, r + 1)
  decreases groups.size

  unfold limbs_from(groups, r)
  unfold limbs_from(groups, r + 1)
  if groups.size == 0 {} else {
    top = groups.size - 1
    next_limbs(groups[..top], r)
    unfold weight_from(r, top)
    unfold weight_row(r, top)
    prove every lane in 0..lanes {
      limb_sum(groups, r, lane)
        == limb_sum(groups[..top], r, lane) + groups[top] * weight_limb(group_weights[r][top][lane])
    }
  }
}

// Whether a lane's two sums hold what these groups add to a limb. Each adds less than 2^55 to them.
spec fn has_limb_sum(low: Int, high: Int, groups: [Int], r: Int, lane: Int) -> Bool {
  opaque

  require groups.size <= max_group_count, 0 <= r < limb_row_count, 0 <= lane < lanes

  low <= groups.size << 55
    and high <= groups.size << 55
    and low + (high << half_bits) == limb_sum(groups, r, lane)
}

proof fn early_groups_add_nothing(groups: [Int], r: Int, lane: Int) {
  require 0 <= r < limb_row_count, groups.size <= 16 * r, 0 <= lane < lanes
  claim limb_sum(groups, r, lane) == 0
  decreases groups.size

  if groups.size > 0 {
    early_groups_add_nothing(groups[..groups.size - 1], r, lane)
    group_weights_are_small(r, groups.size - 1, lane)
  }
}

proof fn next_group(low: u64, high: u64, groups: [u64], i: Int, r: Int, lane: Int) {
  require 0 <= i < groups.size <= max_group_count, 0 <= r < limb_row_count, 0 <= lane < lanes
  require groups[i] < group_base, has_limb_sum(low, high, groups[..i], r, lane)

  spec word = group_weights[r][i][lane]
  claim has_limb_sum(
    low +% narrow_product(word, groups[i]),
    high +% narrow_product(word >> 32, groups[i]),
    groups[..i + 1],
    r,
    lane,
  )

  group_weights_are_small(r, i, lane)
}

// Whether these sums, a carry and the rows above them make up the groups' number.
spec fn is_read_to(sums: [Int], carry: Int, groups: [Int]) -> Bool {
  opaque

  require groups.size <= max_group_count

  value(sums) + (carry + limbs_from(groups, sums.size / lanes)) * weight(sums.size)
    == grouped(groups)
}

proof fn nothing_read(sums: [Int], groups: [Int]) {
  require groups.size <= max_group_count
  claim is_read_to(sums[..0], 0, groups)

  all_limbs(groups)
}

proof fn row_read(sums: [Int], at: Int, own: [Int], carry_in: Int, carry_out: Int, groups: [Int]) {
  require groups.size <= max_group_count,
    0 <= at < limb_row_count * lanes,
    at % lanes == 0,
    at + lanes <= sums.size
  require own.size == lanes, every lane in 0..lanes { sums[at + lane] == own[lane] }
  require is_read_to(sums[..at], carry_in, groups)
  require row_value(own) + carry_out * row_base()
    == row_value(limb_sums(groups, at / lanes)) + carry_in
  claim is_read_to(sums[..at + lanes], carry_out, groups)

  next_limbs(groups, at / lanes)
  values.next_row(sums, at, own)
  prove (at + lanes) / lanes == at / lanes + 1
}

// No sum is negative, and the number fits in `size` limbs, so nothing is left above those.
proof fn all_read(sums: [Int], carry: Int, groups: [Int], size: Int) {
  require groups.size <= max_group_count, is_read_to(sums, carry, groups), carry >= 0
  require every sum in sums { sum >= 0 }, every group in groups { group >= 0 }
  require 0 <= size <= sums.size, grouped(groups) < weight(size)
  claim value(sums[..size]) == grouped(groups)

  values.cut_at(sums, size)
  values.weights_grow(size, sums.size)
}
