import random
import ./samples
import ./schoolbook

fn expect_schoolbook_conversion(text: [u8]) {
  number = schoolbook.from_decimal(text)
  var found = samples.largest(limbs_for(text.size))
  read(edit found, text)
  expect limbs.trimmed(found) == number

  var written = List<u8>.filled(text.size, '?')
  write(edit written, found)
  expect written == text
}

test "short conversions agree with schoolbook arithmetic" (seed: Int) {
  var rng = random.new(seed)
  for _ in 0..10 {
    count = 1 + rng.below(max_size)
    expect_schoolbook_conversion(samples.any_digits(edit rng, count))
  }
}

test "so do the largest and the smallest numbers of every length" {
  for count in 1..=max_size {
    expect_schoolbook_conversion("9".repeat(count))
    expect_schoolbook_conversion("1" + "0".repeat(count - 1))
  }
}

test "the largest limbs don't overflow a block's sums" {
  number = samples.largest(each(1..max_limb_count))
  var written = List<u8>.filled(max_size, '?')
  write(edit written, number)
  expect schoolbook.from_decimal(written) == number
}

test "every four digits are spelled and read back, in either half of a group" {
  for four in 0..10_000 {
    for group in [u64(four * 10_000), u64(four * 10_000 + 9999), u64(four), u64(9999_0000 + four)] {
      expect spelling(group).le_bytes()[..] == group.zero_pad(group_size).bytes
      expect value_of(spelling(group)) == group
    }
  }
}

test "the estimate of a long number's digits is only a few too high" {
  // 2^(56 * 59_320) has 999,998 digits.
  expect 999_998 <= max_count(samples.largest(59_320)) <= 1_000_002
}
