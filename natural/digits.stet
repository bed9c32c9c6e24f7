// Schoolbook conversion between limbs and decimal digits. Its time grows with the square of the
// size, so it's for short numbers.

import ./limbs { Limb, limb_bits }

// Digits are converted in groups, of as many as always fit in a limb.
const group_size = 16
const group_base = 10.pow(group_size)

// At least as many digits as the number has. log10(2) is just under 0.30103.
pub fn max_count(number: [Limb]) -> Int {
  top = number.last() else return 1
  bits = (number.size - 1) * limb_bits + u64(top).bit_width()
  bits * 30_103 / 100_000 + 1
}

// Enough limbs for any number of this many digits, with one to spare. A digit takes just under
// 19 / 320 of a limb.
pub fn room_for(digit_count: Size) -> Size { digit_count * 19 / 320 + 2 }

// Fills `out` with the number's digits, padded with zeros in front. This uses the number up.
pub fn write(edit out: [u8], edit number: [Limb]) {
  var end = out.size, size = limbs.used_size(number)
  while size > 0 {
    if end == 0 { panic("a number has more digits than were set aside for it") }
    group = limbs.divide_by_limb(edit number[..size], group_base)
    size = limbs.used_size(number[..size])
    start = max(0, end - group_size)
    write_group(edit out[start..end], group)
    end = start
  }

  out[..end].fill('0')
}

fn write_group(edit out: [u8], group: Limb) {
  var rest = u64(group)
  for i in reverse 0..out.size {
    out[i] = '0' + u8(rest % 10)
    rest /= 10
  }

  if rest != 0 { panic("a number has more digits than were set aside for it") }
}

// Sets `out` to the number that the digits spell.
pub fn read(edit out: [Limb], digits: [u8]) {
  require out.size >= room_for(digits.size)

  var size = 0, start = 0
  while start < digits.size {
    // Only the first group can be short, and there's nothing before it to scale.
    end = start + (digits.size - start - 1) % group_size + 1
    group = digits[start..end].parse_digits(10) else panic("the caller has checked the digits")
    overflow = limbs.scale(edit out[..size], group_base, group)
    if overflow != 0 {
      out[size] = overflow
      size += 1
    }

    start = end
  }

  out[size..].fill(0)
}
