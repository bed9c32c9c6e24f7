// Makes numbers for tests. Random limbs almost never carry far, or land on the edge of an estimate,
// so most of these are made of runs of extreme limbs.

import random { Rng }
import ./limbs { Limb, limb_bits, max_limb }

// Any number of this size, which may have zeros on top.
pub fn any_limbs(edit rng: Rng, size: Size) -> List<Limb> {
  longest_run = 1 + rng.below(2 * size + 1)
  var number = List<Limb>()
  while number.size < size {
    kind = rng.below(7)
    for _ in 0..min(1 + rng.below(longest_run), size - number.size) {
      number.push(match kind {
        0 => 0
        1 | 2 => max_limb
        3 => rng.below(3)
        4 => (1 << rng.below(limb_bits)) - rng.below(2)
        else => rng.below(max_limb + 1)
      })
    }
  }

  number
}

// A number that needs all of its limbs.
pub fn full_limbs(edit rng: Rng, size: Size) -> List<Limb> {
  var number = any_limbs(edit rng, size)
  if size > 0 and number[size - 1] == 0 { number[size - 1] = 1 }
  number
}

// B^size - 1. It's also what tests fill buffers with, to show that nothing relies on zeros there.
pub fn largest(size: Size) -> List<Limb> { List<Limb>.filled(size, max_limb) }

// Runs of zeros, of nines and of random digits. The first digit may be a zero.
pub fn any_digits(edit rng: Rng, count: Size) -> List<u8> {
  longest_run = 1 + rng.below(count + 1)
  var digits = List<u8>()
  while digits.size < count {
    kind = rng.below(3)
    for _ in 0..min(1 + rng.below(longest_run), count - digits.size) {
      digits.push(match kind {
        0 => '0'
        1 => '9'
        else => '0' + u8(rng.below(10))
      })
    }
  }

  digits
}
