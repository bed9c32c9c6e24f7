// Text that's proved to be all digits, and so is never tested again.
//
// If a `pub` function had a `proved require`, every game's release would have to prove it, along
// with most of the package's claims. So only private and `internal` functions have one, and a
// function that's called from outside its folder asks for a DigitRun instead. This file is at the
// top, where `internal` reaches the whole package.

import ./natural/numerals { are_digits }

pub type DigitRun { pub readonly bytes: [u8] }
  claim are_digits(@bytes)

internal inline fn DigitRun.new(bytes: [u8]) -> DigitRun {
  proved require are_digits(bytes)
  claim result.bytes == bytes

  DigitRun { bytes }
}
