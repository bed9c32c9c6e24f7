// Text that's proved to be all digits, and so is never tested again.
//
// A `pub` function asks for one in place of a `proved require`. That's also why this file is at the
// top, and `new` is `internal`. See "Keeping games releasable" in README.md.

import ./natural/numerals { are_digits }

pub type DigitRun { pub readonly bytes: [u8] }
  claim are_digits(@bytes)

internal inline fn DigitRun.new(bytes: [u8]) -> DigitRun {
  proved require are_digits(bytes)
  claim result.bytes == bytes

  DigitRun { bytes }
}
