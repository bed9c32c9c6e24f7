// What the readers of saves and of amounts share. Their claims don't use any of it, so that a slip
// here breaks a proof.

const decimal_digits = ascii_set("0123456789")

// Returns where the text goes on after its "+" or "-", if it has one.
pub inline fn skip_sign(text: [u8]) -> Int { Int(text.starts_with("-") or text.starts_with("+")) }

// Returns where the run of digits from `start` ends. It may be empty.
pub inline fn skip_digits(text: [u8], start: Int) -> Int {
  require 0 <= start <= text.size

  text.skip(start, decimal_digits)
}
