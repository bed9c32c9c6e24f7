// Converts, multiplies and divides numbers of many lengths with one converter. `stet test` runs
// jobs one after another, so this is where they run at the same time.
//
// Each answer's text is checked modulo a prime, with plain Int arithmetic.

import fortunes { Converter, Division, Fortune }
import random { Rng }

const prime = 999_999_999_999_999_989

fn residue(digits: Str) -> i128 {
  var rest: i128 = 0
  for digit in digits.bytes { rest = (10 * rest + Int(digit - '0')) % prime }
  rest
}

// Runs of zeros, of nines and of random digits. Half of the lengths are near one at which a cut
// moves, and the rest are spread from 1 to a quarter of a million.
fn any_digits(edit rng: Rng) -> Text {
  near_cut = (((2 + rng.below(2)) * 224) << rng.below(9)) + rng.below(35) - 17
  count = if rng.below(2) == 0 { near_cut } else { 1 + rng.below(2 << rng.below(18)) }
  var text = "{1 + rng.below(9)}"
  while text.size < count {
    kind = rng.below(4)
    for _ in 0..min(1 + rng.below(count), count - text.size) {
      text.add_int(if kind < 2 { 9 * kind } else { rng.below(10) })
    }
  }

  text
}

fn check_pair(edit converter: Converter, first: Str, second: Str) {
  (a, b) = (converter.parse(first), converter.parse(second))
  Division { quotient, remainder } = a.div_rem(b)
  product = residue(converter.print(a.mul(b)))
  rebuilt =
    residue(converter.print(quotient)) * residue(second) + residue(converter.print(remainder))

  is_right = converter.print(a) == first
    and product == residue(first) * residue(second) % prime
    and rebuilt % prime == residue(first)
    and remainder.compare(b) < 0
  if not is_right {
    panic("wrong for numbers of {first.size} and {second.size} digits")
  }
}

fn main() {
  var rng = random.new(1), converter = Converter()
  for _ in 0..1000 {
    // A new converter has no scratch space left over from a longer number.
    if rng.below(2) == 0 { converter = Converter() }
    first = any_digits(edit rng)
    check_pair(edit converter, first, any_digits(edit rng))
  }
}
