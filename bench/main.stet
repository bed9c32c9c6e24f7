// Times the package on numbers of a given length, which is a million digits by default.

import fortunes { Converter, Fortune }
import random

fn timed<T, E>(name: Str, work: fn() -> T fails E) -> T fails E {
  start = Clock.monotonic()
  result = work()
  Console.print("{name.pad_end(24)}{Clock.monotonic() - start}")
  result
}

fn random_digits(count: Size, seed: Int) -> Text {
  var rng = random.new(seed), text = ""
  for _ in 0..count { text.add_int(1 + rng.below(9)) }
  text
}

fn main() -> u8 {
  count = match Env.args() {
    [] => 1_000_000
    [argument] if argument.to_int() is some(number) and number > 0 => number
    else => {
      Log.line("usage: bench [DIGITS]")
      return 2
    }
  }

  text = random_digits(count, 1)
  var parser = Converter(), printer = Converter()
  fortune = timed("parse, first call", () => parser.parse(text))
  reparsed = timed("parse, later calls", () => parser.parse(text))
  counted = timed("count digits", () => fortune.digit_count())
  short = timed("short form, 20 digits", () => fortune.short_form(:scientific, :down, 20))
  printed = timed("print, first call", () => printer.print(fortune))
  reprinted = timed("print, later calls", () => printer.print(fortune))

  other = parser.parse(random_digits(count, 2))
  product = timed("multiply two", () => fortune.mul(other))
  division = timed("divide their product", () => product.div_rem(other))

  if reparsed != fortune
      or printed != text
      or reprinted != text
      or division.quotient != fortune
      or counted != count
      or short[0] != text[0] {
    Log.line("an answer was wrong")
    return 1
  }

  0
}
