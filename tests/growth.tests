// How the work grows with the length. The claims allow any method that gives the right answer, and
// a time limit has to allow for a slow machine, so this counts the test's steps.

import fortunes { Fortune }
import runtime

fn steps_so_far() -> Int {
  runtime.read(:test_steps) else panic("a test counts its steps")
}

// The steps that it takes to parse, print, multiply and divide.
fn steps_for(digit_count: Size) -> [Int; 4] {
  text = "1234567".repeat(digit_count / 7)
  start = steps_so_far()
  fortune = Fortune.parse(text)
  parsed = steps_so_far()
  expect fortune.text() == text
  printed = steps_so_far()
  square = fortune.mul(fortune)
  multiplied = steps_so_far()
  expect square.div_rem(fortune).quotient == fortune
  [parsed - start, printed - parsed, multiplied - printed, steps_so_far() - multiplied]
}

// Karatsuba's method takes 9 times the steps, and schoolbook arithmetic 16.
test "four times the digits take under 12 times the steps" {
  set_time_limit(120s)
  digit_count = each(8000, 32_000)
  (short, long) = (steps_for(digit_count), steps_for(4 * digit_count))
  for call in 0..short.size { expect long[call] < 12 * short[call] }
}
