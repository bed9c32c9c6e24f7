// How the work grows with the length. The claims allow any method that gives the right answer, and
// a time limit has to allow for a slow machine, so this counts the test's steps.

import fortunes { Fortune }
import runtime

fn steps_so_far() -> Int {
  runtime.read(:test_steps) else panic("a test counts its steps")
}

// The steps that it takes to parse, print, multiply and divide.
fn steps_for(digit_count: Size) -> [Int; 4] {
  text = "1234567".repeat(digit_count / 7)
  start = steps_so_far()
  fortune = Fortune.parse(text)
  parsed = steps_so_far()
  expect fortune.text() == text
  printed = steps_so_far()
  square = fortune.mul(fortune)
  multiplied = steps_so_far()
  expect square.div_rem(fortune).quotient == fortune
  [parsed - start, printed - parsed, multiplied - printed, steps_so_far() - multiplied]
}

// Karatsuba's method takes 9 times the steps, and schoolbook arithmetic 16.
test "four times the digits take under 12 times the steps" {
  set_time_limit(120s)
  digit_count = each(8000, 32_000)
  (short, long) = (steps_for(digit_count), steps_for(4 * digit_count))
  for call in 0..short.size { expect long[call] < 12 * short[call] }
}

fn steps_of<T>(work: fn() -> T) -> Int {
  start = steps_so_far()
  _ = work()
  steps_so_far() - start
}

test "zeros and nines only slow a count or a short form if they leave it in doubt" {
  power = Fortune(10).pow(100_000)
  plain = Fortune(3).pow(209_590)
  limit = 2 * steps_of(() => plain.short_form(:named, :down, 3))
  expect 10 * limit < steps_of(() => power.short_form(:named, :down, 3))

  (price, nines) = (power.mul(Fortune(1235)), power.sub(Fortune(1)))
  short_run = power.add(Fortune(10).pow(99_900))
  expect steps_of(() => price.digit_count()) < limit
  expect steps_of(() => price.short_form(:named, :up, 3)) < limit
  expect steps_of(() => price.short_form(:named, :nearest, 4)) < limit
  expect steps_of(() => nines.short_form(:named, :nearest, 3)) < limit
  expect steps_of(() => short_run.short_form(:named, :down, 3)) < limit
}
