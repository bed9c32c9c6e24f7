// How much memory fortunes hold. No claim can say, since a list's spare room isn't part of its
// value.

import fortunes { Fortune }
import random { Rng }
import runtime
import sim
import tasks

test "a history of small gains on a huge fortune takes little memory" {
  huge = Fortune(2).pow(100_000)
  gains = tasks.isolated(limits: tasks.Limits { memory: 1 << 20 }, () => {
    List.filled_by(500, gain => Fortune(gain).add(huge).sub(huge))
  })

  expect gains == List.filled_by(500, gain => Fortune(gain))
}

// This measures what dropping the fortune frees, since the runtime may keep some memory of its own
// after a long conversion. The lower bound shows that the fortune was measured at all.
fn expect_memory_to_suit_length(make: concurrent fn() -> Fortune) {
  (bytes, digits) = tasks.isolated(limits: tasks.Limits { memory: 16 << 20 }, () => {
    fortune = make()
    length = fortune.text().size
    before = memory_left()
    _ = take fortune
    (memory_left() - before, length)
  })

  expect digits / 4 <= bytes <= 1024 + 3 * digits
}

fn memory_left() -> Int {
  runtime.read(:memory_left) else panic("the task has a limit")
}

// It may be short or long, and have either sign.
fn any_power_of_two_or_zero(edit rng: Rng) -> Fortune {
  max_bits = if rng.below(2) == 0 { 100 } else { 20_000 }
  Fortune(2).pow(rng.below(max_bits)).mul(Fortune(rng.below(5) - 2))
}

// Each of these can turn a long operand into a short answer.
fn after_any_call(take gold: Fortune, edit rng: Rng) -> Fortune {
  other = any_power_of_two_or_zero(edit rng)
  distance = other.sub(gold)
  divisor = if gold.is_zero() { Fortune(1) } else { copy gold }
  match rng.below(7) {
    0 => gold.add(distance)
    1 => gold.sub(distance.neg())
    2 => gold.mul(other)
    3 => distance.div_rem(divisor).quotient
    4 => distance.div_rem(divisor).remainder
    5 => gold.pow(rng.below(2))
    else => Fortune.parse("0".repeat(6000) + other.abs().text())
  }
}

test "a fortune's memory suits its length, whichever calls it came from" (seed: Int) {
  for call_count in 1..=12 {
    expect_memory_to_suit_length(() => {
      var rng = random.new(seed), gold = Fortune(0)
      for _ in 0..call_count {
        gold = after_any_call(gold, edit rng) catch _ { panic("its divisors and texts are valid") }
      }

      gold
    })
  }
}

test "a fortune's memory suits its length when it's spent bit by bit" {
  purchase_count = each(1, 10, 25, 60)
  expect_memory_to_suit_length(() => {
    var gold = Fortune(10).pow(20_000)
    for _ in 0..purchase_count {
      price = gold.sub(Fortune(10).pow(gold.text().size * 9 / 10))
      gold = gold.sub(price)
    }

    gold
  })
}

test "a power that's too large to hold runs out of memory, and doesn't overflow" {
  sim.allow_panics(1)
  base = Fortune(each(2, -4, 1 << 55))
  exponent = each(1 << 40, 1 << 54, 1 << 62, Int.max_value())
  expect tasks.isolated(
    limits: tasks.Limits { memory: 1 << 20 },
    () => base.pow(exponent),
  ) fails tasks.StopReport { reason: :memory, .. }
}
