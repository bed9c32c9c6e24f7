// A tiny idle game. Every day a dragon's hoard is squared, the mine adds to it, and the crown takes
// a seventh. Every night it's saved as text, and the next day goes on from what was loaded.

import fortunes { Converter, Fortune }

fn after_a_day(hoard: Fortune) -> Fortune {
  earned = hoard.pow(2).add(Fortune(1000))
  tax = earned.div_rem(Fortune(7)).quotient
  earned.sub(tax)
}

// Shows both ends of a number that's too long for a line.
fn abridged(digits: Str) -> Text {
  if digits.size <= 43 { digits } else { "{digits.first_bytes(20)}...{digits.last_bytes(20)}" }
}

fn play(goal: Fortune) {
  // One converter serves the whole game, so its powers of ten are only worked out once.
  var converter = Converter(), hoard = Fortune(90), day = 0
  while hoard.compare(goal) < 0 {
    day += 1
    saved = converter.print(after_a_day(hoard))
    hoard = converter.parse(saved)
    Console.print("Day {day}: {abridged(saved)} gold ({saved.size.with_commas()} digits)")
  }
}

fn main() { play(Fortune(10).pow(1_000_000)) }
