// A tiny idle game. Every day a dragon's hoard is squared, the mine adds to it, and the crown takes
// a seventh. Every night it's saved as text, and the next day goes on from what was loaded.

import fortunes { Converter, Fortune }

fn after_a_day(hoard: Fortune) -> Fortune {
  earned = hoard.pow(2).add(Fortune(1000))
  tax = earned.div_rem(Fortune(7)).quotient
  earned.sub(tax)
}

fn play(goal: Fortune) {
  // One converter serves the whole game, so its powers of ten are only worked out once.
  var converter = Converter(), hoard = Fortune(90), day = 0
  while hoard.compare(goal) < 0 {
    day += 1
    saved = converter.print(after_a_day(hoard))
    hoard = converter.parse(saved)
    shown = hoard.short_form(:named, :down, 3)
    Console.print("Day {day}: {shown} gold ({hoard.digit_count().with_commas()} digits)")
  }
}

fn main() { play(Fortune(10).pow(1_000_000)) }
