// Times a long session of an idle game, which keeps one converter from a cold start. It prints a
// checksum of the answers, and logs how long the rounds took, without the time to make their input.

import fortunes { Converter, Fortune }
import random { Rng }

// Mostly random digits. One number in five has long runs of zeros or nines.
fn any_digits(edit rng: Rng, count: Size) -> Text {
  has_runs = rng.below(5) == 0
  var text = "{1 + rng.below(9)}"
  text.reserve(count + 16)
  while text.size < count {
    end = min(count, text.size + 1 + rng.below(count / 3 + 1))
    match if has_runs { rng.below(3) } else { 2 } {
      0 => text.add("0".repeat(end - text.size))
      1 => text.add("9".repeat(end - text.size))
      else => {
        while text.size < end { text.add_padded(rng.below(10.pow(16)), 16) }
      }
    }

    text.truncate(end)
  }

  text
}

fn any_fortune(edit rng: Rng, digit_count: Size) -> Fortune {
  Fortune.parse(any_digits(edit rng, digit_count)) catch _ { panic("digits are a whole number") }
}

// What a round starts from. Only every tenth has extras.
data Round { gold: Fortune, income: Fortune, price: Fortune, extras: Extras? }

// The power is about as long as the fortune, and the factors are half as long.
data Extras { base: Int, exponent: Int, factor: Fortune, other_factor: Fortune }

fn any_round(edit rng: Rng, number: Int, length: Size) -> Round {
  gold = any_fortune(edit rng, length)
  income = any_fortune(edit rng, length - rng.below(length / 2))
  price = any_fortune(edit rng, length)
  base = 2 + rng.below(11)
  extras = if number % 10 != 9 {
    none
  } else {
    Extras {
      base,
      exponent: (F64(length) / F64(base).log10()).to_int() else panic("a length is finite"),
      factor: any_fortune(edit rng, length / 2),
      other_factor: any_fortune(edit rng, length / 2),
    }
  }

  Round { gold: if rng.below(20) == 0 { gold.neg() } else { gold }, income, price, extras }
}

type Game { converter: Converter = Converter(), checksum: Int = 0 }

fn Game.note(edit self, value: Int) { @checksum = @checksum *% 31 +% value }

fn Game.play(edit self, round: Round) {
  gold = round.gold.add(round.income)
  tax = gold.mul(Fortune(15)).div_rem(Fortune(100))
  @note(tax.quotient.compare(round.price) + (tax.remainder.to_int() else panic("it's below 100")))
  @note(gold.compare(round.price))

  saved = @converter.print(gold)
  if @converter.parse(saved) != gold { panic("a fortune didn't load as it was saved") }
  @note(saved.size + saved[saved.size / 2])

  extras = round.extras else return
  @note(Fortune(extras.base).pow(extras.exponent).compare(gold))
  @note(extras.factor.mul(extras.other_factor).compare(gold))
  share = gold.div_rem(extras.factor)
  @note(share.quotient.compare(extras.other_factor) + share.remainder.compare(extras.other_factor))
}

// Plays `batch_count` batches of rounds, each of them `repeats` times over, and logs their time.
fn Game.stage(edit self, name: Str, batch_count: Int, repeats: Int, batch: fn(Int) -> List<Round>) {
  var spent = 0s
  for number in 0..batch_count {
    rounds = batch(number)
    start = Clock.monotonic()
    for _ in 0..repeats {
      for round in rounds { @play(round) }
    }

    spent += Clock.monotonic() - start
  }

  Log.line("{name} rounds: {spent.ms()} ms")
}

fn any_rounds(seed: Int, count: Size, shortest: Size, longest: Size) -> List<Round> {
  var rng = random.new(seed), rounds = List<Round>()
  for number in 0..count {
    length = shortest + rng.below(longest - shortest + 1)
    rounds.push(any_round(edit rng, seed * count + number, length))
  }

  rounds
}

fn main() {
  var game = Game {}
  game.stage("short", 10, 10, batch => any_rounds(batch, 5000, 10, 300))
  game.stage("medium", 40, 1, batch => any_rounds(batch, 50, 1000, 30_000))
  game.stage("long", 30, 1, batch => {
    any_rounds(batch, 1, if batch % 3 == 0 { 1_000_000 } else { 100_000 }, 1_000_000)
  })

  Console.print("checksum {game.checksum}")
}
