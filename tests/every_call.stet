// A game that makes every public call, and checks each answer. Scripts release it from a project of
// its own, for each kind of build. The long answers were worked out with Python.

import fortunes { Converter, Division, Fortune, Names }
import json
import ./checks { check }

fn check_arithmetic() {
  (five, debt) = (Fortune.new(5), Fortune(-7))
  check("sums", five.add(debt).sub(five) == debt)
  check("signs", debt.sign() == -1 and debt.neg() == debt.abs() and not debt.is_zero())
  check("order", debt.compare(five) == -1)
  check("an Int past 2^53", Fortune(3).pow(39).to_int() == 4_052_555_153_018_976_267)
  check("no Int", Fortune(3).pow(40).to_int() is none)

  (a, b) = (Fortune(3).pow(60_000), Fortune(7).pow(20_000))
  check(
    "a long division",
    a.mul(b).add(five).div_rem(b) == Division { quotient: a, remainder: five },
  )
}

fn check_conversions() {
  var converter = Converter.new()
  gold = Fortune(3).pow(60_000)
  saved = converter.print(gold)
  check("the count", gold.digit_count() == 28_628 and saved.size == 28_628)
  check("the digits", saved.starts_with("1884877714") and saved.ends_with("9313200001"))
  check("a save", converter.parse(saved) == gold)
  check("a save with no converter", Fortune.parse(gold.text()) == gold)
  check("a save as JSON", json.decode<Fortune>(json.encode(gold)) == gold)
}

fn check_notation() {
  price = Fortune.parse_amount("4.561Qa", 100)
  check("a name", price.short_form(:named, :up, 3) == "4.57Qa")
  check("an exponent", price.short_form(:scientific, :down, 2) == "4.5e15")

  names = Names.new([" thousand", " million"])
  prize = Fortune.parse_amount("2.5 million", 100, names)
  check("a game's own names", prize.short_form(:named, :nearest, 3, names) == "2.50 million")
}

fn check_failures() {
  var failures = List<Text>()
  _ = Fortune(1).div_rem(Fortune(0)) catch e { failures.push("{e}") }
  _ = Fortune.parse("1x") catch e { failures.push("{e}") }
  _ = Fortune.parse_amount("1.5", 9) catch e { failures.push("{e}") }
  _ = Names([]) catch e { failures.push("{e}") }
  check("four failures", failures.size == 4)
}

fn main() {
  check_arithmetic()
  check_conversions()
  check_notation()
  check_failures()
  Console.print("Every answer is right.")
}
