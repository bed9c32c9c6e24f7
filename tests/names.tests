// A game's own lists of names.

import fortunes { Fortune, Names, NamesError, Rounding }
import random
import ../natural/samples
import ./helpers { expect_only_good_continuations, ten_to }

fn words() -> Names { Names([" thousand", " million", " billion"]) }

fn russian() -> Names { Names([" тыс.", " млн"]) }

// K, M, B, T, and then aa to az.
fn thirty_names() -> Names {
  var list: List<Text> = ["K", "M", "B", "T"]
  for letter in "abcdefghijklmnopqrstuvwxyz".chars { list.push("a{letter}") }
  Names(list)
}

test "an empty list is refused" { expect Names([]) fails :empty }

test "a list is refused at the first name that could be misread" {
  expect Names(["K", "M", "K", "M"]) fails :ambiguous(2)
  expect Names(["K", each("", "0", "000", "5K", ".5", ".0K"), ""]) fails :ambiguous(1)
  expect Names(["K", each("e3", "E5", "e+0", "e60", "e18446744073709551622")]) fails :ambiguous(1)
}

test "a name may look odd, if it can only mean its own power" {
  name = each("k", "Kk", " ", " 5", "-", "+1", "٣", ".", ".k", "e", "E", "e+", "e5x", "e6", "E+06")
  expect Names(["K", name]).list == ["K", name]
}

test "a list's failures explain themselves" {
  expect "{NamesError.empty}" == "the list has no names"
  expect "{NamesError.ambiguous(2)}" == "the name at index 2 could be read as something else"
}

test "an amount is read with a list's names" {
  expect Fortune.parse_amount("2.5 million", 200, words()) == Fortune(2_500_000)
  expect Fortune.parse_amount("2.5az", 200, thirty_names()) == Fortune(25).mul(ten_to(89))
  expect Fortune.parse_amount("2 млн", 200, russian()) == Fortune(2_000_000)
}

test "plain digits, exponents, fractions and the limit work as they do with no list" {
  expect Fortune.parse_amount("1e3", 200, words()) == Fortune(1000)
  expect Fortune.parse_amount("-12", 200, words()) == Fortune(-12)
  expect Fortune.parse_amount("1.2345 thousand", 200, words()) fails :not_whole
  expect Fortune.parse_amount("1 million", 6, words()) fails :too_long
}

test "any other name is malformed, at its first bad byte" {
  expect Fortune.parse_amount(each("2M", "2million"), 200, words()) fails :malformed(1)
  expect Fortune.parse_amount("2 Million", 200, words()) fails :malformed(2)
  expect Fortune.parse_amount("2 mil", 200, words()) fails :malformed(5)
  expect Fortune.parse_amount("2 millions", 200, words()) fails :malformed(9)
  expect Fortune.parse_amount("2 млрд", 200, russian()) fails :malformed(6)

  // "м" and "н" start with the same byte.
  expect Fortune.parse_amount("2 млм", 200, russian()) fails :malformed(7)
}

test "one name may begin another" {
  french = Names(["k", "M", "Md"])
  expect Fortune.parse_amount("3M", 200, french) == Fortune(3_000_000)
  expect Fortune.parse_amount("3Md", 200, french) == Fortune(3_000_000_000)
  expect Fortune.parse_amount("3K", 200, french) fails :malformed(1)
  expect Fortune.parse_amount("3Mx", 200, french) fails :malformed(2)
}

test "a name may start as an exponent or a fraction does" {
  names = Names(["E", "ea", "e5x", ".k"])
  expect Fortune.parse_amount("2E", 200, names) == Fortune(2000)
  expect Fortune.parse_amount("2E1", 200, names) == Fortune(20)
  expect Fortune.parse_amount("2ea", 200, names) == Fortune(2_000_000)
  expect Fortune.parse_amount("2e5", 200, names) == Fortune(200_000)
  expect Fortune.parse_amount("2e5x", 200, names) == Fortune(2_000_000_000)
  expect Fortune.parse_amount(each("1.k", "1.0.k"), 200, names) == ten_to(12)
}

test "with odd names too, just the bytes that could go on from a start are allowed" {
  list: List<Text> = [each("e", "E+", "e+k", "e0k", "ek", "+0"), each(".", ".k", "..0", "k.", "kk")]
  expect_only_good_continuations("0+-.eEkK ", list, Names(list))
}

fn shown(fortune: Fortune, names: Names) -> Text { fortune.short_form(:named, :down, 3, names) }

test "a name comes straight after the digits, as it was given" {
  expect shown(Fortune(1234), words()) == "1.23 thousand"
  expect shown(Fortune(456_789_000), words()) == "456 million"
  expect shown(Fortune(-1_234_567), words()) == "-1.24 million"
  expect shown(Fortune(999), words()) == "999"
  expect shown(Fortune(1500), russian()) == "1.50 тыс."
  expect Fortune(456_789).short_form(:named, :down, 1, words()) == "400 thousand"
  expect Fortune(456_789).short_form(:scientific, :down, 1, words()) == "4e5"
}

test "from a thousand of the last name, a short form is scientific" {
  expect shown(Fortune(999_999_999_999), words()) == "999 billion"
  expect Fortune(999_999_999_999).short_form(:named, :up, 3, words()) == "1.00e12"
  expect shown(ten_to(12), words()) == "1.00e12"

  expect shown(ten_to(15), thirty_names()) == "1.00aa"
  expect shown(ten_to(36), thirty_names()) == "1.00ah"
  expect shown(ten_to(93).sub(Fortune(1)), thirty_names()) == "999az"
  expect shown(ten_to(93), thirty_names()) == "1.00e93"
}

test "a name that looks like part of a number still reads back" {
  odd = Names([",000", "e-3"])
  expect shown(Fortune(1500), odd) == "1.50,000"
  expect Fortune.parse_amount("1.50,000", 9, odd) == Fortune(1500)
  expect Fortune.parse_amount("1e-3", 9, odd) == Fortune(1_000_000)
}

test "a name may be the exponent for its own power" {
  names = Names(["e3"])
  expect shown(Fortune(12_345), names) == "12.3e3"
  expect Fortune.parse_amount("12.3e3", 9, names) == Fortune(12_300)
}

test "a short form that's read with another list can be another number" {
  long_scale = Names([" thousand", " million", " milliard", " billion"])
  expect shown(Fortune(2_000_000_000), words()) == "2.00 billion"
  expect Fortune.parse_amount("2.00 billion", 20, long_scale) == Fortune(2_000_000_000_000)
}

test "using one list changes neither another's answers, nor those with no list" {
  (english, other) = (words(), russian())
  for _ in 0..2 {
    expect shown(Fortune(1_234_567), english) == "1.23 million"
    expect shown(Fortune(1_234_567), other) == "1.23 млн"
    expect Fortune.parse_amount("2 million", 200, english) == Fortune(2_000_000)
    expect Fortune.parse_amount("2 million", 200, other) fails :malformed(2)
    expect Names([]) fails :empty
    expect Fortune(1_234_567).short_form(:named, :down, 3) == "1.23M"
    expect Fortune.parse_amount("2 million", 200) fails :malformed(1)
  }
}

test "with any list that's accepted, a short form says what it does with none" (
  seed: Int,
  rounding: Rounding,
) {
  var rng = random.new(seed), list: List<Text> = ["k"]
  pieces = ["", "", "0", "6", ".", "e", "E", "+", "-", "k", " ", "万"]
  for _ in 0..20 {
    list.push(List.filled_by(3, _ => pieces[rng.below(pieces.size)]).join(""))
    _ = Names(list) catch _ { _ = list.pop() }
  }

  names = Names(list)
  for count in 1..3 * (list.size + 3) {
    sign = ["", "-"][rng.below(2)]
    fortune = Fortune.parse(sign + samples.any_digits(edit rng, count).utf8_lossy())
    width = 1 + rng.below(5)
    expect Fortune.parse_amount(fortune.short_form(:named, rounding, width, names), 200, names)
      == Fortune.parse_amount(fortune.short_form(:named, rounding, width), 200)
  }
}
