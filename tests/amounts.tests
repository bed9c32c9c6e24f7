// Reading amounts, as a game's price list would.

import fortunes { AmountError, Fortune }
import random
import tasks
import ../natural/samples
import ./helpers { expect_only_good_continuations, outcome, ten_to }

test "an amount is read exactly" {
  expect Fortune.parse_amount("2.5M", 200) == Fortune(2_500_000)
  expect Fortune.parse_amount("-4.56Qa", 200) == Fortune(-4_560_000_000_000_000)
  expect Fortune.parse_amount("+001.2500E+03", 200) == Fortune(1250)
  expect Fortune.parse_amount("1000K", 200) == Fortune(1_000_000)
  expect Fortune.parse_amount("0.001K", 200) == Fortune(1)
  expect Fortune.parse_amount("7.000", 200) == Fortune(7)
  expect Fortune.parse_amount("1e100", 200) == ten_to(100)
  expect Fortune.parse_amount("1e" + "0".repeat(100) + "2", 200) == Fortune(100)
  expect Fortune.parse_amount("-0.0e99999999999999999999", 200) == Fortune(0)
}

test "a malformed amount is refused at its first bad byte, whatever the limit" {
  limit = each(0, 200)
  by_offset: List<List<Text>> = [
    ["", ".5K", " 1", "K", "٣"],
    ["-", "2 M", "2m", "1,000", "+-1", "1\n", "1é"],
    ["1.", "1.K", "1e", "1e-3", "2Q", "2Qx", "1Ke3", "2QA", "2Sa", "2KK"],
    ["1e3K", "1.5x", "1e+", "1e++3", "2Qaa", "1.2.3", "1e3.0"],
  ]

  for offset, texts in by_offset {
    for text in texts {
      expect outcome(text, limit) == "{AmountError.malformed(offset)}"
    }
  }
}

test "the limit is on the answer's digits, and a fraction is reported first" {
  expect Fortune.parse_amount("999.999K", 6) == Fortune(999_999)
  expect Fortune.parse_amount("-000999999", 6) == Fortune(-999_999)
  expect Fortune.parse_amount("0.1M", 6) == Fortune(100_000)
  expect Fortune.parse_amount(each("1M", "1000000", "1e99999999999999999999"), 6) fails :too_long
  expect Fortune.parse_amount(each("0.5", "1.2345K", "12345678.9"), 6) fails :not_whole
  expect Fortune.parse_amount("10e999999", 1_000_000) fails :too_long
}

test "the smallest and the largest limits hold too" {
  expect Fortune.parse_amount("0e5", 1) == Fortune(0)
  expect Fortune.parse_amount(each("0", "5"), each(0, Int.min_value())) fails :too_long
  for exponent in ["9223372036854775809", "18446744073709551615", "18446744073709551616"] {
    expect Fortune.parse_amount("0.01e{exponent}", Int.max_value()) fails :too_long
  }
}

test "the failures explain themselves" {
  expect "{AmountError.malformed(3)}" == "the amount is malformed at offset 3"
  expect "{AmountError.not_whole}" == "the amount isn't a whole number"
  expect "{AmountError.too_long}" == "the amount has too many digits"
}

test "a long text takes almost no memory under a small limit" {
  (nines, zeros) = ("9".repeat(1_000_000), "0".repeat(1_000_000))
  cases = [
    (nines, "{AmountError.too_long}"),
    ("1e{nines}", "{AmountError.too_long}"),
    ("1.{nines}K", "{AmountError.not_whole}"),
    ("{nines}x", "{AmountError.malformed(1_000_000)}"),
    ("{zeros}7.{zeros}", "7"),
    ("0.{zeros}7e1000002", "70"),
  ]

  for (text, expected) in cases {
    limits = tasks.Limits { memory: 1 << 18 }
    expect tasks.isolated(limits: limits, () => outcome(text, 6)) == expected
  }
}

const names: List<Text> = ["K", "M", "B", "T", "Qa", "Qi", "Sx", "Sp", "Oc", "No", "Dc"]

test "an amount is its digits, times its power of ten, over its fraction's" (seed: Int) {
  var rng = random.new(seed)
  for _ in 0..30 {
    (whole_size, fraction_size, exponent) = (1 + rng.below(8), rng.below(30), rng.below(36))
    whole = samples.any_digits(edit rng, whole_size).utf8_lossy()
    fraction = samples.any_digits(edit rng, fraction_size).utf8_lossy()
    sign = ["", "+", "-"][rng.below(3)]
    var endings: List<Text> = ["e{exponent}", "E+0{exponent}"]
    if exponent % 3 == 0 {
      endings.push(if exponent == 0 { "" } else { names[exponent / 3 - 1] })
    }

    exact =
      Fortune.parse("{sign}{whole}{fraction}").mul(ten_to(exponent)).div_rem(ten_to(fraction_size))
    count = exact.quotient.abs().text().size
    for ending in endings {
      text = "{sign}{whole}{if fraction_size > 0 { "." } else { "" }}{fraction}{ending}"
      if exact.remainder.is_zero() {
        expect Fortune.parse_amount(text, count) == exact.quotient
        expect Fortune.parse_amount(text, count - 1) fails :too_long
      } else {
        expect Fortune.parse_amount(text, count - 1) fails :not_whole
      }
    }
  }
}

test "after each start of an amount, just the bytes that could go on from it are allowed" {
  expect_only_good_continuations("0+-.eEKMBTQSONDaixpcok/: ", names)
}
