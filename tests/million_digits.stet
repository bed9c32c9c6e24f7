// Runs numbers of a million digits through the package, and holds each call to a time limit.
// The expected hashes were worked out with Python's `decimal` module.

import codec
import fortunes { Converter, Division, Fortune, Names, Rounding }
import sha256
import ./checks { Saver, best_time, check, time_limit }

const million = 1_000_000

fn check_hash(edit saver: Saver, what: Str, fortune: Fortune, hash: Str) {
  check(what, codec.hex(sha256.sha256(saver.round_trip(what, fortune))) == hash)
}

fn check_text(edit saver: Saver, what: Str, fortune: Fortune, text: Str) {
  check(what, saver.round_trip(what, fortune) == text)
}

fn check_arithmetic(edit saver: Saver) {
  a = Fortune(3).pow(2_095_903)  // This has exactly a million digits.
  b = Fortune(7).pow(500_000)
  start = Clock.monotonic()
  product = a.mul(b)
  Division { quotient, remainder } = a.div_rem(b)
  check("the time to multiply and divide", Clock.monotonic() - start < time_limit)

  check_hash(edit saver, "a", a, "9c5f3971c0c5e34c4ca2cddfc5ec2576d104ff4e2ff1be4c0e5f48c15eb38d0d")
  check_hash(
    edit saver,
    "a * b",
    product,
    "c165d3009906625236b22fc5fc71715d2a5f87673f20acf564b143cded14d99b",
  )
  check_hash(
    edit saver,
    "a / b",
    quotient,
    "66adac5d478655159430742c1de002096279de2c71c82ff9af34337ac010b63d",
  )
  check_hash(
    edit saver,
    "a % b",
    remainder,
    "d1adbbf64fbb7a2c0d7b38d94cc7a71dc5fa56bdebd75995b2a39040025cb4b0",
  )
}

// Long division takes several times the limit for this.
fn check_longest_division() {
  (a, b) = (Fortune(3).pow(2_095_903), Fortune(7).pow(1_183_294))
  start = Clock.monotonic()
  Division { quotient, remainder } = a.mul(b).div_rem(b)
  check("the time to divide by a million digits", Clock.monotonic() - start < time_limit)
  check("a * b / b", quotient == a and remainder.is_zero())
}

// Copying the fortune for each call would take many times the limit.
fn check_sums_are_in_place() {
  var gold = Fortune(10).pow(million)
  start = Clock.monotonic()
  for _ in 0..million {
    gold = gold.add(Fortune(3))
    gold = gold.sub(Fortune(2))
  }

  check("the time for a million small sums", Clock.monotonic() - start < time_limit)
  check("a million small sums", gold.sub(Fortune(10).pow(million)) == Fortune(million))
}

fn check_long_runs(edit saver: Saver) {
  power = Fortune(10).pow(million)
  check_text(edit saver, "10^n", power, "1" + "0".repeat(million))
  check_text(edit saver, "1 - 10^n", Fortune(1).sub(power), "-" + "9".repeat(million))

  // (10^h - 1)^2 is nines and then zeros, and its two runs meet in the middle.
  half = million / 2
  square = Fortune(10).pow(half).sub(Fortune(1)).pow(2)
  check_text(
    edit saver,
    "(10^h - 1)^2",
    square,
    "9".repeat(half - 1) + "8" + "0".repeat(half - 1) + "1",
  )
}

fn check_counts() {
  power = Fortune(10).pow(999_999)
  check("the count of 10^n", power.digit_count() == million)
  check("the count of 10^n - 1", power.sub(Fortune(1)).digit_count() == 999_999)
  check("the count of 3^n", Fortune(3).pow(2_095_903).digit_count() == million)
}

fn check_down_nearest_up(fortune: Fortune, expected: Str) {
  forms =
    [Rounding.down, :nearest, :up].map(rounding => fortune.short_form(:scientific, rounding, 3))
  check(expected, forms.join(" ") == expected)
}

fn check_short_forms() {
  (power, tie) = (Fortune(10).pow(999_999), Fortune(10).pow(999_996).mul(Fortune(1235)))
  check_down_nearest_up(power, "1.00e999999 1.00e999999 1.00e999999")
  check_down_nearest_up(power.add(Fortune(1)), "1.00e999999 1.00e999999 1.01e999999")
  check_down_nearest_up(power.sub(Fortune(1)), "9.99e999998 1.00e999999 1.00e999999")
  check_down_nearest_up(tie, "1.23e999999 1.24e999999 1.24e999999")
  check_down_nearest_up(tie.sub(Fortune(1)), "1.23e999999 1.23e999999 1.24e999999")
}

fn check_amounts() {
  check("1e999999", Fortune.parse_amount("1e999999", million) == Fortune(10).pow(999_999))
  plain = Fortune(-3).pow(2_095_903)
  longest = plain.short_form(:named, :up, million)
  check("the longest short form, read back", Fortune.parse_amount(longest, million) == plain)
}

// Comparing each name with every other would take many times the limit.
fn check_longest_list() {
  start = Clock.monotonic()
  names = Names(List.filled_by(million / 3, i => " tier {i + 1}"))
  check("the time to check a long list", Clock.monotonic() - start < time_limit)
  power = Fortune(10).pow(999_999)
  check("the last name", power.short_form(:named, :down, 3, names) == "1.00 tier 333333")
  check("the last name, read", Fortune.parse_amount("1 tier 333333", million, names) == power)
}

// These calls keep nothing, so each is as slow as the first.
fn check_short_form_times(edit saver: Saver) {
  (plain, power) = (Fortune(3).pow(2_095_903), Fortune(10).pow(999_999))
  print_time = best_time(() => saver.print(plain).size)
  check("the time to count", best_time(() => plain.digit_count()) < print_time / 100)
  for rounding in Rounding.all {
    time = best_time(() => plain.short_form(:named, rounding, 20).size)
    check("the time for a short form", time < print_time / 100)
  }

  in_doubt = best_time(() => power.short_form(:named, :up, 20).size)
  check("the time for a short form that's in doubt", in_doubt < print_time * 3)
}

fn main() {
  var saver = Saver.cached(Converter())
  check_arithmetic(edit saver)
  check_longest_division()
  check_sums_are_in_place()
  check_long_runs(edit saver)
  check_counts()
  check_short_forms()
  check_amounts()
  check_longest_list()
  check_short_form_times(edit saver)
}
