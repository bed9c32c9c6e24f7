// Counts of digits and short forms, compared with what the full print says.

import fortunes { Fortune, Rounding, Style }
import random { Rng }
import sim
import tasks
import ../natural/samples
import ./helpers { ten_to }

// Runs of zeros, of nines and of random digits, with either sign.
fn any_fortune_in_digits(edit rng: Rng, max_digits: Size) -> Fortune {
  count = 1 + rng.below(max_digits)
  magnitude = Fortune.parse(samples.any_digits(edit rng, count).utf8_lossy())
  if rng.below(2) == 0 { magnitude } else { magnitude.neg() }
}

test "a count leaves out the sign, and zero has one digit" {
  expect Fortune(0).digit_count() == 1
  expect Fortune(-999).digit_count() == 3
  expect Fortune(1000).digit_count() == 4
}

test "the count goes up at each power of ten" {
  for exponent in List.filled_by(500, i => i + 1) + [2000, 3000, 5000, 20_000] {
    expect ten_to(exponent).sub(Fortune(1)).digit_count() == exponent
    expect ten_to(exponent).digit_count() == exponent + 1
  }
}

test "the count is that of the full print" (seed: Int) {
  var rng = random.new(seed)
  for max_digits in [5, 50, 500, 8000] {
    fortune = any_fortune_in_digits(edit rng, max_digits)
    expect fortune.digit_count() == fortune.abs().text().size
  }
}

fn down_nearest_up(fortune: Fortune, style: Style) -> List<Text> {
  [Rounding.down, :nearest, :up].map(rounding => fortune.short_form(style, rounding, 3))
}

test "a short form is rounded down, to the nearest or up" {
  expect down_nearest_up(Fortune(1_234_567), :named) == ["1.23M", "1.23M", "1.24M"]
  expect down_nearest_up(Fortune(-1_234_567), :named) == ["-1.24M", "-1.23M", "-1.23M"]
  expect down_nearest_up(Fortune(1245), :named) == ["1.24K", "1.25K", "1.25K"]
  expect down_nearest_up(Fortune(-1245), :named) == ["-1.25K", "-1.25K", "-1.24K"]
  expect down_nearest_up(Fortune(12_000_000), :named) == ["12.0M", "12.0M", "12.0M"]
}

test "the rounded value decides the name" {
  expect down_nearest_up(Fortune(999_500), :named) == ["999K", "1.00M", "1.00M"]
  expect down_nearest_up(ten_to(36).sub(Fortune(1)), :named) == ["999Dc", "1.00e36", "1.00e36"]
}

test "each power of a thousand has its name" {
  forms = List.filled_by(13, i => ten_to(3 * i).short_form(:named, :down, 1))
  expect forms.join(" ") == "1 1K 1M 1B 1T 1Qa 1Qi 1Sx 1Sp 1Oc 1No 1Dc 1e36"
}

fn both_styles(value: Int, width: Int) -> List<Text> {
  [Style.scientific, :named].map(style => Fortune(value).short_form(style, :down, width))
}

test "a short form has the digits that were asked for, or all that there are" {
  expect both_styles(456_789, 1) == ["4e5", "400K"]
  expect both_styles(456_789, 3) == ["4.56e5", "456K"]
  expect both_styles(456_789, 4) == ["4.567e5", "456.7K"]
  expect both_styles(456_789, each(50, Int.max_value())) == ["4.56789e5", "456.789K"]
  expect both_styles(1000, 6) == ["1.000e3", "1.000K"]
}

test "from -999 to 999, a fortune is shown whole" {
  (style, rounding, width) = (each(Style.all), each(Rounding.all), each(1, 3))
  for value in -999..=999 {
    expect Fortune(value).short_form(style, rounding, width) == "{value}"
  }
}

test "fewer than one digit is the caller's mistake, however small the fortune" {
  sim.allow_panics(1)
  (fortune, width) = (Fortune(each(5, 5000)), each(0, -1))
  expect tasks.isolated(() => fortune.short_form(:named, :down, width)) fails tasks.StopReport {
    ..,
  }
}

// The slow model, which prints every digit and looks at the ones that it cuts off.
fn rounded_by_printing(fortune: Fortune, rounding: Rounding, width: Int) -> Fortune {
  full = fortune.abs().text()
  if full.size <= max(3, width) { return fortune }
  rest = full.last_bytes(full.size - width)
  grows = match rounding {
    :nearest => rest[0] >= '5'
    :down => fortune.sign() < 0 and rest != "0".repeat(rest.size)
    :up => fortune.sign() > 0 and rest != "0".repeat(rest.size)
  }

  head = Fortune.parse(full.first_bytes(width)).add(Fortune(Int(grows)))
  head.mul(ten_to(rest.size)).mul(Fortune(fortune.sign()))
}

fn scientific_by_printing(rounded: Fortune, width: Int) -> Text {
  full = rounded.abs().text()
  if full.size <= 3 { return rounded.text() }
  var head: Text = full.first_bytes(width)
  if width > 1 { head.insert(1, ".") }
  "{if rounded.sign() < 0 { "-" } else { "" }}{head}e{full.size - 1}"
}

test "a short form is the full print, rounded and cut" (seed: Int, rounding: Rounding) {
  var rng = random.new(seed)
  for max_digits in [5, 50, 500, 8000] {
    fortune = any_fortune_in_digits(edit rng, max_digits)
    for width in [1 + rng.below(4), 1 + rng.below(40), 1 + rng.below(max_digits)] {
      rounded = rounded_by_printing(fortune, rounding, width)
      expect fortune.short_form(:scientific, rounding, width)
        == scientific_by_printing(rounded, width)
    }
  }
}

test "a digit counts however far down it is" {
  (rounding, sign) = (each(Rounding.all), each(1, -1))
  edge = Fortune(sign * each(1000, 1230, 1235, 9995)).mul(ten_to(4000))
  for depth in [1, 50, 110, 130, 140, 150, 160, 170, 180, 200, 2000, 4000] {
    for fortune in [edge.add(ten_to(4000 - depth)), edge, edge.sub(ten_to(4000 - depth))] {
      rounded = rounded_by_printing(fortune, rounding, 3)
      expect fortune.short_form(:scientific, rounding, 3) == scientific_by_printing(rounded, 3)
      expect fortune.digit_count() == fortune.abs().text().size
    }
  }
}

test "a short form reads back as the rounded fortune" (
  seed: Int,
  style: Style,
  rounding: Rounding,
) {
  var rng = random.new(seed)
  for max_digits in [5, 20, 40, 40, 500, 5000] {
    fortune = any_fortune_in_digits(edit rng, max_digits)
    for width in [1 + rng.below(4), 1 + rng.below(40)] {
      shown = Fortune.parse_amount(fortune.short_form(style, rounding, width), max_digits + 1)
      expect shown == rounded_by_printing(fortune, rounding, width)
      if rounding == :down { expect shown.compare(fortune) <= 0 }
      if rounding == :up { expect shown.compare(fortune) >= 0 }
    }
  }
}

test "reading a short form back may need one more digit than the fortune has" {
  fortune = Fortune(999_500)
  expect fortune.short_form(:named, :nearest, 3) == "1.00M" and fortune.digit_count() == 6
  expect Fortune.parse_amount("1.00M", 6) fails :too_long
  expect Fortune.parse_amount("1.00M", 7) == Fortune(1_000_000)
}
