// These tests compare the package with Int, and with Stet's own `big`, which shares no code with
// it.

import big
import random { Rng }
import ./natural/samples

// Runs of extreme and of random limbs, with either sign.
fn any_fortune_in_limbs(edit rng: Rng, max_limbs: Size) -> Fortune {
  size = rng.below(max_limbs + 1)
  signed(rng.below(2) == 1, samples.any_limbs(edit rng, size))
}

fn Fortune.as_big(self) -> big.Integer {
  var bytes = List<u8>()
  for limb in reverse @magnitude { bytes.extend(u64(limb).be_bytes()[1..]) }
  big.Integer.from_sign_and_magnitude(@is_negative, big.Nat.from_bytes(bytes))
}

test "an Int comes back unchanged" (value: Int) {
  expect Fortune(value).to_int() == value
  expect Fortune(value).as_big() == big.Integer.from_int(value)
  expect Fortune(value).sign() == value.sign()
}

test "a fortune just outside Int's range isn't an Int" {
  expect Fortune(Int.max_value()).add(Fortune(1)).to_int() is none
  expect Fortune(Int.min_value()).sub(Fortune(1)).to_int() is none
  expect Fortune(Int.min_value()).to_int() == Int.min_value()
  expect Fortune(Int.min_value()).abs().to_int() is none
  expect signed(false, [0, 0, 1]).to_int() is none
}

test "there's only one zero" {
  expect Fortune(0).neg() == Fortune(0)
  expect Fortune(-7).add(Fortune(7)) == Fortune(0)
  expect Fortune(-7).sub(Fortune(-7)).is_zero()
}

test "sums, differences and comparisons are exact" (seed: Int) {
  var rng = random.new(seed)
  for _ in 0..20 {
    a = any_fortune_in_limbs(edit rng, 6)
    b = any_fortune_in_limbs(edit rng, 6)
    expect a.add(b).as_big() == a.as_big().add(b.as_big())
    expect a.sub(b).as_big() == a.as_big().sub(b.as_big())
    expect a.add(b).sub(b) == a
    expect a.neg().as_big() == a.as_big().neg()
    expect a.abs().as_big() == a.as_big().abs()
    expect a.compare(b) == a.as_big().compare(b.as_big())
    expect a.compare(a) == 0 and a.compare(a.add(Fortune(1))) == -1
  }
}

test "products and powers are exact" (seed: Int) {
  var rng = random.new(seed)
  a = any_fortune_in_limbs(edit rng, 12)
  b = any_fortune_in_limbs(edit rng, 12)
  exponent = rng.below(40)
  expect a.mul(b).as_big() == a.as_big().mul(b.as_big())
  expect a.pow(exponent).as_big() == a.as_big().pow(exponent)
}

test "powers of one limb are exact, however many factors of two it has" {
  base = Fortune(each(2, 3, 7, -10, 12, 255, 1 << 27, (1 << 28) + 1, 1 << 55, 3 << 54, max_limb))
  var expected = Fortune(1)
  for exponent in 0..130 {
    expect base.pow(exponent) == expected
    expect base.mul(expected).as_big() == base.as_big().mul(expected.as_big())
    expected = expected.mul(base)
  }
}

test "0, 1 and -1 take any exponent" {
  expect Fortune(0).pow(0) == Fortune(1)
  expect Fortune(0).pow(Int.max_value()) == Fortune(0)
  expect Fortune(1).pow(Int.max_value()) == Fortune(1)
  expect Fortune(-1).pow(Int.max_value()) == Fortune(-1)
  expect Fortune(-1).pow(Int.max_value() - 1) == Fortune(1)
}

test "division treats signs as Int does" (a: i32, b: i32) {
  if b == 0 {
    expect Fortune(a).div_rem(Fortune(b)) fails DivisionByZero {}
    return
  }

  Division { quotient, remainder } = Fortune(a).div_rem(Fortune(b))
  expect quotient.to_int() == Int(a) / b and remainder.to_int() == Int(a) % b
}

test "quotients and remainders are exact" (seed: Int) {
  var rng = random.new(seed)
  for _ in 0..10 {
    a = any_fortune_in_limbs(edit rng, 12)
    b = any_fortune_in_limbs(edit rng, 6)
    expected = a.as_big().div_rem_truncated(b.as_big()) else continue
    Division { quotient, remainder } = a.div_rem(b)
    expect quotient.as_big() == expected.quotient and remainder.as_big() == expected.remainder
  }
}

test "a debt is divided exactly by the largest limb, and by the smallest number of two limbs" {
  debt = Fortune(10).pow(40).neg()
  by_one_limb = debt.div_rem(Fortune((1 << 56) - 1))
  expect by_one_limb.quotient.text() == "-138777878078144569478883"
  expect by_one_limb.remainder.text() == "-65060699941703395"

  by_two_limbs = debt.div_rem(Fortune(1 << 56))
  expect by_two_limbs.quotient.text() == "-138777878078144567552953"
  expect by_two_limbs.remainder.text() == "-69068021922004992"
}

test "an Int's text is the same as a fortune's" (value: Int) {
  expect Fortune(value).text() == "{value}"
  expect Fortune.parse("{value}") == Fortune(value)
}

test "short fortunes print and parse as `big` has them" (seed: Int) {
  var rng = random.new(seed)
  fortune = any_fortune_in_limbs(edit rng, 30)
  text = fortune.as_big().decimal()
  expect fortune.text() == text
  expect Fortune.parse(text) == fortune
}

test "a plus sign and leading zeros are accepted, and never printed" {
  expect Fortune.parse("+12").text() == "12"
  expect Fortune.parse("-00120").text() == "-120"
  expect Fortune.parse(each("0", "-0", "+000")) == Fortune(0)
  expect Fortune(0).text() == "0"
}

test "anything else is refused, at its first bad byte" {
  expect Fortune.parse(each("", "-", "+")) fails :no_digits
  expect Fortune.parse(each(" 1", "x", "٣", "−1")) fails :not_a_digit(0)
  expect Fortune.parse(
    each("--1", "+-1", "1,000", "1_0", "1.0", "1e9", "1\n", "0x1", "1/", "1:")
  ) fails :not_a_digit(1)
  expect Fortune.parse("9".repeat(5000) + "?9") fails :not_a_digit(5000)
}

test "one converter prints and parses long fortunes as `big` does" (seed: Int) {
  var rng = random.new(seed), converter = Converter()
  for _ in 0..3 {
    fortune = any_fortune_in_limbs(edit rng, 300)
    text = fortune.as_big().decimal()
    expect converter.print(fortune) == text
    expect converter.parse(text + "!") fails :not_a_digit(_)
    expect converter.parse(text) == fortune
  }
}

test "a converter keeps what a long number needed, through calls on short ones" {
  var converter = Converter()
  long = converter.parse("7".repeat(2000))
  after_parsing = copy converter
  _ = converter.print(long)
  after_printing = copy converter
  expect after_parsing != Converter() and after_printing != after_parsing

  _ = converter.parse("7")
  _ = converter.print(Fortune(7))
  expect converter == after_printing
}

test "powers of ten and their neighbors have exactly their digits" {
  zeros = each(1, 16, 17, 223, 224, 225, 447, 448, 449, 895, 896, 897, 3584)
  power = Fortune(10).pow(zeros)
  expect power.text() == "1" + "0".repeat(zeros)
  expect power.sub(Fortune(1)).text() == "9".repeat(zeros)
  expect power.add(Fortune(1)).neg().text() == "-1" + "0".repeat(zeros - 1) + "1"
}

test "failures explain themselves" {
  expect "{ParseError.no_digits}" == "the text has no digits"
  expect "{ParseError.not_a_digit(3)}" == "the byte at offset 3 isn't a digit"
  expect "{DivisionByZero {}}" == "can't divide by zero"
}
