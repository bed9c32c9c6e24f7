// Exact integers of any length, with fast decimal conversion in both directions.

pub module

import ./digit_runs { DigitRun }
import ./natural/decimal
import ./natural/digits
import ./natural/division
import ./natural/leading
import ./natural/limbs { Limb, limb_bits, max_limb }
import ./natural/exponents
import ./natural/numerals
import ./natural/significant { digits_in }
import ./natural/teams
import ./natural/values
import ./notation/amounts
import ./notation/meaning { amount_value, is_amount }
import ./notation/names as naming { usual_names }
import ./notation/offsets { is_first_bad_byte }
import ./notation/saves
import ./notation/short_forms

// A whole number of any length, which may be negative. `Fortune(5)` makes one from an Int. Its
// magnitude is the number without its sign.
pub type Fortune { is_negative: Bool, magnitude: List<Limb> }
  // Each number has just one form, which is what lets `==` compare the fields.
  claim if @magnitude.is_empty() { not @is_negative } else { @magnitude[@magnitude.size - 1] != 0 }

Fortune is Equal

// The whole number that a fortune stands for. The claims below are about this.
pub spec fn Fortune.worth(self) -> Int { with_sign(@is_negative, values.value(@magnitude)) }

spec fn with_sign(is_negative: Bool, magnitude: Int) -> Int {
  if is_negative { -magnitude } else { magnitude }
}

// A fortune's fields show its sign.
proof fn sign_shows(fortune: Fortune) {
  claim values.value(fortune.magnitude) >= 0
  claim fortune.magnitude.is_empty() == (values.value(fortune.magnitude) == 0)
}

// Fortunes are `==` just when they're worth the same.
pub proof fn equal_worth_is_equal(a: Fortune, b: Fortune) {
  claim (a == b) == (a.worth() == b.worth())

  if a.worth() == b.worth() { values.one_form(a.magnitude, b.magnitude) }
}

inline fn signed(is_negative: Bool, take magnitude: List<Limb>) -> Fortune {
  claim result.worth() == with_sign(is_negative, values.value(old magnitude))
  claim never panics

  limbs.trim(edit magnitude)
  Fortune { is_negative: is_negative and not magnitude.is_empty(), magnitude }
}

pub fn Fortune.new(value: Int) -> Fortune {
  claim result.worth() == value
  claim never panics
  claim terminates

  magnitude = i128(value).abs()
  signed(value < 0, [Int(magnitude & max_limb), Int(magnitude >> limb_bits)])
}

// Returns none if the fortune doesn't fit in an Int.
pub fn Fortune.to_int(self) -> Int? {
  claim if Int.min_value() <= @worth() <= Int.max_value() {
    result is some(n) and n == @worth()
  } else {
    result is none
  }

  claim never panics
  claim terminates

  proof {
    values.few_limbs(@magnitude)
    if @magnitude.size > 2 { values.at_least_limb(@magnitude, @magnitude.size - 1) }
  }

  if @magnitude.size > 2 { return none }
  var magnitude: i128 = 0
  for limb in reverse @magnitude { magnitude = (magnitude << limb_bits) + limb }
  Int.of(magnitude * @sign())
}

pub fn Fortune.is_zero(self) -> Bool {
  claim result == (@worth() == 0)

  @magnitude.is_empty()
}

// Returns -1, 0 or 1.
pub fn Fortune.sign(self) -> Int {
  claim result == @worth().sign()

  if @is_negative { -1 } else if @is_zero() { 0 } else { 1 }
}

// Returns -1, 0 or 1 as this fortune is less than, equal to or greater than the other.
pub fn Fortune.compare(self, other: Fortune) -> Int {
  claim result == (@worth() - other.worth()).sign()
  claim never panics
  claim terminates

  if @sign() != other.sign() { return (@sign() - other.sign()).sign() }
  @sign() * limbs.compare(@magnitude, other.magnitude)
}

pub fn Fortune.neg(take self) -> Fortune {
  claim result.worth() == -(old self).worth()
  claim never panics
  claim terminates

  signed(not @is_negative, take @magnitude)
}

pub fn Fortune.abs(take self) -> Fortune {
  claim result.worth() == (old self).worth().abs()
  claim never panics
  claim terminates

  signed(false, take @magnitude)
}

// `total = total.add(income)` works in place, so its cost usually depends only on the income's
// length.
pub fn Fortune.add(take self, other: Fortune) -> Fortune {
  claim result.worth() == (old self).worth() + other.worth()
  claim never panics
  claim terminates

  @add_signed(other.is_negative, other.magnitude)
}

// Like `add`, this works in place if the caller has no more use for the old value.
pub fn Fortune.sub(take self, other: Fortune) -> Fortune {
  claim result.worth() == (old self).worth() - other.worth()
  claim never panics
  claim terminates

  @add_signed(not other.is_negative, other.magnitude)
}

fn Fortune.add_signed(take self, is_negative: Bool, amount: [Limb]) -> Fortune {
  claim result.worth() == (old self).worth() + with_sign(is_negative, values.value(amount))
  claim never panics

  was_negative = @is_negative
  var magnitude = take @magnitude
  magnitude.grow_to(amount.size, 0)
  proof {
    values.zeros_on_top(magnitude, (old self).magnitude.size)
    values.in_range(magnitude)
    values.in_range(amount)
    values.weights_grow(amount.size, magnitude.size)
  }

  if is_negative == was_negative {
    carry = limbs.add(edit magnitude, amount)
    if carry != 0 { magnitude.push(carry) }
    return signed(is_negative, magnitude)
  }

  crossed_zero = limbs.subtract(edit magnitude, amount) != 0
  if crossed_zero { limbs.negate(edit magnitude) }
  signed(was_negative != crossed_zero, magnitude)
}

pub fn Fortune.mul(self, other: Fortune) -> Fortune {
  claim result.worth() == @worth() * other.worth()
  claim never panics except ["deep recursion"]
  claim terminates

  signed(@is_negative != other.is_negative, teams.product(@magnitude, other.magnitude))
}

// Anything to the power of 0 is 1, including 0.
pub fn Fortune.pow(self, exponent: Int) -> Fortune {
  require exponent >= 0
  claim result.worth() == @worth().power(exponent) by {
    values.power_of_negative(values.value(@magnitude), exponent)
  }

  claim never panics except ["deep recursion"]
  claim terminates

  signed(@is_negative and exponent % 2 == 1, exponents.power(@magnitude, exponent))
}

pub data Division { quotient: Fortune, remainder: Fortune }

pub data DivisionByZero {}

DivisionByZero is Shown {
  fn text(self) -> Text { "can't divide by zero" }
}

// Divides as Int's `/` and `%` do: the quotient is rounded toward zero, and the remainder has the
// sign of the dividend, unless it's zero.
pub fn Fortune.div_rem(self, divisor: Fortune) -> Division fails DivisionByZero {
  claim fails == divisor.is_zero()
  claim if succeeds { result.quotient.worth() == @worth() / divisor.worth() }
  claim if succeeds { result.remainder.worth() == @worth() % divisor.worth() }
  claim if succeeds {
    result.quotient.worth() * divisor.worth() + result.remainder.worth() == @worth()
  }

  claim if succeeds { result.remainder.worth().abs() < divisor.worth().abs() }
  claim never panics except ["deep recursion"]
  claim terminates

  if divisor.is_zero() { fail DivisionByZero {} }
  (quotient, remainder) = division.quotient_and_remainder(@magnitude, divisor.magnitude)
  proof values.in_range(quotient)

  Division {
    quotient: signed(@is_negative != divisor.is_negative, quotient),
    remainder: signed(@is_negative, remainder),
  }
}

// Why a text isn't a whole number. `not_a_digit` has the offset of the first byte that's wrong.
pub type ParseError = saves.ParseError

// A game's own claims can only name what's in this file, so these two are passed on from notation/.
pub spec fn is_whole_number(text: [u8]) -> Bool { saves.is_whole_number(text) }

pub spec fn is_first_problem(problem: ParseError, text: [u8]) -> Bool {
  saves.is_first_problem(problem, text)
}

// Parses one text. For more than one that's long, a Converter is quicker.
pub fn Fortune.parse(text: Str) -> Fortune fails ParseError {
  claim succeeds == is_whole_number(text)
  claim if succeeds {
    parsed_int(text) is some(number) and result.worth() == number
  }

  claim if fails problem { is_first_problem(problem, text) }
  claim never panics except ["deep recursion"]
  claim terminates

  var converter = Converter()
  converter.parse(text)
}

// A fortune can be interpolated in a string, and formats such as JSON save it as its text.
pub Fortune is Shown, FromText {
  misfit = "must be a whole number"

  fn read(text: Str) -> Fortune? {
    claim (result is not none) == is_whole_number(text)
    claim if result is some(fortune) { parsed_int(text) == fortune.worth() }
    claim never panics except ["deep recursion"]
    claim terminates

    Fortune.parse(text) catch _ { none }
  }

  // Prints one fortune. For more than one that's long, a Converter is quicker.
  fn text(self) -> Text {
    claim result.bytes == signed_decimal(@worth())
    claim never panics except ["deep recursion"]
    claim terminates

    var converter = Converter()
    converter.print(self)
  }
}

// Converts fortunes to and from decimal text. It keeps the powers of ten and their reciprocals that
// its longest number needed, and some scratch space, so later calls are quicker. Drop it to get
// that memory back.
pub type Converter { cache: decimal.Cache }

pub fn Converter.new() -> Converter { Converter { cache: decimal.Cache() } }

// Returns every digit, after a "-" if the fortune is negative.
pub fn Converter.print(edit self, fortune: Fortune) -> Text {
  claim result.bytes == signed_decimal(fortune.worth())
  claim never panics except ["deep recursion"]
  claim terminates

  sign_size = Int(fortune.is_negative)
  var bytes = List<u8>.filled(sign_size + digits.max_count(fortune.magnitude), '-')
  @cache.write_in_full(edit bytes[sign_size..], fortune.magnitude)

  // The count of digits was an estimate, so there may be a zero in front. The last digit stays.
  first = bytes[..bytes.size - 1].skip(sign_size, "0")
  spec written = bytes[sign_size..]
  proof {
    sign_shows(fortune)
    numerals.shortest_spelling(written, first - sign_size)
  }

  bytes.remove_range(sign_size, first)
  bytes.into_text() else panic("a sign and digits are ASCII")
}

// Accepts an optional "+" or "-", and then one or more of the digits 0 to 9.
pub fn Converter.parse(edit self, text: Str) -> Fortune fails ParseError {
  claim succeeds == is_whole_number(text)
  claim if succeeds {
    parsed_int(text) is some(number) and result.worth() == number
  }

  claim if fails problem { is_first_problem(problem, text) }
  claim never panics except ["deep recursion"]
  claim terminates

  signed(text.starts_with("-"), @cache.read(DigitRun(saves.significant_digits(text))))
}

// How many digits the full print has, without its sign. Zero has one.
pub fn Fortune.digit_count(self) -> Int {
  claim result == signed_decimal(@worth().abs()).size
  claim never panics except ["deep recursion"]
  claim terminates

  leading.digit_count(@magnitude)
}

// A game's own names for 10^3, 10^6 and so on, as in `Names([" thousand", " million"])`. Each comes
// straight after the digits, spelled as it's given.
pub type Names = naming.Names

// Why a list of names is refused.
// - `:empty` means that it has no names.
// - `:ambiguous(index)` has the first name, counting from 0, with which a short form could be
//   misread. It's empty, repeats an earlier one, starts with a digit or with a point and a digit,
//   or is an exponent for some other power, such as "e5".
pub type NamesError = naming.NamesError

// `:scientific` gives "1.20e7". `:named` gives "12.0M", and is scientific from a thousand of the
// last name. With no list, the names are K to Dc, so that's from 10^36.
pub type Style = short_forms.Style

// `:down` is never above the fortune and `:up` is never below it, even if it's negative. With
// `:nearest`, a tie goes away from zero.
pub type Rounding = leading.Rounding

// The number that a short form stands for.
pub spec fn rounded(number: Int, rounding: Rounding, width: Int) -> Int {
  if -999 <= number <= 999 { number } else { significant.to_width(number, rounding, width) }
}

// How a number is shown, once it's rounded.
pub spec fn short_text(number: Int, style: Style, width: Int, names: Names) -> [u8] {
  require width >= 1

  full = signed_decimal(number.abs())
  if full.size <= 3 { return signed_decimal(number) }
  short_forms.layout(number < 0, full, style, width, names)
}

// Shows the fortune rounded to this many significant digits, or all of them if it has fewer. From
// -999 to 999, it's shown whole and unrounded.
pub fn Fortune.short_form(
  self,
  style: Style,
  rounding: Rounding,
  width: Int,
  names: Names = usual_names,
) -> Text {
  require width >= 1
  claim result.bytes == short_text(rounded(@worth(), rounding, width), style, width, names)
  claim is_amount(result, names), amount_value(result, names) == rounded(@worth(), rounding, width)
  claim never panics except ["deep recursion"]
  claim terminates

  spec exact = values.value(@magnitude)
  proof {
    sign_shows(self)
    values.few_limbs([1000])
    significant.has_at_most(exact, 3)
  }

  if limbs.compare(@magnitude, [1000]) < 0 { return @text() }
  direction = if @is_negative { mirrored(rounding) } else { rounding }
  leading.Rounded { head, zeros } = leading.round(@magnitude, direction, width)
  proof {
    significant.has_at_most(exact, digits.max_count(@magnitude))
    significant.negatives_mirror(exact, width)
    significant.stays_in_range(exact, direction, width)
    significant.has_at_most(significant.to_width(exact, direction, width), digits_in(exact) - 1)
    significant.zeros_are_printed(values.value(head), zeros)
    decimal_back(values.value(head) * pow10(zeros))
    prove rounded(@worth(), rounding, width)
      == with_sign(@is_negative, values.value(head) * pow10(zeros))
  }

  printed = signed(false, head).text()
  short_forms.write(@is_negative, DigitRun(printed), zeros, style, names)
}

// What a rounding does to the magnitude of a negative number.
table mirrored(rounding: Rounding) -> Rounding {
  :down    => :up
  :nearest => :nearest
  :up      => :down
}

// Why an amount is refused. The first of these that applies is given.
// - `:malformed(offset)` has the first byte that no amount could have there, or the text's size if
//   it stops too soon.
// - `:not_whole` means that a fraction is left.
// - `:too_long` means that the answer would have more digits than were allowed.
pub type AmountError = amounts.AmountError

// Reads an amount such as "2.5M", "1e100" or any short form, and never rounds. It accepts an
// optional sign, digits, optionally a point and more digits, and optionally a name or an exponent.
// Given a list, it accepts those names in place of K to Dc.
pub fn Fortune.parse_amount(text: Str, max_digits: Int, names: Names = usual_names) -> Fortune
    fails AmountError {
  claim (fails :malformed(_)) == not is_amount(text, names)
  claim if fails :malformed(offset) { is_first_bad_byte(text, offset, names) }
  claim (fails :not_whole) == (is_amount(text, names) and amount_value(text, names) is none)
  claim succeeds
    == (is_amount(text, names)
      and amount_value(text, names) is some(n)
      and digits_in(n.abs()) <= max_digits)
  claim if succeeds { amount_value(text, names) == result.worth() }
  claim never panics except ["deep recursion"]
  claim terminates

  whole = amounts.read(text, max_digits, names)
  proof numerals.pow10_is_power(whole.zeros)
  var cache = decimal.Cache()
  magnitude = cache.read(DigitRun(whole.digits))
  signed(text.starts_with("-"), magnitude).mul(Fortune(10).pow(whole.zeros))
}
