import random
import ./samples
import ./schoolbook

fn expect_schoolbook_conversion(edit cache: Cache, text: [u8]) {
  number = schoolbook.from_decimal(text)
  expect limbs.trimmed(cache.read(DigitRun(text))) == number

  var written = List<u8>.filled(text.size, '?')
  cache.write(edit written, number)
  expect written == text
}

test "conversions agree with schoolbook arithmetic, whatever the cache did before" (seed: Int) {
  var rng = random.new(seed), cache = Cache()
  for _ in 0..4 {
    count = 1 + rng.below(leaf_digits << rng.below(6))
    expect_schoolbook_conversion(edit cache, samples.any_digits(edit rng, count))
    cache.scratch.limbs.fill(limbs.max_limb)
  }
}

test "runs of zeros and nines survive where the halves meet" {
  low_size = leaf_digits * each(1, 2, 4, 8) + each(-1, 0, 1)
  high_size = each(1, low_size)
  high = each("9".repeat(high_size), "1" + "0".repeat(high_size - 1))
  low = each("9".repeat(low_size), "0".repeat(low_size), "0".repeat(low_size - 1) + "1")
  var cache = Cache()
  expect_schoolbook_conversion(edit cache, high + low)
}

test "a power is only worked out when a number is long enough to be cut at it" {
  var cache = Cache()
  _ = cache.read(DigitRun("7".repeat(leaf_digits)))
  expect cache.powers.is_empty()
  _ = cache.read(DigitRun("7".repeat(4 * leaf_digits)))
  _ = cache.read(DigitRun("7".repeat(2 * leaf_digits)))
  expect cache.powers.map(power => power.digit_count) == [leaf_digits, 2 * leaf_digits]
}

test "reciprocals are only worked out for printing, and a second call adds nothing" {
  var cache = Cache(), text = copy "7".repeat(3 * leaf_digits).bytes
  number = cache.read(DigitRun(text))
  expect cache.powers.all(power => power.reciprocal.is_empty())

  cache.write(edit text, number)
  (powers, scratch_size) = (copy cache.powers, cache.scratch.limbs.size)
  expect powers.all(power => not power.reciprocal.is_empty())
  expect_schoolbook_conversion(edit cache, text)
  expect cache.powers == powers and cache.scratch.limbs.size == scratch_size
}

test "a number that's shared among jobs converts as it does on one core" (seed: Int) {
  var rng = random.new(seed), cache = Cache()
  count = min_shared_digits + rng.below(2 * min_shared_digits)
  text = samples.any_digits(edit rng, count)
  number = cache.read(DigitRun(text))
  expect number == cache.read(DigitRun(text), Team().share(0, 1))

  var written = List<u8>.filled(text.size, '?')
  cache.write(edit written, limbs.trimmed(number))
  expect written == text
}

test "a team runs out of jobs before it runs out of shared cuts" {
  var team = Team()
  for _ in 0..max_shared_cuts { team = team.share(2, 3) }
  expect not team.can_split()
}

// The proofs leave the choice of power open, but both the speed and the depth of the recursion
// depend on it.
test "a number is cut in its middle third" {
  var powers = List<Power>()
  powers_of_ten.add_powers(edit powers, 24 * leaf_digits + 1)
  for count in 3 * leaf_digits / 2..=24 * leaf_digits + 1 {
    power = powers_for(powers, count).last() else panic("it's too long for the tables")
    expect count < 3 * power.digit_count <= 2 * count
  }
}
