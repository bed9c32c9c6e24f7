part of decimal

// Whether a number of this many digits leaves a zero on top of these limbs. A low half has no limb
// to spare, but it has a multiple of `leaf_digits`, which needs fewer than it's given.
spec fn has_spare_limb(size: Int, digit_count: Int) -> Bool {
  sure_limb_digits * (size - 1) >= digit_count
    or (digit_count > 0
      and digit_count % leaf_digits == 0
      and sure_limb_digits * size >= digit_count)
}

// Whether the number can be written with this many digits.
spec fn can_write(number: [Limb], digit_count: Int) -> Bool {
  value(number) < pow10(digit_count) and has_spare_limb(number.size, digit_count)
}

proof fn can_split(number: [Limb], digit_count: Int, power: Power) {
  require can_write(number, digit_count), power.digit_count < digit_count
  claim power.low_size() < number.size, number[number.size - 1] == 0
  claim value(number) < pow10(power.digit_count) * weight(number.size - power.low_size())

  cut = digit_count - power.digit_count
  numerals.digits_fit(digit_count, number.size - 1)
  values.fits_in(number, number.size - 1)
  numerals.digits_fit(cut, number.size - power.low_size())
  pow10_of_sum(power.digit_count, cut)
}

proof fn can_write_halves(halves: [Limb], number: [Limb], digit_count: Int, power: Power) {
  require can_write(number, digit_count),
    power.digit_count < digit_count,
    halves.size == number.size
  require power.low_size() < number.size, power.is_split(halves, value(number))
  claim can_write(halves[power.low_size()..], digit_count - power.digit_count)
  claim can_write(halves[..power.low_size()], power.digit_count)

  cut = digit_count - power.digit_count
  pow10_of_sum(power.digit_count, cut)
  values.in_range(halves[..power.low_size()])
}

proof fn halves_written(text: [u8], cut: Int) {
  require 0 <= cut <= text.size, are_digits(text[..cut]), are_digits(text[cut..])
  claim are_digits(text)
  claim spelled_by(text)
    == spelled_by(text[..cut]) * pow10(text.size - cut) + spelled_by(text[cut..])

  numerals.cut_at(text, cut)
}

// Joining the halves gives the number that the whole text spells, which fits.
proof fn can_join(halves: [Limb], product: [Limb], text: [u8], power: Power) {
  spec cut = text.size - power.digit_count

  require are_digits(text), cut > 0, text.size <= sure_limb_digits * halves.size
  require value(halves[..power.low_size()]) == spelled_by(text[cut..])
  require value(product) == spelled_by(text[..cut]) * value(power.odd_part)

  claim power.joined(halves, product) == spelled_by(text), spelled_by(text) < weight(halves.size)

  numerals.cut_at(text, cut)
  numerals.in_range(text)
  numerals.digits_fit(text.size, halves.size)
}

// Whether the scratch space is enough to read this many digits, whichever powers they're cut at.
spec fn has_room_to_read(
  scratch: [Limb],
  workspace: Workspace,
  powers: [Power],
  size: Int,
  digit_count: Int,
) -> Bool {
  scratch.size >= size and every power in powers {
    not power.cuts(digit_count)
      or workspace.room()
        >= products.room_needed(max(0, size - power.low_size()), power.odd_part.size)
  }
}

// The same for writing, where `size` is how many limbs the number has.
spec fn has_room_to_write(
  scratch: [Limb],
  workspace: Workspace,
  powers: [Power],
  size: Int,
  digit_count: Int,
) -> Bool {
  every power in powers {
    not power.cuts(digit_count)
      or (scratch.size >= power.scratch_size(size) and workspace.room() >= power.low_size())
  }
}
