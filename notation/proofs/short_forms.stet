part of short_forms

// If only zeros are left out, the text says just what all of the digits do.
proof fn layout_reads_back(is_negative: Bool, full: [u8], style: Style, width: Int, names: Names) {
  require are_digits(full), full.size >= 4, width >= 1
  require every i in width..full.size { full[i] == '0' }

  spec text = layout(is_negative, full, style, width, names)
  claim is_amount(text, names)
  claim amount_value(text, names) == if is_negative { -spelled_by(full) } else { spelled_by(full) }

  has_name = style == :named and full.size <= 3 * (names.list.size + 1)
  exponent = if has_name { (full.size - 1) / 3 * 3 } else { full.size - 1 }
  point = full.size - exponent
  end = max(point, min(width, full.size))
  ending: [u8] = if has_name {
    names.list[exponent / 3 - 1]
  } else {
    "e" + signed_decimal(exponent)
  }

  // This is why a list can't have an ambiguous name.
  if has_name { name_reads_back(names, exponent / 3 - 1) }
  prove exponent_of(ending, names) == exponent
  parts_read_back(text, is_negative, full[..point], full[point..end], ending, names)
  zeros_come_back(full, point, end)
}

proof fn parts_read_back(
  text: [u8],
  is_negative: Bool,
  whole: [u8],
  fraction: [u8],
  ending: [u8],
  names: Names,
) {
  require whole.size > 0, are_digits(whole), are_digits(fraction)
  require meaning.ends_the_digits(ending), exponent_of(ending, names) is not none
  require text == joined(is_negative, whole, fraction, ending)
  claim meaning.whole_digits(text) == whole, meaning.fraction_digits(text) == fraction
  claim meaning.ending_of(text) == ending, text.starts_with("-") == is_negative
  claim is_amount(text, names)

  prove meaning.sign_end(text) == Int(is_negative)
  prove meaning.whole_end(text) == Int(is_negative) + whole.size
}

proof fn zeros_come_back(full: [u8], point: Int, end: Int) {
  require are_digits(full), 0 <= point <= end <= full.size
  require every i in end..full.size { full[i] == '0' }
  claim meaning.scaled(full[..point], full[point..end], full.size - point) == spelled_by(full)

  numerals.cut_at(full, end)
  numerals.zeros_in_front(full[end..], full.size - end)
  pow10_of_sum(full.size - end, end - point)
}
