part of polynomials

// What's left in the low 32 bits of each word in a lane.
spec fn narrowed(words: [Words], lane: Int) -> [Int] {
  opaque

  require 0 <= lane < lanes
  claim result.size == words.size
  claim every i in 0..words.size { result[i] == words[i][lane] & 0xffff_ffff }

  words.map(word => Int(word[lane] & 0xffff_ffff))
}

// The same, for one part of each word.
spec fn parts_in(words: [Words], part: Part, lane: Int) -> [Int] {
  opaque

  require 0 <= lane < lanes
  claim result.size == words.size
  claim every i in 0..words.size { result[i] == part_of(words[i][lane], part) & 0xffff_ffff }

  words.map(word => Int(part_of(word[lane], part) & 0xffff_ffff))
}

// A lane's word at this index, or zero outside the rows.
spec fn word_at(words: [Words], i: Int, lane: Int) -> Int {
  require 0 <= lane < lanes

  if 0 <= i < words.size { words[i][lane] } else { 0 }
}

// Whether a lane holds the columns of x * y, modulo 2^64.
spec fn holds_columns(out: [Words], lane: Int, x: [Int], y: [Int]) -> Bool {
  require 0 <= lane < lanes

  out.size == x.size + y.size
    and every k in 0..out.size { truncates_to(column(x, y, k), out[k][lane]) }
}

proof fn holds_column(out: [Words], lane: Int, x: [Int], y: [Int], k: Int) {
  require 0 <= lane < lanes, holds_columns(out, lane, x, y)
  claim truncates_to(column(x, y, k), word_at(out, k, lane))
}

// Each sum of the two halves' coefficients stays in its own 32 bits.
proof fn halves_added(sums: [Words], words: [Words], lane: Int) {
  spec half = sums.size

  require 0 <= lane < lanes, half <= words.size <= 2 * half, are_below(words, 1 << 30)
  require every i in 0..half {
    sums[i][lane] == words[i][lane] + word_at(words, half + i, lane)
  }

  spec all = coefficients(words, lane)
  claim is_sum(coefficients(sums, lane), all[..2 * half], all[2 * half..])
  claim coefficients(words[..half], lane) == all[..2 * half]
  claim coefficients(words[half..], lane) == all[2 * half..]
}

// `outer` has the products of the lower halves and of the upper ones, and `middle` of their sums.
proof fn karatsuba_step(
  out: [Words],
  outer: [Words],
  middle: [Words],
  lane: Int,
  x: [Int],
  y: [Int],
  x_sum: [Int],
  y_sum: [Int],
) {
  spec half = x_sum.size

  require 0 <= lane < lanes, half <= x.size, y.size == x.size, y_sum.size == half
  require outer.size == 2 * x.size, out.size == outer.size
  require is_sum(x_sum, x[..half], x[half..]), is_sum(y_sum, y[..half], y[half..])
  require holds_columns(outer[..2 * half], lane, x[..half], y[..half])
  require holds_columns(outer[2 * half..], lane, x[half..], y[half..])
  require holds_columns(middle, lane, x_sum, y_sum)
  require every k in 0..out.size {
    truncates_to(with_middle_term(outer, middle, k, lane), out[k][lane])
  }

  claim holds_columns(out, lane, x, y)

  prove every k in 0..out.size { truncates_to(column(x, y, k), out[k][lane]) } by {
    convolutions.karatsuba(x, y, x_sum, y_sum, k)
    holds_column(outer[..2 * half], lane, x[..half], y[..half], k)
    holds_column(outer[2 * half..], lane, x[half..], y[half..], k - half)
    holds_column(outer[2 * half..], lane, x[half..], y[half..], k - 2 * half)
  }
}

spec fn with_middle_term(outer: [Words], middle: [Words], k: Int, lane: Int) -> Int {
  require 0 <= lane < lanes, middle.size <= outer.size, 0 <= k < outer.size

  i = k - middle.size / 2
  outer[k][lane]
    + word_at(middle, i, lane)
    - word_at(outer[..middle.size], i, lane)
    - word_at(outer[middle.size..], i, lane)
}

// The step that `multiply_unrolled` takes, for the two coefficients that it makes from index i.
proof fn even_and_odd_step(
  evens: [Words],
  odds: [Words],
  boths: [Words],
  a: [Words],
  b: [Words],
  lane: Int,
  i: Int,
) {
  require 0 <= lane < lanes, are_below(a, 1 << 30), are_below(b, 1 << 30)
  require holds_columns(evens, lane, parts_in(a, :even, lane), parts_in(b, :even, lane))
  require holds_columns(odds, lane, parts_in(a, :odd, lane), parts_in(b, :odd, lane))
  require holds_columns(boths, lane, parts_in(a, :both, lane), parts_in(b, :both, lane))

  spec (x, y) = (coefficients(a, lane), coefficients(b, lane))
  claim truncates_to(column(x, y, 2 * i), word_at(evens, i, lane) + word_at(odds, i - 1, lane))
  claim truncates_to(
    column(x, y, 2 * i + 1),
    word_at(boths, i, lane) - word_at(evens, i, lane) - word_at(odds, i, lane),
  )

  (x0, x1, x_sum) = (parts_in(a, :even, lane), parts_in(a, :odd, lane), parts_in(a, :both, lane))
  (y0, y1, y_sum) = (parts_in(b, :even, lane), parts_in(b, :odd, lane), parts_in(b, :both, lane))
  convolutions.even_and_odd(x, x0, x1, y, y0, y1, i)
  convolutions.product_of_sums(x_sum, x0, x1, y_sum, y0, y1, i)
  holds_column(evens, lane, x0, y0, i)
  holds_column(odds, lane, x1, y1, i - 1)
}

// These say what one row holds. They're opaque, so that a loop's proof only has to pass them on.
spec fn is_coefficient(found: Words, a: [Words], b: [Words], k: Int) -> Bool {
  opaque

  every lane in 0..lanes {
    truncates_to(column(coefficients(a, lane), coefficients(b, lane), k), found[lane])
  }
}

spec fn is_part_column(found: Words, a: [Words], b: [Words], part: Part, k: Int) -> Bool {
  opaque

  every lane in 0..lanes {
    truncates_to(column(parts_in(a, part, lane), parts_in(b, part, lane), k), found[lane])
  }
}

spec fn is_narrow_column(found: Words, a: [Words], b: [Words], k: Int) -> Bool {
  opaque

  every lane in 0..lanes {
    truncates_to(column(narrowed(a, lane), narrowed(b, lane), k), found[lane])
  }
}

spec fn is_product_of_parts(out: [Words], a: [Words], b: [Words], part: Part) -> Bool {
  opaque

  every lane in 0..lanes {
    holds_columns(out, lane, parts_in(a, part, lane), parts_in(b, part, lane))
  }
}

spec fn are_parts(found: [Words], words: [Words], part: Part) -> Bool {
  found.size == words.size and every i in 0..words.size {
    every lane in 0..lanes { found[i][lane] == part_of(words[i][lane], part) }
  }
}

// Whether these are the halves of a factor's parts, and their sum.
spec fn is_halved(words: [Words], part: Part, low: [Words], high: [Words], sums: [Words]) -> Bool {
  opaque

  half = low.size
  words.size == 2 * half and high.size == half and sums.size == half and every lane in 0..lanes {
    narrowed(low, lane) == parts_in(words, part, lane)[..half]
      and narrowed(high, lane) == parts_in(words, part, lane)[half..]
      and is_sum(narrowed(sums, lane), narrowed(low, lane), narrowed(high, lane))
  }
}

// Whether a row of the second quarter and one of the third have had the middle term added.
spec fn has_middle_terms(
  second: Words,
  third: Words,
  p0: Words,
  p1: Words,
  p2: Words,
  p3: Words,
  low: Words,
  high: Words,
) -> Bool {
  every lane in 0..lanes {
    truncates_to(Int(p1[lane]) + low[lane] - p0[lane] - p2[lane], second[lane])
      and truncates_to(Int(p2[lane]) + high[lane] - p1[lane] - p3[lane], third[lane])
  }
}

proof fn next_narrow_term(sum: Words, a: [Words], b: [Words], j: Int, k: Int) {
  require 0 <= j < b.size, is_narrow_column(sum, a, b[..j], k)

  spec next = if 0 <= k - j < a.size { plus(sum, times(b[j], a[k - j])) } else { sum }
  claim is_narrow_column(next, a, b[..j + 1], k)

  prove every lane in 0..lanes {
    truncates_to(column(narrowed(a, lane), narrowed(b[..j + 1], lane), k), next[lane])
  } by {
    prove narrowed(b[..j], lane) == narrowed(b, lane)[..j]
    prove narrowed(b[..j + 1], lane) == narrowed(b, lane)[..j + 1]
    convolutions.next_term(narrowed(a, lane), narrowed(b, lane), j, k)
  }
}

proof fn factors_swapped(sum: Words, a: [Words], b: [Words], k: Int) {
  require is_narrow_column(sum, b, a, k)
  claim is_narrow_column(sum, a, b, k)

  prove every lane in 0..lanes {
    truncates_to(column(narrowed(a, lane), narrowed(b, lane), k), sum[lane])
  } by {
    convolutions.either_order(narrowed(a, lane), narrowed(b, lane), k)
  }
}

// A part has at most 31 bits, so the sum of two has at most 32.
proof fn parts_added(sums: [Words], low: [Words], high: [Words], words: [Words], part: Part) {
  spec half = low.size

  require words.size == 2 * half, sums.size == half, are_below(words, 1 << 30)
  require are_parts(low, words[..half], part), are_parts(high, words[half..], part)
  require every k in 0..half { sums[k] == plus(low[k], high[k]) }

  claim is_halved(words, part, low, high, sums)
}

proof fn middle_columns_found(
  second: Words,
  third: Words,
  outer: [Words],
  low: Words,
  high: Words,
  a: [Words],
  b: [Words],
  part: Part,
  a0: [Words],
  a1: [Words],
  a_sum: [Words],
  b0: [Words],
  b1: [Words],
  b_sum: [Words],
  i: Int,
) {
  spec half = a0.size

  require 0 <= i < half, b0.size == half, outer.size == 4 * half
  require is_halved(a, part, a0, a1, a_sum), is_halved(b, part, b0, b1, b_sum)
  require is_narrow_column(outer[i], a0, b0, i), is_narrow_column(outer[half + i], a0, b0, half + i)
  require is_narrow_column(outer[2 * half + i], a1, b1, i),
    is_narrow_column(outer[3 * half + i], a1, b1, half + i)
  require is_narrow_column(low, a_sum, b_sum, i), is_narrow_column(high, a_sum, b_sum, half + i)
  require has_middle_terms(
    second,
    third,
    outer[i],
    outer[half + i],
    outer[2 * half + i],
    outer[3 * half + i],
    low,
    high,
  )

  claim is_part_column(second, a, b, part, half + i),
    is_part_column(third, a, b, part, 2 * half + i)

  prove every lane in 0..lanes {
    truncates_to(column(parts_in(a, part, lane), parts_in(b, part, lane), half + i), second[lane])
      and truncates_to(
        column(parts_in(a, part, lane), parts_in(b, part, lane), 2 * half + i),
        third[lane],
      )
  } by {
    (x, y) = (parts_in(a, part, lane), parts_in(b, part, lane))
    convolutions.karatsuba(x, y, narrowed(a_sum, lane), narrowed(b_sum, lane), half + i)
    convolutions.karatsuba(x, y, narrowed(a_sum, lane), narrowed(b_sum, lane), 2 * half + i)
    convolutions.outside_is_zero(x[half..], y[half..], i - half)
    convolutions.outside_is_zero(x[..half], y[..half], 2 * half + i)
    prove truncates_to(column(x[..half], y[..half], i), outer[i][lane])
    prove truncates_to(column(x[..half], y[..half], half + i), outer[half + i][lane])
    prove truncates_to(column(x[half..], y[half..], i), outer[2 * half + i][lane])
    prove truncates_to(column(x[half..], y[half..], half + i), outer[3 * half + i][lane])
    prove truncates_to(column(narrowed(a_sum, lane), narrowed(b_sum, lane), i), low[lane])
    prove truncates_to(column(narrowed(a_sum, lane), narrowed(b_sum, lane), half + i), high[lane])
  }
}

// The middle term doesn't reach the first quarter or the last.
proof fn outer_columns_found(
  out: [Words],
  outer: [Words],
  a: [Words],
  b: [Words],
  part: Part,
  a0: [Words],
  a1: [Words],
  a_sum: [Words],
  b0: [Words],
  b1: [Words],
  b_sum: [Words],
) {
  spec half = a0.size

  require b0.size == half, outer.size == 4 * half, out.size == 4 * half
  require is_halved(a, part, a0, a1, a_sum), is_halved(b, part, b0, b1, b_sum)
  require every k in 0..2 * half { is_narrow_column(outer[k], a0, b0, k) }
  require every k in 0..2 * half { is_narrow_column(outer[2 * half + k], a1, b1, k) }
  require every k in 0..4 * half {
    if half <= k < 3 * half { is_part_column(out[k], a, b, part, k) } else { out[k] == outer[k] }
  }

  claim is_product_of_parts(out, a, b, part)

  unfold is_halved(a, part, a0, a1, a_sum)
  unfold is_halved(b, part, b0, b1, b_sum)
  prove every lane in 0..lanes {
    holds_columns(out, lane, parts_in(a, part, lane), parts_in(b, part, lane))
  } by {
    (x, y) = (parts_in(a, part, lane), parts_in(b, part, lane))
    prove every k in 0..4 * half { truncates_to(column(x, y, k), out[k][lane]) } by {
      if half <= k < 3 * half {
        unfold is_part_column(out[k], a, b, part, k)
      } else {
        convolutions.karatsuba(x, y, narrowed(a_sum, lane), narrowed(b_sum, lane), k)
        convolutions.outside_is_zero(narrowed(a_sum, lane), narrowed(b_sum, lane), k - half)
        convolutions.outside_is_zero(x[..half], y[..half], k - half)
        convolutions.outside_is_zero(x[half..], y[half..], k - half)
        convolutions.outside_is_zero(x[..half], y[..half], k)
        convolutions.outside_is_zero(x[half..], y[half..], k - 2 * half)
        if k < half {
          unfold is_narrow_column(outer[k], a0, b0, k)
        } else {
          prove is_narrow_column(outer[2 * half + (k - 2 * half)], a1, b1, k - 2 * half)
          unfold is_narrow_column(outer[k], a1, b1, k - 2 * half)
        }
      }
    }
  }
}

proof fn coefficients_found(
  even: Words,
  odd: Words,
  evens: [Words],
  odds: [Words],
  boths: [Words],
  a: [Words],
  b: [Words],
  i: Int,
) {
  require are_below(a, 1 << 30), are_below(b, 1 << 30)
  require is_product_of_parts(evens, a, b, :even),
    is_product_of_parts(odds, a, b, :odd),
    is_product_of_parts(boths, a, b, :both)
  require 0 <= i < evens.size, odds.size == evens.size, boths.size == evens.size
  require even == if i == 0 { evens[i] } else { plus(evens[i], odds[i - 1]) }
  require odd == minus(minus(boths[i], evens[i]), odds[i])
  claim is_coefficient(even, a, b, 2 * i), is_coefficient(odd, a, b, 2 * i + 1)

  prove every lane in 0..lanes {
    truncates_to(column(coefficients(a, lane), coefficients(b, lane), 2 * i), even[lane])
      and truncates_to(column(coefficients(a, lane), coefficients(b, lane), 2 * i + 1), odd[lane])
  } by {
    even_and_odd_step(evens, odds, boths, a, b, lane, i)
  }
}

proof fn all_coefficients_found(out: [Words], a: [Words], b: [Words]) {
  require out.size == 2 * a.size + 2 * b.size,
    every k in 0..out.size { is_coefficient(out[k], a, b, k) }
  claim is_product(out, a, b)
}
