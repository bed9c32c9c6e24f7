part of wrapped

// The piece of an amount that starts at a multiple of the size counts as if it were at the bottom.
proof fn piece_added(
  after: Int,
  before: Int,
  first: Int,
  amount: [Limb],
  start: Int,
  end: Int,
  size: Int,
) {
  require size > 0, 0 <= start <= end <= amount.size, wraps_to(weight(start), 1, size)
  require wraps_to(before, first + value(amount[..start]), size)
  require wraps_to(after, before + value(amount[start..end]), size)
  claim wraps_to(after, first + value(amount[..end]), size), wraps_to(weight(start + size), 1, size)

  modulus = weight(size) - 1
  piece = value(amount[start..end])
  turns = times_apart(weight(start), 1, modulus)
  values.cut_at(amount[..end], start)
  values.weights_multiply(start, size)
  differ_by(weight(start + size), 1, modulus, turns + weight(start))
  times = times_apart(before, first + value(amount[..start]), modulus)
    + times_apart(after, before + piece, modulus)
    - turns * piece
  differ_by(after, first + value(amount[..end]), modulus, times)
}

// If x wraps to y + offset, and y to z, then x wraps to z + offset.
pub proof fn wraps_on(x: Int, y: Int, z: Int, offset: Int, size: Int) {
  require wraps_to(x, y + offset, size), wraps_to(y, z, size)
  claim wraps_to(x, z + offset, size)

  modulus = weight(size) - 1
  differ_by(
    x,
    z + offset,
    modulus,
    times_apart(x, y + offset, modulus) + times_apart(y, z, modulus),
  )
}

// What's above `size` limbs can be added at the bottom.
pub proof fn top_wraps(number: [Limb], size: Int, sum: Int) {
  require 0 < size <= number.size,
    wraps_to(sum, value(number[..size]) + value(number[size..]), size)
  claim wraps_to(sum, value(number), size)

  modulus = weight(size) - 1
  values.cut_at(number, size)
  times =
    times_apart(sum, value(number[..size]) + value(number[size..]), modulus) - value(number[size..])
  differ_by(sum, value(number), modulus, times)
}

pub proof fn factors_wrap(product: Int, x: Int, y: Int, a: Int, b: Int, size: Int) {
  require wraps_to(product, x * y, size), wraps_to(x, a, size), wraps_to(y, b, size)
  claim wraps_to(product, a * b, size)

  modulus = weight(size) - 1
  times = times_apart(product, x * y, modulus)
    + times_apart(x, a, modulus) * y
    + a * times_apart(y, b, modulus)
  differ_by(product, a * b, modulus, times)
}

// Modulo B^h + 1, a number is its low half less its high half.
proof fn distances_multiplied(product: [Limb], a: [Limb], b: [Limb], half: Int, sign: Int) {
  require 0 <= half <= min(a.size, b.size), product.size == 2 * half, sign == 1 or sign == -1

  spec (a0, a1, b0, b1) = (value(a[..half]), value(a[half..]), value(b[..half]), value(b[half..]))

  require sign * value(product) == (a0 - a1) * (b0 - b1)

  spec y = sign * (value(product[..half]) - value(product[half..]))
  claim congruent(y, value(a) * value(b), weight(half) + 1)

  values.cut_at(a, half)
  times = -sign * value(product[half..]) - a1 * value(b) - (a0 - a1) * b1
  differ_by(y, value(a) * value(b), weight(half) + 1, times)
}

// What `join` halves.
spec fn doubled(x: Int, y: Int, half: Int) -> Int { x + y + weight(half) * (x - y) }

// The Chinese remainder theorem, for B^h - 1 and B^h + 1.
proof fn remainders_joined(out: Int, x: Int, y: Int, product: Int, half: Int) {
  require half > 0, wraps_to(x, product, half), congruent(y, product, weight(half) + 1)
  require wraps_to(2 * out, doubled(x, y, half), 2 * half)
  claim wraps_to(out, product, 2 * half)

  modulus = weight(2 * half) - 1
  values.weights_multiply(half, half)
  twice = times_apart(2 * out, doubled(x, y, half), modulus)
    + times_apart(x, product, weight(half) - 1)
    - times_apart(y, product, weight(half) + 1)

  // The modulus is odd, so it can be halved out.
  prove modulus == base * weight(2 * half - 1) - 1
  differ_by(out, product, modulus, twice * (base / 2) * weight(2 * half - 1) - (out - product))
}
