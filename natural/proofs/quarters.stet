part of quarters

// The value of one of a number's quarters.
spec fn quarter_of(number: [Limb], quarter: Int, part: Int) -> Int {
  require quarter >= 0

  value(window(number, part * quarter, quarter))
}

proof fn quarters_make_whole(number: [Limb], quarter: Int) {
  require quarter >= 0, number.size <= 4 * quarter

  spec x = weight(quarter)
  spec high = quarter_of(number, quarter, 2) + x * quarter_of(number, quarter, 3)
  claim value(number)
    == quarter_of(number, quarter, 0) + x * (quarter_of(number, quarter, 1) + x * high)
  claim quarter_of(number, quarter, 3) == value(number[min(3 * quarter, number.size)..])

  convolutions.window_cut(number, 0, quarter, 3 * quarter)
  convolutions.window_cut(number, quarter, quarter, 2 * quarter)
  convolutions.window_cut(number, 2 * quarter, quarter, quarter)
  convolutions.window_to_top(number, 0, 4 * quarter)
}

// The amount, if this quarter is in this lane's sum.
spec fn if_in_lane(part: Int, lane: Int, amount: Int) -> Int {
  require 0 <= part < 4, 0 <= lane < lanes

  if in_lanes[part][lane] == 0 { 0 } else { amount }
}

// A lane's sum of the quarters below `part_count`, at limb i.
spec fn limb_sum(number: [Limb], quarter: Int, part_count: Int, i: Int, lane: Int) -> Int {
  opaque

  require 0 <= part_count <= 4, 0 <= lane < lanes
  claim 0 <= result <= part_count * max_limb

  part = part_count - 1
  if part < 0 {
    0
  } else {
    limb_sum(number, quarter, part, i, lane)
      + if_in_lane(part, lane, convolutions.at(number, part * quarter + i))
  }
}

// The same, for all four quarters and all the limbs below `size`.
spec fn lane_sum(number: [Limb], quarter: Int, size: Int, lane: Int) -> Int {
  require size >= 0, 0 <= lane < lanes

  if_in_lane(0, lane, value(window(number, 0, size)))
    + if_in_lane(1, lane, value(window(number, quarter, size)))
    + if_in_lane(2, lane, value(window(number, 2 * quarter, size)))
    + if_in_lane(3, lane, value(window(number, 3 * quarter, size)))
}

spec fn is_summed_to(found: [Limbs], carry: Int, number: [Limb], quarter: Int, lane: Int) -> Bool {
  opaque

  require 0 <= lane < lanes

  lane_value(found, lane) + carry * weight(found.size)
    == lane_sum(number, quarter, found.size, lane)
}

proof fn next_sum(
  out: [Limbs],
  i: Int,
  carry_in: Int,
  carry_out: Int,
  number: [Limb],
  quarter: Int,
  lane: Int,
) {
  require 0 <= lane < lanes,
    0 <= i < out.size,
    is_summed_to(out[..i], carry_in, number, quarter, lane)
  require out[i][lane] + carry_out * base == carry_in + limb_sum(number, quarter, 4, i, lane)
  claim is_summed_to(out[..i + 1], carry_out, number, quarter, lane)

  abreast.next_row(out, i, lane)
  convolutions.window_cut(number, 0, i, 1)
  convolutions.window_cut(number, quarter, i, 1)
  convolutions.window_cut(number, 2 * quarter, i, 1)
  convolutions.window_cut(number, 3 * quarter, i, 1)
}

spec fn has_sums(out: [Limbs], number: [Limb]) -> Bool {
  opaque

  out.size > 0 and every lane in 0..lanes {
    lane_value(out, lane) == lane_sum(number, out.size - 1, out.size - 1, lane)
  }
}

spec data Products { products: List<Limbs>, ninth: List<Limb> }

// The seven lists that `add_products` adds up. Each goes one quarter further up than the last.
spec fn terms(products: [Limbs], ninth: [Limb], place: Int) -> [Int] {
  opaque

  claim result.size == products.size
  claim every i in 0..products.size {
    result[i] == term(products[i], convolutions.at(ninth, i), place)
  }

  range_list(0, products.size).map(i => term(products[i], convolutions.at(ninth, i), place))
}

// The coefficient of x^place, from the products in the lanes and that of the top quarters.
spec fn term(p: [Int], p3: Int, place: Int) -> Int {
  require p.size == lanes

  (low, high, both) = (p[2] - p[0] - p[1], p[4] - p[3] - p3, p[7] - p[5] - p[6])
  match place {
    0 => p[0]
    1 => low
    2 => p[1] + p[5] - p[0] - p[3]
    3 => both - low - high
    4 => p[3] + p[6] - p[1] - p3
    5 => high
    else => p3
  }
}

spec fn lane_values(numbers: [Limbs]) -> [Int] {
  [
    lane_value(numbers, 0),
    lane_value(numbers, 1),
    lane_value(numbers, 2),
    lane_value(numbers, 3),
    lane_value(numbers, 4),
    lane_value(numbers, 5),
    lane_value(numbers, 6),
    lane_value(numbers, 7),
  ]
}

// A term is linear, so it's the same whether it's taken of each limb or of whole numbers.
proof fn terms_value(products: [Limbs], ninth: [Limb], size: Int, place: Int) {
  require 0 <= size <= products.size

  spec p3 = value(window(ninth, 0, size))
  claim value(terms(products, ninth, place)[..size])
    == term(lane_values(products[..size]), p3, place)

  decreases size

  if size == 0 {} else {
    i = size - 1
    terms_value(products, ninth, i, place)
    convolutions.window_cut(ninth, 0, i, 1)
    prove every lane in 0..lanes {
      lane_value(products[..size], lane)
        == lane_value(products[..i], lane) + products[i][lane] * weight(i)
    } by {
      abreast.next_row(products, i, lane)
    }

    term_is_linear(
      lane_values(products[..size]),
      lane_values(products[..i]),
      products[i],
      value(window(ninth, 0, i)),
      convolutions.at(ninth, i),
      weight(i),
      place,
    )
  }
}

proof fn term_is_linear(sum: [Int], p: [Int], q: [Int], p3: Int, q3: Int, factor: Int, place: Int) {
  require sum.size == lanes, p.size == lanes, q.size == lanes
  require every lane in 0..lanes { sum[lane] == p[lane] + q[lane] * factor }
  claim term(sum, p3 + q3 * factor, place) == term(p, p3, place) + term(q, q3, place) * factor
}

// What one list of terms has added to sum k, once its first `done` items are in.
spec fn added(
  products: [Limbs],
  ninth: [Limb],
  quarter: Int,
  place: Int,
  done: Int,
  k: Int,
) -> Int {
  opaque

  claim -9 * base <= result <= 9 * base

  i = k - place * quarter
  if i < done { convolutions.at(terms(products, ninth, place), i) } else { 0 }
}

// The same for all the lists, when those below `place` have had one more row.
spec fn sum_at(products: [Limbs], ninth: [Limb], quarter: Int, at: Int, place: Int, k: Int) -> Int {
  added(products, ninth, quarter, 0, at + lanes * Int(0 < place), k)
    + added(products, ninth, quarter, 1, at + lanes * Int(1 < place), k)
    + added(products, ninth, quarter, 2, at + lanes * Int(2 < place), k)
    + added(products, ninth, quarter, 3, at + lanes * Int(3 < place), k)
    + added(products, ninth, quarter, 4, at + lanes * Int(4 < place), k)
    + added(products, ninth, quarter, 5, at + lanes * Int(5 < place), k)
    + added(products, ninth, quarter, 6, at + lanes * Int(6 < place), k)
}

spec fn is_added_to(
  sums: [Int],
  products: [Limbs],
  ninth: [Limb],
  quarter: Int,
  at: Int,
  place: Int,
) -> Bool {
  opaque

  size = 6 * quarter + products.size
  size <= sums.size
    and every k in 0..size { sums[k] == sum_at(products, ninth, quarter, at, place, k) }
}

// Whether `after` is `before` with a row added to it, modulo 2^64.
spec fn has_row_added(after: [Int], before: [Int], start: Int, amounts: [Int]) -> Bool {
  amounts.size == lanes and after.size == before.size and every k in 0..after.size {
    if start <= k < start + lanes {
      truncates_to(before[k] + amounts[k - start], after[k])
        and Int.min_value() <= after[k] <= Int.max_value()
    } else {
      after[k] == before[k]
    }
  }
}

// No sum gets near 2^63, so adding modulo 2^64 is exact.
proof fn row_added(
  after: [Int],
  before: [Int],
  products: [Limbs],
  ninth: [Limb],
  quarter: Int,
  at: Int,
  place: Int,
) {
  require quarter >= 0, 0 <= place < 7, 0 <= at <= products.size - lanes
  require is_added_to(before, products, ninth, quarter, at, place)
  require has_row_added(
    after,
    before,
    at + place * quarter,
    terms(products, ninth, place)[at..at + lanes],
  )
  claim is_added_to(after, products, ninth, quarter, at, place + 1)
}

// The lists of terms below `count`, each moved to its place and added up.
spec fn placed(products: [Limbs], ninth: [Limb], quarter: Int, count: Int) -> [Int] {
  opaque

  require quarter >= 0, 0 <= count <= 7
  claim result.size == 6 * quarter + products.size

  size = 6 * quarter + products.size
  if count == 0 { return window([], 0, size) }
  place = count - 1
  combined(
    1,
    placed(products, ninth, quarter, place),
    1,
    window(terms(products, ninth, place), -(place * quarter), size),
  )
}

// The polynomial whose coefficients are the terms.
spec fn polynomial(p: [Int], p3: Int, x: Int) -> Int {
  opaque

  require p.size == lanes

  upper = term(p, p3, 3) + x * (term(p, p3, 4) + x * (term(p, p3, 5) + x * term(p, p3, 6)))
  term(p, p3, 0) + x * (term(p, p3, 1) + x * (term(p, p3, 2) + x * upper))
}

proof fn next_placed(products: [Limbs], ninth: [Limb], quarter: Int, place: Int) {
  require quarter >= 0, 0 <= place < 7, ninth.size <= products.size
  claim value(placed(products, ninth, quarter, place + 1))
    == value(placed(products, ninth, quarter, place))
      + weight(place * quarter) * term(lane_values(products), value(ninth), place)
  claim weight((place + 1) * quarter) == weight(quarter) * weight(place * quarter)

  terms_value(products, ninth, products.size, place)
  convolutions.window_to_top(ninth, 0, products.size)
  convolutions.window_moves_up(
    terms(products, ninth, place),
    place * quarter,
    6 * quarter + products.size,
  )
  values.weights_multiply(quarter, place * quarter)
}

proof fn placed_value(products: [Limbs], ninth: [Limb], quarter: Int) {
  require quarter >= 0, ninth.size <= products.size
  claim value(placed(products, ninth, quarter, 7))
    == polynomial(lane_values(products), value(ninth), weight(quarter))

  values.zeros_are_nothing(placed(products, ninth, quarter, 0))
  next_placed(products, ninth, quarter, 0)
  next_placed(products, ninth, quarter, 1)
  next_placed(products, ninth, quarter, 2)
  next_placed(products, ninth, quarter, 3)
  next_placed(products, ninth, quarter, 4)
  next_placed(products, ninth, quarter, 5)
  next_placed(products, ninth, quarter, 6)
}

proof fn all_rows_added(sums: [Int], products: [Limbs], ninth: [Limb], quarter: Int) {
  require quarter >= 0,
    ninth.size <= products.size,
    is_added_to(sums, products, ninth, quarter, products.size, 0)

  spec size = 6 * quarter + products.size
  claim size <= sums.size
    and value(sums[..size]) == polynomial(lane_values(products), value(ninth), weight(quarter))
  claim every k in 0..size { -64 * base <= sums[k] <= 64 * base }

  placed_value(products, ninth, quarter)

  prove every k in 0..size { sums[k] == placed(products, ninth, quarter, 7)[k] } by {
    prove every place in 0..7 {
      placed(products, ninth, quarter, place + 1)[k]
        == placed(products, ninth, quarter, place)[k]
          + added(products, ninth, quarter, place, products.size, k)
    }
  }
}

proof fn lanes_make_product(
  products: [Limbs],
  a_sums: [Limbs],
  b_sums: [Limbs],
  ninth: [Limb],
  a: [Limb],
  b: [Limb],
  quarter: Int,
) {
  require quarter >= 0,
    b.size <= a.size <= 4 * quarter,
    a_sums.size == quarter + 1,
    b_sums.size == quarter + 1
  require has_sums(a_sums, a), has_sums(b_sums, b), products.size >= 2 * a_sums.size
  require abreast.are_products(products[..2 * a_sums.size], a_sums, b_sums)
  require every i in 2 * a_sums.size..products.size { products[i] == [0; lanes] }
  require if b.size > 3 * quarter {
    value(ninth) == value(a[3 * quarter..]) * value(b[3 * quarter..])
  } else {
    ninth.size == 0
  }

  claim polynomial(lane_values(products), value(ninth), weight(quarter)) == value(a) * value(b)

  prove every lane in 0..lanes {
    lane_value(products, lane)
      == lane_sum(a, quarter, quarter, lane) * lane_sum(b, quarter, quarter, lane)
  } by {
    values.zeros_on_top(abreast.in_lane(products, lane), 2 * a_sums.size)
    prove abreast.in_lane(products, lane)[..2 * a_sums.size]
      == abreast.in_lane(products[..2 * a_sums.size], lane)
  }

  quarters_make_whole(a, quarter)
  quarters_make_whole(b, quarter)
  prove value(ninth) == quarter_of(a, quarter, 3) * quarter_of(b, quarter, 3)
}

proof fn top_cancels(out: [Limb], carry: Int, sums: [Int], a: [Limb], b: [Limb]) {
  require out.size == a.size + b.size, out.size <= sums.size, value(sums) == value(a) * value(b)
  require value(out) + carry * weight(out.size) == value(sums[..out.size])
  claim value(out) == value(a) * value(b)

  values.cut_at(sums, out.size)
  values.product_fits(a, b)
  values.carry_shows_range(out, carry + value(sums[out.size..]))
}
