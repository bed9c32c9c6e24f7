// Rows, which are small arrays that the compiler keeps in vectors. A row's items are its lanes.

pub const lanes = 8

pub type Row<T> = [T; lanes]

// Makes a row from the value of each lane. In a `simd fn`, that's done for all lanes at once.
pub inline fn row<T: Plain>(value_in: fn(Int) -> T) -> Row<T> {
  var result = [value_in(0); lanes]
  for lane in 0..lanes { result[lane] = value_in(lane) }
  result
}

// Moves each value up a lane. The first lane gets the last value of the row before.
pub inline fn moved_up<T: Plain>(before: Row<T>, values: Row<T>) -> Row<T> {
  row(lane => if lane == 0 { before[lanes - 1] } else { values[lane - 1] })
}

// Like `any`, but with no early exit, so that it's one test of a vector.
pub inline fn in_any_lane(holds: fn(Int) -> Bool) -> Bool {
  var found = false
  for lane in 0..lanes { found = found | holds(lane) }
  found
}

// Multiplies the low 32 bits of each word, which is the widest product that vectors do quickly.
pub inline fn narrow_product(a: u64, b: u64) -> u64 { (a & 0xffff_ffff) * (b & 0xffff_ffff) }

// Swaps a square's rows with its columns.
pub inline fn transposed<T: Plain>(square: [Row<T>]) -> [Row<T>; lanes] {
  require square.size == lanes
  claim every i in 0..lanes {
    every lane in 0..lanes { result[i][lane] == square[lane][i] }
  }

  var result = [square[0]; lanes]
  for i in 0..lanes { result[i] = square[i] }
  dealt(dealt(dealt(result)))
}

// Puts the square's even items before its odd ones, which moves each index's lowest bit to its top.
inline fn dealt<T: Plain>(square: [Row<T>; lanes]) -> [Row<T>; lanes] {
  var result = square
  for i in 0..lanes {
    (first, second) = (square[2 * i % lanes], square[2 * i % lanes + 1])
    result[i] = row(lane => {
      item = 2 * lane + 2 * i / lanes
      if item < lanes { first[item] } else { second[item - lanes] }
    })
  }

  result
}

// Adds the narrow product of each lane and a factor to its sum, modulo 2^64.
pub inline fn plus_multiples(sums: Row<u64>, values: Row<u64>, factor: u64) -> Row<u64> {
  factors = [factor; lanes]  // Without this row, the compiler picks a slower multiply.
  row(lane => sums[lane] +% narrow_product(values[lane], factors[lane]))
}
