// A league plays 32 matches at once, one in each lane of the processor's vectors. A row holds one
// number from each of those matches.

import masks

pub const lane_count = 32

pub type Lane = Int where 0 <= it < lane_count
pub type Row = [i16; lane_count]

// A set of lanes, with a bit for each.
pub type Lanes = u32

pub inline fn per_lane<T: Plain>(f: fn(Lane) -> T) -> [T; lane_count] {
  claim every k: Lane { identical(result[k], f(k)) }

  var row = [f(0); lane_count]
  for k in 0..lane_count { row[k] = f(k) }
  row
}

pub inline fn lanes_where(test: fn(Lane) -> Bool) -> Lanes {
  claim every k: Lane { has_lane(result, k) == test(k) }

  masks.bitmask_x32(k => test(k))
}

pub inline fn has_lane(lanes: Lanes, k: Lane) -> Bool { (lanes & (u32(1) << k)) != 0 }

// Sets a bit in each lane that passes a test.
pub inline fn set_bit(edit bits: Row, bit: Int, test: fn(Lane) -> Bool) {
  bits = per_lane(k => if test(k) { bits[k] | (i16(1) << bit) } else { bits[k] })
}

// Clears the lowest bit that's set in each lane, and returns it.
pub inline fn take_lowest(edit bits: Row) -> Row {
  rest = per_lane(k => bits[k] & (bits[k] -% 1))
  lowest = per_lane(k => bits[k] ^ rest[k])
  bits = rest
  lowest
}

// A place or a movement in each lane.
pub data Vectors<T> { x: [T; lane_count], y: [T; lane_count] }

// Vectors can only divide and take roots in floats, so fixed-point numbers pass through them. An
// F32 holds every whole number up to 2^24, and a quotient of two of those is cut to the right
// answer.
pub type Floats = [F32; lane_count]

pub inline fn floats(value: fn(Lane) -> i16) -> Floats {
  wide = per_lane(k => i32(value(k)))
  per_lane(k => F32(wide[k]))
}

// Returns the lengths of some vectors, rounded down. They're exact up to 2,048.
pub inline fn lengths(x: Floats, y: Floats) -> Floats {
  per_lane(k => x[k].mul_add(x[k], y[k] * y[k]).sqrt().trunc())
}

// Returns `top / bottom`, made slightly larger. A whole number times this is cut to the same answer
// as if it had been multiplied first and then divided, as long as its product is below 2^19.
pub inline fn ratio(top: F32, bottom: F32) -> F32 { top * (1.0 + 1.0 / 1_048_576.0) / bottom }

// Loads 32 rows and stores their columns, so that lane j of row i becomes lane i of row j.
pub inline fn transpose<T: Plain>(
  load: fn(Lane) -> [T; lane_count],
  store: fn(Lane, [T; lane_count]),
) {
  columns = transposed(per_lane(i => load(i)))
  for i in 0..lane_count { store(i, columns[i]) }
}

inline fn transposed<T: Plain>(
  rows: [[T; lane_count]; lane_count],
) -> [[T; lane_count]; lane_count] {
  claim every i: Lane, k: Lane { identical(result[i][k], rows[k][i]) }

  once = riffled(rows)
  twice = riffled(once)
  prove every i: Lane, k: Lane {
    identical(twice[i][k], rows[k % 4 * 8 + i / 4][i % 4 * 8 + k / 4])
  }

  thrice = riffled(twice)
  prove every i: Lane, k: Lane {
    identical(thrice[i][k], rows[k % 8 * 4 + i / 8][i % 8 * 4 + k / 8])
  }

  almost = riffled(thrice)
  prove every i: Lane, k: Lane {
    identical(almost[i][k], rows[k % 16 * 2 + i / 16][i % 16 * 2 + k / 16])
  }

  riffled(almost)
}

// Cuts a square of numbers in half, and interleaves the halves as if they were cards.
inline fn riffled<T: Plain>(rows: [[T; lane_count]; lane_count]) -> [[T; lane_count]; lane_count] {
  claim every i: Lane, k: Lane {
    identical(result[i][k], rows[k % 2 * 16 + i / 2][i % 2 * 16 + k / 2])
  }

  var mixed = copy rows
  for i in 0..16 {
    top = rows[i]
    bottom = rows[i + 16]
    mixed[2 * i] = per_lane(k => if k % 2 == 0 { top[k / 2] } else { bottom[k / 2] })
    mixed[2 * i + 1] = per_lane(k => if k % 2 == 0 { top[16 + k / 2] } else { bottom[16 + k / 2] })
  }

  mixed
}
