// The arithmetic of geometry.stet, for one lane of a vector. It gives exactly the same answers, but
// has no branch, integer division or large table, so a loop over the lanes becomes vector code.
//
// Vectors can only divide and take roots in floats. Proofs only know that a float is close to the
// true value, so where a claim needs an exact answer, the code leaves a margin or mends the answer
// in integers. The only way back from a float that vectors have is `to_int_clamped`, so each call
// gives the bounds that its answer is known to have.

import ../geometry { Vector, toward }

// Rounds toward zero. In every lane whose answer is used, that's within `most`.
pub inline fn cut(n: F32, most: i16) -> i16 {
  require most >= 0

  i16(n.to_int_clamped(-Int(most), most))
}

// Returns the square root, rounded down, of a small number.
pub inline fn small_root(n: i32) -> i16 {
  proved require 0 <= n < 1 << 17
  claim result * result <= n < (result + 1) * (result + 1)

  // The half keeps the root clear of a whole number, so the proof needn't know how it's rounded.
  i16((F32(n) + 0.5).sqrt().to_int_clamped(0, 2047))
}

pub inline fn dot(ax: i16, ay: i16, bx: i16, by: i16) -> i32 {
  require ax > -32768

  i32(ax) * bx + i32(ay) * by
}

// Returns a vector's square in 65536ths, which may be too small by one. It's a cheap first test.
pub inline fn rough_square(x: i16, y: i16) -> i16 {
  require x > -32768

  i16((i32(x) * x) >> 16) + i16((i32(y) * y) >> 16)
}

// Divides as a program does, so that dividing by 0 gives 0 and -32768 / -1 wraps.
pub inline fn divide(a: i16, b: i16) -> i16 {
  whole = i16.wrap((F32(i32(a)) / F32(i32(b))).to_int_clamped(-32768, 32768))
  if b == 0 { 0 } else { whole }
}

pub inline fn length(x: i16, y: i16) -> u16 {
  squared = u32(x.abs()) * x.abs() + u32(y.abs()) * y.abs()

  // The float may have been rounded up to the next square, but never down past one.
  root = u32(F32(squared).sqrt().to_int_clamped(0, 46341))
  u16(if root * root > squared { root - 1 } else { root })
}

// The sines of a quarter turn, in 65536ths. A vector can look up a table of this size by shuffling.
const quarter_sines = quarter_sine_table()

fn quarter_sine_table() -> [u16; 64] {
  var sines = [u16(0); 64]
  for i in 0..64 { sines[i] = u16(4 * toward(u8(i), 1 << 14).y) }
  sines
}

// Returns `toward(angle, length).y`. Only the angle's low byte counts.
pub inline fn sine(angle: i16, length: i16) -> i16 {
  claim length == -32768 or result == toward(u8.wrap(angle), length).y

  proof sine_is_in_table(u8.wrap(angle))
  spec exact = toward(u8.wrap(angle), 1 << 14).y
  in_half = angle & 127
  in_quarter = min(in_half, 128 - in_half)
  part = u16((u32(quarter_sines[in_quarter & 63]) * length.abs()) >> 16)
  size = i16.wrap(if in_quarter == 64 { length.abs() } else { part })

  // The answer has the right size, and then the right sign.
  prove length == -32768 or size == exact.abs() * length.abs() / (1 << 14)
  prove (((angle <<% 8) ^ length) < 0) == ((u8.wrap(angle) >= 128) != (length < 0)) by bits
  if ((angle <<% 8) ^ length) < 0 { 0 -% size } else { size }
}

proof fn sine_is_in_table(angle: u8) {
  claim has_sine(angle)

  prove checked.count == 256
}

pub inline fn cosine(angle: i16, length: i16) -> i16 {
  claim length == -32768 or result == toward(u8.wrap(angle), length).x

  sine(angle +% 64, length)
}

// Each entry covers four tangents, among which the angle goes up by one step at most. It's four
// times the first one's angle, plus the number of them that have the next angle.
const arctangents = arctangent_table()

fn arctangent_table() -> [u16; 64] {
  var entries = [u16(0); 64]
  for tangent in 0..256 {
    entries[tangent / 4] += Vector { x: 256, y: tangent }.angle()
  }

  entries
}

inline fn arctangent(tangent: u16) -> i16 {
  require tangent < 256

  i16.wrap((arctangents[tangent >> 2] +% (tangent & 3)) >> 2)
}

// The build goes through both tables as it makes `checked`, and so proofs know what's in them.
type Checked { count: Int where 0 <= it <= 256 }
  where every i in 0..count { has_sine(u8(i)) and has_arctangent(u8(i)) }

const checked = Checked { count: 256 }

fn has_sine(angle: u8) -> Bool {
  exact = toward(angle, 1 << 14).y
  in_quarter = min(angle % 128, 128 - angle % 128)
  entry = if in_quarter == 64 { 1 << 16 } else { Int(quarter_sines[in_quarter]) }
  4 * exact == if angle < 128 { entry } else { -entry }
}

fn has_arctangent(tangent: u8) -> Bool {
  arctangent(tangent) == Vector { x: 256, y: tangent }.angle()
    and arctangent(tangent) <= 32
    and Vector { x: 256, y: 256 }.angle() == arctangent(255)
    and arctangent(0) == 0
}

proof fn arctangent_is_in_table(tangent: u8) { claim has_arctangent(tangent) }

// Returns the slope of a line, in 256ths and to the nearest.
inline fn slope(rise: u16, run: u16) -> u16 {
  proved require rise <= run, 0 < run <= 32768
  claim result == (rise * 256 + run / 2) / run

  // The guess is right or one too small, and the remainder's low bits say which.
  guess = u16((F32(i32(rise) * 256) / F32(i32(run))).to_int_clamped(0, 256))
  spec left = rise * 256 + run / 2 - guess * run
  prove 0 <= left < 2 * run
  remainder = rise *% 256 +% (run >> 1) -% guess *% run
  if remainder >= run { guess +% 1 } else { guess }
}

// Returns `Vector { x, y }.angle()`.
pub inline fn direction(x: i16, y: i16) -> i16 {
  claim result == Vector { x, y }.angle()

  rise = min(x.abs(), y.abs())
  run = max(max(x.abs(), y.abs()), 1)

  // The tangents 255 and 256 have the same angle.
  tangent = min(slope(rise, run), 255)
  proof arctangent_is_in_table(u8(tangent))
  in_octant = arctangent(tangent)
  prove in_octant == geometry.arctangent(rise, run)
  in_quadrant = if y.abs() <= x.abs() { in_octant } else { 64 -% in_octant }
  in_half = if x < 0 { 128 -% in_quadrant } else { in_quadrant }
  (if y < 0 { 0 -% in_half } else { in_half }) & 255
}

// Returns the low byte of an angle as a bearing, from -128 to 127.
pub inline fn bearing(angle: i16) -> i16 {
  claim result == i8.wrap(angle)

  (angle <<% 8) >> 8
}
