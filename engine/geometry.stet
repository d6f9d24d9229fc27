// Fixed-point lengths, angles and vectors.
//
// Lengths round toward zero here, and never down. So turning the table around turns every
// answer around exactly, and neither team gains from the rounding.

import math { tau }

pub const cm = 128  // Lengths are counted in 128ths of a centimeter.

// The limit is more than the table's length, and small enough to square a product of two lengths.
const longest = 256 * cm

pub type Length = Int where -longest <= it <= longest

// A place, measured from the center spot, or a movement.
pub data Vector { x: Length = 0, y: Length = 0 }

// A direction in 256ths of a turn, counterclockwise from the x axis.
pub type Angle = u8

pub const half_turn: Angle = 128

const sine_scale = 1 << 14

type Sine = Int where -sine_scale <= it <= sine_scale

const sines = sine_table()
const arctangents = arctangent_table()

fn sine_table() -> [Sine; 256] {
  var values: [Sine; 256] = [0; 256]
  for i in 0..256 {
    values[i] = rounded(F64(sine_scale) * (tau * F64(i) / 256.0).sin(), -sine_scale, sine_scale)
  }

  values
}

// Returns the angles whose tangents are 0, 1/256, 2/256 and so on up to 1.
fn arctangent_table() -> [Angle; 257] {
  var angles: [Angle; 257] = [0; 257]
  for i in 0..=256 {
    angles[i] = u8(rounded(F64(i).atan2(256.0) * 256.0 / tau, 0, 32))
  }

  angles
}

// This only runs as the package is built.
fn rounded(x: F64, low: Int, high: Int) -> Int {
  require low <= high

  claim low <= result <= high

  x.round().to_int(low, high) else panic("a table's entries are small")
}

pub fn Vector.plus(self, other: Vector) -> Vector {
  require -longest <= @x + other.x <= longest, -longest <= @y + other.y <= longest

  Vector { x: @x + other.x, y: @y + other.y }
}

pub fn Vector.minus(self, other: Vector) -> Vector {
  require -longest <= @x - other.x <= longest, -longest <= @y - other.y <= longest

  Vector { x: @x - other.x, y: @y - other.y }
}

pub fn Vector.opposite(self) -> Vector { Vector { x: -@x, y: -@y } }

// Says that neither of its parts is beyond a limit.
pub inline fn Vector.is_within(self, limit: Int) -> Bool {
  @x <= limit and -@x <= limit and @y <= limit and -@y <= limit
}

// Returns `amount` times a fraction from -1 to 1.
pub inline fn share(part: Int, whole: Int, amount: Int) -> Int {
  proved require part.abs() <= whole, 0 < whole <= 1 << 30, 0 <= amount <= 1 << 30
  claim if part < 0 { -amount <= result <= 0 } else { 0 <= result <= amount }
  claim if part == 0 { result == 0 }
  claim result.abs() * whole <= part.abs() * amount

  part * amount / whole
}

pub fn Vector.dot(self, other: Vector) -> Int { @x * other.x + @y * other.y }

// This is positive when `other` points to the left of `self`.
pub fn Vector.cross(self, other: Vector) -> Int { @x * other.y - @y * other.x }

pub fn Vector.length_squared(self) -> Int { @x * @x + @y * @y }

pub fn Vector.length(self) -> Int {
  claim @is_within(result) and result <= 46_340
  claim result == (@x * @x + @y * @y).isqrt()

  @length_squared().isqrt()
}

pub fn Vector.is_shorter_than(self, limit: Length) -> Bool { @length_squared() < limit * limit }

// Shortens a vector, if it has to, so that it's no longer than `limit`.
pub inline fn limited(x: Int, y: Int, limit: Length) -> Vector {
  require x.abs() <= 1 << 28, y.abs() <= 1 << 28, limit >= 0
  claim result.is_within(limit) and result.length_squared() <= limit * limit
  claim if x * x + y * y <= limit * limit { result.x == x and result.y == y }

  squared = x * x + y * y
  if squared <= limit * limit { return Vector { x, y } }

  beyond = squared.isqrt() + 1
  short = Vector { x: share(x, beyond, limit), y: share(y, beyond, limit) }
  proof is_no_longer(short.x.abs(), short.y.abs(), x.abs(), y.abs(), beyond, limit)
  short
}

// (a, b) is at most (x, y) times `limit / whole`.
proof fn is_no_longer(a: Int, b: Int, x: Int, y: Int, whole: Int, limit: Int) {
  require a >= 0, b >= 0, x >= 0, y >= 0, whole > 0, limit >= 0
  require a * whole <= x * limit, b * whole <= y * limit, x * x + y * y <= whole * whole
  claim a * a + b * b <= limit * limit

  prove (a * whole) * (a * whole) <= (x * limit) * (x * limit)
  prove (b * whole) * (b * whole) <= (y * limit) * (y * limit)
  prove (x * x + y * y) * (limit * limit) <= (whole * whole) * (limit * limit)
}

pub fn Vector.limited_to(self, limit: Length) -> Vector {
  require limit >= 0
  claim result.is_within(limit)

  limited(@x, @y, limit)
}

// Returns the vector that points along `angle`. A negative length points the other way.
pub fn toward(angle: Angle, length: Length) -> Vector {
  claim result.is_within(length.abs())

  Vector { x: sines[angle +% 64] * length / sine_scale, y: sines[angle] * length / sine_scale }
}

// Returns the vector's direction, to within two thirds of a step. The zero vector's is 0.
pub fn Vector.angle(self) -> Angle {
  across = @x.abs()
  up = @y.abs()
  if across == 0 and up == 0 { return 0 }

  in_quadrant = if up <= across { arctangent(up, across) } else { 64 -% arctangent(across, up) }
  in_half = if @x < 0 { half_turn -% in_quadrant } else { in_quadrant }
  if @y < 0 { 0 -% in_half } else { in_half }
}

pub fn arctangent(rise: Length, run: Length) -> Angle {
  require 0 <= rise <= run, run > 0

  arctangents[(rise * 256 + run / 2) / run]
}

// Returns the shortest turn from one direction to another. A turn to the left is positive.
pub fn swing(from: Angle, to: Angle) -> i8 { i8.wrap(to -% from) }
