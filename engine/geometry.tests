test toward {
  0, 100   => Vector { x: 100, y: 0 }
  64, 100  => Vector { x: 0, y: 100 }
  32, 1000 => Vector { x: 707, y: 707 }
  0, -100  => Vector { x: -100, y: 0 }
}

test swing {
  10, 30 => 20
  250, 4 => 10
  4, 250 => -10
  0, 128 => -128
}

expect Vector { x: 300, y: -400 }.length() == 500
expect Vector {}.angle() == 0

test "a direction comes back from its vector" {
  for angle in 0..256 { expect toward(u8(angle), 100 * cm).angle() == angle }
}

test "an angle is close to the true one" (v: Vector) {
  exact = F64(v.y).atan2(F64(v.x)) * 256.0 / tau
  error = (F64(v.angle()) - exact) / 256.0
  expect (error - error.round()).abs() * 256.0 < 0.67
}

test "half a turn reverses a vector exactly" (length: Length) {
  for step in 0..256 {
    angle = u8(step)
    expect toward(angle +% half_turn, length) == toward(angle, length).opposite()
  }
}

test "a reversed vector's angle is exactly half a turn away" (v: Vector) {
  if v != Vector {} { expect v.opposite().angle() == v.angle() +% half_turn }
}

test "a limited vector is within its limit" (v: Vector, limit: u8) {
  expect v.limited_to(limit).length_squared() <= Int(limit) * limit
}
