test "sines and cosines are the plain ones" (size: i16, turns: i8) {
  for angle in 0..256 {
    plain = toward(u8(angle), size)
    wound = i16(256 * Int(turns) + angle)
    expect cosine(wound, size) == i16.wrap(plain.x) and sine(wound, size) == i16.wrap(plain.y)
  }
}

test "directions and lengths are the plain ones" (x: i16, y: i16) {
  expect direction(x, y) == Vector { x, y }.angle()
  expect length(x, y) == Vector { x, y }.length()
}

test "every tangent has the plain angle" {
  run = each(256, 1000, 32768)
  for rise in 0..=run {
    expect direction(i16(-run), i16(-rise)) == Vector { x: -run, y: -rise }.angle()
  }
}

test "a length is right on either side of a square" {
  for x in -32768..=0 {
    for y in [0, 1, (-2 * x).isqrt(), 32767] {
      expect length(i16(x), i16(y)) == Vector { x, y }.length()
    }
  }

  expect length(-32768, -32768) == 46340
}

test "a small root is right on either side of a square" {
  for root in 1..2048 {
    expect small_root(i32(root * root)) == root
    expect small_root(i32(root * root + 2 * root)) == root
  }
}

test "division is a program's" (a: i16, b: i16) {
  expect divide(a, b) == if b == 0 { 0 } else { i16.wrap(Int(a) / b) }
}

expect divide(-32768, -1) == -32768 and divide(0, 0) == 0
expect bearing(200) == -56 and bearing(-129) == 127
