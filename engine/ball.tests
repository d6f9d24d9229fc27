import ./geometry { Angle, toward }
import ./helpers { place, rolling }

type Speed = Int where 0 <= it <= top_speed

// A place on the flat part of the table.
data Spot { x: Int where -114 * cm <= it <= 114 * cm, y: Int where -74 * cm <= it <= 74 * cm }

fn Spot.place(self) -> Vector { Vector { x: @x, y: @y } }

// Rolls the ball for long enough to stop, and returns who scored.
fn roll_out(edit ball: Ball, robots: [Disc] = []) -> Side? {
  for _ in 0..400 { _ = ball.roll(robots) }
  scorer(ball.at)
}

test "a ball slows down and stops" {
  var ball = rolling(place(0, 0), place(2, 0))
  expect ball.roll([]).points() == [place(0, 0), place(2, 0)]
  expect roll_out(edit ball) is none
  expect ball.velocity == Vector {} and 50 * cm < ball.at.x < 64 * cm
}

test "a shot that crosses the line between ticks stops there" {
  var ball = rolling(place(119, 0), place(12, 0))
  expect ball.roll([]).points() == [place(119, 0), place(121, 0), place(123, 0)]
  expect scorer(ball.at) == :home
}

test "a slanting shot scores, though it would be wide of the post by the next tick" {
  var ball = rolling(place(121, 20), place(8, 8))
  _ = ball.roll([])
  expect scorer(ball.at) == :home
}

test "a ball that gets only partly over the line rolls back out" {
  var ball = rolling(place(120, 0), Vector { x: cm / 2 }), farthest = 0
  for _ in 0..100 {
    _ = ball.roll([])
    farthest = max(farthest, ball.at.x)
  }

  expect 121 * cm < farthest <= 122 * cm
  expect ball.at.x < 116 * cm
}

test "a shot that's wide, or straight at the post, comes back" {
  var ball = rolling(place(100, each(26, 29, 30, 60, -26, -40)), place(12, 0))
  for _ in 0..4 { _ = ball.roll([]) }
  expect ball.velocity.x < 0 and ball.at.x < 118 * cm
}

test "a shot can go in off the post" {
  var ball = rolling(Vector { x: 100 * cm, y: 23 * cm + cm / 2 }, place(12, 0))
  expect roll_out(edit ball) == :home
  expect ball.at.y < 23 * cm
}

test "the hardest shot can't pass through a keeper" {
  keeper = Disc { at: place(109, 0) }
  var ball = rolling(place(each(76..100), 0), place(12, 0))
  expect roll_out(edit ball, [keeper]) is none
  expect ball.at.x <= 100 * cm
}

test "a moving robot knocks the ball ahead of it" {
  var ball = Ball.new(place(0, 0))
  _ = ball.roll([Disc { at: place(-8, 0), velocity: place(2, 0) }])
  expect ball.at == place(1, 0) and ball.velocity.x > 2 * cm and ball.velocity.y == 0
}

test "a ball in a corner rolls out of it" {
  var ball = Ball.new(place(118, -78))
  expect roll_out(edit ball) is none
  expect ball.at.x < 110 * cm and ball.at.y > -70 * cm
}

test "a ball stays on the table and never jumps" (start: Spot, angle: Angle, speed: Speed) {
  var ball = rolling(start.place(), toward(angle, speed))
  for _ in 0..60 {
    path = ball.roll([])
    points = path.points()
    for i in 1..points.size {
      expect has_room_for_ball(points[i])
      expect points[i].minus(points[i - 1]).is_shorter_than(2 * ball_radius)
    }
  }
}

test "a ball behaves the same at both ends" (start: Spot, angle: Angle, speed: Speed, a: Spot) {
  robots = [Disc { at: a.place() }, Disc { at: start.place().plus(toward(angle, 12 * cm)) }]
  turned = robots.reversed().map(robot => Disc { at: robot.at.opposite() })
  var ball = rolling(start.place(), toward(angle, speed))
  var twin = rolling(ball.at.opposite(), ball.velocity.opposite())
  for _ in 0..60 {
    _ = ball.roll(robots)
    _ = twin.roll(turned)
    expect twin.at == ball.at.opposite()
  }
}

test "a ball that's knocked across the line in mid-tick isn't taken for wide" {
  // Half a tick at its new speed would take it wholly into the goal, and on to beyond the post.
  var ball = rolling(Vector { x: 115 * cm, y: 20 * cm + 100 }, place(-3, 0))
  robot = Disc { at: Vector { x: 109 * cm, y: 19 * cm + 40 }, velocity: place(9, 3) }
  _ = ball.roll([robot])
  expect roll_out(edit ball) == :home
}

test "a path meets the robot that it glances off, and not one that it just misses" {
  (y, is_met) = each((8, true), (9, false))
  var ball = rolling(place(0, 0), place(12, 0))
  expect ball.roll([Disc { at: place(6, y) }]).meets(place(6, y)) == is_met
  expect not touches(ball.at, place(6, y), robot_radius)
}

test "a robot that a path doesn't meet makes no difference" (a: Angle, b: Angle, speed: Speed) {
  robot = Disc { at: toward(a, each(8, 9, 12, 16) * cm), velocity: toward(b, 3 * cm) }
  var ball = rolling(place(0, 0), toward(b, speed)), alone = copy ball
  path = ball.roll([robot])
  free_path = alone.roll([])
  expect path.meets(robot.at) == free_path.meets(robot.at)
  if not path.meets(robot.at) { expect ball == alone and path == free_path }
}
