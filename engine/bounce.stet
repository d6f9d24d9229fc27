// How the ball comes off something round, which is a robot or a post.

import ./boards { board_bounce }
import ./geometry { Length, Vector, cm, share }
import ./pitch { ball_radius, goal_line, robot_radius, top_speed }

// The sixteenths of its speed that the ball keeps. A robot is soft, so that it can take a pass.
pub const robot_bounce = 4

// Something round that the ball can hit.
pub data Disc { at: Vector, velocity: Vector = Vector {} }

// A ball in the middle of a stride. Its bounces can add up to more than a Vector holds.
pub data Motion { x: Int, y: Int, vx: Int, vy: Int }

pub const max_change = 1 << 22  // More than one bounce can add to the ball's speed.

pub spec fn Motion.is_within(self, limit: Int) -> Bool {
  @x.abs() <= limit and @y.abs() <= limit and @vx.abs() <= limit and @vy.abs() <= limit
}

pub inline fn Motion.add(edit self, change: Motion) {
  self = Motion { x: @x + change.x, y: @y + change.y, vx: @vx + change.vx, vy: @vy + change.vy }
}

pub spec fn squared_distance(a: Vector, b: Vector) -> Int {
  (a.x - b.x) * (a.x - b.x) + (a.y - b.y) * (a.y - b.y)
}

pub spec fn overlap(ball: Vector, obstacle: Vector, radius: Int) -> Int {
  claim result >= 0

  max(0, radius + ball_radius - squared_distance(ball, obstacle).isqrt())
}

// A ball that's right on an obstacle's center has no way to be pushed, so that doesn't count.
pub inline fn touches(ball: Vector, obstacle: Vector, radius: Length) -> Bool {
  claim result
    == (0 < squared_distance(ball, obstacle) < (radius + ball_radius) * (radius + ball_radius))

  is_in_contact(ball.x - obstacle.x, ball.y - obstacle.y, radius)
}

// The ball's place is measured from the obstacle's center.
pub inline fn is_in_contact(x: Int, y: Int, radius: Length) -> Bool {
  proved require x.abs() <= 1 << 20, y.abs() <= 1 << 20

  0 < x * x + y * y < (radius + ball_radius) * (radius + ball_radius)
}

// Returns the push that parts the ball from an obstacle that it touches.
pub fn bounce(ball: Disc, obstacle: Disc, radius: Length, sixteenths: Int) -> Motion {
  proved require touches(ball.at, obstacle.at, radius)
  proved require 0 <= radius <= robot_radius, 0 <= sixteenths <= 16
  proved require ball.at.is_within(132 * cm), obstacle.at.is_within(goal_line)
  proved require ball.velocity.is_within(top_speed), obstacle.velocity.is_within(220 * cm)
  spec depth = overlap(ball.at, obstacle.at, radius)
  claim result.x.abs() <= depth and result.y.abs() <= depth and result.is_within(max_change)
  claim if ball.at.x > obstacle.at.x { result.x >= 0 } else { result.x <= 0 }

  // A post can turn the ball's speed from one axis to the other, but can't add to it.
  claim if obstacle.velocity == Vector {}
      and sixteenths == board_bounce
      and radius >= cm
      and depth <= cm {
    max((ball.velocity.x + result.vx).abs(), (ball.velocity.y + result.vy).abs())
      <= ball.velocity.x.abs() + ball.velocity.y.abs()
  }

  apart = ball.at.minus(obstacle.at)
  reach = radius + ball_radius
  distance = apart.length()
  closing = obstacle.velocity.minus(ball.velocity)
  prove (closing.x * apart.x).abs() <= 232 * cm * distance
  prove (closing.y * apart.y).abs() <= 232 * cm * distance
  closing_speed = max(0, closing.dot(apart) / distance)
  prove closing_speed <= 464 * cm
  change = closing_speed * (16 + sixteenths)
  prove if obstacle.velocity == Vector {} and sixteenths == board_bounce and distance >= cm {
    max(
      (ball.velocity.x + share(apart.x, distance * 16, change)).abs(),
      (ball.velocity.y + share(apart.y, distance * 16, change)).abs(),
    ) <= ball.velocity.x.abs() + ball.velocity.y.abs()
  } by {
    only_turns(ball.velocity.x, ball.velocity.y, apart.x, apart.y, distance, closing_speed)
    only_turns(ball.velocity.y, ball.velocity.x, apart.y, apart.x, distance, closing_speed)
  }

  Motion {
    x: share(apart.x, distance, reach - distance),
    y: share(apart.y, distance, reach - distance),
    vx: share(apart.x, distance * 16, change),
    vy: share(apart.y, distance * 16, change),
  }
}

// A ball at (x, y) from a post has the velocity (u, v), and closes on it at `speed`. Its bounce
// leaves at most all of u along x, and turns less than all of v that way.
proof fn only_turns(u: Int, v: Int, x: Int, y: Int, distance: Int, speed: Int) {
  require distance >= cm, x.abs() <= distance, x * x + y * y < (distance + 1) * (distance + 1)
  require 0 <= speed * distance <= max(0, -u * x - v * y)
  claim (u + x * (speed * 28) / (distance * 16)).abs() <= u.abs() + v.abs()

  spec square = distance * distance
  prove x * x <= square
  prove 2 * (x * y).abs() <= x * x + y * y
  prove 7 * (x * y).abs() <= 4 * square
  prove (7 * v * (x * y)).abs() <= 4 * square * v.abs()
  prove (u * (4 * square - 7 * x * x)).abs() <= 4 * square * u.abs()
  spec into = max(0, -u * x - v * y)
  prove if x >= 0 {
    0 <= x * (speed * distance) <= x * into
  } else {
    x * into <= x * (speed * distance) <= 0
  }

  prove (4 * square * u + 7 * x * (speed * distance)).abs() <= 4 * square * (u.abs() + v.abs())
}
