// How the ball comes off something round, such as a robot. posts.stet builds on this.

import ./geometry { Length, Vector, cm, share }
import ./pitch { ball_radius, robot_radius, top_speed }

// The sixteenths of its speed into a robot that the ball keeps. It's soft, so it can take a pass.
pub const robot_bounce = 4

// A robot or the ball, as a bounce sees it.
pub data Disc { at: Vector, velocity: Vector = Vector {} }

// A ball in the middle of a stride, or what a bounce adds to one. Bounces can add up to more than a
// Vector holds.
pub data Motion { x: Int, y: Int, vx: Int, vy: Int }

pub const max_change = 1 << 22  // More than one bounce can add to the ball's speed.

pub spec fn Motion.is_within(self, limit: Int) -> Bool {
  @x.abs() <= limit and @y.abs() <= limit and @vx.abs() <= limit and @vy.abs() <= limit
}

pub inline fn Motion.add(edit self, change: Motion) {
  proved require @is_within(1 << 28), change.is_within(1 << 28)

  self = Motion { x: @x + change.x, y: @y + change.y, vx: @vx + change.vx, vy: @vy + change.vy }
}

pub spec fn squared_distance(a: Vector, b: Vector) -> Int {
  (a.x - b.x) * (a.x - b.x) + (a.y - b.y) * (a.y - b.y)
}

// Returns how far the ball has run into an obstacle.
pub spec fn overlap(ball: Vector, obstacle: Vector, radius: Int) -> Int {
  claim result >= 0

  max(0, radius + ball_radius - squared_distance(ball, obstacle).isqrt())
}

// A ball that's right on an obstacle's center has no way to be pushed, so that doesn't count.
pub inline fn touches(ball: Vector, obstacle: Vector, radius: Length) -> Bool {
  claim result
    == (0 < squared_distance(ball, obstacle) < (radius + ball_radius) * (radius + ball_radius))

  is_in_contact(ball.x - obstacle.x, ball.y - obstacle.y, radius)
}

// The ball's place is measured from the obstacle's center.
pub inline fn is_in_contact(x: Int, y: Int, radius: Length) -> Bool {
  proved require x.abs() <= 1 << 20, y.abs() <= 1 << 20

  0 < x * x + y * y < (radius + ball_radius) * (radius + ball_radius)
}

// The line from the center of an obstacle to that of a ball that touches it. A bounce acts along
// it.
pub data Contact { apart: Vector, distance: Int, depth: Int }
  where apart.is_within(distance), distance > 0, depth >= 0, distance + depth <= 9 * cm

pub inline fn Contact.between(ball: Vector, obstacle: Vector, radius: Length) -> Contact {
  proved require touches(ball, obstacle, radius), 0 <= radius <= robot_radius
  claim result.depth == overlap(ball, obstacle, radius)

  apart = ball.minus(obstacle)
  distance = apart.length()
  Contact { apart, distance, depth: radius + ball_radius - distance }
}

// Returns the move that takes the ball back out of the obstacle.
pub inline fn Contact.push_out(self) -> (Int, Int) {
  claim result.0.abs() <= @depth and result.1.abs() <= @depth
  claim if @apart.x > 0 { result.0 >= 0 } else { result.0 <= 0 }

  (share(@apart.x, @distance, @depth), share(@apart.y, @distance, @depth))
}

// Returns how much of a movement goes straight into the obstacle.
pub inline fn Contact.inward(self, movement: Vector) -> Int {
  proved require movement.is_within(232 * cm)
  claim 0 <= result <= 464 * cm

  max(0, -movement.dot(@apart) / @distance)
}

// Returns what a bounce adds to a movement, which is measured as if the obstacle stood still. The
// part that goes into the obstacle is undone, and some sixteenths of it come back out.
pub inline fn Contact.deflection(self, movement: Vector, sixteenths: Int) -> (Int, Int) {
  proved require movement.is_within(232 * cm), 0 <= sixteenths <= 16
  claim result.0.abs() <= max_change and result.1.abs() <= max_change

  change = @inward(movement) * (16 + sixteenths)
  (share(@apart.x, @distance * 16, change), share(@apart.y, @distance * 16, change))
}

// Returns what a robot does to a ball that touches it.
pub fn bounce_off_robot(ball: Disc, robot: Disc) -> Motion {
  proved require touches(ball.at, robot.at, robot_radius)
  proved require ball.velocity.is_within(top_speed), robot.velocity.is_within(220 * cm)
  spec depth = overlap(ball.at, robot.at, robot_radius)
  claim result.x.abs() <= depth and result.y.abs() <= depth and result.is_within(max_change)

  contact = Contact.between(ball.at, robot.at, robot_radius)
  (x, y) = contact.push_out()
  (vx, vy) = contact.deflection(ball.velocity.minus(robot.velocity), robot_bounce)
  Motion { x, y, vx, vy }
}
