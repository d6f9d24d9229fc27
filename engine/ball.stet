// How the ball rolls and bounces.

import ./geometry { Length, Vector, cm }
import ./pitch {
  Side, ball_radius, goal_depth, goal_line, goal_post, has_room_for_ball, is_wholly_in_goal,
  post_radius, rim_width, robot_radius, scorer, side_board,
}

// Speeds are lengths per tick.
pub const top_speed = 12 * cm

// A tick is split into straight strides of about this length, so that a fast ball can't jump over a
// post or a robot.
pub const stride = ball_radius
pub const max_strides = top_speed / stride

// A bounce can speed the ball up in mid-tick. Even then no stride is longer than the ball is wide,
// so it's partly over a line at the end of one before it can be wholly over it.
pub const longest_stride = 2 * ball_radius

pub const rim_pull = cm / 8  // The speed that the rim adds in a tick, toward the middle.

// The sixteenths of its speed that the ball keeps. A robot is soft, so that it can take a pass.
pub const board_bounce = 12
pub const robot_bounce = 4

// Something round that the ball can hit.
pub data Disc { at: Vector, velocity: Vector = Vector {} }

pub type Ball { pub readonly at: Vector, pub readonly velocity: Vector }
  // The ball never goes through a board.
  claim has_room_for_ball(@at)

// Where the ball went during one tick.
pub type Path { corners: [Vector; max_strides + 1], strides: Int where 0 <= it <= max_strides }

internal fn Path.at_rest(at: Vector) -> Path { Path { corners: [at; max_strides + 1], strides: 0 } }

// The ball went in a straight line from each of these places to the next.
pub fn Path.points(self) -> [Vector] { @corners[..@strides + 1] }

// Says whether the whole ball got into the goal that `side` attacks. The corners are enough, since
// the ball is farthest along a straight stride at one of its ends.
pub spec fn Path.enters_goal(self, side: Side) -> Bool {
  any point in @points() { is_wholly_in_goal(point, side) }
}

internal fn Ball.new(at: Vector) -> Ball {
  require has_room_for_ball(at)

  Ball { at, velocity: Vector {} }
}

// Changes the ball's velocity, as far as its top speed allows.
internal fn Ball.push(edit self, change: Vector) {
  @velocity = @velocity.plus(change).limited_to(top_speed)
}

// Moves the ball through one tick. It stops the moment that it's in a goal, so nothing that would
// happen later in the tick can take the goal away.
internal fn Ball.roll(edit self, robots: [Disc]) -> Path {
  claim result.points().first() == old @at and result.points().last() == @at
  claim every side: Side { (scorer(@at) == side) == result.enters_goal(side) }

  var path = Path.at_rest(@at)
  strides = max(1, @strides_of(stride))
  while path.strides < strides and scorer(@at) is none {
    // This is why the referee only has to look at where the ball stopped.
    invariant every i in 0..path.strides { scorer(path.corners[i]) is none }

    @take_stride(@velocity.scaled(1, max(strides, @strides_of(longest_stride))), robots)
    path.strides += 1
    path.corners[path.strides] = @at
  }

  if scorer(@at) is none { @slow_down() } else { @velocity = Vector {} }
  path
}

// Returns how many strides the ball needs for a tick, if none goes more than `length` along an
// axis.
inline fn Ball.strides_of(self, length: Int) -> Int {
  max(@velocity.x.abs(), @velocity.y.abs()).ceil_div(length)
}

fn Ball.take_stride(edit self, step: Vector, robots: [Disc]) {
  moved = Disc { at: @at.plus(step), velocity: @velocity }

  // Each bounce is worked out from the same ball, so the robots' order makes no difference.
  var bounced = copy moved
  for robot in robots {
    bounce(edit bounced, moved, robot, robot_radius, robot_bounce)
  }

  post = Vector { x: moved.at.x.sign() * goal_line, y: moved.at.y.sign() * goal_post }
  if post.x != 0 and post.y != 0 {
    bounce(edit bounced, moved, Disc { at: post }, post_radius, board_bounce)
  }

  kept = inside_boards(bounced, was_in_mouth: @at.x.abs() + ball_radius > goal_line)
  self = Ball { at: kept.at, velocity: kept.velocity.limited_to(top_speed) }
}

// If `ball` overlaps the obstacle, adds the push that parts them to `bounced`.
inline fn bounce(edit bounced: Disc, ball: Disc, obstacle: Disc, radius: Length, sixteenths: Int) {
  apart = ball.at.minus(obstacle.at)
  reach = radius + ball_radius
  if not apart.is_shorter_than(reach) or apart == Vector {} { return }

  distance = apart.length()
  bounced.at = bounced.at.plus(apart.scaled(reach - distance, distance))
  closing_speed = obstacle.velocity.minus(ball.velocity).dot(apart) / distance
  if closing_speed > 0 {
    change = apart.scaled(closing_speed * (16 + sixteenths), distance * 16)
    bounced.velocity = bounced.velocity.plus(change)
  }
}

// A ball that's already in a goal's mouth meets the side of the goal. Any other ball that's wide of
// the mouth meets the end board.
fn inside_boards(ball: Disc, was_in_mouth: Bool) -> Disc {
  var x = ball.at.x, y = ball.at.y, vx = ball.velocity.x, vy = ball.velocity.y
  is_wide = not was_in_mouth and y.abs() + ball_radius > goal_post
  half_length = if is_wide { goal_line } else { goal_line + goal_depth }
  (x, vx) = rebound(x, vx, half_length - ball_radius)

  half_width = if x.abs() + ball_radius > goal_line { goal_post } else { side_board }
  (y, vy) = rebound(y, vy, half_width - ball_radius)
  Disc { at: Vector { x, y }, velocity: Vector { x: vx, y: vy } }
}

// Returns the ball's place and speed along one axis, between boards at `limit` and `-limit`.
fn rebound(place: Length, speed: Length, limit: Length) -> (Length, Length) {
  if place.abs() <= limit { return (place, speed) }

  is_outward = speed.sign() == place.sign()
  (place.sign() * limit, if is_outward { -speed * board_bounce / 16 } else { speed })
}

fn Ball.slow_down(edit self) {
  @velocity = @velocity.scaled(31, 32)
  @push(Vector { x: downhill(@at.x, goal_line), y: downhill(@at.y, side_board) })
}

fn downhill(place: Length, edge: Length) -> Length {
  if place.abs() + ball_radius > edge - rim_width { -place.sign() * rim_pull } else { 0 }
}
