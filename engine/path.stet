// The way that the ball goes in a tick, and the rules that each of its strides keeps.

import ./bounce { Disc, is_in_contact, overlap, squared_distance }
import ./geometry { Vector, cm }
import ./pitch {
  Side, ball_radius, goal_line, goal_post, has_room_for_ball, is_wholly_in_goal, post_near,
  post_radius, robot_radius, scorer, top_speed,
}

// A tick is split into straight strides of about this length, so that a fast ball can't jump over a
// post or a robot.
pub const stride = ball_radius
pub const max_strides = top_speed / stride

// A bounce can speed the ball up in mid-tick. Even then no stride is longer than the ball is wide,
// so it's partly over a line at the end of one before it can be wholly over it.
pub const longest_stride = 2 * ball_radius

// The ball's own movement in one stride, before any bounce.
pub data Step {
  x: i16 where -longest_stride <= it <= longest_stride = 0,
  y: i16 where -longest_stride <= it <= longest_stride = 0,
}

// Where the ball went during one tick. It took a step from each corner, and any bounces in that
// step left it at the next one.
pub type Path {
  internal readonly corners: [Vector; max_strides + 1],
  steps: [Step; max_strides] = [Step {}; max_strides],
  internal readonly strides: Int where 0 <= it <= max_strides = 0,
}

internal fn Path.at_rest(at: Vector) -> Path { Path { corners: [at; max_strides + 1] } }

internal fn Path.add(edit self, step: Step, to: Vector) {
  require @strides < max_strides

  @steps[@strides] = step
  @strides += 1
  @corners[@strides] = to
}

internal spec fn Path.then(self, step: Step, to: Vector) -> Path {
  if @strides == max_strides { return self }

  var path = self
  path.add(step, to)
  path
}

// The ball went in a straight line from each of these places to the next, unless a post turned it
// on the way.
pub fn Path.points(self) -> [Vector] { @corners[..@strides + 1] }

// Says whether the ball bounced or was pushed off a robot that ended this tick at `robot`.
internal fn Path.meets(self, robot: Vector) -> Bool {
  any i in 0..@strides {
    (from, step) = (@corners[i], @steps[i])
    is_in_contact(from.x + step.x - robot.x, from.y + step.y - robot.y, robot_radius)
  }
}

// Says whether the whole ball got into the goal that `side` attacks. The corners are enough, since
// the ball is farthest along a straight stride at one of its ends.
pub spec fn Path.enters_goal(self, side: Side) -> Bool {
  any point in @points() { is_wholly_in_goal(point, side) }
}

// Says that the ball got from one place to another in strides, and stopped as soon as it had
// scored.
internal spec fn Path.leads(self, from: Vector, to: Vector, robots: [Disc]) -> Bool {
  @corners[0] == from
    and @corners[@strides] == to
    and has_room_for_ball(to)
    and every i in 0..@strides {
      scorer(@corners[i]) is none and is_stride(@corners[i], @steps[i], @corners[i + 1], robots)
    }
}

// The rule for a stride. No bounce takes away a goal, and with no robot or post nearby, only the
// boards can keep the ball from the end of its step.
pub spec fn is_stride(from: Vector, step: Step, to: Vector, robots: [Disc]) -> Bool {
  if not has_room_for_ball(from) { return false }

  end = Vector { x: from.x + step.x, y: from.y + step.y }
  (scorer(end) is none or scorer(to) == scorer(end))
    and if is_clear_of_posts(from) and is_clear(end, robots) {
      if has_room_for_ball(end) { to == end } else { is_between(to, from, end) }
    }
}

pub spec fn is_clear(ball: Vector, robots: [Disc]) -> Bool {
  is_clear_of_posts(ball)
    and every robot in robots { squared_distance(ball, robot.at) >= (10 * cm) * (10 * cm) }
}

pub spec fn is_clear_of_posts(ball: Vector) -> Bool {
  (ball.x.abs() - goal_line).abs() >= 3 * cm or (ball.y.abs() - goal_post).abs() >= 3 * cm
}

pub spec fn is_between(point: Vector, a: Vector, b: Vector) -> Bool {
  min(a.x, b.x) <= point.x <= max(a.x, b.x) and min(a.y, b.y) <= point.y <= max(a.y, b.y)
}

// Says that no bounce moved the ball farther than it had run into things, but for a post turning
// its step.
internal spec fn Path.has_no_jumps(self, robots: [Disc]) -> Bool {
  every i in 0..@strides { is_no_jump(@corners[i], @steps[i], @corners[i + 1], robots) }
}

pub spec fn is_no_jump(from: Vector, step: Step, to: Vector, robots: [Disc]) -> Bool {
  if not has_room_for_ball(from) { return false }

  end = Vector { x: from.x + step.x, y: from.y + step.y }
  (x, y) = ((to.x - from.x).abs(), (to.y - from.y).abs())
  in_robots = robots.sum(robot => overlap(end, robot.at, robot_radius))
  in_post = overlap(end, post_near(end), post_radius)
  if scorer(end) is none and in_post + overlap(from, post_near(end), post_radius) > 0 {
    max(x, y) <= turned_reach(from, end) + in_robots
  } else {
    x <= step.x.abs() + in_robots + in_post and y <= step.y.abs() + in_robots + in_post
  }
}

// How far along an axis a stride can take the ball, if a post turns it. Rounding may put the ball
// two units into the post as they meet, and a robot may have pressed it in before that.
pub spec fn turned_reach(from: Vector, end: Vector) -> Int {
  (end.x - from.x).abs()
    + (end.y - from.y).abs()
    + max(2, overlap(from, post_near(end), post_radius))
}
