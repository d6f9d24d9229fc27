// How the ball rolls and bounces.

import ./geometry { Length, Vector, cm, limited, share }
import ./pitch {
  Side, ball_radius, goal_depth, goal_line, goal_post, has_room_for_ball, is_wholly_in_goal,
  player_count, post_radius, rim_width, robot_radius, scorer, side_board,
}
import ./robot { is_on_table }

// Speeds are lengths per tick.
pub const top_speed = 12 * cm

// A tick is split into straight strides of about this length, so that a fast ball can't jump over a
// post or a robot.
pub const stride = ball_radius
pub const max_strides = top_speed / stride

// A bounce can speed the ball up in mid-tick. Even then no stride is longer than the ball is wide,
// so it's partly over a line at the end of one before it can be wholly over it.
pub const longest_stride = 2 * ball_radius

pub const rim_pull = cm / 8  // The speed that the rim adds in a tick, toward the middle.

// The sixteenths of its speed that the ball keeps. A robot is soft, so that it can take a pass.
pub const board_bounce = 12
pub const robot_bounce = 4

// Something round that the ball can hit.
pub data Disc { at: Vector, velocity: Vector = Vector {} }

pub type Ball { pub readonly at: Vector, pub readonly velocity: Vector }
  // The ball never goes through a board.
  claim has_room_for_ball(@at)
  claim @velocity.is_within(top_speed) and @velocity.length_squared() <= top_speed * top_speed

// The ball's own movement in one stride, before any bounce.
pub data Step {
  x: i16 where -longest_stride <= it <= longest_stride = 0,
  y: i16 where -longest_stride <= it <= longest_stride = 0,
}

// Where the ball went during one tick. It took a step from each corner, and any bounces in that
// step left it at the next one.
pub type Path {
  corners: [Vector; max_strides + 1],
  steps: [Step; max_strides] = [Step {}; max_strides],
  internal readonly strides: Int where 0 <= it <= max_strides = 0,
}

internal fn Path.at_rest(at: Vector) -> Path { Path { corners: [at; max_strides + 1] } }

internal fn Path.add(edit self, step: Step, to: Vector) {
  require @strides < max_strides

  @steps[@strides] = step
  @strides += 1
  @corners[@strides] = to
}

internal spec fn Path.then(self, step: Step, to: Vector) -> Path {
  if @strides == max_strides { return self }

  var path = self
  path.add(step, to)
  path
}

// The ball went in a straight line from each of these places to the next, unless a post turned it
// on the way.
pub fn Path.points(self) -> [Vector] { @corners[..@strides + 1] }

// Says whether the ball bounced or was pushed off a robot that ended this tick at `robot`.
internal fn Path.meets(self, robot: Vector) -> Bool {
  any i in 0..@strides {
    (from, step) = (@corners[i], @steps[i])
    is_in_contact(from.x + step.x - robot.x, from.y + step.y - robot.y, robot_radius)
  }
}

// Says whether the whole ball got into the goal that `side` attacks. The corners are enough, since
// the ball is farthest along a straight stride at one of its ends.
pub spec fn Path.enters_goal(self, side: Side) -> Bool {
  any point in @points() { is_wholly_in_goal(point, side) }
}

// Says that the ball got from one place to another in strides, and stopped as soon as it had
// scored.
internal spec fn Path.leads(self, from: Vector, to: Vector, robots: [Disc]) -> Bool {
  @corners[0] == from
    and @corners[@strides] == to
    and has_room_for_ball(to)
    and every i in 0..@strides {
      scorer(@corners[i]) is none and is_stride(@corners[i], @steps[i], @corners[i + 1], robots)
    }
}

// The rule for a stride. No bounce takes away a goal, and with no robot or post nearby, only the
// boards can keep the ball from the end of its step.
pub spec fn is_stride(from: Vector, step: Step, to: Vector, robots: [Disc]) -> Bool {
  if not has_room_for_ball(from) { return false }

  end = Vector { x: from.x + step.x, y: from.y + step.y }
  (scorer(end) is none or scorer(to) == scorer(end))
    and if is_clear_of_posts(from) and is_clear(end, robots) {
      if has_room_for_ball(end) { to == end } else { is_between(to, from, end) }
    }
}

pub spec fn is_clear(ball: Vector, robots: [Disc]) -> Bool {
  is_clear_of_posts(ball)
    and every robot in robots { squared_distance(ball, robot.at) >= (10 * cm) * (10 * cm) }
}

spec fn is_clear_of_posts(ball: Vector) -> Bool {
  (ball.x.abs() - goal_line).abs() >= 3 * cm or (ball.y.abs() - goal_post).abs() >= 3 * cm
}

spec fn squared_distance(a: Vector, b: Vector) -> Int {
  (a.x - b.x) * (a.x - b.x) + (a.y - b.y) * (a.y - b.y)
}

pub spec fn is_between(point: Vector, a: Vector, b: Vector) -> Bool {
  min(a.x, b.x) <= point.x <= max(a.x, b.x) and min(a.y, b.y) <= point.y <= max(a.y, b.y)
}

// Says that no bounce moved the ball farther than it had run into things, but for a post turning
// its step.
internal spec fn Path.has_no_jumps(self, robots: [Disc]) -> Bool {
  every i in 0..@strides { is_no_jump(@corners[i], @steps[i], @corners[i + 1], robots) }
}

spec fn is_no_jump(from: Vector, step: Step, to: Vector, robots: [Disc]) -> Bool {
  if not has_room_for_ball(from) { return false }

  end = Vector { x: from.x + step.x, y: from.y + step.y }
  (x, y) = ((to.x - from.x).abs(), (to.y - from.y).abs())
  in_robots = robots.sum(robot => overlap(end, robot.at, robot_radius))
  in_post = overlap(end, post_near(end), post_radius)
  if scorer(end) is none and in_post + overlap(from, post_near(end), post_radius) > 0 {
    max(x, y) <= turned_reach(from, end) + in_robots
  } else {
    x <= step.x.abs() + in_robots + in_post and y <= step.y.abs() + in_robots + in_post
  }
}

// How far along an axis a stride can take the ball, if a post turns it. Rounding may put the ball
// two units into the post as they meet, and a robot may have pressed it in before that.
spec fn turned_reach(from: Vector, end: Vector) -> Int {
  (end.x - from.x).abs()
    + (end.y - from.y).abs()
    + max(2, overlap(from, post_near(end), post_radius))
}

spec fn overlap(ball: Vector, obstacle: Vector, radius: Int) -> Int {
  claim result >= 0

  max(0, radius + ball_radius - squared_distance(ball, obstacle).isqrt())
}

// Says that these could be the robots of a match.
pub spec fn are_robots(robots: [Disc]) -> Bool {
  robots.size <= player_count
    and every robot in robots { is_on_table(robot.at) and robot.velocity.is_within(220 * cm) }
}

internal fn Ball.new(at: Vector) -> Ball {
  require has_room_for_ball(at)

  Ball { at, velocity: Vector {} }
}

internal spec fn Ball.is_on_the_spot(self) -> Bool { @at == Vector {} and @velocity == Vector {} }

// Changes the ball's velocity, as far as its top speed allows.
internal fn Ball.push(edit self, change: Vector) {
  claim @at == old @at
  claim if change == Vector {} { self == old self }

  @velocity = limited(@velocity.x + change.x, @velocity.y + change.y, top_speed)
}

// Moves the ball through one tick. It stops the moment that it's in a goal, so nothing that would
// happen later in the tick can take the goal away.
internal fn Ball.roll(edit self, robots: [Disc]) -> Path {
  proved require are_robots(robots)
  claim result.points().first() == old @at and result.points().last() == @at
  claim every side: Side { (scorer(@at) == side) == result.enters_goal(side) }
  claim result.leads(old @at, @at, robots) and result.has_no_jumps(robots)
  claim if (old self).is_on_the_spot() {
    @is_on_the_spot() or any robot in robots { result.meets(robot.at) }
  }

  var path = Path.at_rest(@at)
  strides = strides_for(@velocity)
  for taken in 0..strides {
    invariant path.strides == taken

    // This is why the referee only has to look at where the ball stopped.
    invariant every i in 0..path.strides { scorer(path.corners[i]) is none }
    invariant path.leads(old @at, @at, robots) and path.has_no_jumps(robots)
    invariant if (old self).is_on_the_spot() {
      @is_on_the_spot() or any robot in robots { path.meets(robot.at) }
    }

    if scorer(@at) is not none { break }
    step = step_of(@velocity, strides)
    @take_stride(step, robots)
    path.add(step, @at)
  }

  if scorer(@at) is none { @slow_down() } else { @velocity = Vector {} }
  path
}

// Returns the ball a tick later, if kicks add this to its velocity first.
internal fn Ball.after_tick(self, kicks: Vector, robots: [Disc]) -> (Ball, Path) {
  proved require are_robots(robots)
  claim result.1.points().first() == @at and result.1.points().last() == result.0.at
  claim every side: Side { (scorer(result.0.at) == side) == result.1.enters_goal(side) }
  claim result.1.leads(@at, result.0.at, robots) and result.1.has_no_jumps(robots)
  claim if @is_on_the_spot() and kicks == Vector {} {
    result.0.is_on_the_spot() or any robot in robots { result.1.meets(robot.at) }
  }

  var ball = copy self
  ball.push(kicks)
  path = ball.roll(robots)
  (ball, path)
}

pub type Strides = Int where 1 <= it <= max_strides

// Returns how many strides a tick has, if the ball begins it with this velocity.
pub inline fn strides_for(velocity: Vector) -> Strides {
  proved require velocity.is_within(top_speed)

  max(1, strides_of(velocity, stride))
}

// Returns the ball's next step in such a tick. A bounce may have changed its velocity since then.
pub fn step_of(velocity: Vector, strides: Strides) -> Step {
  proved require velocity.is_within(top_speed)

  parts = max(strides, strides_of(velocity, longest_stride))
  Step { x: i16(velocity.x / parts), y: i16(velocity.y / parts) }
}

// Returns how many strides a tick needs, if none goes more than `length` along an axis.
inline fn strides_of(velocity: Vector, length: Int) -> Int {
  max(velocity.x.abs(), velocity.y.abs()).ceil_div(length)
}

// A ball in the middle of a stride. Its bounces can add up to more than a Vector holds.
data Motion { x: Int, y: Int, vx: Int, vy: Int }

const max_change = 1 << 22  // More than one bounce can add to the ball's speed.

fn Ball.take_stride(edit self, step: Step, robots: [Disc]) {
  proved require are_robots(robots)
  claim is_stride(old @at, step, @at, robots)
  claim is_no_jump(old @at, step, @at, robots)
  claim if (old self).is_on_the_spot() and step == Step {} {
    @is_on_the_spot() or any robot in robots { touches(Vector {}, robot.at, robot_radius) }
  }

  end = Vector { x: @at.x + step.x, y: @at.y + step.y }
  moved = Disc { at: end, velocity: @velocity }

  // Each bounce is worked out from the same ball, so the robots' order makes no difference.
  var bounced = Motion { x: end.x, y: end.y, vx: @velocity.x, vy: @velocity.y }
  for i, robot in robots {
    spec depth = robots[..i].sum(other => overlap(end, other.at, robot_radius))

    invariant (bounced.x - end.x).abs() <= depth and (bounced.y - end.y).abs() <= depth
    invariant bounced.is_within((i + 1) * max_change)
    invariant if scorer(end) is not none or is_clear(end, robots) {
      bounced.x == end.x and bounced.y == end.y
    }

    invariant bounced == Motion { x: end.x, y: end.y, vx: @velocity.x, vy: @velocity.y }
      or any other in robots[..i] { touches(end, other.at, robot_radius) }

    if touches(end, robot.at, robot_radius) {
      bounced.add(bounce(moved, robot, robot_radius, robot_bounce))
    }
  }

  post = post_near(end)
  if scorer(end) is none {
    if meets_post(@at, end, post) { bounced.add(bounce_off_post(@at, moved, post)) }
  } else if touches(end, post, post_radius) {
    // A ball that has scored is dead, so it's only parted from the post.
    bounced.add(bounce(moved, Disc { at: post }, post_radius, board_bounce))
  }

  kept = inside_boards(bounced, was_in_mouth: @at.x.abs() + ball_radius > goal_line)
  self = Ball {
    at: Vector { x: kept.x, y: kept.y },
    velocity: limited(kept.vx, kept.vy, top_speed),
  }
}

spec fn Motion.is_within(self, limit: Int) -> Bool {
  @x.abs() <= limit and @y.abs() <= limit and @vx.abs() <= limit and @vy.abs() <= limit
}

inline fn Motion.add(edit self, change: Motion) {
  self = Motion { x: @x + change.x, y: @y + change.y, vx: @vx + change.vx, vy: @vy + change.vy }
}

fn post_near(ball: Vector) -> Vector {
  Vector {
    x: if ball.x < 0 { -goal_line } else { goal_line },
    y: if ball.y < 0 { -goal_post } else { goal_post },
  }
}

// A ball that's right on an obstacle's center has no way to be pushed, so that doesn't count.
inline fn touches(ball: Vector, obstacle: Vector, radius: Length) -> Bool {
  claim result
    == (0 < squared_distance(ball, obstacle) < (radius + ball_radius) * (radius + ball_radius))

  is_in_contact(ball.x - obstacle.x, ball.y - obstacle.y, radius)
}

// The ball's place is measured from the obstacle's center.
inline fn is_in_contact(x: Int, y: Int, radius: Length) -> Bool {
  proved require x.abs() <= 1 << 20, y.abs() <= 1 << 20

  0 < x * x + y * y < (radius + ball_radius) * (radius + ball_radius)
}

// Returns the push that parts the ball from an obstacle that it touches.
fn bounce(ball: Disc, obstacle: Disc, radius: Length, sixteenths: Int) -> Motion {
  proved require touches(ball.at, obstacle.at, radius)
  proved require 0 <= radius <= robot_radius, 0 <= sixteenths <= 16
  proved require ball.at.is_within(132 * cm), obstacle.at.is_within(goal_line)
  proved require ball.velocity.is_within(top_speed), obstacle.velocity.is_within(220 * cm)
  spec depth = overlap(ball.at, obstacle.at, radius)
  claim result.x.abs() <= depth and result.y.abs() <= depth and result.is_within(max_change)
  claim if ball.at.x > obstacle.at.x { result.x >= 0 } else { result.x <= 0 }

  // A post can turn the ball's speed from one axis to the other, but can't add to it.
  claim if obstacle.velocity == Vector {}
      and sixteenths == board_bounce
      and radius >= cm
      and depth <= cm {
    max((ball.velocity.x + result.vx).abs(), (ball.velocity.y + result.vy).abs())
      <= ball.velocity.x.abs() + ball.velocity.y.abs()
  }

  apart = ball.at.minus(obstacle.at)
  reach = radius + ball_radius
  distance = apart.length()
  closing = obstacle.velocity.minus(ball.velocity)
  prove (closing.x * apart.x).abs() <= 232 * cm * distance
  prove (closing.y * apart.y).abs() <= 232 * cm * distance
  closing_speed = max(0, closing.dot(apart) / distance)
  prove closing_speed <= 464 * cm
  change = closing_speed * (16 + sixteenths)
  prove if obstacle.velocity == Vector {} and sixteenths == board_bounce and distance >= cm {
    max(
      (ball.velocity.x + share(apart.x, distance * 16, change)).abs(),
      (ball.velocity.y + share(apart.y, distance * 16, change)).abs(),
    ) <= ball.velocity.x.abs() + ball.velocity.y.abs()
  } by {
    only_turns(ball.velocity.x, ball.velocity.y, apart.x, apart.y, distance, closing_speed)
    only_turns(ball.velocity.y, ball.velocity.x, apart.y, apart.x, distance, closing_speed)
  }

  Motion {
    x: share(apart.x, distance, reach - distance),
    y: share(apart.y, distance, reach - distance),
    vx: share(apart.x, distance * 16, change),
    vy: share(apart.y, distance * 16, change),
  }
}

// A ball at (x, y) from a post has the velocity (u, v), and closes on it at `speed`. Its bounce
// leaves at most all of u along x, and turns less than all of v that way.
proof fn only_turns(u: Int, v: Int, x: Int, y: Int, distance: Int, speed: Int) {
  require distance >= cm, x.abs() <= distance, x * x + y * y < (distance + 1) * (distance + 1)
  require 0 <= speed * distance <= max(0, -u * x - v * y)
  claim (u + x * (speed * 28) / (distance * 16)).abs() <= u.abs() + v.abs()

  spec square = distance * distance
  prove x * x <= square
  prove 2 * (x * y).abs() <= x * x + y * y
  prove 7 * (x * y).abs() <= 4 * square
  prove (7 * v * (x * y)).abs() <= 4 * square * v.abs()
  prove (u * (4 * square - 7 * x * x)).abs() <= 4 * square * u.abs()
  spec into = max(0, -u * x - v * y)
  prove if x >= 0 {
    0 <= x * (speed * distance) <= x * into
  } else {
    x * into <= x * (speed * distance) <= 0
  }

  prove (4 * square * u + 7 * x * (speed * distance)).abs() <= 4 * square * (u.abs() + v.abs())
}

// A stride can start in a post if a robot has pressed the ball into it. One with neither end in the
// post may still graze it, by under 4 mm unless a robot has just sped the ball up.
fn meets_post(from: Vector, end: Vector, post: Vector) -> Bool {
  claim if result {
    overlap(from, post, post_radius) + overlap(end, post, post_radius) > 0
  }

  claim if result and post == post_near(end) {
    not is_clear_of_posts(from) or not is_clear_of_posts(end)
  }

  proof touching_is_near(from, post)
  proof touching_is_near(end, post)
  touches(from, post, post_radius) or touches(end, post, post_radius)
}

proof fn touching_is_near(ball: Vector, post: Vector) {
  claim if touches(ball, post, post_radius) {
    (ball.x - post.x).abs() < 3 * cm and (ball.y - post.y).abs() < 3 * cm
  }
}

// Returns what a post does to a ball that meets it. A stride can go most of the way to a post's
// center, so the bounce is worked out from where they first touch.
fn bounce_off_post(from: Vector, ball: Disc, post: Vector) -> Motion {
  proved require is_stride_into(from, ball.at, post), ball.velocity.is_within(top_speed)
  claim result.is_within(2 * max_change)
  claim max((ball.at.x + result.x - from.x).abs(), (ball.at.y + result.y - from.y).abs())
    <= turned_reach(from, ball.at)

  met = first_touch(from, ball.at, post)
  hit = bounce(Disc { ..ball, at: met }, Disc { at: post }, post_radius, board_bounce)

  // The rest of the stride is turned just as the velocity is.
  rest = Disc { at: met, velocity: ball.at.minus(met) }
  turn = bounce(rest, Disc { at: post }, post_radius, board_bounce)
  Motion { ..hit, x: hit.x + turn.vx, y: hit.y + turn.vy }
}

spec fn is_stride_into(from: Vector, end: Vector, post: Vector) -> Bool {
  has_room_for_ball(from)
    and max((end.x - from.x).abs(), (end.y - from.y).abs()) <= longest_stride
    and post == post_near(end)
    and meets_post(from, end, post)
}

// Returns the first place on a stride at which the ball touches a post.
fn first_touch(from: Vector, end: Vector, post: Vector) -> Vector {
  proved require is_stride_into(from, end, post)
  claim is_between(result, from, end) and touches(result, post, post_radius)
  claim result == from or overlap(result, post, post_radius) <= 2

  if is_in_post(from, post) { return from }

  // Halve the part of the stride that has one end clear of the post, and the other inside it.
  var clear = 0, inside = longest_stride
  while inside - clear > 1 {
    invariant is_in_post(along(from, end, inside), post)
    invariant not is_in_post(along(from, end, clear), post)
    decreases inside - clear

    middle = (clear + inside) / 2
    if is_in_post(along(from, end, middle), post) { inside = middle } else { clear = middle }
  }

  // The two ends are now a unit apart, so the inner one is barely in the post.
  spec (outer, inner) = (along(from, end, clear).minus(post), along(from, end, inside).minus(post))
  prove (outer.x - inner.x).abs() <= 1 and (outer.y - inner.y).abs() <= 1
  prove inner.is_within(3 * cm - 1)
  prove outer.x * outer.x <= inner.x * inner.x + 6 * cm - 1
  prove outer.y * outer.y <= inner.y * inner.y + 6 * cm - 1
  prove inner.length_squared() >= (3 * cm - 2) * (3 * cm - 2)
  along(from, end, inside)
}

inline fn is_in_post(ball: Vector, post: Vector) -> Bool {
  ball.minus(post).is_shorter_than(post_radius + ball_radius)
}

// Returns a place on a stride, which is cut into parts that are no longer than a unit.
fn along(from: Vector, end: Vector, parts: Int) -> Vector {
  proved require 0 <= parts <= longest_stride
  claim is_between(result, from, end)

  Vector {
    x: from.x + (end.x - from.x) * parts / longest_stride,
    y: from.y + (end.y - from.y) * parts / longest_stride,
  }
}

// A ball that's already in a goal's mouth meets the side of the goal. Any other ball that's wide of
// the mouth meets the end board.
inline fn inside_boards(ball: Motion, was_in_mouth: Bool) -> Motion {
  is_wide = not was_in_mouth and ball.y.abs() + ball_radius > goal_post
  half_length = if is_wide { goal_line } else { goal_line + goal_depth }
  (x, vx) = rebound(ball.x, ball.vx, half_length - ball_radius)

  half_width = if x.abs() + ball_radius > goal_line { goal_post } else { side_board }
  (y, vy) = rebound(ball.y, ball.vy, half_width - ball_radius)
  Motion { x, y, vx, vy }
}

// Returns the ball's place and speed along one axis, between boards at `limit` and `-limit`.
inline fn rebound(place: Int, speed: Int, limit: Length) -> (Int, Int) {
  if place.abs() <= limit { return (place, speed) }

  is_outward = speed.sign() == place.sign()
  (place.sign() * limit, if is_outward { -speed * board_bounce / 16 } else { speed })
}

fn Ball.slow_down(edit self) {
  @velocity = Vector { x: @velocity.x * 31 / 32, y: @velocity.y * 31 / 32 }
  @push(Vector { x: downhill(@at.x, goal_line), y: downhill(@at.y, side_board) })
}

fn downhill(place: Length, edge: Length) -> Length {
  if place.abs() + ball_radius > edge - rim_width { -place.sign() * rim_pull } else { 0 }
}
