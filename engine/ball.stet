// How the ball rolls through a tick, in strides. What it runs into on the way is in bounce.stet,
// posts.stet and boards.stet.

import ./boards { inside_boards }
import ./bounce { Disc, Motion, bounce_off_robot, max_change, overlap, touches }
import ./geometry { Length, Vector, cm, limited }
import ./path { Path, Step, is_clear, is_no_jump, is_stride, longest_stride, max_strides, stride }
import ./pitch {
  Side, ball_radius, goal_line, has_room_for_ball, rim_width, robot_radius, scorer, side_board,
  top_speed,
}
import ./posts { bounce_off_post, meets_post }
import ./robot { are_robots }

pub const rim_pull = cm / 8  // The speed that the rim adds in a tick, toward the middle.

pub type Ball { pub readonly at: Vector, pub readonly velocity: Vector }
  // The ball never goes through a board.
  claim has_room_for_ball(@at)
  claim @velocity.is_within(top_speed) and @velocity.length_squared() <= top_speed * top_speed

internal fn Ball.new(at: Vector) -> Ball {
  require has_room_for_ball(at)

  Ball { at, velocity: Vector {} }
}

internal spec fn Ball.is_on_the_spot(self) -> Bool { @at == Vector {} and @velocity == Vector {} }

// Changes the ball's velocity, as far as its top speed allows.
internal fn Ball.push(edit self, change: Vector) {
  claim @at == old @at
  claim if change == Vector {} { self == old self }

  @velocity = limited(@velocity.x + change.x, @velocity.y + change.y, top_speed)
}

// Moves the ball through one tick. It stops the moment that it's in a goal, so nothing that would
// happen later in the tick can take the goal away.
internal fn Ball.roll(edit self, robots: [Disc]) -> Path {
  proved require are_robots(robots)
  claim result.points().first() == old @at and result.points().last() == @at
  claim every side: Side { (scorer(@at) == side) == result.enters_goal(side) }
  claim result.leads(old @at, @at, robots) and result.has_no_jumps(robots)
  claim if (old self).is_on_the_spot() {
    @is_on_the_spot() or any robot in robots { result.meets(robot.at) }
  }

  var path = Path.at_rest(@at)
  strides = strides_for(@velocity)
  for taken in 0..strides {
    invariant path.strides == taken

    // This is why the referee only has to look at where the ball stopped.
    invariant every i in 0..path.strides { scorer(path.corners[i]) is none }
    invariant path.leads(old @at, @at, robots) and path.has_no_jumps(robots)
    invariant if (old self).is_on_the_spot() {
      @is_on_the_spot() or any robot in robots { path.meets(robot.at) }
    }

    if scorer(@at) is not none { break }
    step = step_of(@velocity, strides)
    @take_stride(step, robots)
    path.add(step, @at)
  }

  if scorer(@at) is none { @slow_down() } else { @velocity = Vector {} }
  path
}

// Returns the ball a tick later, if kicks add this to its velocity first.
internal fn Ball.after_tick(self, kicks: Vector, robots: [Disc]) -> (Ball, Path) {
  proved require are_robots(robots)
  claim result.1.points().first() == @at and result.1.points().last() == result.0.at
  claim every side: Side { (scorer(result.0.at) == side) == result.1.enters_goal(side) }
  claim result.1.leads(@at, result.0.at, robots) and result.1.has_no_jumps(robots)
  claim if @is_on_the_spot() and kicks == Vector {} {
    result.0.is_on_the_spot() or any robot in robots { result.1.meets(robot.at) }
  }

  var ball = copy self
  ball.push(kicks)
  path = ball.roll(robots)
  (ball, path)
}

pub type Strides = Int where 1 <= it <= max_strides

// Returns how many strides a tick has, if the ball begins it with this velocity.
pub inline fn strides_for(velocity: Vector) -> Strides {
  proved require velocity.is_within(top_speed)

  max(1, strides_of(velocity, stride))
}

// Returns the ball's next step in such a tick. A bounce may have changed its velocity since then.
pub fn step_of(velocity: Vector, strides: Strides) -> Step {
  proved require velocity.is_within(top_speed)

  parts = max(strides, strides_of(velocity, longest_stride))
  Step { x: i16(velocity.x / parts), y: i16(velocity.y / parts) }
}

// Returns how many strides a tick needs, if none goes more than `length` along an axis.
inline fn strides_of(velocity: Vector, length: Int) -> Int {
  max(velocity.x.abs(), velocity.y.abs()).ceil_div(length)
}

fn Ball.take_stride(edit self, step: Step, robots: [Disc]) {
  proved require are_robots(robots)
  claim is_stride(old @at, step, @at, robots)
  claim is_no_jump(old @at, step, @at, robots)
  claim if (old self).is_on_the_spot() and step == Step {} {
    @is_on_the_spot() or any robot in robots { touches(Vector {}, robot.at, robot_radius) }
  }

  end = Vector { x: @at.x + step.x, y: @at.y + step.y }
  moved = Disc { at: end, velocity: @velocity }

  // Each bounce is worked out from the same ball, so the robots' order makes no difference.
  var bounced = Motion { x: end.x, y: end.y, vx: @velocity.x, vy: @velocity.y }
  for i, robot in robots {
    spec depth = robots[..i].sum(other => overlap(end, other.at, robot_radius))

    invariant (bounced.x - end.x).abs() <= depth and (bounced.y - end.y).abs() <= depth
    invariant bounced.is_within((i + 1) * max_change)
    invariant if scorer(end) is not none or is_clear(end, robots) {
      bounced.x == end.x and bounced.y == end.y
    }

    invariant bounced == Motion { x: end.x, y: end.y, vx: @velocity.x, vy: @velocity.y }
      or any other in robots[..i] { touches(end, other.at, robot_radius) }

    if touches(end, robot.at, robot_radius) { bounced.add(bounce_off_robot(moved, robot)) }
  }

  if meets_post(@at, end) { bounced.add(bounce_off_post(@at, moved)) }

  kept = inside_boards(bounced, was_in_mouth: @at.x.abs() + ball_radius > goal_line)
  self = Ball {
    at: Vector { x: kept.x, y: kept.y },
    velocity: limited(kept.vx, kept.vy, top_speed),
  }
}

fn Ball.slow_down(edit self) {
  @velocity = Vector { x: @velocity.x * 31 / 32, y: @velocity.y * 31 / 32 }
  @push(Vector { x: downhill(@at.x, goal_line), y: downhill(@at.y, side_board) })
}

fn downhill(place: Length, edge: Length) -> Length {
  if place.abs() + ball_radius > edge - rim_width { -place.sign() * rim_pull } else { 0 }
}
