// A player's body: its wheels, its camera's mount and its kicker.

import ./bounce { Disc }
import ./geometry { Angle, Vector, cm, share, swing, toward }
import ./pitch {
  Player, ball_radius, goal_line, per_player, player_count, rim_width, robot_radius, side_board,
  top_speed,
}

// How far a robot's center can get from the center spot.
pub const max_x = goal_line - rim_width - robot_radius
pub const max_y = side_board - rim_width - robot_radius

// What the motors can do in one tick.
pub const full_speed = 3 * cm
pub const max_acceleration = 3 * cm / 4
pub const max_turn = 12
pub const max_camera_turn = 24

pub const recharge_ticks = 30  // The shortest time from one kick to the next.

pub const kicker_reach = robot_radius + ball_radius + 3 * cm

// Pushing two robots apart may push one into a third, so that's repeated. Their bumpers give way
// for whatever overlap is left, as long as their centers stay `min_spacing` apart.
pub const shoving_rounds = 3
pub const max_push = robot_radius + 1
pub const min_spacing = 2 * robot_radius - 2 * cm

// What a program asks of its robot for the next tick.
pub data Orders {
  drive: Int where -100 <= it <= 100 = 0,  // A percentage of full speed.
  turn: i8 = 0,                            // The body turns toward this bearing,
  look: i8 = 0,                            // and the camera toward this one.
  kick: Int where 0 <= it <= 100 = 0,      // A percentage of full power, or 0 not to kick.
  say: u8? = none,
}

pub data Robot {
  at: Vector,
  heading: Angle,
  camera: Angle,  // Like the heading, this is measured on the table, and not from the body.
  speed: Int where -full_speed <= it <= full_speed = 0,
  recharge: Int where 0 <= it < recharge_ticks = 0,  // The ticks to wait before the next kick.
  has_kicked: Bool = false,  // Whether the kicker fired in the last tick, even if it missed.
  is_bumping: Bool = false,  // Whether another robot or the rim stopped it in the last tick.
} where is_on_table(at)

pub inline fn is_on_table(robot: Vector) -> Bool {
  robot.x.abs() <= max_x and robot.y.abs() <= max_y
}

pub type Robots = [Robot; player_count]

// Says whether the ball is close, and within 45° of straight ahead.
pub fn Robot.can_reach(self, ball: Vector) -> Bool {
  // A player can feel this without seeing the ball, so it mustn't work from afar.
  claim if result {
    (ball.x - @at.x) * (ball.x - @at.x) + (ball.y - @at.y) * (ball.y - @at.y)
      < (12 * cm) * (12 * cm)
  }

  claim never panics
  claim result == is_at_kicker(ball.x - @at.x, ball.y - @at.y, toward(@heading, kicker_reach))

  if (ball.x - @at.x).abs() >= kicker_reach or (ball.y - @at.y).abs() >= kicker_reach {
    return false
  }

  offset = ball.minus(@at)
  if not offset.is_shorter_than(kicker_reach) { return false }

  ahead = toward(@heading, kicker_reach)
  ahead.dot(offset) > ahead.cross(offset).abs()
}

spec fn is_at_kicker(x: Int, y: Int, ahead: Vector) -> Bool {
  x * x + y * y < kicker_reach * kicker_reach
    and ahead.x * x + ahead.y * y > (ahead.x * y - ahead.y * x).abs()
}

// Fires the kicker if it's asked to and is charged, and otherwise recharges it for a tick.
internal fn Robot.work_kicker(edit self, is_asked: Bool) {
  @has_kicked = is_asked and @recharge == 0
  @recharge = if @has_kicked { recharge_ticks - 1 } else { max(@recharge - 1, 0) }
}

// The rule for a kicker, from one tick to the next.
pub spec fn Robot.kicker_follows(self, before: Robot, is_asked: Bool) -> Bool {
  if before.recharge > 0 {
    not @has_kicked and @recharge == before.recharge - 1
  } else {
    @has_kicked == is_asked and @recharge == if is_asked { 29 } else { 0 }
  }
}

// Returns the velocity that this tick's kick, if there was one, adds to the ball.
internal fn Robot.impulse(self, orders: Orders, ball: Vector) -> Vector {
  claim result == kick_of(self, @has_kicked, orders, ball)

  if not @has_kicked or not @can_reach(ball) { return Vector {} }

  toward(@heading, top_speed * orders.kick / 100)
}

pub spec fn kick_of(robot: Robot, fired: Bool, orders: Orders, ball: Vector) -> Vector {
  claim result.is_within(top_speed)

  if fired and robot.can_reach(ball) {
    toward(robot.heading, 12 * cm * orders.kick / 100)
  } else {
    Vector {}
  }
}

// The sum of the kicks of the robots that fired with the ball in reach.
pub spec fn kicks_of(
  robots: Robots,
  fired: [Bool; player_count],
  orders: [Orders; player_count],
  ball: Vector,
) -> Vector {
  claim if not fired.has(true) { result == Vector {} }

  kicks = per_player(p => kick_of(robots[p], fired[p], orders[p], ball))
  Vector {
    x: kicks[0].x + kicks[1].x + kicks[2].x + kicks[3].x + kicks[4].x + kicks[5].x,
    y: kicks[0].y + kicks[1].y + kicks[2].y + kicks[3].y + kicks[4].y + kicks[5].y,
  }
}

// Has every robot kick and drive, and returns what the kicks add to the ball's velocity. Kicks in
// the same tick add up, and nobody's comes first.
pub fn obey(edit robots: Robots, orders: [Orders; player_count], ball: Vector) -> Vector {
  claim every p: Player {
    robots[p].kicker_follows((old robots)[p], orders[p].kick > 0)
  }

  claim result == kicks_of(old robots, per_player(p => robots[p].has_kicked), orders, ball)

  kicks = per_player(p => robots[p].obey(orders[p], ball))
  kicks[0].plus(kicks[1]).plus(kicks[2]).plus(kicks[3]).plus(kicks[4]).plus(kicks[5])
}

// A kick comes before any movement, so it goes where the player was aiming.
inline fn Robot.obey(edit self, orders: Orders, ball: Vector) -> Vector {
  claim @kicker_follows(old self, orders.kick > 0)
  claim result == kick_of(old self, @has_kicked, orders, ball)

  @work_kicker(is_asked: orders.kick > 0)
  kick = @impulse(orders, ball)
  @drive(orders)
  kick
}

// Turns and drives for one tick, as if nothing were in the way.
internal fn Robot.drive(edit self, orders: Orders) {
  @steer(orders)
  @is_bumping = false
  @move_by(toward(@heading, @speed))
}

internal fn Robot.steer(edit self, orders: Orders) {
  // The camera keeps its direction while the body turns beneath it.
  camera_turn = swing(@camera, @heading +% u8.wrap(orders.look))
  @camera = @camera +% u8.wrap(camera_turn.clamp(-max_camera_turn, max_camera_turn))
  @heading = @heading +% u8.wrap(orders.turn.clamp(-max_turn, max_turn))

  wanted_speed = full_speed * orders.drive / 100
  @speed = wanted_speed.clamp(@speed - max_acceleration, @speed + max_acceleration)
}

fn Robot.move_by(edit self, step: Vector) {
  proved require step.is_within(5 * max_push)

  wanted = @at.plus(step)
  @at = Vector { x: wanted.x.clamp(-max_x, max_x), y: wanted.y.clamp(-max_y, max_y) }
  if @at != wanted { @is_bumping = true }
}

// Says that these could be the robots of a match.
pub spec fn are_robots(robots: [Disc]) -> Bool {
  robots.size <= player_count
    and every robot in robots { is_on_table(robot.at) and robot.velocity.is_within(220 * cm) }
}

// Returns the robots as the ball meets them, after they've come from `starts` in one tick.
pub fn discs_of(robots: Robots, starts: [Vector; player_count]) -> [Disc; player_count] {
  proved require every start in starts { is_on_table(start) }
  claim are_robots(result)

  var discs = [Disc { at: Vector {} }; player_count]
  for p in 0..player_count {
    discs[p] = Disc { at: robots[p].at, velocity: robots[p].at.minus(starts[p]) }
  }

  discs
}

spec fn have_same_kickers(a: Robots, b: Robots) -> Bool {
  every i in 0..player_count {
    a[i].recharge == b[i].recharge and a[i].has_kicked == b[i].has_kicked
  }
}

// Pushes apart the robots that have driven into each other since they were at `starts`.
pub fn shove(edit robots: Robots, starts: [Vector; player_count]) {
  proved require every start in starts { is_on_table(start) }
  claim have_same_kickers(robots, old robots)

  for _ in 0..shoving_rounds {
    // All the pushes are worked out before anyone moves, so that nobody gains by being first.
    var pushes = [Vector {}; player_count], is_crowded = false
    for a in 0..player_count {
      invariant every p: Player {
        pushes[p].is_within(max_push * if p < a { 5 } else { a })
      }

      for b in a + 1..player_count {
        invariant every p: Player {
          pushes[p].is_within(
            max_push * if p < a { 5 } else if p == a { b - 1 } else if p < b { a + 1 } else { a }
          )
        }

        apart = robots[a].at.minus(robots[b].at)
        if not apart.is_shorter_than(2 * robot_radius) or apart == Vector {} { continue }

        distance = apart.length()
        size = max_push - distance / 2
        push = Vector { x: share(apart.x, distance, size), y: share(apart.y, distance, size) }
        pushes[a] = pushes[a].plus(push)
        pushes[b] = pushes[b].minus(push)
        robots[a].is_bumping = true
        robots[b].is_bumping = true
        is_crowded = true
      }
    }

    if not is_crowded { return }
    for player in 0..player_count { robots[player].move_by(pushes[player]) }
  }

  undo_crushes(edit robots, starts)
}

// Robots that are jammed too tightly to be pushed apart go back to where they started, which was
// far enough apart. That may be in another's way, but each round sends at least one more back.
fn undo_crushes(edit robots: Robots, starts: [Vector; player_count]) {
  proved require every start in starts { is_on_table(start) }
  claim have_same_kickers(robots, old robots)

  for _ in 0..player_count {
    is_crushed = per_player(a => {
      robots.count(other => other.at.minus(robots[a].at).is_shorter_than(min_spacing)) > 1
    })

    if not is_crushed.has(true) { return }
    for player in 0..player_count {
      if is_crushed[player] {
        robots[player].at = starts[player]
        robots[player].is_bumping = true
      }
    }
  }
}
