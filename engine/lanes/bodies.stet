// A robot's camera, kicker and wheels, as senses.stet and robot.stet have them, in every lane.

import ../geometry { Vector, cm, swing, toward }
import ../pitch { Player, per_player, player_count, robot_radius, top_speed }
import ../robot {
  Orders, Robot, Robots, full_speed, kicker_reach, max_acceleration, max_camera_turn, max_turn,
  recharge_ticks,
}
import ../senses { Sighting, can_see, cell_of, cone_ahead, cone_side, is_in_the_way, sight_of }
import ./arithmetic { bearing, cosine, direction, dot, sine, small_root }
import ./rolling { BallPlace, Speed, center_in }
import ./rows { Lane, Lanes, Row, Vectors, has_lane, lane_count, lanes_where, per_lane }
import ./shoving { Places, Spots, place_in }
import ./tables { Travel }

// Which of a sighting's three cells this is.
pub type Part = Int where 0 <= it < 3
type Recharge = i16 where 0 <= it < recharge_ticks

// The rest of a robot is in the Scene. Only the low byte of an angle counts.
pub data Body {
  heading: Row = [0; lane_count],
  camera: Row = [0; lane_count],
  speed: [Travel; lane_count] = [0; lane_count],
  recharge: [Recharge; lane_count] = [0; lane_count],
}

// Returns one lane's robot, if it stood here.
pub spec fn Body.robot(self, k: Lane, at: Spots) -> Robot {
  Robot {
    at: place_in(k, at),
    heading: u8.wrap(@heading[k]),
    camera: u8.wrap(@camera[k]),
    speed: @speed[k],
    recharge: @recharge[k],
  }
}

// Nothing that a robot senses depends on how the others are turned, so here they're all as it is.
pub spec fn Body.among(self, k: Lane, robots: Places) -> Robots {
  per_player(p => @robot(k, robots[p]))
}

// A line from a robot to anything on the table.
type Offset = i16 where -237 * cm <= it <= 237 * cm
type Square = i32 where it >= 0

inline fn line_to(target: Vectors<BallPlace>, from: Spots) -> Vectors<Offset> {
  claim every k: Lane {
    result.x[k] == target.x[k] - from.x[k] and result.y[k] == target.y[k] - from.y[k]
  }

  Vectors { x: per_lane(k => target.x[k] - from.x[k]), y: per_lane(k => target.y[k] - from.y[k]) }
}

// Returns the three cells of a sighting: whether the target is seen, its bearing and its distance.
pub inline fn Body.sighting(
  self,
  player: Player,
  robots: Places,
  target: Vectors<BallPlace>,
) -> [Row; 3] {
  claim every k: Lane, part: Part {
    result[part][k] == cell_of(sight_of(player, @among(k, robots), center_in(k, target)), part)
  }

  eye = robots[player]
  line = line_to(target, from: eye)
  squares: [Square; lane_count] = per_lane(k => dot(line.x[k], line.y[k], line.x[k], line.y[k]))
  in_cone = @cone_has(line)
  clear = clear_lanes(player, robots, line, squares)
  seen = in_cone & clear
  prove every k: Lane {
    has_lane(seen, k) == can_see(player, @among(k, robots), center_in(k, target))
  } by {
    prove has_lane(seen, k) == (has_lane(in_cone, k) and has_lane(clear, k)) by bits
    sight_is_cone_and_line(self, k, player, robots, target)
  }

  directions = per_lane(k => direction(line.x[k], line.y[k]))
  distances = per_lane(k => centimeters(line.x[k], line.y[k], squares[k]))
  bearings = per_lane(k => bearing(directions[k] -% @heading[k]))

  // Each lane has the plain code's sighting, before it's split into cells.
  prove every k: Lane {
    sight_of(player, @among(k, robots), center_in(k, target))
      == if has_lane(seen, k) {
        Sighting { bearing: i8(bearings[k]), distance: distances[k] }
      } else {
        none
      }
  } by {
    prove bearings[k] == swing(u8.wrap(@heading[k]), Vector { x: line.x[k], y: line.y[k] }.angle())
  }

  [
    per_lane(k => if has_lane(seen, k) { i16(1) } else { 0 }),
    per_lane(k => if has_lane(seen, k) { bearings[k] } else { 0 }),
    per_lane(k => if has_lane(seen, k) { distances[k] } else { 0 }),
  ]
}

inline fn centimeters(x: Offset, y: Offset, square: Square) -> i16 {
  claim if square == x * x + y * y { result == Vector { x, y }.length() / cm }

  small_root(square >> 14)  // That's 128 units to a cm, squared.
}

spec fn is_in_cone(camera: i16, x: Int, y: Int) -> Bool {
  ahead = toward(u8.wrap(camera), 128 * cm)
  -53 * (ahead.x * x + ahead.y * y)
    < 128 * (ahead.x * y - ahead.y * x)
    < 53 * (ahead.x * x + ahead.y * y)
}

// Says whether one robot is in the way of another's line of sight.
spec fn blocks(k: Lane, other: Spots, eye: Spots, x: Int, y: Int) -> Bool {
  is_in_the_way(other.x[k] - eye.x[k], other.y[k] - eye.y[k], x, y)
}

proof fn sight_is_cone_and_line(
  body: Body,
  k: Lane,
  player: Player,
  robots: Places,
  target: Vectors<BallPlace>,
) {
  spec x = target.x[k] - robots[player].x[k]
  spec y = target.y[k] - robots[player].y[k]
  claim can_see(player, body.among(k, robots), center_in(k, target))
    == (is_in_cone(body.camera[k], x, y)
      and every p: Player { not blocks(k, robots[p], robots[player], x, y) })

  prove every p: Player { body.among(k, robots)[p] == body.robot(k, robots[p]) }
}

inline fn Body.cone_has(self, line: Vectors<Offset>) -> Lanes {
  claim every k: Lane {
    has_lane(result, k) == is_in_cone(@camera[k], line.x[k], line.y[k])
  }

  x = per_lane(k => cosine(@camera[k], 128 * cm))
  y = per_lane(k => sine(@camera[k], 128 * cm))
  forward = per_lane(k => dot(line.x[k], line.y[k], x[k], y[k]))
  sideways = per_lane(k => dot(line.y[k], -line.x[k], x[k], y[k]))
  lanes_where(k => is_between_edges(forward[k], sideways[k]))
}

inline fn is_between_edges(forward: i32, sideways: i32) -> Bool {
  claim result == (-53 * forward < 128 * sideways < 53 * forward)

  // The edge is `forward * cone_side / cone_ahead`, rounded up, in two parts that can't overflow.
  edge = (forward >> 7) * cone_side + (((forward & 127) * cone_side + cone_ahead - 1) >> 7)
  max(sideways, -sideways) < edge
}

// Returns the lanes where no robot is in the way of a line of sight.
inline fn clear_lanes(
  player: Player,
  robots: Places,
  line: Vectors<Offset>,
  squares: [Square; lane_count],
) -> Lanes {
  proved require every k: Lane { squares[k] == line.x[k] * line.x[k] + line.y[k] * line.y[k] }
  claim every k: Lane {
    has_lane(result, k) == every p: Player {
      not blocks(k, robots[p], robots[player], line.x[k], line.y[k])
    }
  }

  eye = robots[player]
  backward = per_lane(k => -line.x[k])
  var nearest = [i32.max_value(); lane_count]
  for i in 1..player_count {
    invariant every k: Lane {
      nearest[k] >= 0
        and is_wide_of(nearest[k], squares[k])
          == are_clear(k, player, robots, line.x[k], line.y[k], i)
    }

    other = robots[(player + i) % player_count]
    x = per_lane(k => other.x[k] - eye.x[k])
    y = per_lane(k => other.y[k] - eye.y[k])
    along = per_lane(k => dot(line.x[k], line.y[k], x[k], y[k]))
    across = per_lane(k => dot(line.y[k], backward[k], x[k], y[k]))
    nearest = per_lane(k => closer(nearest[k], along[k], across[k], squares[k]))
  }

  prove every k: Lane {
    are_clear(k, player, robots, line.x[k], line.y[k], player_count) == every p: Player {
      not blocks(k, robots[p], robots[player], line.x[k], line.y[k])
    }
  } by {
    all_are_clear(k, player, robots, line.x[k], line.y[k])
  }

  lanes_where(k => misses(nearest[k], squares[k]))
}

// Says that none of the robots after a player is in its way, counting round from it up to `count`.
spec fn are_clear(k: Lane, player: Player, robots: Places, x: Int, y: Int, count: Int) -> Bool {
  count <= 1
    or are_clear(k, player, robots, x, y, count - 1)
      and not blocks(k, robots[(player + count - 1) % player_count], robots[player], x, y)
}

proof fn all_are_clear(k: Lane, player: Player, robots: Places, x: Int, y: Int) {
  claim are_clear(k, player, robots, x, y, player_count)
      == every p: Player { not blocks(k, robots[p], robots[player], x, y) } by {
    unfold are_clear(k, player, robots, x, y, player_count) 6
  }
}

// `across` is how far a robot is from a line, times the line's length.
spec fn is_wide_of(across: Int, square: Int) -> Bool {
  across * across >= robot_radius * robot_radius * square
}

inline fn closer(nearest: i32, along: i32, across: i32, square: i32) -> i32 {
  claim if nearest >= 0 {
    result >= 0
      and is_wide_of(result, square)
        == (is_wide_of(nearest, square)
          and (not (0 < along < square) or is_wide_of(across, square)))
  }

  either = min(nearest, max(across, -across))
  if (0 < along) & (along < square) { either } else { nearest }
}

inline fn misses(across: i32, square: i32) -> Bool {
  claim if across >= 0 and square >= 0 { result == is_wide_of(across, square) }

  // The right side is a multiple of 4, so no square is under it by less than 3. That leaves more
  // room than rounding could use.
  prove across * across % 4 <= 1
  left = F64(across).mul_add(F64(across), 1.5)
  right = F64(robot_radius * robot_radius) * F64(square)

  // Rounding can't turn a hit into a miss.
  prove if across >= 0
      and square >= 0
      and across * across <= robot_radius * robot_radius * square - 3 {
    left < right
  }

  left > right
}

// Returns the lanes where the ball is at the kicker.
pub inline fn Body.reaches(self, at: Spots, ball: Vectors<BallPlace>) -> Lanes {
  claim every k: Lane {
    has_lane(result, k) == @robot(k, at).can_reach(center_in(k, ball))
  }

  line = line_to(ball, from: at)
  x = per_lane(k => cosine(@heading[k], kicker_reach))
  y = per_lane(k => sine(@heading[k], kicker_reach))
  squares = per_lane(k => dot(line.x[k], line.y[k], line.x[k], line.y[k]))
  forward = per_lane(k => dot(line.x[k], line.y[k], x[k], y[k]))
  sideways = per_lane(k => dot(line.y[k], -line.x[k], x[k], y[k]))
  lanes_where(
    k => (squares[k] < kicker_reach * kicker_reach) & (max(sideways[k], -sideways[k]) < forward[k])
  )
}

// Fires the kicker in those of `allowed` where it's asked to and is charged, and returns them.
pub inline fn Body.work_kicker(edit self, power: Row, allowed: Lanes) -> Lanes {
  claim every k: Lane {
    has_lane(result, k) == (has_lane(allowed, k) and power[k] > 0 and (old @recharge)[k] == 0)
      and @recharge[k] == if has_lane(result, k) { 29 } else { max((old @recharge)[k] - 1, 0) }
  }

  ready = lanes_where(k => (power[k] > 0) & (@recharge[k] == 0))
  fired = allowed & ready
  @recharge =
    per_lane(k => if has_lane(fired, k) { recharge_ticks - 1 } else { max(@recharge[k] - 1, 0) })
  fired
}

// Returns the velocity that kicks add to the ball, in the lanes where they hit it.
pub inline fn Body.impulse(self, power: Row, hits: Lanes) -> Vectors<Speed> {
  claim every k: Lane {
    Vector { x: result.x[k], y: result.y[k] }
      == if has_lane(hits, k) {
        toward(u8.wrap(@heading[k]), 12 * cm * power[k].clamp(0, 100) / 100)
      } else {
        Vector {}
      }
  }

  speed =
    per_lane(k => if has_lane(hits, k) { percent_of(top_speed, power[k].clamp(0, 100)) } else { 0 })
  Vectors {
    x: per_lane(k => cosine(@heading[k], speed[k])),
    y: per_lane(k => sine(@heading[k], speed[k])),
  }
}

pub spec fn steered(robot: Robot, orders: Orders) -> Robot {
  var after = robot
  after.steer(orders)
  after
}

// Returns the orders that a program gives by leaving these numbers in its cells.
pub spec fn orders_of(drive: i16, turn: i16, look: i16, kick: i16) -> Orders {
  Orders {
    drive: drive.clamp(-100, 100),
    turn: i8.wrap(turn),
    look: i8.wrap(look),
    kick: kick.clamp(0, 100),
  }
}

// Carries out the other orders, and returns how far the wheels try to move the robot.
pub inline fn Body.drive(edit self, drive: Row, turn: Row, look: Row) -> Vectors<Travel> {
  claim every k: Lane {
    @robot(k, Spots {})
      == steered((old self).robot(k, Spots {}), orders_of(drive[k], turn[k], look[k], 0))
  }

  claim every k: Lane {
    Vector { x: result.x[k], y: result.y[k] } == toward(u8.wrap(@heading[k]), @speed[k])
  }

  @camera = per_lane(k => turned_camera(@camera[k], @heading[k], look[k]))
  @heading = per_lane(k => turned_body(@heading[k], turn[k]))
  @speed = per_lane(k => new_speed(@speed[k], drive[k]))
  Vectors {
    x: per_lane(k => cosine(@heading[k], @speed[k])),
    y: per_lane(k => sine(@heading[k], @speed[k])),
  }
}

inline fn turned_camera(camera: i16, heading: i16, look: i16) -> i16 {
  spec wanted = swing(u8.wrap(camera), u8.wrap(heading) +% u8.wrap(i8.wrap(look)))
  claim u8.wrap(result)
    == u8.wrap(camera) +% u8.wrap(wanted.clamp(-max_camera_turn, max_camera_turn))

  camera +% bearing(heading +% look -% camera).clamp(-max_camera_turn, max_camera_turn)
}

inline fn turned_body(heading: i16, turn: i16) -> i16 {
  claim u8.wrap(result) == u8.wrap(heading) +% u8.wrap(i8.wrap(turn).clamp(-max_turn, max_turn))

  heading +% bearing(turn).clamp(-max_turn, max_turn)
}

inline fn new_speed(speed: Travel, drive: i16) -> Travel {
  claim result == (full_speed * drive.clamp(-100, 100) / 100).clamp(
    speed - max_acceleration,
    speed + max_acceleration,
  )

  wanted = percent_of(full_speed, drive.clamp(-100, 100))
  min(max(wanted, speed - max_acceleration), speed + max_acceleration)
}

// Faces a goal and stands still, in some lanes.
pub inline fn Body.line_up(edit self, lanes: Lanes, attack: i16) {
  @heading = per_lane(k => if has_lane(lanes, k) { attack } else { @heading[k] })
  @camera = per_lane(k => if has_lane(lanes, k) { attack } else { @camera[k] })
  @speed = per_lane(k => if has_lane(lanes, k) { 0 } else { @speed[k] })
}

// Returns `whole * percent / 100` without leaving 16 bits.
inline fn percent_of(whole: i16, percent: i16) -> i16 {
  proved require whole == full_speed or whole == top_speed, -100 <= percent <= 100
  claim result == whole * percent / 100

  whole / 100 * percent + whole % 100 * percent / 100
}
