// A robot's camera, kicker and wheels, as senses.stet and robot.stet have them, in every lane.

import ../ball { top_speed }
import ../geometry { cm }
import ../pitch { Player, player_count, robot_radius }
import ../robot {
  full_speed, kicker_reach, max_acceleration, max_camera_turn, max_turn, recharge_ticks,
}
import ../senses { cone_ahead, cone_side }
import ./arithmetic { bearing, cosine, direction, dot, sine, small_root }
import ./rolling { BallPlace, Speed }
import ./rows { Lanes, Row, Vectors, has_lane, lane_count, lanes_where, per_lane }
import ./shoving { Places, Spots }
import ./tables { Stride }

type Recharge = i16 where 0 <= it < recharge_ticks

// The rest of a robot is in the Scene. Only the low byte of an angle counts.
pub data Body {
  heading: Row = [0; lane_count],
  camera: Row = [0; lane_count],
  speed: [Stride; lane_count] = [0; lane_count],
  recharge: [Recharge; lane_count] = [0; lane_count],
}

// A line from a robot to anything on the table.
type Offset = i16 where -237 * cm <= it <= 237 * cm

inline fn line_to(target: Vectors<BallPlace>, from: Spots) -> Vectors<Offset> {
  Vectors { x: per_lane(k => target.x[k] - from.x[k]), y: per_lane(k => target.y[k] - from.y[k]) }
}

// Returns the three cells of a sighting: whether the target is seen, its bearing and its distance.
pub inline fn Body.sighting(
  self,
  player: Player,
  robots: Places,
  target: Vectors<BallPlace>,
) -> [Row; 3] {
  eye = robots[player]
  line = line_to(target, from: eye)
  squares = per_lane(k => dot(line.x[k], line.y[k], line.x[k], line.y[k]))
  seen = @cone_has(line) & clear_lanes(player, robots, line, squares)

  directions = per_lane(k => direction(line.x[k], line.y[k]))
  distances = per_lane(k => small_root(squares[k] >> 14))  // That's 128 units to a cm, squared.
  [
    per_lane(k => if has_lane(seen, k) { i16(1) } else { 0 }),
    per_lane(k => if has_lane(seen, k) { bearing(directions[k] -% @heading[k]) } else { 0 }),
    per_lane(k => if has_lane(seen, k) { distances[k] } else { 0 }),
  ]
}

inline fn Body.cone_has(self, line: Vectors<Offset>) -> Lanes {
  x = per_lane(k => cosine(@camera[k], 128 * cm))
  y = per_lane(k => sine(@camera[k], 128 * cm))
  forward = per_lane(k => dot(line.x[k], line.y[k], x[k], y[k]))
  sideways = per_lane(k => dot(line.y[k], -line.x[k], x[k], y[k]))

  // The edge is `forward * cone_side / cone_ahead`, rounded up, in two parts that can't overflow.
  lanes_where(k => {
    edge = (forward[k] >> 7) * cone_side + (((forward[k] & 127) * cone_side + cone_ahead - 1) >> 7)
    max(sideways[k], -sideways[k]) < edge
  })
}

// Returns the lanes where no robot is in the way of a line of sight.
inline fn clear_lanes(
  player: Player,
  robots: Places,
  line: Vectors<Offset>,
  squares: [i32; lane_count],
) -> Lanes {
  eye = robots[player]
  backward = per_lane(k => -line.x[k])
  var nearest = [i32.max_value(); lane_count]
  for i in 1..player_count {
    other = robots[(player + i) % player_count]
    x = per_lane(k => other.x[k] - eye.x[k])
    y = per_lane(k => other.y[k] - eye.y[k])
    along = per_lane(k => dot(line.x[k], line.y[k], x[k], y[k]))
    across = per_lane(k => dot(line.y[k], backward[k], x[k], y[k]))
    nearest = per_lane(k => {
      closer = min(nearest[k], max(across[k], -across[k]))
      if (0 < along[k]) & (along[k] < squares[k]) { closer } else { nearest[k] }
    })
  }

  // The right side is below 2^53, so the left one is exact whenever they're close.
  lanes_where(k => {
    F64(nearest[k]) * F64(nearest[k]) >= F64(robot_radius * robot_radius) * F64(squares[k])
  })
}

// Returns the lanes where the ball is at the kicker.
pub inline fn Body.reaches(self, at: Spots, ball: Vectors<BallPlace>) -> Lanes {
  line = line_to(ball, from: at)
  x = per_lane(k => cosine(@heading[k], kicker_reach))
  y = per_lane(k => sine(@heading[k], kicker_reach))
  squares = per_lane(k => dot(line.x[k], line.y[k], line.x[k], line.y[k]))
  forward = per_lane(k => dot(line.x[k], line.y[k], x[k], y[k]))
  sideways = per_lane(k => dot(line.y[k], -line.x[k], x[k], y[k]))
  lanes_where(
    k => (squares[k] < kicker_reach * kicker_reach) & (max(sideways[k], -sideways[k]) < forward[k])
  )
}

// Fires the kicker in those of `allowed` where it's asked to and is charged, and returns them.
pub inline fn Body.work_kicker(edit self, power: Row, allowed: Lanes) -> Lanes {
  fired = allowed & lanes_where(k => (power[k] > 0) & (@recharge[k] == 0))
  @recharge =
    per_lane(k => if has_lane(fired, k) { recharge_ticks - 1 } else { max(@recharge[k] - 1, 0) })
  fired
}

// Returns the velocity that kicks add to the ball, in the lanes where they hit it.
pub inline fn Body.impulse(self, power: Row, hits: Lanes) -> Vectors<Speed> {
  speed =
    per_lane(k => if has_lane(hits, k) { percent_of(top_speed, power[k].clamp(0, 100)) } else { 0 })
  Vectors {
    x: per_lane(k => cosine(@heading[k], speed[k])),
    y: per_lane(k => sine(@heading[k], speed[k])),
  }
}

// Carries out the other orders, and returns how far the wheels try to move the robot.
pub inline fn Body.drive(edit self, drive: Row, turn: Row, look: Row) -> Vectors<Stride> {
  @camera = per_lane(k => {
    wanted = bearing(@heading[k] +% look[k] -% @camera[k])
    @camera[k] +% wanted.clamp(-max_camera_turn, max_camera_turn)
  })

  @heading = per_lane(k => @heading[k] +% bearing(turn[k]).clamp(-max_turn, max_turn))
  @speed = per_lane(k => {
    wanted = percent_of(full_speed, drive[k].clamp(-100, 100))
    min(max(wanted, @speed[k] - max_acceleration), @speed[k] + max_acceleration)
  })

  Vectors {
    x: per_lane(k => cosine(@heading[k], @speed[k])),
    y: per_lane(k => sine(@heading[k], @speed[k])),
  }
}

// Faces a goal and stands still, in some lanes.
pub inline fn Body.line_up(edit self, lanes: Lanes, attack: i16) {
  @heading = per_lane(k => if has_lane(lanes, k) { attack } else { @heading[k] })
  @camera = per_lane(k => if has_lane(lanes, k) { attack } else { @camera[k] })
  @speed = per_lane(k => if has_lane(lanes, k) { 0 } else { @speed[k] })
}

// Returns `whole * percent / 100` without leaving 16 bits.
inline fn percent_of(whole: i16, percent: i16) -> i16 {
  whole / 100 * percent + whole % 100 * percent / 100
}
