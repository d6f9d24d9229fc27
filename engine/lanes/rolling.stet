// The ball's roll, as ball.stet has it, in every lane.

import ../ball {
  board_bounce, longest_stride, max_strides, rim_pull, robot_bounce, stride, top_speed,
}
import ../geometry { cm }
import ../pitch {
  ball_radius, goal_depth, goal_line, goal_post, player_count, post_radius, rim_width, robot_radius,
  side_board,
}
import ./arithmetic { cut, dot, rough_square }
import ./rows {
  Lane, Lanes, Row, Vectors, floats, has_lane, lane_count, lanes_where, lengths, mark, per_lane,
  ratio, take_lowest,
}
import ./shoving { Places }

const farthest = goal_line + goal_depth - ball_radius

// A ball has scored if its center is beyond this.
pub const scoring_line = goal_line + ball_radius

pub type BallPlace = i16 where -farthest <= it <= farthest
pub type Speed = i16 where -top_speed <= it <= top_speed

// With robots that move no faster than this along either axis, a bounce's products stay below 2^24.
const max_pace = 7 * cm
const max_change = 32 * cm

// Multiplying by one of these, in 32768ths, divides a speed by its position here.
type Share = u16 where it <= 1 << 15

const shares: [Share; 8] = [0, 32768, 16384, 10923, 8192, 6554, 5462, 0]

// Obstacles are numbered by player, and then comes the nearest post.
const post = player_count
const robot_reach = robot_radius + ball_radius
const post_reach = post_radius + ball_radius

data Motion { at: Vectors<i16>, velocity: Vectors<i16> }

// Moves the ball through one tick, in which the robots have gone from `starts` to `robots`. Returns
// the lanes where something went unusually fast, which are left to the plain code.
pub simd fn roll(
  edit at: Vectors<BallPlace>,
  edit velocity: Vectors<Speed>,
  robots: Places,
  starts: Places,
) -> Lanes {
  var x = copy at.x, y = copy at.y, vx = copy velocity.x, vy = copy velocity.y
  var unusual: Lanes = 0
  strides = per_lane(k => max(1, (max(vx[k].abs(), vy[k].abs()) + stride - 1) / stride))
  share = per_lane(k => shares[strides[k] & 7])
  for taken in 0..max_strides {
    rolling = lanes_where(k => (strides[k] > u16(taken)) & (x[k].abs() <= scoring_line))
    if rolling == 0 { break }

    step_x = per_lane(k => part(vx[k], share[k]))
    step_y = per_lane(k => part(vy[k], share[k]))
    unusual |= rolling & lanes_where(k => max(step_x[k].abs(), step_y[k].abs()) > longest_stride)
    moved_x: [Moved; lane_count] = per_lane(k => x[k] + step_x[k])
    moved_y: [Moved; lane_count] = per_lane(k => y[k] + step_y[k])
    moved = Vectors { x: moved_x, y: moved_y }
    var next = Motion {
      at: Vectors { x: per_lane(k => i16(moved_x[k])), y: per_lane(k => i16(moved_y[k])) },
      velocity: Vectors { x: per_lane(k => i16(vx[k])), y: per_lane(k => i16(vy[k])) },
    }

    // Each pass takes the next obstacle of every lane.
    near = obstacles_near(moved, robots)
    var left = per_lane(k => if has_lane(rolling, k) { near[k] } else { 0 })
    while lanes_where(k => left[k] != 0) != 0 {
      unusual |= next.bounce(
        moved,
        Vectors { x: vx, y: vy },
        take_lowest(edit left),
        robots,
        starts,
      )
    }

    length = per_lane(k => {
      is_wide =
        (x[k].abs() <= goal_line - ball_radius) & (next.at.y[k].abs() > goal_post - ball_radius)
      if is_wide { BallPlace(goal_line - ball_radius) } else { BallPlace(farthest) }
    })

    width = per_lane(k => {
      is_in_mouth = min(next.at.x[k].abs(), length[k].abs()) > goal_line - ball_radius
      if is_in_mouth {
        BallPlace(goal_post - ball_radius)
      } else {
        BallPlace(side_board - ball_radius)
      }
    })

    new_vx = per_lane(k => rebound(next.at.x[k], next.velocity.x[k], length[k]))
    new_vy = per_lane(k => rebound(next.at.y[k], next.velocity.y[k], width[k]))
    unusual |= rolling & lanes_where(k => is_too_fast(new_vx[k], new_vy[k]))

    // The limits on speed only change the lanes that were just found to be unusual.
    x = per_lane(k => if has_lane(rolling, k) { within(next.at.x[k], length[k]) } else { x[k] })
    y = per_lane(k => if has_lane(rolling, k) { within(next.at.y[k], width[k]) } else { y[k] })
    vx = per_lane(k => if has_lane(rolling, k) {
      new_vx[k].clamp(-top_speed, top_speed)
    } else {
      vx[k]
    })

    vy = per_lane(k => if has_lane(rolling, k) {
      new_vy[k].clamp(-top_speed, top_speed)
    } else {
      vy[k]
    })
  }

  at = Vectors { x, y }
  velocity.x =
    per_lane(k => if x[k].abs() > scoring_line { 0 } else { slowed(vx[k], x[k], goal_line) })
  velocity.y =
    per_lane(k => if x[k].abs() > scoring_line { 0 } else { slowed(vy[k], y[k], side_board) })
  unusual
}

type Moved = i16 where -(farthest + top_speed) <= it <= farthest + top_speed

inline fn part(speed: Speed, share: Share) -> Speed {
  size = i16((u32(2 * speed.abs()) * share) >> 16)
  if speed < 0 { -size } else { size }
}

// Returns how far a place is from the nearer of two posts, along one axis.
inline fn from_post(place: Moved, offset: i16) -> i16 {
  if place < 0 { place + offset } else { place - offset }
}

// Returns a bit for each obstacle that the ball overlaps, and perhaps some that it almost does.
inline fn obstacles_near(ball: Vectors<Moved>, robots: Places) -> Row {
  var near: Row = [0; lane_count]
  for p in 0..player_count {
    mark(edit near, p, k => {
      rough_square(ball.x[k] - robots[p].x[k], ball.y[k] - robots[p].y[k])
        <= (robot_reach * robot_reach) >> 16
    })
  }

  mark(edit near, post, k => {
    max(from_post(ball.x[k], goal_line).abs(), from_post(ball.y[k], goal_post).abs()) < post_reach
  })

  near
}

// Adds the push that parts a ball from one obstacle, and returns the lanes where that's too fast.
inline fn Motion.bounce(
  edit self,
  ball: Vectors<Moved>,
  velocity: Vectors<Speed>,
  obstacle: Row,
  robots: Places,
  starts: Places,
) -> Lanes {
  var now = copy robots[0], before = copy starts[0]
  for p in 1..player_count {
    is_it = lanes_where(k => obstacle[k] == i16(1) << p)
    now.x = per_lane(k => if has_lane(is_it, k) { robots[p].x[k] } else { now.x[k] })
    now.y = per_lane(k => if has_lane(is_it, k) { robots[p].y[k] } else { now.y[k] })
    before.x = per_lane(k => if has_lane(is_it, k) { starts[p].x[k] } else { before.x[k] })
    before.y = per_lane(k => if has_lane(is_it, k) { starts[p].y[k] } else { before.y[k] })
  }

  is_post = lanes_where(k => obstacle[k] == i16(1) << post)
  x = floats(k => if has_lane(is_post, k) {
    from_post(ball.x[k], goal_line)
  } else {
    ball.x[k] - now.x[k]
  })

  y = floats(k => if has_lane(is_post, k) {
    from_post(ball.y[k], goal_post)
  } else {
    ball.y[k] - now.y[k]
  })

  pace_x: [Pace; lane_count] =
    per_lane(k => if has_lane(is_post, k) { 0 } else { now.x[k] - before.x[k] })
  pace_y: [Pace; lane_count] =
    per_lane(k => if has_lane(is_post, k) { 0 } else { now.y[k] - before.y[k] })
  toward_x = floats(k => pace_x[k] - velocity.x[k])
  toward_y = floats(k => pace_y[k] - velocity.y[k])

  distance = lengths(x, y)
  depth = per_lane(k => for_post(is_post, k, F32(post_reach), F32(robot_reach)) - distance[k])
  touched =
    lanes_where(k => obstacle[k] != 0) & lanes_where(k => (distance[k] > 0.0) & (depth[k] > 0.0))
  hit = touched & lanes_where(k => max(pace_x[k].abs(), pace_y[k].abs()) <= max_pace)
  scale = per_lane(k => ratio(depth[k], distance[k]))
  change = per_lane(k => {
    closing = toward_x[k].mul_add(x[k], toward_y[k] * y[k])
    closing_speed = ((if closing > 0.0 { closing } else { 0.0 }) / distance[k]).trunc()
    closing_speed
      * for_post(is_post, k, F32(16 + board_bounce) / 16.0, F32(16 + robot_bounce) / 16.0)
  })

  add_in(hit, edit @at.x, k => cut(x[k] * scale[k], robot_reach))
  add_in(hit, edit @at.y, k => cut(y[k] * scale[k], robot_reach))
  add_in(hit, edit @velocity.x, k => cut(x[k] * change[k] / distance[k], max_change))
  add_in(hit, edit @velocity.y, k => cut(y[k] * change[k] / distance[k], max_change))
  touched ^ hit
}

inline fn for_post(is_post: Lanes, k: Lane, if_so: F32, if_not: F32) -> F32 {
  if has_lane(is_post, k) { if_so } else { if_not }
}

inline fn add_in(lanes: Lanes, edit row: Row, amount: fn(Lane) -> i16) {
  amounts = per_lane(k => amount(k))
  kept = per_lane(k => if has_lane(lanes, k) { amounts[k] } else { 0 })
  for k in 0..lane_count { row[k] += kept[k] }
}

pub inline fn is_too_fast(x: i16, y: i16) -> Bool {
  // Any part that's over the limit is as good as another, and smaller ones are cheaper to square.
  across = i16(min(x.abs(), top_speed + 1))
  up = i16(min(y.abs(), top_speed + 1))
  dot(across, up, across, up) > top_speed * top_speed
}

type Pace = i16 where -218 * cm <= it <= 218 * cm

inline fn within(place: i16, limit: BallPlace) -> BallPlace {
  min(max(place, -i16(limit.abs())), i16(limit.abs()))
}

// Returns the ball's speed along one axis, between boards at `limit` and `-limit`.
inline fn rebound(place: i16, speed: i16, limit: BallPlace) -> i16 {
  back = i16(i32(speed) * -board_bounce / 16)
  if (place.abs() > limit.abs()) & ((place ^ speed) >= 0) { back } else { speed }
}

inline fn slowed(speed: Speed, place: BallPlace, edge: Int) -> Speed {
  pull: i16 = if place < 0 { rim_pull } else { -rim_pull }
  is_on_rim = place.abs() > u16(edge - rim_width - ball_radius)
  i16(i32(speed) * 31 / 32) + if is_on_rim { pull } else { 0 }
}
