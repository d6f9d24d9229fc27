// The ball's roll, as ball.stet has it, in every lane.

import ../ball { rim_pull, step_of, strides_for }
import ../boards { board_bounce }
import ../bounce { Disc, robot_bounce }
import ../geometry { Vector, cm }
import ../path { Path, Step, is_clear, is_stride, longest_stride, max_strides, stride }
import ../pitch {
  ball_radius, goal_depth, goal_line, goal_post, has_room_for_ball, per_player, player_count,
  post_radius, rim_width, robot_radius, side_board, top_speed,
}
import ./arithmetic { cut, dot, rough_square }
import ./rows {
  Lane, Lanes, Row, Vectors, floats, has_lane, lane_count, lanes_where, lengths, set_bit, per_lane,
  ratio, take_lowest,
}
import ./shoving { Places, places_in }

const farthest = goal_line + goal_depth - ball_radius

// A ball has scored if its center is beyond this.
pub const scoring_line = goal_line + ball_radius

pub type BallPlace = i16 where -farthest <= it <= farthest
pub type Speed = i16 where -top_speed <= it <= top_speed

// With robots that move no faster than this along either axis, a bounce's products stay below 2^24.
const max_pace = 7 * cm
const max_change = 32 * cm

// Multiplying by one of these, in 32768ths, divides a speed by its position here.
type Share = u16 where it <= 1 << 15

const shares: [Share; 8] = [0, 32768, 16384, 10923, 8192, 6554, 5462, 0]

const robot_reach = robot_radius + ball_radius
const post_reach = post_radius + ball_radius

data Motion { at: Vectors<i16>, velocity: Vectors<i16> }

pub inline fn center_in(k: Lane, ball: Vectors<BallPlace>) -> Vector {
  Vector { x: ball.x[k], y: ball.y[k] }
}

pub spec fn has_room(ball: Vectors<BallPlace>) -> Bool {
  every k: Lane { has_room_for_ball(center_in(k, ball)) }
}

// The robots as the ball meets them, after they've moved for a tick.
pub spec fn discs_between(
  starts: [Vector; player_count],
  ends: [Vector; player_count],
) -> [Disc; player_count] {
  per_player(p => Disc { at: ends[p], velocity: ends[p].minus(starts[p]) })
}

spec fn discs_in(k: Lane, robots: Places, starts: Places) -> [Disc; player_count] {
  discs_between(places_in(k, starts), places_in(k, robots))
}

// Where the ball went in each lane. Only proofs keep track of that.
pub type Paths = ProofOnly<[Path; lane_count]>

// Moves the ball through one tick, in which the robots have gone from `starts` to `robots`. Returns
// the lanes where something unusual happened, which are left to the plain code.
pub simd fn roll(
  edit at: Vectors<BallPlace>,
  edit velocity: Vectors<Speed>,
  robots: Places,
  starts: Places,
) -> (Lanes, Paths) {
  proved require has_room(at)
  claim has_room(at)
  claim every k: Lane {
    has_lane(result.0, k)
      or result.1[k].leads(center_in(k, old at), center_in(k, at), discs_in(k, robots, starts))
  }

  var ball = copy at, speed = copy velocity, unusual: Lanes = 0
  spec var paths = per_lane(k => Path.at_rest(center_in(k, at)))
  strides = count_strides(speed)
  for taken in 0..max_strides {
    invariant every k: Lane { paths[k].strides <= taken }

    // Each lane's path leads to where its ball is now.
    invariant every k: Lane {
      has_lane(unusual, k)
        or paths[k].leads(center_in(k, at), center_in(k, ball), discs_in(k, robots, starts))
    }

    rolling = lanes_where(k => (strides[k] > u16(taken)) & (ball.x[k].abs() <= scoring_line))
    if rolling == 0 { break }

    (step, too_long) = next_step(speed, strides)
    striding = rolling & ~too_long
    spec so_far = paths
    missed = take_stride(edit ball, edit speed, step, striding, robots, starts)
    unusual |= missed | (rolling & too_long)
    spec paths = per_lane(k => if has_lane(striding, k) {
      so_far[k].then(step_in(k, step), center_in(k, ball))
    } else {
      so_far[k]
    })

    // In each lane that isn't left to the plain code, the path has kept up with the ball.
    prove every k: Lane {
      has_lane(unusual, k)
        or paths[k].leads(center_in(k, at), center_in(k, ball), discs_in(k, robots, starts))
    }
  }

  at = ball
  velocity.x = per_lane(k => if ball.x[k].abs() > scoring_line {
    0
  } else {
    slowed(speed.x[k], ball.x[k], goal_line)
  })

  velocity.y = per_lane(k => if ball.x[k].abs() > scoring_line {
    0
  } else {
    slowed(speed.y[k], ball.y[k], side_board)
  })

  (unusual, proof_only(paths))
}

type StrideCount = u16 where 1 <= it <= max_strides

spec fn velocity_in(k: Lane, velocity: Vectors<Speed>) -> Vector {
  Vector { x: velocity.x[k], y: velocity.y[k] }
}

inline fn count_strides(velocity: Vectors<Speed>) -> [StrideCount; lane_count] {
  claim every k: Lane { result[k] == strides_for(velocity_in(k, velocity)) }

  per_lane(k => max(1, (max(velocity.x[k].abs(), velocity.y[k].abs()) + stride - 1) / stride))
}

// Returns each ball's next step, and the lanes where a bounce has made it too fast for its strides.
inline fn next_step(
  velocity: Vectors<Speed>,
  strides: [StrideCount; lane_count],
) -> (Vectors<Speed>, Lanes) {
  // In every other lane, it's the very step that the plain code takes.
  claim every k: Lane {
    plain = step_of(velocity_in(k, velocity), strides[k])
    has_lane(result.1, k) or result.0.x[k] == plain.x and result.0.y[k] == plain.y
  }

  share = per_lane(k => shares[strides[k] & 7])
  step = Vectors {
    x: per_lane(k => part(velocity.x[k], share[k])),
    y: per_lane(k => part(velocity.y[k], share[k])),
  }

  too_long =
    lanes_where(k => max(velocity.x[k].abs(), velocity.y[k].abs()) > strides[k] * longest_stride)
  (step, too_long)
}

// A lane whose step is too long for this is unusual.
spec fn step_in(k: Lane, step: Vectors<Speed>) -> Step {
  if max(step.x[k].abs(), step.y[k].abs()) > longest_stride { return Step {} }

  Step { x: step.x[k], y: step.y[k] }
}

// Moves the ball by a step in the lanes where it's rolling, and returns those that are unusual.
inline fn take_stride(
  edit at: Vectors<BallPlace>,
  edit velocity: Vectors<Speed>,
  step: Vectors<Speed>,
  rolling: Lanes,
  robots: Places,
  starts: Places,
) -> Lanes {
  proved require has_room(at)
  proved require every k: Lane {
    not has_lane(rolling, k) or max(step.x[k].abs(), step.y[k].abs()) <= longest_stride
  }

  claim has_room(at)
  claim every k: Lane {
    has_lane(rolling, k) or center_in(k, at) == center_in(k, old at)
  }

  claim every k: Lane {
    if has_lane(rolling, k) and not has_lane(result, k) {
      is_stride(
        center_in(k, old at),
        step_in(k, step),
        center_in(k, at),
        discs_in(k, robots, starts),
      )
    }
  }

  from = copy at
  moved: Vectors<Moved> = Vectors {
    x: per_lane(k => Moved(from.x[k] + step.x[k])),
    y: per_lane(k => Moved(from.y[k] + step.y[k])),
  }

  near = robots_near(moved, robots)
  (next, too_hard) = bounce_all(
    moved,
    velocity,
    per_lane(k => if has_lane(rolling, k) { near[k] } else { 0 }),
    robots,
    starts,
  )

  length = per_lane(k => half_length(from.x[k], next.at.y[k]))
  width = per_lane(k => half_width(next.at.x[k], length[k]))
  new_vx = per_lane(k => rebound(next.at.x[k], next.velocity.x[k], length[k]))
  new_vy = per_lane(k => rebound(next.at.y[k], next.velocity.y[k], width[k]))

  // A ball seldom meets a post, so the plain code works out every bounce off one.
  at_post =
    lanes_where(k => is_near_post(from.x[k], from.y[k]) | is_near_post(moved.x[k], moved.y[k]))
  too_fast = lanes_where(k => is_too_fast(new_vx[k], new_vy[k]))
  unusual = rolling & (too_hard | too_fast | at_post)

  // The limits on speed only change the lanes that were just found to be unusual.
  at.x =
    per_lane(k => if has_lane(rolling, k) { within(next.at.x[k], length[k]) } else { from.x[k] })
  at.y =
    per_lane(k => if has_lane(rolling, k) { within(next.at.y[k], width[k]) } else { from.y[k] })
  velocity.x = per_lane(k => if has_lane(rolling, k) {
    new_vx[k].clamp(-top_speed, top_speed)
  } else {
    velocity.x[k]
  })

  velocity.y = per_lane(k => if has_lane(rolling, k) {
    new_vy[k].clamp(-top_speed, top_speed)
  } else {
    velocity.y[k]
  })

  prove every k: Lane {
    if has_lane(rolling, k) and not has_lane(unusual, k) {
      is_stride(center_in(k, from), step_in(k, step), center_in(k, at), discs_in(k, robots, starts))
    }
  } by {
    clear_is_far(k, moved, robots, starts)
  }

  unusual
}

// These two return how far the ball's center can go. One that's already in a goal's mouth meets the
// side of the goal, and any other that's wide of the mouth meets the end board.
inline fn half_length(from_x: i16, y: i16) -> BallPlace {
  is_wide = (from_x.abs() <= goal_line - ball_radius) & (y.abs() > goal_post - ball_radius)
  if is_wide { goal_line - ball_radius } else { farthest }
}

inline fn half_width(x: i16, length: BallPlace) -> BallPlace {
  is_in_mouth = min(x.abs(), length.abs()) > goal_line - ball_radius
  if is_in_mouth { goal_post - ball_radius } else { side_board - ball_radius }
}

// Bounces the ball off each robot that has a bit, and returns the lanes where that's too hard.
inline fn bounce_all(
  ball: Vectors<Moved>,
  velocity: Vectors<Speed>,
  near: Row,
  robots: Places,
  starts: Places,
) -> (Motion, Lanes) {
  claim every k: Lane {
    near[k] != 0 or result.0.at.x[k] == ball.x[k] and result.0.at.y[k] == ball.y[k]
  }

  var next = Motion {
    at: Vectors { x: per_lane(k => i16(ball.x[k])), y: per_lane(k => i16(ball.y[k])) },
    velocity: Vectors {
      x: per_lane(k => i16(velocity.x[k])),
      y: per_lane(k => i16(velocity.y[k])),
    },
  }

  // Each pass takes the next robot in every lane.
  var left = copy near, too_hard: Lanes = 0
  for pass in 0..player_count {
    invariant every k: Lane {
      near[k] != 0 or left[k] == 0 and next.at.x[k] == ball.x[k] and next.at.y[k] == ball.y[k]
    }

    if lanes_where(k => left[k] != 0) == 0 { break }
    too_hard |= next.bounce(
      ball,
      velocity,
      take_lowest(edit left),
      robots,
      starts,
      proof_only(pass),
    )
  }

  (next, too_hard)
}

// Says that a ball is as near and as slow as it has to be after this many bounces.
spec fn Motion.has_bounced(self, count: Int) -> Bool {
  every k: Lane {
    max(@at.x[k].abs(), @at.y[k].abs()) <= farthest + top_speed + count * robot_reach
      and max(@velocity.x[k].abs(), @velocity.y[k].abs()) <= top_speed + count * max_change
  }
}

type Moved = i16 where -(farthest + top_speed) <= it <= farthest + top_speed

inline fn part(speed: Speed, share: Share) -> Speed {
  size = i16((u32(2 * speed.abs()) * share) >> 16)
  if speed < 0 { -size } else { size }
}

// Says whether the ball overlaps a post, or almost does.
inline fn is_near_post(x: Moved, y: Moved) -> Bool {
  max((i16(x.abs()) - goal_line).abs(), (i16(y.abs()) - goal_post).abs()) < post_reach
}

spec fn is_far(k: Lane, ball: Vectors<Moved>, robots: Places) -> Bool {
  (x, y) = (Int(ball.x[k]), Int(ball.y[k]))
  every at in robots {
    (x - at.x[k]) * (x - at.x[k]) + (y - at.y[k]) * (y - at.y[k]) >= (10 * cm) * (10 * cm)
  }
}

proof fn clear_is_far(k: Lane, ball: Vectors<Moved>, robots: Places, starts: Places) {
  claim if is_clear(Vector { x: ball.x[k], y: ball.y[k] }, discs_in(k, robots, starts)) {
    is_far(k, ball, robots)
  }

  // No robot can get near a ball that has scored.
  claim if ball.x[k].abs() > scoring_line { is_far(k, ball, robots) }
}

// Returns a bit for each robot that the ball overlaps, and perhaps some that it almost does.
inline fn robots_near(ball: Vectors<Moved>, robots: Places) -> Row {
  claim every k: Lane {
    if is_far(k, ball, robots) { result[k] == 0 }
  }

  var near: Row = [0; lane_count]
  for p in 0..player_count {
    set_bit(edit near, p, k => {
      rough_square(ball.x[k] - robots[p].x[k], ball.y[k] - robots[p].y[k])
        <= (robot_reach * robot_reach) >> 16
    })
  }

  near
}

// Adds the push that parts a ball from one robot, and returns the lanes where that's too fast.
inline fn Motion.bounce(
  edit self,
  ball: Vectors<Moved>,
  velocity: Vectors<Speed>,
  robot_bit: Row,
  robots: Places,
  starts: Places,
  count: ProofOnly<Int>,
) -> Lanes {
  proved require 0 <= count < player_count, @has_bounced(count)
  claim @has_bounced(count + 1)
  claim every k: Lane {
    robot_bit[k] != 0 or @at.x[k] == (old @at).x[k] and @at.y[k] == (old @at).y[k]
  }

  var now = copy robots[0], before = copy starts[0]
  for p in 1..player_count {
    is_it = lanes_where(k => robot_bit[k] == i16(1) << p)
    now.x = per_lane(k => if has_lane(is_it, k) { robots[p].x[k] } else { now.x[k] })
    now.y = per_lane(k => if has_lane(is_it, k) { robots[p].y[k] } else { now.y[k] })
    before.x = per_lane(k => if has_lane(is_it, k) { starts[p].x[k] } else { before.x[k] })
    before.y = per_lane(k => if has_lane(is_it, k) { starts[p].y[k] } else { before.y[k] })
  }

  x = floats(k => ball.x[k] - now.x[k])
  y = floats(k => ball.y[k] - now.y[k])
  pace_x: [Pace; lane_count] = per_lane(k => now.x[k] - before.x[k])
  pace_y: [Pace; lane_count] = per_lane(k => now.y[k] - before.y[k])
  toward_x = floats(k => pace_x[k] - velocity.x[k])
  toward_y = floats(k => pace_y[k] - velocity.y[k])

  distance = lengths(x, y)
  depth = per_lane(k => F32(robot_reach) - distance[k])
  touched =
    lanes_where(k => robot_bit[k] != 0) & lanes_where(k => (distance[k] > 0.0) & (depth[k] > 0.0))
  hit = touched & lanes_where(k => max(pace_x[k].abs(), pace_y[k].abs()) <= max_pace)
  scale = per_lane(k => ratio(depth[k], distance[k]))
  change = per_lane(k => {
    closing = toward_x[k].mul_add(x[k], toward_y[k] * y[k])
    closing_speed = ((if closing > 0.0 { closing } else { 0.0 }) / distance[k]).trunc()
    closing_speed * (F32(16 + robot_bounce) / 16.0)
  })

  add_in(hit, edit @at.x, per_lane(k => cut(x[k] * scale[k], robot_reach)))
  add_in(hit, edit @at.y, per_lane(k => cut(y[k] * scale[k], robot_reach)))
  add_in(hit, edit @velocity.x, per_lane(k => cut(x[k] * change[k] / distance[k], max_change)))
  add_in(hit, edit @velocity.y, per_lane(k => cut(y[k] * change[k] / distance[k], max_change)))
  touched ^ hit
}

inline fn add_in(lanes: Lanes, edit row: Row, amounts: Row) {
  proved require every k: Lane { -32768 <= row[k] + amounts[k] <= 32767 }
  claim every k: Lane {
    row[k] == (old row)[k] + if has_lane(lanes, k) { amounts[k] } else { 0 }
  }

  kept = per_lane(k => if has_lane(lanes, k) { amounts[k] } else { 0 })
  for k in 0..lane_count { row[k] += kept[k] }
}

pub inline fn is_too_fast(x: i16, y: i16) -> Bool {
  claim result == (x * x + y * y > top_speed * top_speed)

  // Any part that's over the limit is as good as another, and smaller ones are cheaper to square.
  across = i16(min(x.abs(), top_speed + 1))
  up = i16(min(y.abs(), top_speed + 1))
  dot(across, up, across, up) > top_speed * top_speed
}

type Pace = i16 where -218 * cm <= it <= 218 * cm

inline fn within(place: i16, limit: BallPlace) -> BallPlace {
  min(max(place, -i16(limit.abs())), i16(limit.abs()))
}

// Returns the ball's speed along one axis, between boards at `limit` and `-limit`.
inline fn rebound(place: i16, speed: i16, limit: BallPlace) -> i16 {
  back = i16(i32(speed) * -board_bounce / 16)
  if (place.abs() > limit.abs()) & ((place ^ speed) >= 0) { back } else { speed }
}

inline fn slowed(speed: Speed, place: BallPlace, edge: Int) -> Speed {
  pull: i16 = if place < 0 { rim_pull } else { -rim_pull }
  is_on_rim = place.abs() > u16(edge - rim_width - ball_radius)
  i16(i32(speed) * 31 / 32) + if is_on_rim { pull } else { 0 }
}
