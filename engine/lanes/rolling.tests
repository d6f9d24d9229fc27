import random

import ../ball { Ball }
import ../geometry { toward }
import ../helpers { on_table, rolling }
import ../robot { max_x, max_y }
import ./shoving { Place, SidePlace, Spots }

test "a speed is split into strides by multiplying" {
  for speed in -top_speed..=top_speed {
    for strides in 1..=max_strides { expect part(i16(speed), shares[strides]) == speed / strides }
  }
}

fn near(place: Vector, spread: Int, edit rng: random.Rng) -> Vector {
  place.plus(Vector { x: rng.between(-spread, spread), y: rng.between(-spread, spread) })
}

// Returns a ball that's often by a post, a board or a goal line.
fn any_ball(edit rng: random.Rng) -> Ball {
  x = [0, goal_line, -goal_line][rng.below(3)]
  y = [0, goal_post, -goal_post, side_board, -side_board][rng.below(5)]
  loop {
    at = near(Vector { x, y }, 14 * cm, edit rng)
    if not has_room_for_ball(at) { continue }

    return rolling(at, toward(u8(rng.below(256)), rng.below(15 * cm)))
  }
}

// Expects each ball to roll as the plain code has it, and returns the lanes that are left to that.
fn compare(balls: [Ball; lane_count], discs: [[Disc; player_count]; lane_count]) -> Lanes {
  robots = per_player(p => Spots {
    x: per_lane(k => Place(discs[k][p].at.x)),
    y: per_lane(k => SidePlace(discs[k][p].at.y)),
  })

  starts = per_player(p => Spots {
    x: per_lane(k => Place(discs[k][p].at.x - discs[k][p].velocity.x)),
    y: per_lane(k => SidePlace(discs[k][p].at.y - discs[k][p].velocity.y)),
  })

  var at = Vectors {
    x: per_lane(k => BallPlace(balls[k].at.x)),
    y: per_lane(k => BallPlace(balls[k].at.y)),
  }

  var velocity = Vectors {
    x: per_lane(k => Speed(balls[k].velocity.x)),
    y: per_lane(k => Speed(balls[k].velocity.y)),
  }

  (unusual, _) = roll(edit at, edit velocity, robots, starts)
  for k in 0..lane_count {
    if has_lane(unusual, k) { continue }

    var plain = copy balls[k]
    _ = plain.roll(discs[k])
    expect plain.at == Vector { x: at.x[k], y: at.y[k] }
    expect plain.velocity == Vector { x: velocity.x[k], y: velocity.y[k] }
  }

  unusual
}

test "the ball rolls as the plain code has it" (seed: Int) {
  var rng = random.new(seed)
  balls = per_lane(_ => any_ball(edit rng))
  discs = per_lane(k => {
    per_player(_ => {
      to = on_table(near(balls[k].at, (12 + k) * cm, edit rng))
      Disc { at: to, velocity: to.minus(on_table(near(to, (3 + k / 4) * cm, edit rng))) }
    })
  })

  expect compare(balls, discs).count_ones() < 24
}

// Random tables seldom land right on a limit, so this goes through them all a unit at a time.
test "a ball that's knocked in mid-tick rolls as the plain code has it, at every pace" {
  way = each(u8(0), 64, 128, 192)
  for speed in -top_speed..=top_speed by 97 {
    rolled = rolling(toward(way, 7 * cm), toward(way, speed))
    for slowest in 0..=max_pace by lane_count {
      discs = per_lane(k => {
        var robots = [Disc { at: Vector { x: max_x, y: max_y } }; player_count]
        robots[0] = Disc { at: Vector {}, velocity: toward(way, slowest + k) }
        robots
      })

      unusual = compare([rolled; lane_count], discs)
      if slowest < 3 * cm { expect unusual == 0 }
    }
  }
}

test "a ball that's knocked into too long a stride is left to the plain code" {
  everywhere = Spots { x: [0; lane_count], y: [0; lane_count] }
  var robots = [everywhere; player_count], starts = [everywhere; player_count]
  robots[0] = Spots { x: [50 * cm; lane_count], y: [0; lane_count] }
  starts[0].x = per_lane(k => if k == 0 { Place(43 * cm) } else { Place(47 * cm) })

  var at = Vectors<BallPlace> { x: [58 * cm; lane_count], y: [0; lane_count] }
  var velocity = Vectors<Speed> { x: [-3 * cm; lane_count], y: [0; lane_count] }
  expect roll(edit at, edit velocity, robots, starts).0 == 1
}

test "a ball at a post, or pressed into one, rolls as the plain code has it" {
  (end, side) = (each(1, -1), each(1, -1))
  away = [[Disc { at: Vector {} }; player_count]; lane_count]
  for x in 114 * cm..=118 * cm by cm / 2 {
    for y in 21 * cm..=31 * cm by cm / 2 {
      balls = per_lane(k => rolling(Vector { x: end * x, y: side * y }, toward(u8(8 * k), 4 * cm)))
      _ = compare(balls, away)
    }
  }
}
