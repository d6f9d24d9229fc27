import random

import ../helpers { on_table }
import ../robot { max_x, max_y }
import ../senses { sense }
import ./shoving { Place, SidePlace }

// The first robot is often looking past the edge of the second, or along the edge of its own cone.
fn any_table(edit rng: random.Rng) -> (Robots, Vector) {
  var robots = per_player(_ => Robot {
    at: Vector { x: rng.between(-max_x, max_x), y: rng.between(-max_y, max_y) },
    heading: u8(rng.below(256)),
    camera: u8(rng.below(256)),
    speed: rng.between(-full_speed, full_speed),
    recharge: max(0, rng.between(-30, 29)),
  })

  aim = u8(rng.below(256))
  robots[0].camera = aim +% u8.wrap(rng.between(-17, 17))
  robots[1].at = on_table(robots[0].at.plus(toward(aim +% u8(rng.below(20)), 20 * cm)))
  ball = on_table(robots[0].at.plus(toward(aim, rng.below([14 * cm, 140 * cm][rng.below(2)]))))
  (robots, ball)
}

type Sample = [(Robots, Vector); lane_count]

fn in_lanes(sample: Sample, player: Player) -> (Body, Places, Vectors<BallPlace>) {
  body = Body {
    heading: per_lane(k => i16(sample[k].0[player].heading) - 512),
    camera: per_lane(k => i16(sample[k].0[player].camera) + 256),
    speed: per_lane(k => Travel(sample[k].0[player].speed)),
    recharge: per_lane(k => Recharge(sample[k].0[player].recharge)),
  }

  places = per_player(p => Spots {
    x: per_lane(k => Place(sample[k].0[p].at.x)),
    y: per_lane(k => SidePlace(sample[k].0[p].at.y)),
  })

  ball = Vectors {
    x: per_lane(k => BallPlace(sample[k].1.x)),
    y: per_lane(k => BallPlace(sample[k].1.y)),
  }

  (body, places, ball)
}

test "the ball is seen and felt as the plain code has it" (seed: Int) {
  var rng = random.new(seed)
  sample = per_lane(_ => any_table(edit rng))
  for player in 0..player_count {
    (body, places, ball) = in_lanes(sample, player)
    cells = body.sighting(player, places, ball)
    reached = body.reaches(places[player], ball)
    for k, (robots, at) in sample {
      plain = sense(player, robots, at, [none; 3], false)
      expect has_lane(reached, k) == plain.has_ball
      expect cells[0][k] == Int(plain.ball is not none)
      expect cells[1][k] == (plain.ball?.bearing else 0)
      expect cells[2][k] == (plain.ball?.distance else 0)
    }
  }
}

test "a robot's edge and the cone's are where the plain code has them" {
  var rng = random.new(1)
  var sample = per_lane(_ => any_table(edit rng))
  for k, edit table in sample {
    for p in 0..player_count {
      table.0[p] = Robot { at: Vector { x: -50 * cm }, heading: 0, camera: 0 }
    }

    table.0[0].at = Vector {}
    if k < 16 {
      table.0[1].at = Vector { x: 30 * cm, y: robot_radius + k - 8 }
      table.1 = Vector { x: 100 * cm }
    } else {
      table.1 = Vector { x: 128 * 100, y: 53 * 100 + k - 24 }
    }
  }

  (body, places, ball) = in_lanes(sample, 0)
  seen = body.sighting(0, places, ball)[0]
  expect seen == per_lane(k => i16(Int(8 <= k < 24)))
  expect seen == per_lane(
    k => i16(Int(sense(0, sample[k].0, sample[k].1, [none; 3], false).ball is not none))
  )
}

test "orders are carried out as the plain code has it" (seed: Int) {
  var rng = random.new(seed)
  sample = per_lane(_ => any_table(edit rng))
  orders = per_player(_ => per_lane(_ => i16(rng.between(-300, 300))))
  (start, places, ball) = in_lanes(sample, 0)
  var body = copy start
  fired = body.work_kicker(orders[0], u32.max_value())
  impulse = body.impulse(orders[0], fired & body.reaches(places[0], ball))
  travel = body.drive(orders[1], orders[2], orders[3])
  for k, (robots, at) in sample {
    plain_orders = Orders {
      kick: orders[0][k].clamp(0, 100),
      drive: orders[1][k].clamp(-100, 100),
      turn: i8.wrap(orders[2][k]),
      look: i8.wrap(orders[3][k]),
    }

    var plain = copy robots[0]
    plain.work_kicker(plain_orders.kick > 0)
    expect plain.impulse(plain_orders, at) == Vector { x: impulse.x[k], y: impulse.y[k] }

    plain.drive(plain_orders)
    expect plain.at
      == on_table(place_in(k, places[0]).plus(Vector { x: travel.x[k], y: travel.y[k] }))
    expect (plain.heading, plain.camera) == (u8.wrap(body.heading[k]), u8.wrap(body.camera[k]))
    expect plain.speed == body.speed[k] and plain.recharge == body.recharge[k]
  }
}
