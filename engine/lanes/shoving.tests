import random

import ../pitch { per_player }
import ../robot { Robot }

test "each robot's pairs are the ones that it's in" {
  for i, (a, b) in pairs {
    for p in 0..player_count {
      expect ((as_first[p] >> i) & 1) == Int(p == a) and ((as_second[p] >> i) & 1) == Int(p == b)
    }
  }
}

// Scatters the robots around a place, more widely in the later lanes.
fn huddles(edit rng: random.Rng) -> Places {
  var places = [Spots { x: [0; lane_count], y: [0; lane_count] }; player_count]
  for k in 0..lane_count {
    spread = 1 + 200 * k
    (x, y) = (rng.between(-max_x, max_x), rng.between(-max_y, max_y))
    for edit at in places {
      at.x[k] = i16((x + rng.between(-spread, spread)).clamp(-max_x, max_x))
      at.y[k] = i16((y + rng.between(-spread, spread)).clamp(-max_y, max_y))
    }
  }

  places
}

test "robots are shoved as the plain code has it" (seed: Int) {
  var rng = random.new(seed), bumps: Row = [0; lane_count]
  var places = huddles(edit rng)
  before = copy places
  crushed = shove(edit places, edit bumps)
  expect crushed.count_ones() < lane_count
  for k in 0..lane_count {
    if rows.has_lane(crushed, k) { continue }

    starts = per_player(p => Vector { x: before[p].x[k], y: before[p].y[k] })
    var robots = per_player(p => Robot { at: starts[p], heading: 0, camera: 0 })
    robot.shove(edit robots, starts)
    for p, plain in robots {
      expect plain.at == Vector { x: places[p].x[k], y: places[p].y[k] }
      expect Int(plain.is_bumping) == (bumps[k] >> p) & 1
    }
  }
}
