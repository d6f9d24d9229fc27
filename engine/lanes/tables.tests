import random

import ../bounce { Disc }
import ../geometry { cm }
import ../robot { max_x, max_y }

// Plays a tick on one table with the plain code, as game.stet does once the robots have their
// orders.
fn plain_step(
  edit robots: [Robot; player_count],
  edit ball: Ball,
  edit referee: Referee,
  ruling: Ruling,
  travels: [Vector; player_count],
  kicks: Vector,
) -> Ruling {
  if ruling.stops_play() {
    robots = referee.line_up(ruling)
    ball = Ball.new(Vector {})
    return :kickoff
  }

  starts = per_player(p => robots[p].at)
  for p in 0..player_count {
    wanted = starts[p].plus(travels[p])
    robots[p].at = Vector { x: wanted.x.clamp(-max_x, max_x), y: wanted.y.clamp(-max_y, max_y) }
    robots[p].is_bumping = robots[p].at != wanted
  }

  robot.shove(edit robots, starts)
  ball.push(kicks)
  _ = ball.roll(per_player(p => Disc { at: robots[p].at, velocity: robots[p].at.minus(starts[p]) }))
  referee.rule(ball.at)
}

// In the even lanes every robot rushes at the ball, and in the odd ones at a corner. The later
// lanes have more kicks, which come from nowhere.
test "the tables agree with the plain code through scrums, goals and kickoffs" (seed: Int) {
  var rng = random.new(seed), tables = Tables {}, scene = Scene {}
  var referees = per_lane(k => Referee.new(k)), plain_referees = copy referees
  var robots = List.filled_by(lane_count, k => plain_referees[k].line_up(:kickoff))
  var balls = per_lane(_ => Ball.new(Vector {})), ruled = per_lane(_ => Ruling.kickoff)
  tables.kick_off_all(edit scene, edit referees, u32.max_value(), [kickoff; lane_count])

  var goals = 0
  for tick in 0..130 {
    var moves = [Moves {}; 2]
    for k in 0..lane_count {
      target = if k % 2 == 0 { balls[k].at } else { Vector { x: max_x, y: -max_y } }
      travels = per_player(p => target.minus(robots[k][p].at).limited_to(full_speed))
      for p, travel in travels {
        moves[p / 3].travels[p % 3].x[k] = i16(travel.x)
        moves[p / 3].travels[p % 3].y[k] = i16(travel.y)
      }

      var kicks = Vector {}
      if rng.below(200) < k - 4 {
        kicks = Vector { x: rng.between(-20 * cm, 20 * cm), y: rng.between(-4 * cm, 4 * cm) }
      }

      moves[k % 2].kicks.x[k] = i16(kicks.x)
      moves[k % 2].kicks.y[k] = i16(kicks.y)
      ruled[k] =
        plain_step(edit robots[k], edit balls[k], edit plain_referees[k], ruled[k], travels, kicks)
      goals += Int(ruled[k] is :goal(_))
    }

    _ = tables.step(edit scene, edit referees, moves[0], moves[1], proof_only(tick))
    for k in 0..lane_count {
      expect rulings[scene.rulings[k]] == ruled[k]
      expect ball_in(k, scene.ball, tables.velocity) == balls[k]
      for p, plain in robots[k] {
        expect place_in(k, scene.robots[p]) == plain.at
        expect (scene.bumps[k] >> p) & 1 == Int(plain.is_bumping)
      }
    }
  }

  expect tables.home_goals.sum() + tables.away_goals.sum() == goals and goals > 0
}
