import ./game { Frame, Match }
import ./helpers { chasers, frames_of, statues }

fn lined_up(seed: Int, after: Ruling) -> Robots {
  var referee = Referee.new(seed)
  referee.line_up(after)
}

test "players start apart, in their own half, facing the other goal" (seed: Int, after: Ruling) {
  robots = lined_up(seed, after)
  for player, robot in robots {
    side = side_of(player)
    expect side.view(robot.at).x <= -15 * cm and robot.heading == side.attack
    expect robot.speed == 0
    for other in robots[..player] { expect not other.at.minus(robot.at).is_shorter_than(14 * cm) }
  }
}

test "the team that let in a goal starts nearest to the ball" (seed: Int, scored: Side) {
  nearest = lined_up(seed, :goal(scored)).find_min_by(robot => robot.at.length())
  expect nearest == scored.other().player(2)
}

expect lined_up(1, :kickoff) == lined_up(1, :kickoff)
expect lined_up(1, :kickoff) != lined_up(2, :kickoff)

test "a ball that goes nowhere for 100 ticks is stuck" {
  var referee = Referee.new(0)
  for tick in 1..100 {
    expect referee.rule(Vector { y: tick % 20 * cm }) == :play_on
  }

  expect referee.rule(Vector {}) == :stuck
}

test "a ball that keeps moving is never stuck" {
  var referee = Referee.new(0)
  for tick in 0..400 { expect referee.rule(Vector { x: tick * cm / 4 }) == :play_on }
}

test "a goal at the last moment beats a stuck ball" {
  var referee = Referee.new(0)
  for _ in 0..100 { expect referee.rule(Vector { x: -120 * cm }) == :play_on }
  expect referee.rule(Vector { x: -123 * cm }) == :goal(:away)
}

test "the mark moves when the ball is 20 cm from it, and not before" {
  (ball, wait) =
    each((Vector { x: 12 * cm, y: -16 * cm }, 150), (Vector { x: 12 * cm - 1, y: -16 * cm }, 100))

  var referee = Referee.new(0)
  for _ in 1..50 { expect referee.rule(Vector {}) == :play_on }
  for _ in 50..wait { expect referee.rule(ball) == :play_on }
  expect referee.rule(ball) == :stuck
}

fn stuck_ticks_in(frames: [Frame]) -> List<Int> {
  frames.filter(frame => frame.ruling == :stuck).map(frame => Int(frame.tick))
}

test "a ball that stays near one place can wait over 9 seconds, if the mark moves meanwhile" {
  frames = frames_of(chasers(), chasers(), seed: 4617, ticks: 450)
  for frame in frames[259..] {
    expect frame.ball.at.minus(frames[259].ball.at).is_shorter_than(9 * cm)
  }

  expect stuck_ticks_in(frames[259..]) == [450]

  var game = Match.new(chasers(), chasers(), seed: 4617, ticks: 450)
  _ = game.finish()
  expect game.referee.mark == frames[350].ball.at
}

test "the tick of a kickoff isn't counted toward a stuck ball" {
  expect stuck_ticks_in(frames_of(statues(), statues(), seed: 4617, ticks: 300)) == [100, 201]
}
