// How the ball comes off a post.

import ./ball { Ball }
import ./game { Frame, Match, Score }
import ./geometry { Vector, cm }
import ./helpers { chasers, statues }
import ./pitch { scorer }

fn rolling(at: Vector, velocity: Vector) -> Ball {
  var ball = Ball.new(at)
  ball.push(velocity)
  ball
}

fn goes_in(take ball: Ball) -> Bool {
  for _ in 0..60 { _ = ball.roll([]) }
  scorer(ball.at) is not none
}

test "a straight shot goes in only if it's well inside the post, from any distance" {
  (end, side) = (each(1, -1), each(1, -1))
  (millimeters, goals) = each((235, 61), (245, 0), (250, 0), (260, 0))
  shots = List.filled_by(61, i => {
    at = Vector { x: end * (40 + i) * cm, y: side * millimeters * cm / 10 }
    rolling(at, Vector { x: end * 12 * cm })
  })

  expect shots.count(shot => goes_in(shot)) == goals
}

fn chasers_against_statues(seed: Int, ticks: Size) -> List<Frame> {
  var game = Match.new(chasers(), statues(), seed, ticks)
  game.record()
}

// Returns how far a vector is from (x, y), in cm.
fn Vector.distance_to(self, x: F64, y: F64) -> F64 {
  (F64(@x) / F64(cm) - x).hypot(F64(@y) / F64(cm) - y)
}

test "a free ball that rolls into a post comes back out" {
  frames = chasers_against_statues(seed: 584, ticks: 161)
  expect frames[159].ball.at.distance_to(-115.5, 28.9) < 0.1
  expect frames[159].ball.velocity.distance_to(-4.75, -5.99) < 0.01
  expect frames[160].ball.velocity.distance_to(5.6, -2.8) < 0.5
  expect frames[161].score == Score { home: 1 }
}

test "a post keeps out a goal, at either end" {
  (seed, tick, x, y, home) = each((103, 164, 4.4, -4.0, 1), (4843, 214, -4.7, 7.5, 0))
  frames = chasers_against_statues(seed, ticks: tick + 1)
  expect frames[tick].ball.velocity.distance_to(x, y) < 0.5
  expect frames[tick + 1].score == Score { home }
}

test "a shot off the inside of a post goes in" {
  frames = chasers_against_statues(seed: 197, ticks: 157)
  expect frames[154].ball.velocity.distance_to(4.0, -5.1) < 0.5
  expect frames[157].score == Score { home: 1, away: 1 }
}

test "a match in which the ball never meets a post has the goals that it always had" {
  frames = chasers_against_statues(seed: 1, ticks: 400)
  expect frames.filter(frame => frame.ruling is :goal(_)).map(frame => frame.tick) == [84, 314, 333]
  expect frames[400].score == Score { home: 2, away: 1 }
}
