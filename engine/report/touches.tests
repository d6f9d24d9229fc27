import ../geometry { cm }
import ../helpers { match_a, team_of }
import ../game { Match }
import ./helpers as report_helpers { only }

// Returns the frames at the start and the end of a tick.
fn frames_around(tick: Int) -> (Frame, Frame) {
  var game = match_a()
  for _ in 1..tick { game.step() }
  (game.frame, game.next().frame)
}

test "a glance between two frames is a touch" {
  (before, after) = frames_around(89)
  expect Touches.between(before, after) == Touches { kicks: only([2]), bodies: only([5]) }
  for frame in [before, after] {
    expect not frame.ball.at.minus(frame.robots[5].at).is_shorter_than(9 * cm)
  }
}

test "two kicks can hit at once" {
  (before, after) = frames_around(1033)
  expect Touches.between(before, after).kicks == only([0, 1])
}

test "a kick with the ball out of reach is no touch" {
  game = Match.new(team_of("kick = 100"), team_of(""))
  after = game.next().frame
  expect after.robots[0].has_kicked
  expect Touches.between(game.frame, after) == Touches { kicks: only([]), bodies: only([]) }
}

test "where teammates tie, the lowest shirt is taken" {
  expect only([1, 2, 3, 5]).first_of(:home) == 1 and only([1, 2, 3, 5]).first_of(:away) == 3
  expect only([5]).first_of(:home) is none and only([5]).first_of(:away) == 5
}
