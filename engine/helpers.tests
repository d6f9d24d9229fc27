import ./assembler { assemble }
import ./ball { Ball }
import ./game { Frame, Match }
import ./geometry { Angle, Vector, cm }
import ./lineup { Team }
import ./pitch { Shirt }
import ./robot { Robot, max_x, max_y }
import ./tournament { Tournament }

// The program in README.md's example.
pub const chaser = """
  turn = 12
  if ball_seen == 0 goto done
  turn = ball_bearing
  look = ball_bearing
  drive = 100
  kick = has_ball * 100
  done:
  """

// This one goes after the ball too, but it keeps a count and says something new in most ticks.
pub const chatty_chaser = """
  count = count + shirt
  if x < -90 goto hush
  say = count + x
  hush:
  look = camera + 24
  if ball_seen == 0 goto out
  look = ball_bearing
  turn = ball_bearing
  drive = 100
  kick = has_ball * 100
  out:
  """

pub fn team_of(source: Str, name: Str = "Team") -> Team {
  Team { name, programs: [assemble(source); 3] }
}

pub fn with_substitute(take team: Team, shirt: Shirt, source: Str) -> Team {
  team.substitutes[shirt - 1] = assemble(source)
  team
}

pub fn chasers() -> Team { team_of(chaser, "Chasers") }

pub fn statues() -> Team { team_of("", "Statues") }

// Match A is the first fixture of a league of Chasers and Statues with seed 7. It ends 12-7.
pub fn seed_of_match_a() -> Int {
  Tournament.play([chasers(), statues()], seed: 7, ticks: 0).fixtures[0].seed
}

pub fn match_a() -> Match { Match.new(chasers(), statues(), seed_of_match_a()) }

pub fn scores_of(league: Tournament) -> List<Text> {
  league.fixtures.map(fixture => "{fixture.score.home}-{fixture.score.away}")
}

pub fn frames_of(home: Team, away: Team, seed: Int, ticks: Size) -> List<Frame> {
  var game = Match.new(home, away, seed, ticks)
  game.record()
}

// These two take centimeters.
pub fn place(x: Int, y: Int) -> Vector { Vector { x: x * cm, y: y * cm } }

pub fn robot_at(x: Int, y: Int, heading: Angle = 0) -> Robot {
  Robot { at: place(x, y), heading, camera: heading }
}

// Returns the nearest place that a robot can be.
pub fn on_table(at: Vector) -> Vector {
  Vector { x: at.x.clamp(-max_x, max_x), y: at.y.clamp(-max_y, max_y) }
}

pub fn rolling(at: Vector, velocity: Vector) -> Ball {
  var ball = Ball.new(at)
  ball.push(velocity)
  ball
}
