import ./assembler { assemble }
import ./game { Team }

// A player that drives at the ball and kicks it, and says something different in most ticks.
pub const chaser = """
  count = count + shirt
  if x < -90 goto hush
  say = count + x
  hush:
  look = camera + 24
  if ball_seen == 0 goto out
  look = ball_bearing
  turn = ball_bearing
  drive = 100
  kick = has_ball * 100
  out:
  """

pub fn team_of(source: Str, name: Str = "Team") -> Team {
  Team { name, programs: [assemble(source); 3] }
}
