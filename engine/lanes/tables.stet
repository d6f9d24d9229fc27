// A tick of physics and refereeing, on a table in each lane.

import ../ball { Ball, top_speed }
import ../geometry { Vector }
import ../pitch { Side, per_player, player_count, team_size }
import ../referee { Referee, Ruling, stuck_distance, stuck_ticks }
import ../robot { Robot, discs_of, full_speed }
import ./arithmetic { dot }
import ./rolling { BallPlace, Speed, is_too_fast, roll, scoring_line }
import ./rows { Lane, Lanes, Row, Vectors, each_lane, has_lane, lane_count, lanes_where, per_lane }
import ./shoving { Places, Spots, move_to, shove }

// A lane holds a ruling as its position here. The last three stop play.
pub const rulings: [Ruling; 5] = [:play_on, :kickoff, :stuck, :goal(:home), :goal(:away)]
pub const play_on = 0
pub const kickoff = 1
pub const stuck = 2
const home_goal = 3
const away_goal = 4

// The part of the tables that players can sense. `bumps` has a bit for each robot.
pub data Scene {
  robots: Places = [Spots {}; player_count],
  ball: Vectors<BallPlace> = Vectors { x: [0; lane_count], y: [0; lane_count] },
  bumps: Row = [0; lane_count],
  rulings: Row = [kickoff; lane_count],
}

pub type Stride = i16 where -full_speed <= it <= full_speed
pub type Impulse = i16 where -team_size * top_speed <= it <= team_size * top_speed

// What one team's wheels and kickers do in a tick.
pub data Moves {
  strides: [Vectors<Stride>; team_size] =
    [Vectors { x: [0; lane_count], y: [0; lane_count] }; team_size],
  kicks: Vectors<Impulse> = Vectors { x: [0; lane_count], y: [0; lane_count] },
}

type InPlay = i16 where -scoring_line <= it <= scoring_line
type IdleTicks = i16 where 0 <= it <= stuck_ticks

// The rest of the tables. A match has to be short enough for these counts.
pub data Tables {
  velocity: Vectors<Speed> = Vectors { x: [0; lane_count], y: [0; lane_count] },
  last_progress: Vectors<InPlay> = Vectors { x: [0; lane_count], y: [0; lane_count] },
  idle_ticks: [IdleTicks; lane_count] = [0; lane_count],
  home_goals: [u32; lane_count] = [0; lane_count],
  away_goals: [u32; lane_count] = [0; lane_count],
  kickoffs: [u32; lane_count] = [0; lane_count],
}

// Only the referees' random numbers are used, since the tables do their counting.
pub fn Tables.step(
  edit self,
  edit scene: Scene,
  edit referees: [Referee; lane_count],
  home: Moves,
  away: Moves,
) {
  // Every lane plays the tick, and it's then overwritten in those that have a kickoff instead.
  before = copy scene
  stopped = lanes_where(k => before.rulings[k] >= stuck)
  @kick(home.kicks, away.kicks)
  kicked = copy @velocity

  scene.drive(home, away)
  bumps = copy scene.bumps
  driven = copy scene.robots
  crushed = shove(edit scene.robots, edit scene.bumps)
  unusual = crushed | roll(edit scene.ball, edit @velocity, scene.robots, before.robots)
  each_lane(unusual & ~stopped, k => {
    ball = ball_in(k, before.ball, kicked)
    @redo(edit scene, k, ball, before.robots, driven, bumps[k])
  })

  @rule(edit scene)
  each_lane(stopped, k => @kick_off(edit scene, k, edit referees[k], rulings[before.rulings[k]]))
  each_lane(lanes_where(k => scene.rulings[k] == home_goal), k => { @home_goals[k] += 1 })
  each_lane(lanes_where(k => scene.rulings[k] == away_goal), k => { @away_goals[k] += 1 })
}

simd fn Scene.drive(edit self, home: Moves, away: Moves) {
  var bumps: Row = [0; lane_count]
  for p in 0..player_count {
    stride = if p < team_size { home.strides[p] } else { away.strides[p - team_size] }
    at = copy @robots[p]
    wanted = Vectors {
      x: per_lane(k => at.x[k] + stride.x[k]),
      y: per_lane(k => at.y[k] + stride.y[k]),
    }

    move_to(edit @robots[p], wanted, p, edit bumps)
  }

  @bumps = bumps
}

simd fn Tables.kick(edit self, home: Vectors<Impulse>, away: Vectors<Impulse>) {
  x = per_lane(k => @velocity.x[k] + home.x[k] + away.x[k])
  y = per_lane(k => @velocity.y[k] + home.y[k] + away.y[k])

  // The lanes that these limits change are all among those that are set again below.
  @velocity.x = per_lane(k => x[k].clamp(-top_speed, top_speed))
  @velocity.y = per_lane(k => y[k].clamp(-top_speed, top_speed))
  each_lane(lanes_where(k => is_too_fast(x[k], y[k])), k => {
    @set_velocity(k, Vector { x: x[k], y: y[k] }.limited_to(top_speed))
  })
}

fn Tables.set_velocity(edit self, k: Lane, velocity: Vector) {
  @velocity.x[k] = i16(velocity.x)
  @velocity.y[k] = i16(velocity.y)
}

pub fn ball_in(k: Lane, at: Vectors<BallPlace>, velocity: Vectors<Speed>) -> Ball {
  var ball = Ball.new(Vector { x: at.x[k], y: at.y[k] })
  ball.push(Vector { x: velocity.x[k], y: velocity.y[k] })
  ball
}

pub fn place_in(k: Lane, at: Spots) -> Vector { Vector { x: at.x[k], y: at.y[k] } }

// Has the plain code shove the robots and roll the ball in one lane.
fn Tables.redo(
  edit self,
  edit scene: Scene,
  k: Lane,
  kicked: Ball,
  before: Places,
  driven: Places,
  bumps: i16,
) {
  starts = per_player(p => place_in(k, before[p]))
  var robots = per_player(p => Robot { at: place_in(k, driven[p]), heading: 0, camera: 0 })
  robot.shove(edit robots, starts)
  var ball = copy kicked
  _ = ball.roll(discs_of(robots, starts))

  scene.put(k, robots, ball.at)
  scene.bumps[k] |= bumps
  @set_velocity(k, ball.velocity)
}

fn Scene.put(edit self, k: Lane, robots: [Robot; player_count], ball: Vector) {
  @bumps[k] = 0
  for p in 0..player_count {
    @robots[p].x[k] = i16(robots[p].at.x)
    @robots[p].y[k] = i16(robots[p].at.y)
    @bumps[k] |= i16(Int(robots[p].is_bumping) << p)
  }

  @ball.x[k] = i16(ball.x)
  @ball.y[k] = i16(ball.y)
}

simd fn Tables.rule(edit self, edit scene: Scene) {
  // Only a goal takes the ball beyond the scoring line, and then its progress doesn't matter.
  x: [InPlay; lane_count] = per_lane(k => scene.ball.x[k].clamp(-scoring_line, scoring_line))
  y: [InPlay; lane_count] = per_lane(k => scene.ball.y[k].clamp(-scoring_line, scoring_line))
  across = per_lane(k => x[k] - @last_progress.x[k])
  up = per_lane(k => y[k] - @last_progress.y[k])
  idle = lanes_where(k => dot(across[k], up[k], across[k], up[k]) < stuck_distance * stuck_distance)
  @last_progress.x = per_lane(k => if has_lane(idle, k) { @last_progress.x[k] } else { x[k] })
  @last_progress.y = per_lane(k => if has_lane(idle, k) { @last_progress.y[k] } else { y[k] })
  @idle_ticks =
    per_lane(k => if has_lane(idle, k) { min(@idle_ticks[k] + 1, stuck_ticks) } else { 0 })

  scene.rulings = per_lane(k => {
    no_goal: i16 = if @idle_ticks[k] == stuck_ticks { stuck } else { play_on }
    goal: i16 = if scene.ball.x[k] > 0 { home_goal } else { away_goal }
    if scene.ball.x[k] != x[k] { goal } else { no_goal }
  })
}

pub fn Tables.kick_off(
  edit self,
  edit scene: Scene,
  k: Lane,
  edit referee: Referee,
  after: Ruling,
) {
  var robots = [Robot { at: Vector {}, heading: 0, camera: 0 }; player_count]
  referee.line_up(edit robots, after)
  scene.put(k, robots, Vector {})
  scene.rulings[k] = kickoff
  @set_velocity(k, Vector {})
  @last_progress.x[k] = 0
  @last_progress.y[k] = 0
  @idle_ticks[k] = 0
  @kickoffs[k] += 1
}
