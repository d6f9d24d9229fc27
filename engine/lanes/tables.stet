// A tick of physics and refereeing, on a table in each lane.

import ../ball { Ball }
import ../geometry { Vector, limited }
import ../path { Path }
import ../pitch {
  Player, Side, has_room_for_ball, per_player, per_shirt, player_count, scorer, team_size,
  top_speed,
}
import ../referee { Referee, Ruling, Watch, stuck_distance, stuck_ticks }
import ../robot { Robot, discs_of, full_speed, is_on_table }
import ../table { Score }
import ./arithmetic { dot }
import ./rolling {
  BallPlace, Paths, Speed, center_in, discs_between, has_room, is_too_fast, roll, scoring_line,
}
import ./rows { Lane, Lanes, Row, Vectors, has_lane, lane_count, lanes_where, per_lane }
import ./shoving { Places, Spots, move_to, place_in, places_in, shove }

// A lane holds a ruling as its position here. The last three stop play.
pub const rulings: [Ruling; 5] = [:play_on, :kickoff, :stuck, :goal(:home), :goal(:away)]
pub const play_on = 0
pub const kickoff = 1
pub const stuck = 2
const home_goal = 3
const away_goal = 4

type RulingCode = i16 where 0 <= it < rulings.size

// The part of the tables that players can sense. `bumps` has a bit for each robot.
pub data Scene {
  robots: Places = [Spots {}; player_count],
  ball: Vectors<BallPlace> = Vectors { x: [0; lane_count], y: [0; lane_count] },
  bumps: Row = [0; lane_count],
  rulings: [RulingCode; lane_count] = [kickoff; lane_count],
}

// One lane of a Scene, which is all that players can sense of one table.
pub spec data TableView { robots: [Vector; player_count], ball: Vector, bumps: i16, ruling: Ruling }
  where every robot in robots { is_on_table(robot) }

pub spec fn Scene.table(self, k: Lane) -> TableView {
  TableView {
    robots: places_in(k, @robots),
    ball: center_in(k, @ball),
    bumps: @bumps[k],
    ruling: rulings[@rulings[k]],
  }
}

// How far a robot's wheels take it in a tick.
pub type Travel = i16 where -full_speed <= it <= full_speed

pub type Impulse = i16 where -team_size * top_speed <= it <= team_size * top_speed

// What one team's wheels and kickers do in a tick.
pub data Moves {
  travels: [Vectors<Travel>; team_size] =
    [Vectors { x: [0; lane_count], y: [0; lane_count] }; team_size],
  kicks: Vectors<Impulse> = Vectors { x: [0; lane_count], y: [0; lane_count] },
}

// One lane of a Moves.
pub spec data Move { travels: [Vector; team_size], kicks: Vector }

pub spec fn Moves.in_lane(self, k: Lane) -> Move {
  Move {
    travels: per_shirt(shirt => Vector {
      x: @travels[shirt - 1].x[k],
      y: @travels[shirt - 1].y[k],
    }),
    kicks: Vector { x: @kicks.x[k], y: @kicks.y[k] },
  }
}

type InPlay = i16 where -scoring_line <= it <= scoring_line
type IdleTicks = i16 where 0 <= it <= stuck_ticks

// The rest of the tables. A match has to be short enough for these counts.
pub data Tables {
  velocity: Vectors<Speed> = Vectors { x: [0; lane_count], y: [0; lane_count] },
  mark: Vectors<InPlay> = Vectors { x: [0; lane_count], y: [0; lane_count] },
  idle_ticks: [IdleTicks; lane_count] = [0; lane_count],
  home_goals: [u32; lane_count] = [0; lane_count],
  away_goals: [u32; lane_count] = [0; lane_count],
  kickoffs: [u32; lane_count] = [0; lane_count],
}

// Says that nothing has been counted more often than there have been ticks.
pub spec fn Tables.counts_fit(self, ticks: Int) -> Bool {
  every k: Lane {
    @home_goals[k] + @away_goals[k] <= ticks and @kickoffs[k] <= ticks + 1
  }
}

pub fn Tables.score(self, k: Lane) -> Score { Score { home: @home_goals[k], away: @away_goals[k] } }

spec fn Tables.watch(self, k: Lane) -> Watch {
  Watch { mark: Vector { x: @mark.x[k], y: @mark.y[k] }, ticks: @idle_ticks[k] }
}

// The rule for a stuck ball, over the tick that led to this table.
spec fn Tables.has_watched(self, before: Tables, k: Lane, table: TableView) -> Bool {
  @watch(k).follows(before.watch(k), table.ball, table.ruling)
}

// The rule for goals, over one tick of one match. It's the same as `Match.step` claims.
spec fn is_refereed(
  before: TableView,
  old_score: Score,
  path: Path,
  after: TableView,
  score: Score,
) -> Bool {
  (every side: Side { (after.ruling == :goal(side)) == path.enters_goal(side) })
    and score.home == old_score.home + Int(after.ruling == :goal(:home))
    and score.away == old_score.away + Int(after.ruling == :goal(:away))
    and if before.ruling.stops_play() {
      after.ruling == :kickoff and after.ball == Vector {}
    } else {
      after.ruling != :kickoff
        and path.leads(before.ball, after.ball, discs_between(before.robots, after.robots))
    }
}

pub spec fn is_row_refereed(
  before: Scene,
  old_tables: Tables,
  paths: [Path; lane_count],
  after: Scene,
  tables: Tables,
) -> Bool {
  opaque

  every k: Lane {
    is_refereed(before.table(k), old_tables.score(k), paths[k], after.table(k), tables.score(k))
      and tables.has_watched(old_tables, k, after.table(k))
  }
}

// Goals and kickoffs are counted in 32 bits.
pub const most_ticks = (1 << 32) - 2

// Plays the tick after `tick`. Only the referees' random numbers are used, since the tables do
// their counting.
pub fn Tables.step(
  edit self,
  edit scene: Scene,
  edit referees: [Referee; lane_count],
  home: Moves,
  away: Moves,
  tick: ProofOnly<Int>,
) -> Paths {
  proved require has_room(scene.ball), @counts_fit(tick), tick < most_ticks
  claim has_room(scene.ball) and @counts_fit(tick + 1)
  claim is_row_refereed(old scene, old self, result, scene, self)

  // The ball sets off with the teams' kicks, and nothing else, added to its velocity.
  claim before play(_, velocity, _, _, _) {
    is_kicked(velocity, old @velocity, home.kicks, away.kicks)
  }

  // Every lane plays the tick, and it's then overwritten in those that have a kickoff instead.
  before = copy scene
  stopped = lanes_where(k => before.rulings[k] >= stuck)
  @kick(home.kicks, away.kicks)
  rolled = play(edit scene, edit @velocity, home, away, stopped)
  @rule(edit scene)
  @kick_off_all(edit scene, edit referees, stopped, before.rulings)
  @count_goals(scene)

  spec paths = per_lane(k => if has_lane(stopped, k) { Path.at_rest(Vector {}) } else { rolled[k] })
  prove every k: Lane {
    is_refereed(before.table(k), (old self).score(k), paths[k], scene.table(k), @score(k))
  }

  prove every k: Lane { @has_watched(old self, k, scene.table(k)) }

  proof_only(paths)
}

// Says that the ball took this path in one lane.
spec fn Scene.follows(self, before: Scene, k: Lane, path: Path) -> Bool {
  path.leads(
    center_in(k, before.ball),
    center_in(k, @ball),
    discs_between(places_in(k, before.robots), places_in(k, @robots)),
  )
}

// Moves the robots and the ball. What happens in the lanes that are `stopped` doesn't matter.
fn play(
  edit scene: Scene,
  edit velocity: Vectors<Speed>,
  home: Moves,
  away: Moves,
  stopped: Lanes,
) -> Paths {
  proved require has_room(scene.ball)
  claim has_room(scene.ball)
  claim every k: Lane {
    has_lane(stopped, k) or scene.follows(old scene, k, result[k])
  }

  before = copy scene
  kicked = copy velocity
  scene.drive(home, away)
  bumps = copy scene.bumps
  driven = copy scene.robots
  crushed = shove(edit scene.robots, edit scene.bumps)
  (missed, rolled) = roll(edit scene.ball, edit velocity, scene.robots, before.robots)
  unusual = (crushed | missed) & ~stopped

  if unusual == 0 { return rolled }

  spec var paths: [Path; lane_count] = rolled
  for k in 0..lane_count {
    invariant has_room(scene.ball)
    invariant every j: Lane {
      has_lane(stopped, j) or j >= k and has_lane(unusual, j) or scene.follows(before, j, paths[j])
    }

    if not has_lane(unusual, k) { continue }
    ball = ball_in(k, before.ball, kicked)
    path = redo(edit scene, edit velocity, k, ball, before.robots, driven, bumps[k])
    spec paths[k] = path
  }

  proof_only(paths)
}

simd fn Scene.drive(edit self, home: Moves, away: Moves) {
  var bumps: Row = [0; lane_count]
  for p in 0..player_count {
    travel = if p < team_size { home.travels[p] } else { away.travels[p - team_size] }
    at = copy @robots[p]
    wanted = Vectors {
      x: per_lane(k => at.x[k] + travel.x[k]),
      y: per_lane(k => at.y[k] + travel.y[k]),
    }

    move_to(edit @robots[p], wanted, p, edit bumps)
  }

  @bumps = bumps
}

spec fn is_kicked(
  velocity: Vectors<Speed>,
  was: Vectors<Speed>,
  home: Vectors<Impulse>,
  away: Vectors<Impulse>,
) -> Bool {
  every k: Lane {
    Vector { x: velocity.x[k], y: velocity.y[k] }
      == limited(was.x[k] + home.x[k] + away.x[k], was.y[k] + home.y[k] + away.y[k], top_speed)
  }
}

simd fn Tables.kick(edit self, home: Vectors<Impulse>, away: Vectors<Impulse>) {
  claim is_kicked(@velocity, old @velocity, home, away)

  x = per_lane(k => @velocity.x[k] + home.x[k] + away.x[k])
  y = per_lane(k => @velocity.y[k] + home.y[k] + away.y[k])

  // The lanes that these limits change are all among those that are set again below.
  @velocity.x = per_lane(k => x[k].clamp(-top_speed, top_speed))
  @velocity.y = per_lane(k => y[k].clamp(-top_speed, top_speed))
  too_fast = lanes_where(k => is_too_fast(x[k], y[k]))

  if too_fast != 0 { limit_speeds(edit @velocity, too_fast, x, y) }
}

// Sets the velocity in the lanes where (x, y) is too fast.
fn limit_speeds(edit velocity: Vectors<Speed>, too_fast: Lanes, x: Row, y: Row) {
  proved require every k: Lane {
    has_lane(too_fast, k)
      or Vector { x: velocity.x[k], y: velocity.y[k] } == limited(x[k], y[k], top_speed)
  }

  claim every k: Lane {
    Vector { x: velocity.x[k], y: velocity.y[k] } == limited(x[k], y[k], top_speed)
  }

  for k in 0..lane_count {
    if has_lane(too_fast, k) {
      set_velocity(edit velocity, k, limited(x[k], y[k], top_speed))
    }
  }
}

inline fn set_velocity(edit velocity: Vectors<Speed>, k: Lane, to: Vector) {
  require to.is_within(top_speed)

  velocity.x[k] = i16(to.x)
  velocity.y[k] = i16(to.y)
}

pub fn ball_in(k: Lane, at: Vectors<BallPlace>, velocity: Vectors<Speed>) -> Ball {
  proved require has_room(at)
  claim result.at == center_in(k, at)

  var ball = Ball.new(center_in(k, at))
  ball.push(Vector { x: velocity.x[k], y: velocity.y[k] })
  ball
}

// Has the plain code shove the robots and roll the ball in one lane.
fn redo(
  edit scene: Scene,
  edit velocity: Vectors<Speed>,
  k: Lane,
  kicked: Ball,
  before: Places,
  driven: Places,
  bumps: i16,
) -> Path {
  claim scene.differs_only_in(k, old scene)
  claim result.leads(
    kicked.at,
    center_in(k, scene.ball),
    discs_between(places_in(k, before), places_in(k, scene.robots)),
  )

  starts = places_in(k, before)
  var robots = per_player(p => Robot { at: place_in(k, driven[p]), heading: 0, camera: 0 })
  robot.shove(edit robots, starts)
  var ball = copy kicked
  path = ball.roll(discs_of(robots, starts))

  scene.put(k, robots, ball.at)
  prove discs_of(robots, starts) == discs_between(starts, places_in(k, scene.robots))
  scene.bumps[k] |= bumps
  set_velocity(edit velocity, k, ball.velocity)
  path
}

spec fn Scene.differs_only_in(self, k: Lane, other: Scene) -> Bool {
  every j: Lane { j == k or @table(j) == other.table(j) }
}

fn Scene.put(edit self, k: Lane, robots: [Robot; player_count], ball: Vector) {
  proved require has_room_for_ball(ball)
  claim @differs_only_in(k, old self)
  claim center_in(k, @ball) == ball and places_in(k, @robots) == per_player(p => robots[p].at)

  @bumps[k] = 0
  for p in 0..player_count {
    invariant every q: Player, j: Lane {
      j == k or place_in(j, @robots[q]) == place_in(j, (old @robots)[q])
    }

    @robots[p].x[k] = i16(robots[p].at.x)
    @robots[p].y[k] = i16(robots[p].at.y)
    @bumps[k] |= i16(Int(robots[p].is_bumping) << p)
  }

  @ball.x[k] = i16(ball.x)
  @ball.y[k] = i16(ball.y)
}

simd fn Tables.rule(edit self, edit scene: Scene) {
  proved require has_room(scene.ball)
  claim every k: Lane {
    scene.table(k).ruling != :kickoff and @has_watched(old self, k, scene.table(k))
  }

  claim every k: Lane, side: Side {
    (rulings[scene.rulings[k]] == :goal(side)) == (scorer(center_in(k, scene.ball)) == side)
  }

  // Only a goal takes the ball beyond the scoring line, and then the mark doesn't matter.
  x: [InPlay; lane_count] = per_lane(k => scene.ball.x[k].clamp(-scoring_line, scoring_line))
  y: [InPlay; lane_count] = per_lane(k => scene.ball.y[k].clamp(-scoring_line, scoring_line))
  across = per_lane(k => x[k] - @mark.x[k])
  up = per_lane(k => y[k] - @mark.y[k])
  idle = lanes_where(k => dot(across[k], up[k], across[k], up[k]) < stuck_distance * stuck_distance)
  @mark.x = per_lane(k => if has_lane(idle, k) { @mark.x[k] } else { x[k] })
  @mark.y = per_lane(k => if has_lane(idle, k) { @mark.y[k] } else { y[k] })
  @idle_ticks =
    per_lane(k => if has_lane(idle, k) { min(@idle_ticks[k] + 1, stuck_ticks) } else { 0 })

  scene.rulings = per_lane(k => {
    no_goal: RulingCode = if @idle_ticks[k] == stuck_ticks { stuck } else { play_on }
    goal: RulingCode = if scene.ball.x[k] > 0 { home_goal } else { away_goal }
    if scene.ball.x[k] != x[k] { goal } else { no_goal }
  })
}

simd fn Tables.count_goals(edit self, scene: Scene) {
  proved require every k: Lane { @home_goals[k] + @away_goals[k] <= most_ticks }
  claim every k: Lane {
    @home_goals[k] == (old @home_goals)[k] + Int(scene.table(k).ruling == :goal(:home))
      and @away_goals[k] == (old @away_goals)[k] + Int(scene.table(k).ruling == :goal(:away))
  }

  if lanes_where(k => scene.rulings[k] >= home_goal) == 0 { return }
  for k in 0..lane_count {
    @home_goals[k] += if scene.rulings[k] == home_goal { 1 } else { 0 }
    @away_goals[k] += if scene.rulings[k] == away_goal { 1 } else { 0 }
  }
}

// Holds a kickoff in some lanes, after the rulings that stopped play there.
pub fn Tables.kick_off_all(
  edit self,
  edit scene: Scene,
  edit referees: [Referee; lane_count],
  lanes: Lanes,
  after: [RulingCode; lane_count],
) {
  proved require every k: Lane { @kickoffs[k] <= most_ticks }
  claim every k: Lane { @kickoffs[k] <= (old @kickoffs)[k] + 1 }
  claim every k: Lane {
    if has_lane(lanes, k) {
      scene.table(k).is_kickoff() and @watch(k) == Watch {}
    } else {
      scene.table(k) == (old scene).table(k) and @watch(k) == (old self).watch(k)
    }
  }

  if lanes == 0 { return }
  for k in 0..lane_count {
    invariant every j: Lane {
      if j < k and has_lane(lanes, j) {
        scene.table(j).is_kickoff() and @watch(j) == Watch {}
      } else {
        scene.table(j) == (old scene).table(j) and @watch(j) == (old self).watch(j)
      }
    }

    if not has_lane(lanes, k) { continue }
    @kick_off(edit scene, k, edit referees[k], rulings[after[k]])
    @kickoffs[k] += 1
  }
}

spec fn TableView.is_kickoff(self) -> Bool { @ruling == :kickoff and @ball == Vector {} }

fn Tables.kick_off(edit self, edit scene: Scene, k: Lane, edit referee: Referee, after: Ruling) {
  claim scene.differs_only_in(k, old scene) and scene.table(k).is_kickoff()
  claim every j: Lane {
    @watch(j) == if j == k { Watch {} } else { (old self).watch(j) }
  }

  scene.put(k, referee.line_up(after), Vector {})
  scene.rulings[k] = kickoff
  set_velocity(edit @velocity, k, Vector {})
  @mark.x[k] = 0
  @mark.y[k] = 0
  @idle_ticks[k] = 0
}
