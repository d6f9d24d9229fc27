// A match, in which the programs, the physics and the referee advance together.

import ./ball { Ball, Path }
import ./geometry { Vector }
import ./machine { Memory, Thought, Variables, think, think_and_note }
import ./pitch {
  Player, Shirt, Side, per_player, per_shirt, player_count, shirt_of, side_of, team_size,
}
import ./program { Program }
import ./referee { Referee, Ruling }
import ./robot { Robot, Robots, discs_of, kicks_of, obey, shove }
import ./senses { Calls, Senses, sense }

pub const ticks_per_second = 20
pub const standard_ticks = 3 * 60 * ticks_per_second

pub data Team { name: Text, programs: [Program; team_size] }  // The programs are by shirt.

pub data Score { home: Size = 0, away: Size = 0 }

// A match at the end of one tick. The last three fields are indexed by `side.player(shirt)`.
pub data Frame {
  tick: Size,
  score: Score,
  ruling: Ruling,
  ball: Ball,
  ball_path: Path,  // How the ball got here from the frame before.
  robots: Robots,
  senses: [Senses; player_count],     // What each player can tell about this frame.
  thoughts: [Thought; player_count],  // What it remembers, and what it has decided to do next.
}

// A Match owns no memory, so a copy of one is a cheap snapshot that can be played on separately.
pub type Match {
  programs: [Program; player_count],
  internal referee: Referee,
  pub readonly ticks: Size,
  pub readonly frame: Frame,
  internal variables_set: [Variables; player_count] = [0; player_count],  // By `step`, so far.
}
  claim @frame.score.home + @frame.score.away <= @frame.tick <= @ticks

// Enough of a match to play on from, as it is just before the players think.
internal data Checkpoint {
  tick: Size,
  score: Score,
  ruling: Ruling,
  ball: Ball,
  robots: Robots,
  referee: Referee,
  calls: [u8?; player_count],        // What each player said in the tick before.
  memories: [Memory; player_count],  // A variable that's always set before it's read may be left 0.
}

// Returns a match at its first kickoff. The same teams and seed always play the same match.
pub fn Match.new(home: Team, away: Team, seed: Int = 0, ticks: Size = standard_ticks) -> Match {
  claim never panics
  claim terminates
  claim result.ticks == ticks and result.frame.tick == 0

  programs = per_player(player => {
    if player < team_size { home.programs[player] } else { away.programs[player - team_size] }
  })

  var referee = Referee.new(seed)
  var robots = [Robot { at: Vector {}, heading: 0, camera: 0 }; player_count]
  referee.line_up(edit robots, after: :kickoff)
  Match { programs, referee, ticks, frame: first_frame(programs, robots) }
}

fn first_frame(programs: [Program; player_count], robots: Robots) -> Frame {
  ball = Ball.new(Vector {})
  senses = per_player(player => {
    sense(player, robots, ball.at, [none; team_size], is_kickoff: true)
  })

  Frame {
    tick: 0,
    score: Score {},
    ruling: :kickoff,
    ball,
    ball_path: Path.at_rest(ball.at),
    robots,
    senses,
    thoughts: per_player(player => think(programs[player], Thought {}.memory, senses[player])),
  }
}

// Skips to a later tick. The frames after that are right, but for variables that the checkpoint
// left out and that haven't been set since.
internal fn Match.skip_to(edit self, checkpoint: Checkpoint) {
  require checkpoint.score.home + checkpoint.score.away <= checkpoint.tick <= @ticks

  @referee = checkpoint.referee
  @frame.tick = checkpoint.tick
  @frame.score = checkpoint.score
  @frame.ruling = checkpoint.ruling
  @frame.ball = checkpoint.ball
  @frame.robots = checkpoint.robots
  for player, edit thought in @frame.thoughts {
    thought.memory = checkpoint.memories[player]
    thought.orders.say = checkpoint.calls[player]
  }

  @frame.consult(@programs, edit @variables_set)
}

pub fn Match.is_over(self) -> Bool { @frame.tick >= @ticks }

// Plays one tick. The robots carry out their orders, the referee rules, and then each player senses
// the result and decides what to do next.
pub fn Match.step(edit self) {
  require not @is_over()

  claim never panics
  claim terminates
  claim never allocates
  claim never frees
  claim @frame.tick == old @frame.tick + 1 and @ticks == old @ticks and @programs == old @programs

  // A player's senses are all that's added to what it remembers.
  claim @frame.follows_from(old @frame, @programs)

  // A byte arrives one tick after it's sent, and only at the sender's teammates.
  claim every listener: Player, shirt: Shirt {
    @frame.senses[listener].heard[shirt - 1]
      == if shirt == shirt_of(listener) {
        none
      } else {
        (old @frame).thoughts[side_of(listener).player(shirt)].orders.say
      }
  }

  // A goal is given if the whole ball is in it anywhere on this tick's path, and counts once.
  claim every side: Side {
    (@frame.ruling == :goal(side)) == @frame.ball_path.enters_goal(side)
  }

  claim @frame.score.home == old @frame.score.home + Int(@frame.ruling == :goal(:home))
  claim @frame.score.away == old @frame.score.away + Int(@frame.ruling == :goal(:away))
  claim if (old @frame.ruling).stops_play() {
    @frame.ruling == :kickoff
  } else {
    @frame.ball_path.points().first() == old @frame.ball.at and @frame.ball_follows(old @frame)
  }

  claim @frame.ball_path.points().last() == @frame.ball.at

  // A kicker fires when it's told to and is charged, and nothing but time recharges it.
  claim every player: Player {
    @frame.robots[player].kicker_follows(
      (old @frame).robots[player],
      is_asked: (old @frame).thoughts[player].orders.kick > 0
        and not (old @frame.ruling).stops_play(),
    )
  }

  // The ball gets the kicks of just those kickers that fired, and otherwise only rolls.
  claim (old @frame.ruling).stops_play() or @frame.ball_is_kicked_fairly(old @frame)

  @frame.tick += 1
  if @frame.ruling.stops_play() {
    @frame.kick_off(edit @referee)
  } else {
    @frame.play(edit @referee)
  }

  @frame.consult(@programs, edit @variables_set)
}

// Plays the rest of the match.
pub fn Match.finish(edit self) -> Score {
  claim never allocates
  claim never frees
  claim never panics
  claim terminates

  while not @is_over() {
    decreases @ticks - @frame.tick

    @step()
  }

  @frame.score
}

// Plays the rest of the match, and returns this frame and all the later ones. Their memory is
// allocated once, before the first tick.
pub fn Match.record(edit self) -> List<Frame> {
  var frames = List.filled(@ticks - @frame.tick + 1, @frame)
  @record_into(edit frames[1..])
  frames
}

// Plays one tick for each of `frames`, and stores its frame there.
pub fn Match.record_into(edit self, edit frames: [Frame]) {
  require frames.size <= @ticks - @frame.tick

  claim never allocates
  claim never frees
  claim never panics

  for i, edit frame in frames {
    invariant @frame.tick == old @frame.tick + i and @ticks == old @ticks

    @step()
    frame = @frame
  }
}

fn Frame.kick_off(edit self, edit referee: Referee) {
  claim every side: Side { not @ball_path.enters_goal(side) }
  claim every player: Player { @robots[player].kicker_follows((old @robots)[player], false) }

  for edit robot in @robots { robot.work_kicker(is_asked: false) }
  referee.line_up(edit @robots, after: @ruling)
  @ball = Ball.new(Vector {})
  @ball_path = Path.at_rest(@ball.at)
  @ruling = :kickoff
}

fn Frame.play(edit self, edit referee: Referee) {
  claim every side: Side { (@ruling == :goal(side)) == @ball_path.enters_goal(side) }
  claim @ball_follows(old self)
  claim @ball_is_kicked_fairly(old self)
  claim every player: Player {
    @robots[player].kicker_follows((old @robots)[player], @thoughts[player].orders.kick > 0)
  }

  starts = per_player(player => @robots[player].at)
  kicks = obey(edit @robots, per_player(player => @thoughts[player].orders), @ball.at)
  shove(edit @robots, starts)
  (@ball, @ball_path) = @ball.after_tick(kicks, discs_of(@robots, starts))
  @ruling = referee.rule(@ball.at)
  if @ruling == :goal(:home) { @score.home += 1 }
  if @ruling == :goal(:away) { @score.away += 1 }
}

// Says that the ball went from where it was to where it is, with no jumps.
spec fn Frame.ball_follows(self, before: Frame) -> Bool {
  robots = discs_of(@robots, per_player(player => before.robots[player].at))
  @ball_path.leads(before.ball.at, @ball.at, robots) and @ball_path.has_no_jumps(robots)
}

spec fn Frame.ball_is_kicked_fairly(self, before: Frame) -> Bool {
  orders = per_player(player => before.thoughts[player].orders)
  fired = per_player(player => @robots[player].has_kicked)
  kicks = kicks_of(before.robots, fired, orders, before.ball.at)
  robots = discs_of(@robots, per_player(player => before.robots[player].at))
  @ball == before.ball.after_tick(kicks, robots).0
}

fn Frame.consult(
  edit self,
  programs: [Program; player_count],
  edit variables_set: [Variables; player_count],
) {
  // The radios are read before anyone thinks. Otherwise a later shirt would hear an earlier one in
  // the same tick.
  home_calls = @calls_of(:home)
  away_calls = @calls_of(:away)
  for player in 0..player_count {
    calls = if side_of(player) == :home { home_calls } else { away_calls }
    @senses[player] = sense(player, @robots, @ball.at, calls, is_kickoff: @ruling == :kickoff)
    (thought, usage) = think_and_note(programs[player], @thoughts[player].memory, @senses[player])
    @thoughts[player] = thought
    variables_set[player] |= usage.were_set
  }
}

spec fn Frame.follows_from(self, before: Frame, programs: [Program; player_count]) -> Bool {
  every player: Player {
    @senses[player]
        == sense(player, @robots, @ball.at, before.calls_of(side_of(player)), @ruling == :kickoff)
      and @thoughts[player]
        == think(programs[player], before.thoughts[player].memory, @senses[player])
  }
}

fn Frame.calls_of(self, side: Side) -> Calls {
  per_shirt(shirt => @thoughts[side.player(shirt)].orders.say)
}
